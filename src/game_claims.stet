// What's proved of the game: the terms that its claims use, and then two theorems about several
// actions in a row. The game runs none of this.
part of game

// A key makes the move that the tool shows, just when the rules allow it, and no other.
spec fn makes_only_the_tools_move(before: Game, action: Action, after: Game) -> Bool {
  if action is :start_over | :undo | :next_puzzle | :change_level(_) { return true }
  earlier = before.round().paper.moves
  after.level() == before.level()
    and after.round().puzzle == before.round().puzzle
    and after.round().paper.moves
      == if move_made(before, action) is some(move) { earlier + [move] } else { earlier }
}

spec fn move_made(game: Game, action: Action) -> Move? {
  Tool { kind, at } = game.tool()
  move: Move = match action {
    _ if game.stage() is not :working => return none
    :fold(toward) if kind == :crease(toward.axis) =>
      :fold(Fold { toward, line: at.along(toward.axis) })
    :punch
      if kind is :punch and makes_hole(game.round().paper.sheet, game.round().paper.moves, at) =>
        :punch(at)
    else => return none
  }

  if is_allowed(game.round(), move) { move } else { none }
}

// Undo takes back one move, once the paper is folded up.
spec fn undoes_one_move(before: Game, action: Action, after: Game) -> Bool {
  if action is not :undo or before.stage() is not :working { return true }
  last = before.round().paper.moves.last() else return true
  after.stage() is :working
    and after.round().puzzle == before.round().puzzle
    and after.round().paper.moves + [last] == before.round().paper.moves
}

// A new puzzle starts flat, and its target isn't the one that the player has just left.
spec fn deals_another_target(before: Game, action: Action, after: Game) -> Bool {
  changes_level = action is :change_level(_) and after.level() != before.level()
  if action is not :next_puzzle and not changes_level { return true }
  after.stage() is :working
    and after.round().paper.moves.is_empty()
    and not looks_like(after.round().puzzle, before.round().puzzle)
}

// Starting over gives the same puzzle on a flat sheet, with all of its folds and punches. It leaves
// alone the record, and all that the next deal depends on. On a fresh sheet, it only says so.
spec fn starts_over(before: Game, action: Action, after: Game) -> Bool {
  if action is not :start_over { return true }
  round = after.round()
  was_fresh = before.stage() is :working and before.round().paper.moves.is_empty()
  after.level() == before.level()
    and round.puzzle == before.round().puzzle
    and after.stage() is :working
    and after.swing is none
    and round.paper.moves.is_empty()
    and round.folds_left() == round.puzzle.fold_limit()
    and round.punches_left() == round.puzzle.punch_limit()
    and identical(after.record, before.record)
    and identical(after.position.rng, before.position.rng)
    and (not was_fresh or identical(after, Game { ..before, swing: none, notice: :already_fresh }))
}

// A hint is true, and if it names a move, that move's key then makes it.
spec fn hints_truly(before: Game, action: Action, after: Game) -> Bool {
  round = after.round()
  was_solved = before.stage() is :open and has_target(round.puzzle, round.paper.moves)
  if action is not :hint or was_solved { return true }
  after.stage() is :working
    and after.notice is some(:hint(advice))
    and is_right(advice, round)
    and if advice is :make(move) { move_made(after, action_for(move)) == move }
}

spec fn action_for(move: Move) -> Action {
  if move is :fold(fold) { :fold(fold.toward) } else { :punch }
}

// The game's record is the one from before, with any hint or win on the puzzle that's now shown.
spec fn is_recorded(before: Record, game: Game, was_hinted: Bool) -> Bool {
  every id: PuzzleId {
    was = before.standings.get(id)
    now = game.record.standings.get(id)
    match was {
      _ if not id.is_for(game.level(), game.round().puzzle) => now == was
      none if was_hinted => now is some(:hinted)
      none if shows_win(game) => now is some(:solved(:unaided))
      some(:hinted) if shows_win(game) => now is some(:solved(:with_hints))
      else => now == was
    }
  }
}

spec fn shows_win(game: Game) -> Bool {
  game.stage() is :open
    and game.swing is none
    and has_target(game.round().puzzle, game.round().paper.moves)
}

// Nobody loses a count, and a hint can't be hidden.
spec fn keeps_standings(before: Record, after: Record) -> Bool {
  every id, was in before.standings {
    now = after.standings.get(id)
    if was is :hinted { now is some(:hinted | :solved(:with_hints)) } else { now == was }
  }
}

// Nobody gets a count for nothing.
spec fn counts_only_wins(before: Record, game: Game) -> Bool {
  every id, now in game.record.standings {
    if now is :solved(_) and before.standings.get(id) != now {
      id.is_for(game.level(), game.round().puzzle)
        and game.stage() is :open
        and has_target(game.round().puzzle, game.round().paper.moves)
    }
  }
}

// After any fold, punch, opening, start over or change of puzzle, undo gives back the whole game as
// it was, even if the tool has been moved since. That includes what further undos go back to, but
// not the record.
pub fn undo_restores(before: Game, action: Action, adjustments: [Action]) -> ProofOnly<Bool> {
  require adjustments.all(each => each is :nudge(_) | :swap_tool)

  claim result

  var game = copy before
  game.act(action)
  is_step = match action {
    :fold(_) | :punch => game.round() != before.round()
    :open => before.stage() is :working
    :start_over => before.stage() is not :working or not before.round().paper.moves.is_empty()
    :next_puzzle => true
    :change_level(_) => game.level() != before.level()
    :nudge(_) | :swap_tool | :hint | :undo => false
  }

  spec stepped = game
  for adjustment in adjustments {
    invariant identical(game.left_behind, stepped.left_behind)
    invariant identical(game.position, Position {
      ..stepped.position,
      attempt: stepped.position.attempt.with_tool(game.tool()),
    })

    invariant game.stage() is :working or game.tool() == stepped.tool()

    game.act(adjustment)
  }

  game.act(:undo)
  spec restored = Game { ..before, swing: game.swing, notice: none, record: game.record }

  // The prover is much quicker if it takes a fold and a punch one at a time.
  prove if is_step and action is :fold(_) { identical(game.position, before.position) }
  prove if is_step and action is :punch { identical(game.position, before.position) }
  proof_only(not is_step or identical(game, restored))
}

// After starting over, the next puzzle is the one that it would have been, and so is the dealer's
// state for those after it. The exception is `n` on a solved puzzle, which would have gone up a
// level and now stays.
pub fn start_over_keeps_deals(before: Game, leave: Action) -> ProofOnly<Bool> {
  require leave is :next_puzzle | :change_level(_)

  claim result

  var steady = copy before, fickle = copy before
  steady.act(leave)
  fickle.act(:start_over)
  fickle.act(leave)
  spec was_solved =
    before.stage() is :open and has_target(before.round().puzzle, before.round().paper.moves)
  proof_only(
    if leave is :next_puzzle and was_solved {
      fickle.level() == before.level()
    } else {
      fickle.level() == steady.level()
        and fickle.round().puzzle == steady.round().puzzle
        and identical(fickle.position.rng, steady.position.rng)
    }
  )
}
