// The game as plain data for a save, and back. Nothing in a save is trusted: its puzzles have to
// pass the dealer's checks, and its moves are played again under the rules.
part of game

// How many of the puzzles that were left a save keeps.
const puzzles_kept = 50

pub type SavedGame {
  current: SavedPosition,
  left_behind: List<SavedPosition>,
  standings: Map<PuzzleId, Standing>,
  shows_hint: Bool,
}

pub SavedGame is Bytes { is_saved = true }

// The save's format has the current attempt's fields here, in place of a SavedAttempt. Only
// `Position.saved` and `SavedPosition.attempt` need to know that.
data SavedPosition {
  rng: Rng,
  level: Level,
  solution: List<Move>,
  moves: List<Move>,
  past_tools: List<Tool>,
  tool: Tool,
  stage: Stage,
  scraps: List<SavedAttempt> = [],
}

// An Attempt, with its moves in place of its round.
data SavedAttempt { moves: List<Move>, past_tools: List<Tool>, tool: Tool, stage: Stage }

fn SavedPosition.attempt(self) -> SavedAttempt {
  SavedAttempt { moves: @moves, past_tools: @past_tools, tool: @tool, stage: @stage }
}

pub fn Game.saved(self) -> SavedGame {
  SavedGame {
    current: @position.saved(),
    left_behind: @left_behind.last_items(puzzles_kept).map(left => left.saved()),
    standings: @record.standings,
    shows_hint: @notice is some(:hint(_)),
  }
}

fn Position.saved(self) -> SavedPosition {
  SavedAttempt { moves, past_tools, tool, stage } = SavedAttempt(@attempt)
  SavedPosition {
    rng: @rng,
    level: @level,
    solution: @attempt.round.puzzle.solution.moves,
    moves,
    past_tools,
    tool,
    stage,
    scraps: @scraps.map(scrap => SavedAttempt(scrap)),
  }
}

fn SavedAttempt.new(attempt: Attempt) -> SavedAttempt {
  Attempt { round, tool, stage, past_tools } = attempt
  SavedAttempt { moves: round.paper.moves, past_tools, tool, stage }
}

// Carries on with the saved game, or leaves its puzzle for a new one at `new_level`. Returns none
// if the rules wouldn't allow that game.
pub fn Game.resumed(saved: SavedGame, new_level: Level? = none) -> Game? {
  // Every puzzle that a save gives me is the one that it holds, and fits its level.
  claim if result is some(game) {
    count = saved.left_behind.size
    game.left_behind.size == count + (if new_level is none { 0 } else { 1 })
      and (every i in 0..count { stands_for(saved.left_behind[i], game.left_behind[i]) })
      and stands_for(
        saved.current,
        if new_level is none { game.position } else { game.left_behind[count] },
      )
  }

  claim if result is some(game) {
    every before: Record {
      if identical(before.standings, saved.standings) {
        is_recorded(before, game, was_hinted: false)
      }
    }
  }

  claim if result is some(game) and game.notice is some(:hint(advice)) {
    is_right(advice, game.round())
  }

  position = try saved.current.restored()
  var left_behind = List<Position>()
  for done, left in saved.left_behind {
    invariant every i in 0..done { stands_for(saved.left_behind[i], left_behind[i]) }

    left_behind.push(try left.restored())
  }

  record = try Record.restored(saved.standings)
  var game = Game { position, left_behind, record }
  if new_level is some(chosen) {
    game.deal_at(chosen)
  } else if saved.shows_hint {
    game.repeat_hint()
  }

  // A flap that was in the air has landed by now.
  game.count_any_win()
  game
}

// The hint is worked out afresh, so that a save can't give a false one, or one that isn't recorded.
fn Game.repeat_hint(edit self) {
  if @stage() is not :working or not @record.standings.has(@puzzle_id()) { return }
  advice = hint_for(@round())
  if advice is :make(move) and not @tool().makes(move) { return }
  @notice = :hint(advice)
}

spec fn stands_for(saved: SavedPosition, position: Position) -> Bool {
  identical(position.saved(), saved) and fits_level(position.attempt.round.puzzle, position.level)
}

fn SavedPosition.restored(self) -> Position? {
  claim if result is some(position) { stands_for(self, position) }

  puzzle = try puzzle_from(@level, @solution)
  var scraps = List<Attempt>()
  for done, scrap in @scraps {
    invariant scraps.size == done and are_attempts_at(puzzle, scraps)

    // Each attempt so far would be saved just as it was read.
    invariant every i in 0..done { identical(SavedAttempt(scraps[i]), @scraps[i]) }

    attempt = try scrap.replayed(puzzle)
    if attempt.is_fresh() { return none }
    scraps.push(attempt)
  }

  Position { rng: @rng, level: @level, attempt: try @attempt().replayed(puzzle), scraps }
}

// Returns none unless a player could make these moves with these tools, and end with this tool and
// stage.
fn SavedAttempt.replayed(self, puzzle: Puzzle) -> Attempt? {
  claim if result is some(attempt) {
    attempt.round.puzzle == puzzle and identical(SavedAttempt(attempt), self)
  }

  var attempt = Attempt.new(puzzle)
  if @past_tools.size != @moves.size { return none }
  for i, move in @moves {
    invariant attempt.round.paper.moves == @moves[..i] and attempt.past_tools == @past_tools[..i]

    attempt.tool = @past_tools[i]
    if not can_hold(attempt.tool, attempt.round) or not attempt.tool.makes(move) { return none }
    if move is :punch(at) and is_punched_through(attempt.round.paper, at) { return none }
    attempt.play(move) catch _ { return none }
  }

  if not can_hold(@tool, attempt.round) or not can_reach(@stage, attempt.round.paper) {
    return none
  }

  attempt.tool = @tool
  attempt.stage = @stage
  attempt
}

fn can_hold(tool: Tool, round: Round) -> Bool {
  tool.is_on(round.paper) and (tool.kind is :punch or round.folds_left() > 0)
}

// An opening pauses only when one fold has just been opened and another is left.
fn can_reach(stage: Stage, folded: Paper) -> Bool {
  :opening(moves) = stage else return true
  folded.moves.get(moves) is some(:fold(_)) and folded.rewound(moves).fold_count() > 0
}

// A theorem, which the game doesn't call. If its save is accepted, a game comes back as it was,
// with the last 50 puzzles that were left and its record. The dealer's sheets aren't saved, since
// the level gives them.
pub fn restart_restores(before: Game) -> ProofOnly<Bool> {
  require before.round().paper.sheet == levels.plan_for(before.level()).sheet
  require before.left_behind.all(
    left => left.attempt.round.paper.sheet == levels.plan_for(left.level).sheet
  )

  claim result

  game = Game.resumed(before.saved()) else return proof_only(true)
  spec kept = before.left_behind.last_items(50)
  proof_only(
    identical(game.position, before.position)
      and game.left_behind.size == kept.size
      and (every i in 0..kept.size { identical(game.left_behind[i], kept[i]) })
      and is_recorded(before.record, game, was_hinted: false)
  )
}
