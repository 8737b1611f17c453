// A puzzle and the paper that it's played on: the limits, undo, and what counts as a win.
import ./grid { Cell, Move }
import ./paper { Paper }
import ./puzzle { Puzzle }
import ./real_paper { are_possible, is_pierced, is_possible }

pub type Round { pub readonly puzzle: Puzzle, pub readonly paper: Paper }
  claim @paper.sheet == @puzzle.solution.sheet

  // The player never gets more folds or punches than the puzzle allows.
  claim folds_in(@paper.moves) <= folds_in(@puzzle.solution.moves)
  claim punches_in(@paper.moves) <= punches_in(@puzzle.solution.moves)

pub type Refusal = no_folds_left | no_punches_left | misses_paper

// How a cell of the opened sheet compares with the target.
pub type Mark = blank | matching | extra | missing

pub spec fn folds_in(moves: [Move]) -> Int { moves.count(move => move is :fold(_)) }

pub spec fn punches_in(moves: [Move]) -> Int { moves.count(move => move is :punch(_)) }

// Real paper allows the move, and it wouldn't go over a limit.
pub spec fn is_allowed(round: Round, move: Move) -> Bool {
  is_possible(round.paper.sheet, round.paper.moves, move)
    and folds_in(round.paper.moves + [move]) <= folds_in(round.puzzle.solution.moves)
    and punches_in(round.paper.moves + [move]) <= punches_in(round.puzzle.solution.moves)
}

// These moves make exactly the target's holes.
pub spec fn has_target(puzzle: Puzzle, moves: [Move]) -> Bool {
  every cell: Cell {
    if puzzle.solution.sheet.has(cell) {
      is_pierced(moves, cell) == is_pierced(puzzle.solution.moves, cell)
    }
  }
}

// After the earlier moves, real paper allows this route, and it ends with the target's holes.
pub spec fn reaches_target(puzzle: Puzzle, earlier: [Move], route: [Move]) -> Bool {
  are_possible(puzzle.solution.sheet, earlier + route) and has_target(puzzle, earlier + route)
}

// The route wins, and it and the earlier moves are together within the puzzle's limits.
pub spec fn wins(puzzle: Puzzle, earlier: [Move], route: [Move]) -> Bool {
  reaches_target(puzzle, earlier, route)
    and folds_in(earlier + route) <= folds_in(puzzle.solution.moves)
    and punches_in(earlier + route) <= punches_in(puzzle.solution.moves)
}

pub spec fn can_win_after(puzzle: Puzzle, moves: [Move]) -> Bool {
  opaque

  any route: List<Move> { wins(puzzle, moves, route) }
}

pub fn Round.new(puzzle: Puzzle) -> Round {
  claim result.puzzle == puzzle and result.paper.moves.is_empty()

  Round { puzzle, paper: Paper.new(puzzle.sheet()) }
}

pub fn Round.folds_left(self) -> Size {
  claim result == folds_in(@puzzle.solution.moves) - folds_in(@paper.moves)

  @puzzle.fold_limit() - @paper.fold_count()
}

pub fn Round.punches_left(self) -> Size {
  claim result == punches_in(@puzzle.solution.moves) - punches_in(@paper.moves)

  @puzzle.punch_limit() - @paper.punch_count()
}

pub fn Round.play(edit self, move: Move) {
  claim succeeds == is_allowed(old self, move)
  claim @paper.moves == if succeeds { old @paper.moves + [move] } else { old @paper.moves }
  claim @puzzle == old @puzzle

  match move {
    :fold(_) => if @folds_left() == 0 { fail Refusal.no_folds_left }
    :punch(_) => if @punches_left() == 0 { fail Refusal.no_punches_left }
  }

  @paper.play(move) catch paper.MissesPaper(_) { fail Refusal.misses_paper }
}

// Takes back the last move and returns it, or returns none if the sheet is untouched.
pub fn Round.undo(edit self) -> Move? {
  claim result == (old @paper.moves).last()
  claim old @paper.moves == if result is some(move) { @paper.moves + [move] } else { @paper.moves }
  claim @puzzle == old @puzzle

  move = try copy @paper.moves.last()
  @paper = @paper.rewound(@paper.moves.size - 1)
  move
}

pub fn Round.mark(self, cell: Cell) -> Mark {
  spec is_hole = is_pierced(@paper.moves, cell)
  spec is_wanted = is_pierced(@puzzle.solution.moves, cell)
  claim (result == :matching) == (is_hole and is_wanted)
  claim (result == :extra) == (is_hole and not is_wanted)
  claim (result == :missing) == (is_wanted and not is_hole)

  compare(@paper.has_hole(cell), @puzzle.wants_hole(cell))
}

table compare(is_hole: Bool, is_wanted: Bool) -> Mark {
  true  | true  => :matching
  true  | false => :extra
  false | true  => :missing
  false | false => :blank
}

pub fn Round.is_won(self) -> Bool {
  // Only the holes count, and not the route to them.
  claim result == has_target(@puzzle, @paper.moves)

  @paper.sheet.cells().all(cell => @mark(cell) is :matching | :blank)
}

// The next two functions are theorems, which the game doesn't call.

// Every puzzle can be won by moves that the game accepts.
pub fn can_be_won(puzzle: Puzzle) -> Bool {
  claim succeeds and result

  var round = Round.new(puzzle)
  for i, move in puzzle.solution.moves {
    invariant round.puzzle == puzzle and round.paper.moves == puzzle.solution.moves[..i]

    round.play(move)
  }

  round.is_won()
}

// Undoing a move returns it, and gives back exactly the round that there was before. The game's
// `undo_restores` covers only the moves that a key makes. This covers all that the rules accept,
// such as a punch that makes no new hole.
pub fn undo_reverses_play(before: Round, move: Move) -> Bool {
  claim if succeeds { result }

  var round = copy before
  round.play(move)
  round.undo() == move and round == before
}
