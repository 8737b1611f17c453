// How puzzles get harder, and how they're dealt.
//
// The dealer folds and punches a sheet at random, and keeps it only if the solver finds no easier
// way to make its holes.
import random { Rng }
import ./grid { Axis, Cell, Fold, Move, Sheet }
import ./paper { Paper }
import ./puzzle { Puzzle, looks_like }
import ./real_paper { is_pierced }
import ./round { Round, folds_in, punches_in, reaches_target }
import ./solver { Allowance, find_route }

// The idea that a level's puzzles can't be solved without.
pub table Trick | advice: Str {
  halving       | "Find a line that mirrors the target, fold along it, and punch."
  off_center    | "Folding in half won't do. A flap may cover just part of the sheet."
  early_punch   | "Some holes have fewer twins. Punch those before your last fold."
}

pub data Plan { sheet: Sheet, folds: Size, punches: Size, trick: Trick }

pub const last_level = 12

pub type Level = Int where 1 <= it <= last_level

// The largest sheet is the largest that fits twice on a terminal of 80 by 24.
pub table plan_for(level: Level) -> Plan {
  1  => plan(6, 4, folds: 1, punches: 2, trick: :halving)
  2  => plan(6, 6, folds: 2, punches: 2, trick: :halving)
  3  => plan(7, 6, folds: 1, punches: 3, trick: :off_center)
  4  => plan(7, 6, folds: 2, punches: 3, trick: :off_center)
  5  => plan(8, 8, folds: 3, punches: 2, trick: :halving)
  6  => plan(8, 7, folds: 3, punches: 3, trick: :off_center)
  7  => plan(7, 6, folds: 2, punches: 3, trick: :early_punch)
  8  => plan(9, 8, folds: 3, punches: 4, trick: :off_center)
  9  => plan(8, 8, folds: 3, punches: 3, trick: :early_punch)
  10 => plan(9, 8, folds: 4, punches: 3, trick: :off_center)
  11 => plan(9, 8, folds: 3, punches: 5, trick: :early_punch)
  12 => plan(9, 8, folds: 4, punches: 4, trick: :early_punch)
}

fn plan(columns: grid.Side, rows: grid.Side, folds: Size, punches: Size, trick: Trick) -> Plan {
  Plan { sheet: Sheet { columns, rows }, folds, punches, trick }
}

// At most 2 in 5 of the sheet's cells are holes.
spec fn is_sparse(puzzle: Puzzle) -> Bool {
  Paper { sheet, moves } = puzzle.solution
  5 * sheet.cells().count(cell => is_pierced(moves, cell)) <= 2 * sheet.columns * sheet.rows
}

// No route to the target has fewer folds or fewer punches, unless it goes over the other limit.
spec fn needs_every_move(puzzle: Puzzle) -> Bool {
  (folds, punches) = (folds_in(puzzle.solution.moves), punches_in(puzzle.solution.moves))
  every route: List<Move> {
    if reaches_target(puzzle, [], route)
        and folds_in(route) <= folds
        and punches_in(route) <= punches {
      folds_in(route) == folds and punches_in(route) == punches
    }
  }
}

// The puzzle has its level's sheet and limits, and is as good as one that's dealt.
pub spec fn fits_level(puzzle: Puzzle, level: Level) -> Bool {
  puzzle.solution.sheet == plan_for(level).sheet
    and folds_in(puzzle.solution.moves) == plan_for(level).folds
    and punches_in(puzzle.solution.moves) == plan_for(level).punches
    and is_sparse(puzzle)
    and needs_every_move(puzzle)
}

// Some levels have only a few dozen targets, so chance alone would often repeat the previous one.
pub fn deal(level: Level, edit rng: Rng, previous: Puzzle? = none) -> Puzzle {
  claim is_sparse(result) and needs_every_move(result)
  claim if previous is some(seen) { not looks_like(result, seen) }

  wanted = plan_for(level)
  loop {
    candidate = Puzzle { solution: random_paper(wanted, edit rng) }
    if previous is some(seen) and candidate.has_same_target(seen) { continue }
    if is_worth_solving(candidate, wanted.trick) { return candidate }
  }
}

// Returns the puzzle that these moves make, unless it doesn't fit the level or fails a deal's
// checks.
pub fn puzzle_from(level: Level, moves: [Move]) -> Puzzle? {
  claim if result is some(found) { found.solution.moves == moves and fits_level(found, level) }

  wanted = plan_for(level)
  if moves.size != wanted.folds + wanted.punches { return none }

  var solution = Paper.new(wanted.sheet)
  for i, move in moves {
    invariant solution.sheet == wanted.sheet and solution.moves == moves[..i]

    solution.play(move) catch _ { return none }
  }

  candidate = Puzzle { solution }
  if candidate.fold_limit() != wanted.folds { return none }
  if is_worth_solving(candidate, wanted.trick) { candidate } else { none }
}

fn random_paper(wanted: Plan, edit rng: Rng) -> Paper {
  // Each number says how many folds come before one of the punches.
  var timings = List.filled(wanted.punches, wanted.folds)
  if wanted.trick is :early_punch {
    for i in 0..rng.between(1, wanted.punches / 2) { timings[i] = rng.between(1, wanted.folds - 1) }
  }

  var folded = Paper.new(wanted.sheet)
  for folds_made in 1..=wanted.folds {
    make(edit folded, :fold(random_fold(folded, wanted.trick, edit rng)))
    for _ in 0..timings.count(timing => timing == folds_made) {
      make(edit folded, :punch(random_place(folded, edit rng)))
    }
  }

  folded
}

fn make(edit folded: Paper, move: Move) {
  folded.play(move) catch _ { panic("the dealer chooses only moves that are on the paper") }
}

// Longer sides are folded more often, and creases lean toward the middle, since a thin flap
// mirrors too little to be spotted.
fn random_fold(folded: Paper, trick: Trick, edit rng: Rng) -> Fold {
  var folds = List<Fold>()
  for axis in Axis.all {
    (low, high) = folded.extent(axis)
    for line in low + 1..high {
      if trick is :halving and line - low != high - line { continue }
      flap = min(line - low, high - line)
      folds.grow_by(flap * flap, Fold { toward: axis.backward, line })
    }
  }

  rng.choice(folds) else panic("each level's sheet is large enough for its folds")
}

// Choosing a cell of the sheet, and not a place on the table, favors thick stacks.
fn random_place(folded: Paper, edit rng: Rng) -> Cell {
  folded.place_of(Cell { x: rng.below(folded.sheet.columns), y: rng.below(folded.sheet.rows) })
}

// A good puzzle needs every fold and every punch, and its level's trick. Holes cover at most 2 in 5
// of its cells, since a denser pattern is hard to read.
fn is_worth_solving(candidate: Puzzle, trick: Trick) -> Bool {
  claim if result { is_sparse(candidate) and needs_every_move(candidate) }

  cells = candidate.sheet().cells()
  if cells.count(cell => candidate.wants_hole(cell)) * 5 > cells.size * 2 { return false }

  start = Round.new(candidate)
  full = Allowance { folds: start.folds_left(), punches: start.punches_left() }
  if find_route(start, Allowance { ..full, punches: full.punches - 1 }) is not none { return false }
  if find_route(start, Allowance { ..full, folds: full.folds - 1 }) is not none { return false }

  match trick {
    :halving => true
    :off_center => find_route(start, Allowance { ..full, folds_off_center: false }) is none
    :early_punch => find_route(start, Allowance { ..full, punches_before_folding: false }) is none
  }
}
