// How puzzles get harder, and how they're dealt.
//
// The dealer folds and punches a sheet at random, and keeps it only if the solver finds no easier
// way to make its holes.
import random { Rng }
import ./grid { Axis, Cell, Fold, Move, Sheet }
import ./paper { Paper }
import ./puzzle { Puzzle }
import ./round { Round }
import ./solver { Allowance, find_route }

// The idea that a level's puzzles can't be solved without.
pub table Trick | advice: Str {
  halving       | "Find a line that mirrors the target, fold along it, and punch."
  off_center    | "Folding in half won't do. A flap may cover just part of the sheet."
  early_punch   | "Some holes have fewer twins. Punch those before your last fold."
}

pub data Plan { sheet: Sheet, folds: Size, punches: Size, trick: Trick }

pub const last_level = 12

pub type Level = Int where 1 <= it <= last_level

// The largest sheet is the largest that fits twice on a terminal of 80 by 24.
pub table plan_for(level: Level) -> Plan {
  1  => plan(6, 4, folds: 1, punches: 2, trick: :halving)
  2  => plan(6, 6, folds: 2, punches: 2, trick: :halving)
  3  => plan(7, 6, folds: 1, punches: 3, trick: :off_center)
  4  => plan(7, 6, folds: 2, punches: 3, trick: :off_center)
  5  => plan(8, 8, folds: 3, punches: 2, trick: :halving)
  6  => plan(8, 7, folds: 3, punches: 3, trick: :off_center)
  7  => plan(7, 6, folds: 2, punches: 3, trick: :early_punch)
  8  => plan(9, 8, folds: 3, punches: 4, trick: :off_center)
  9  => plan(8, 8, folds: 3, punches: 3, trick: :early_punch)
  10 => plan(9, 8, folds: 4, punches: 3, trick: :off_center)
  11 => plan(9, 8, folds: 3, punches: 5, trick: :early_punch)
  12 => plan(9, 8, folds: 4, punches: 4, trick: :early_punch)
}

fn plan(columns: grid.Side, rows: grid.Side, folds: Size, punches: Size, trick: Trick) -> Plan {
  Plan { sheet: Sheet { columns, rows }, folds, punches, trick }
}

pub fn deal(level: Level, edit rng: Rng) -> Puzzle {
  wanted = plan_for(level)
  loop {
    candidate = Puzzle { solution: random_paper(wanted, edit rng) }
    if is_worth_solving(candidate, wanted) { return candidate }
  }
}

fn random_paper(wanted: Plan, edit rng: Rng) -> Paper {
  // Each number says how many folds come before one of the punches.
  var timings = List.filled(wanted.punches, wanted.folds)
  if wanted.trick is :early_punch {
    for i in 0..rng.between(1, wanted.punches / 2) { timings[i] = rng.between(1, wanted.folds - 1) }
  }

  var folded = Paper.new(wanted.sheet)
  for folds_made in 1..=wanted.folds {
    make(edit folded, :fold(random_fold(folded, wanted.trick, edit rng)))
    for _ in 0..timings.count(timing => timing == folds_made) {
      make(edit folded, :punch(random_place(folded, edit rng)))
    }
  }

  folded
}

fn make(edit folded: Paper, move: Move) {
  folded.play(move) catch _ { panic("the dealer chooses only moves that are on the paper") }
}

// Longer sides are folded more often, and creases lean toward the middle, since a thin flap
// mirrors too little to be spotted.
fn random_fold(folded: Paper, trick: Trick, edit rng: Rng) -> Fold {
  var folds = List<Fold>()
  for axis in Axis.all {
    (low, high) = folded.extent(axis)
    for line in low + 1..high {
      if trick is :halving and line - low != high - line { continue }
      flap = min(line - low, high - line)
      folds.grow_by(flap * flap, Fold { toward: axis.backward, line })
    }
  }

  rng.choice(folds) else panic("each level's sheet is large enough for its folds")
}

// Choosing a cell of the sheet, and not a place on the table, favors thick stacks.
fn random_place(folded: Paper, edit rng: Rng) -> Cell {
  folded.place_of(Cell { x: rng.below(folded.sheet.columns), y: rng.below(folded.sheet.rows) })
}

// A good puzzle needs every fold and every punch, and its level's trick. Holes cover at most 2 in 5
// of its cells, since a denser pattern is hard to read.
fn is_worth_solving(candidate: Puzzle, wanted: Plan) -> Bool {
  cells = wanted.sheet.cells()
  if cells.count(cell => candidate.wants_hole(cell)) * 5 > cells.size * 2 { return false }

  full = Allowance { folds: wanted.folds, punches: wanted.punches }
  var shortcuts: List<Allowance> = [
    Allowance { ..full, punches: full.punches - 1 },
    Allowance { ..full, folds: full.folds - 1 },
  ]
  match wanted.trick {
    :halving => {}
    :off_center => shortcuts.push(Allowance { ..full, folds_off_center: false })
    :early_punch => shortcuts.push(Allowance { ..full, punches_before_folding: false })
  }

  start = Round.new(candidate)
  shortcuts.all(shortcut => find_route(start, shortcut) is none)
}
