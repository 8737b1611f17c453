// A puzzle is a sheet that someone has already folded and punched. Its holes are the target and its
// moves set the limits, so there's no way to write a puzzle that can't be solved.
import ./grid { Cell, Sheet }
import ./paper { Paper }
import ./real_paper { is_pierced }

pub data Puzzle { solution: Paper }

pub fn Puzzle.sheet(self) -> Sheet { @solution.sheet }

pub fn Puzzle.wants_hole(self, cell: Cell) -> Bool { @solution.has_hole(cell) }

pub fn Puzzle.fold_limit(self) -> Size { @solution.fold_count() }

pub fn Puzzle.punch_limit(self) -> Size { @solution.punch_count() }

pub fn Puzzle.has_same_target(self, other: Puzzle) -> Bool {
  claim result == looks_like(self, other)

  @sheet() == other.sheet()
    and @sheet().cells().all(cell => @wants_hole(cell) == other.wants_hole(cell))
}

// The two have the same sheet and the same holes, however those were made.
pub spec fn looks_like(one: Puzzle, other: Puzzle) -> Bool {
  one.solution.sheet == other.solution.sheet and every cell: Cell {
    if one.solution.sheet.has(cell) {
      is_pierced(one.solution.moves, cell) == is_pierced(other.solution.moves, cell)
    }
  }
}
