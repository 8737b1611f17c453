// A puzzle is a sheet that someone has already folded and punched. Its holes are the target and its
// moves set the limits, so there's no way to write a puzzle that can't be solved.
import ./grid { Cell, Sheet }
import ./paper { Paper }

pub data Puzzle { solution: Paper }

pub fn Puzzle.sheet(self) -> Sheet { @solution.sheet }

pub fn Puzzle.wants_hole(self, cell: Cell) -> Bool { @solution.has_hole(cell) }

pub fn Puzzle.fold_limit(self) -> Size { @solution.fold_count() }

pub fn Puzzle.punch_limit(self) -> Size { @solution.punch_count() }
