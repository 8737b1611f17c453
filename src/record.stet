// Which puzzles the player has solved, and which they've had hints on. Nothing is ever taken out.
import ./grid { Cell }
import ./levels { Level, plan_for }
import ./puzzle { Puzzle, looks_like }
import ./real_paper { is_pierced }

// For the record, a puzzle is its level and its target's holes, however often it's dealt.
pub data PuzzleId { level: Level, holes: List<Cell> }

pub fn PuzzleId.new(level: Level, puzzle: Puzzle) -> PuzzleId {
  claim result.is_for(level, puzzle)

  PuzzleId { level, holes: puzzle.sheet().cells().filter(cell => puzzle.wants_hole(cell)) }
}

pub spec fn PuzzleId.is_for(self, level: Level, puzzle: Puzzle) -> Bool {
  solution = puzzle.solution
  @level == level
    and @holes == solution.sheet.cells().filter(cell => is_pierced(solution.moves, cell))
}

// Two deals on one sheet share a place in the record just when they have the same level and target.
pub proof fn ids_match(level: Level, one: Puzzle, other_level: Level, other: Puzzle) {
  require one.sheet() == other.sheet()

  claim (PuzzleId(level, one) == PuzzleId(other_level, other))
    == (level == other_level and looks_like(one, other))
}

pub table Credit | title: Str {
  unaided        | "unaided"
  with_hints     | "with hints"
}

// A puzzle that has been neither hinted nor solved has no standing.
pub type Standing = hinted | solved(Credit)

pub type Record { pub readonly standings: Map<PuzzleId, Standing> = Map() }

pub fn Record.new() -> Record { Record {} }

// Returns none if a target is blank or off its level's sheet, or if its holes are out of order,
// which would let one puzzle count twice.
pub fn Record.restored(standings: Map<PuzzleId, Standing>) -> Record? {
  claim if result is some(restored) { identical(restored.standings, standings) }

  for id, _ in standings {
    in_order = plan_for(id.level).sheet.cells().filter(cell => id.holes.has(cell))
    if id.holes.is_empty() or id.holes != in_order { return none }
  }

  Record { standings }
}

pub fn Record.count(self, level: Level, credit: Credit) -> Size {
  @standings.count((id, standing) => id.level == level and standing == :solved(credit))
}

pub fn Record.total(self, credit: Credit) -> Size {
  @standings.count((_, standing) => standing == :solved(credit))
}

// No count is lower than it was.
pub spec fn keeps_counts(before: Record, after: Record) -> Bool {
  every level: Level, credit: Credit { after.count(level, credit) >= before.count(level, credit) }
}

pub fn Record.note_hint(edit self, id: PuzzleId) {
  claim keeps_counts(old self, self)

  if not @standings.has(id) { @standings[id] = :hinted }
}

pub fn Record.note_win(edit self, id: PuzzleId) {
  claim keeps_counts(old self, self)

  match @standings.get(id) {
    none => @standings[id] = :solved(:unaided)
    some(:hinted) => @standings[id] = :solved(:with_hints)
    some(:solved(_)) => {}
  }
}
