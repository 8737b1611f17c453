import ./helpers { fold, paper_after, punch }

fn id_of(level: Level, moves: [grid.Move]) -> PuzzleId {
  PuzzleId(level, Puzzle { solution: paper_after(6, 4, moves) })
}

test "a puzzle is its level and its target, however the holes were made" {
  id = id_of(1, [fold(:left, 3), punch(2, 1)])
  expect id == id_of(1, [punch(3, 1), punch(2, 1)])
  expect id != id_of(2, [fold(:left, 3), punch(2, 1)])
  expect id != id_of(1, [fold(:left, 3), punch(2, 2)])
}

test "a puzzle counts once, and only a hint before its first win matters" (are_wins: List<Bool>) {
  var record = Record()
  record.note_hint(id_of(3, [punch(1, 1)]))
  for is_win in are_wins {
    id = id_of(3, [punch(0, 0)])
    if is_win { record.note_win(id) } else { record.note_hint(id) }
  }

  first_win = are_wins.find(true)
  expect record.count(3, :unaided) == if first_win == 0 { 1 } else { 0 }
  expect record.count(3, :with_hints) == if first_win is some(at) and at > 0 { 1 } else { 0 }
  expect record.count(4, :unaided) + record.count(4, :with_hints) == 0
}
