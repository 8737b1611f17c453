import ./helpers { fold, paper_after, punch }

// The target is o..o.. and it allows one fold and one punch.
fn new_round() -> Round {
  Round.new(Puzzle { solution: paper_after(6, 1, [fold(:right, 2), punch(3, 0)]) })
}

fn after(moves: [Move]) -> Round {
  var round = new_round()
  for move in moves { round.play(move) }
  round
}

test "the dealt route wins, and so does another that overhangs the edge" {
  expect can_be_won(new_round().puzzle)
  expect after([fold(:left, 2), punch(0, 0)]).is_won()
}

test "a route that leaves a fold and a punch unused wins" {
  solution = paper_after(4, 1, [fold(:left, 3), punch(0, 0), punch(0, 0)])
  var round = Round.new(Puzzle { solution })
  round.play(punch(0, 0))
  expect round.is_won() and round.folds_left() == 1 and round.punches_left() == 1
}

test "holes are marked as matching, extra or missing" {
  round = after([fold(:left, 3), punch(0, 0)])
  marks = round.paper.sheet.cells().map(cell => round.mark(cell))
  expect marks == [:matching, :blank, :blank, :missing, :blank, :extra]
  expect not round.is_won()
}

test "an untouched sheet or half the holes don't win" {
  expect not after([]).is_won() and not after([punch(0, 0)]).is_won()
}

test "moves beyond the limits, or off the paper, are refused" {
  expect after([fold(:left, 3), fold(:left, 1)]) fails :no_folds_left
  expect after([punch(0, 0), punch(3, 0)]) fails :no_punches_left
  expect after([fold(:left, 3), punch(3, 0)]) fails :misses_paper
}

test "undo gives back each move, and then does nothing" {
  expect undo_reverses_play(new_round(), each(fold(:left, 1), punch(2, 0)))

  var round = after([fold(:left, 3), punch(0, 0)])
  expect round.undo() == punch(0, 0)
  expect round.undo() == fold(:left, 3)
  expect round.undo() is none
  expect round == new_round()
}
