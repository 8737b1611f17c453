import ./helpers { fold, paper_after, punch }
import ./puzzle { Puzzle }

// The target is o..o.. and it allows one fold and one punch.
fn hint_after(moves: [Move]) -> Hint {
  var round = Round.new(Puzzle { solution: paper_after(6, 1, [fold(:right, 2), punch(3, 0)]) })
  for move in moves { round.play(move) }
  hint_for(round)
}

test "a hint gives the next move, or says to open the paper" {
  expect hint_after([]) == :make(fold(:right, 2))
  expect hint_after([fold(:right, 2), punch(3, 0)]) == :open
}

test "a hint follows the player's own route" {
  expect hint_after([fold(:left, 2)]) == :make(punch(0, 0))
}

test "a hint undoes no more than it has to" {
  expect hint_after([fold(:left, 2), punch(1, 0)]) == :undo(1)
  expect hint_after([fold(:left, 3), punch(0, 0)]) == :undo(2)
}

// Folding at line 1 also wins, and the solver would find that first.
test "a hint folds in half if that will do" {
  round = Round.new(Puzzle {
    solution: paper_after(4, 1, [fold(:left, 2), punch(0, 0), punch(1, 0), punch(0, 0)]),
  })

  expect hint_for(round) == :make(fold(:left, 2))
}
