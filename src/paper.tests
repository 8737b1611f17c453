import ./grid { Direction }
import ./helpers { fold, paper_after, pattern, punch }
import ./piles { flat_piles }

test "two folds through the middle make four holes from one punch" {
  folded = paper_after(4, 4, [fold(:left, 2), fold(:down, 2), punch(0, 2)])
  expect pattern(folded) == "..../o..o/o..o/...."
}

test "a short flap doubles only the part that it covers" {
  folded = paper_after(6, 1, [fold(:right, 2), punch(3, 0), punch(5, 0)])
  expect pattern(folded) == "o..o.o"
  expect [1, 2, 3, 4, 5].map(x => folded.stack_at(Cell { x, y: 0 }).size) == [0, 2, 2, 1, 1]
}

test "an overhanging flap can be punched and folded beyond the sheet's edge" {
  expect pattern(paper_after(6, 1, [fold(:left, 1), punch(-3, 0)])) == "....o."
  expect pattern(paper_after(6, 1, [fold(:left, 1), fold(:right, -2), punch(-1, 0)])) == "..o..o"
  expect pattern(paper_after(1, 4, [fold(:down, 3), punch(0, 5), punch(0, 3)])) == "o/./o/o"
}

test "a hole isn't copied by a later fold" {
  expect pattern(paper_after(4, 1, [punch(0, 0), fold(:left, 2), punch(1, 0)])) == "ooo."
}

test "a move that misses the paper is refused" {
  var folded = paper_after(6, 2, [fold(:right, 2)])
  move = each(fold(:left, 2), fold(:right, 6), fold(:up, 0), punch(1, 0), punch(2, 2))
  expect folded.play(move) fails MissesPaper {}
  expect folded.moves.size == 1
}

type Near = Int where -4 <= it <= 9
type Step = crease(Direction, Near) | hole(Near, Near)
type Small = Int where 1 <= it <= 7

test "paper agrees with piles of layers" (columns: Small, rows: Small, steps: List<Step>) {
  var folded = paper_after(columns, rows, []), model = flat_piles(folded.sheet)
  for step in steps {
    (move, is_allowed) = match step {
      :crease(toward, line) => (fold(toward, line), model.fold_over(toward, line))
      :hole(x, y) => (punch(x, y), model.punch_through(x, y))
    }

    if is_allowed { folded.play(move) } else { expect folded.play(move) fails MissesPaper {} }
  }

  for (x, y), pile in model.piles {
    stack = folded.stack_at(Cell { x, y })
    expect stack.size == pile.size and Set.of(stack) == Set.of(pile)
    for cell in pile { expect folded.has_hole(cell) == model.holes.has(cell) }
  }
}

test "stacks hold each cell once, even where flaps overhang or fall short" {
  folded = paper_after(5, 3, [fold(:left, 1), fold(:down, 1)])
  expect folded.stacks().map((_, layers) => layers.size).sorted() == [1, 1, 1, 2, 2, 2, 2, 4]
  expect folded.stacks()[Cell { x: 0, y: 1 }] == folded.stack_at(Cell { x: 0, y: 1 })
}
