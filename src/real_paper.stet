// What real paper does, in the plainest terms. Claims compare the game with these definitions, and
// the game never runs them.
import ./grid { Axis, Cell, Move, Sheet }

// Where the sheet's column or row `start` lies after these moves. A cell in the flap lands as far
// beyond the crease as it was before it, whether or not there's paper under it.
pub spec fn lies_at(moves: [Move], axis: Axis, start: Int) -> Int {
  last = moves.last() else return start
  before = lies_at(moves[..moves.size - 1], axis, start)
  :fold(fold) = last else return before
  is_in_flap = match fold.toward {
    :left => axis == :x and before >= fold.line
    :right => axis == :x and before < fold.line
    :up => axis == :y and before >= fold.line
    :down => axis == :y and before < fold.line
  }

  if is_in_flap { (fold.line - 1) - (before - fold.line) } else { before }
}

pub spec fn lies_on(moves: [Move], cell: Cell, place: Cell) -> Bool {
  lies_at(moves, :x, cell.x) == place.x and lies_at(moves, :y, cell.y) == place.y
}

// Each cell of the sheet that lies at a place is one layer there.
pub spec fn layers_at(sheet: Sheet, moves: [Move], place: Cell) -> [Cell] {
  sheet.cells().filter(cell => lies_on(moves, cell, place))
}

// A cell of the sheet has a hole if it lay under some punch at the time of that punch.
pub spec fn is_pierced(moves: [Move], cell: Cell) -> Bool {
  last = moves.last() else return false
  earlier = moves[..moves.size - 1]
  is_pierced(earlier, cell) or (last is :punch(place) and lies_on(earlier, cell, place))
}

// A punch here would go through some layer that has no hole yet.
pub spec fn makes_hole(sheet: Sheet, moves: [Move], place: Cell) -> Bool {
  any cell: Cell {
    sheet.has(cell) and lies_on(moves, cell, place) and not is_pierced(moves, cell)
  }
}

// A fold needs paper on both sides of its crease, and a punch needs paper under it.
pub spec fn is_possible(sheet: Sheet, earlier: [Move], move: Move) -> Bool {
  match move {
    :fold(fold) => {
      axis = fold.toward.axis
      (any i in 0..sheet.length(axis) { lies_at(earlier, axis, i) < fold.line })
        and (any i in 0..sheet.length(axis) { lies_at(earlier, axis, i) >= fold.line })
    }
    :punch(place) => (any x in 0..sheet.columns { lies_at(earlier, :x, x) == place.x })
      and (any y in 0..sheet.rows { lies_at(earlier, :y, y) == place.y })
  }
}

pub spec fn are_possible(sheet: Sheet, moves: [Move]) -> Bool {
  every i in 0..moves.size { is_possible(sheet, moves[..i], moves[i]) }
}

// The paper never tears or stretches: neighbors on the sheet stay side by side, or lie one on the
// other where a crease runs between them.
pub proof fn never_tears(moves: [Move], axis: Axis, start: Int) {
  claim -1 <= lies_at(moves, axis, start + 1) - lies_at(moves, axis, start) <= 1

  if not moves.is_empty() { never_tears(moves[..moves.size - 1], axis, start) }
}
