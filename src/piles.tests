// A model that works the way hands do. It moves whole piles of layers about the table, and its
// punch goes through whichever pile is there. Each layer is labeled with its cell of the sheet.
import ./grid { Cell, Direction, Sheet }

pub data Piles { piles: Map<(Int, Int), List<Cell>>, holes: Set<Cell> }

pub fn flat_piles(sheet: Sheet) -> Piles {
  var piles = Map<(Int, Int), List<Cell>>()
  for x in 0..sheet.columns {
    for y in 0..sheet.rows { piles[(x, y)] = [Cell { x, y }] }
  }

  Piles { piles, holes: Set() }
}

// Returns false if there's nothing to lift, or nothing to hold down.
pub fn Piles.fold_over(edit self, toward: Direction, line: Int) -> Bool {
  var landed = Map<(Int, Int), List<Cell>>(), lifted = 0
  for (x, y), pile in @piles {
    place = match toward {
      :left if x >= line => (line - 1 - (x - line), y)
      :right if x < line => (line + (line - 1 - x), y)
      :up if y >= line => (x, line - 1 - (y - line))
      :down if y < line => (x, line + (line - 1 - y))
      else => (x, y)
    }

    if place != (x, y) { lifted += 1 }
    landed.get_or_insert(place, []).extend(pile)
  }

  if lifted == 0 or lifted == @piles.size { return false }
  @piles = landed
  true
}

pub fn Piles.punch_through(edit self, x: Int, y: Int) -> Bool {
  pile = @piles.get((x, y)) else return false
  @holes.extend(pile)
  true
}
