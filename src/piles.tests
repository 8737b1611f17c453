// A model that works the way hands do. It moves whole piles of layers about the table, and its
// punch goes through whichever pile is there. Each layer is labeled with its cell of the sheet.
import ./grid { Axis, Cell, Direction, Sheet }

pub data Piles { piles: Map<(Int, Int), List<Cell>>, holes: Set<Cell> }

pub fn flat_piles(sheet: Sheet) -> Piles {
  var piles = Map<(Int, Int), List<Cell>>()
  for x in 0..sheet.columns {
    for y in 0..sheet.rows { piles[(x, y)] = [Cell { x, y }] }
  }

  Piles { piles, holes: Set() }
}

// Returns false if there's nothing to lift, or nothing to hold down.
pub fn Piles.fold_over(edit self, toward: Direction, line: Int) -> Bool {
  var landed = Map<(Int, Int), List<Cell>>(), lifted = 0
  for (x, y), pile in @piles {
    place = match toward {
      :left if x >= line => (line - 1 - (x - line), y)
      :right if x < line => (line + (line - 1 - x), y)
      :up if y >= line => (x, line - 1 - (y - line))
      :down if y < line => (x, line + (line - 1 - y))
      else => (x, y)
    }

    if place != (x, y) { lifted += 1 }
    landed.get_or_insert(place, []).extend(pile)
  }

  if lifted == 0 or lifted == @piles.size { return false }
  @piles = landed
  true
}

pub fn Piles.punch_through(edit self, x: Int, y: Int) -> Bool {
  pile = @piles.get((x, y)) else return false
  @holes.extend(pile)
  true
}

// Returns the grid lines at the paper's two edges.
pub fn Piles.edges(self, axis: Axis) -> (Int, Int) {
  places = @piles.keys().map(((x, y)) => if axis is :x { x } else { y }).sorted()
  (places[0], places[places.size - 1] + 1)
}

// Pushes the paper just far enough that none of it is outside the flat sheet's place.
pub fn Piles.slide_onto(edit self, sheet: Sheet) {
  (left, right) = @edges(:x)
  (top, bottom) = @edges(:y)
  across = max(-left, 0) - max(right - sheet.columns, 0)
  down = max(-top, 0) - max(bottom - sheet.rows, 0)
  @piles = Map.of_pairs(@piles.map(((x, y), pile) => ((x + across, y + down), copy pile)))
}

// Returns where a cell of the sheet lies.
pub fn Piles.find(self, cell: Cell) -> Cell {
  for (x, y), pile in @piles {
    if pile.has(cell) { return Cell { x, y } }
  }

  panic("no cell is ever lost")
}
