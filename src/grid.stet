// The words for places and moves. The paper lies on an endless gridded table, on which the flat
// sheet's top left cell is at (0, 0). A flap that overhangs may reach negative coordinates.

// x counts columns to the right, and y counts rows downward.
pub table Axis | backward: Direction | forward: Direction {
  x            | :left               | :right
  y            | :up                 | :down
}

pub fn Axis.other(self) -> Axis {
  if self is :x { :y } else { :x }
}

pub data Cell { x: Int, y: Int }

pub fn Cell.along(self, axis: Axis) -> Int {
  match axis {
    :x => @x
    :y => @y
  }
}

pub fn Cell.moved_to(self, axis: Axis, at: Int) -> Cell {
  match axis {
    :x => Cell { x: at, y: @y }
    :y => Cell { x: @x, y: at }
  }
}

// The number of cells along a sheet's edge. A side of 20 is far more than a terminal can show.
pub type Side = Int where 1 <= it <= 20

pub data Sheet { columns: Side, rows: Side }

pub fn Sheet.length(self, axis: Axis) -> Side {
  match axis {
    :x => @columns
    :y => @rows
  }
}

pub fn Sheet.has(self, cell: Cell) -> Bool { 0 <= cell.x < @columns and 0 <= cell.y < @rows }

// Returns the flat sheet's cells in reading order.
pub fn Sheet.cells(self) -> List<Cell> {
  claim every cell: Cell { result.has(cell) == @has(cell) }
  claim result.all_distinct(cell => cell) and result.size == @columns * @rows

  var cells = List<Cell>()
  for y in 0..@rows {
    for x in 0..@columns {
      invariant every cell in cells { cell.y < y or (cell.y == y and cell.x < x) }

      cells.push(Cell { x, y })
    }
  }

  cells
}

pub table Direction | axis: Axis | step: Int {
  left              | :x         | -1
  right             | :x         | 1
  up                | :y         | -1
  down              | :y         | 1
}

// The crease is the grid line between coordinates `line - 1` and `line`. A fold toward the left
// lifts all the paper on the crease's right, and lays it over to the left.
pub data Fold { toward: Direction, line: Int }

// Returns where the paper at this coordinate of the fold's axis ends up.
pub fn Fold.landing(self, at: Int) -> Int {
  mirrored = 2 * @line - 1 - at
  if @toward.step < 0 { min(at, mirrored) } else { max(at, mirrored) }
}

pub type Move = fold(Fold) | punch(Cell)
