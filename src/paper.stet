// A sheet of paper that can be folded and punched. It stores only the moves that were made, and
// finds a cell by following it through them.
import ./grid { Axis, Cell, Move, Sheet }
import ./real_paper { are_possible, is_pierced, is_possible, layers_at, lies_at, lies_on }

pub type Paper { pub readonly sheet: Sheet, pub readonly moves: List<Move> }
  claim are_possible(@sheet, @moves)

// A move that real paper wouldn't allow.
pub type MissesPaper {}

pub fn Paper.new(sheet: Sheet) -> Paper { Paper { sheet, moves: [] } }

pub fn Paper.play(edit self, move: Move) {
  claim succeeds == is_possible(@sheet, old @moves, move)
  claim @moves == if succeeds { old @moves + [move] } else { old @moves }
  claim @sheet == old @sheet

  if not @allows(move) { fail MissesPaper {} }
  @moves.push(move)
}

fn Paper.allows(self, move: Move) -> Bool {
  claim result == is_possible(@sheet, @moves, move)

  match move {
    :fold(fold) => {
      positions = @positions(fold.toward.axis)
      positions.any(at => at < fold.line) and positions.any(at => at >= fold.line)
    }
    :punch(place) => @positions(:x).has(place.x) and @positions(:y).has(place.y)
  }
}

// Returns the paper as it was after its first `count` moves.
pub fn Paper.rewound(self, count: Size) -> Paper {
  require count <= @moves.size

  claim result.sheet == @sheet and result.moves == @moves[..count]

  Paper { sheet: @sheet, moves: @moves[..count] }
}

pub fn Paper.fold_count(self) -> Size { @moves.count(move => move is :fold(_)) }

pub fn Paper.punch_count(self) -> Size { @moves.count(move => move is :punch(_)) }

// Returns where each of the sheet's columns, or each of its rows, lies on the table.
pub fn Paper.positions(self, axis: Axis) -> List<Int> {
  claim result.size == @sheet.length(axis)
  claim every i in 0..result.size { result[i] == lies_at(@moves, axis, i) }

  List.filled_by(@sheet.length(axis), start => follow(@moves, axis, start))
}

// Returns the grid lines at the paper's two edges.
pub fn Paper.extent(self, axis: Axis) -> (Int, Int) {
  claim every i in 0..@sheet.length(axis) { result.0 <= lies_at(@moves, axis, i) < result.1 }
  claim any i in 0..@sheet.length(axis) { lies_at(@moves, axis, i) == result.0 }
  claim any i in 0..@sheet.length(axis) { lies_at(@moves, axis, i) == result.1 - 1 }

  positions = @positions(axis).sorted()
  (positions[0], positions[positions.size - 1] + 1)
}

// Returns where a cell of the sheet lies on the table.
pub fn Paper.place_of(self, cell: Cell) -> Cell {
  claim lies_on(@moves, cell, result)

  place_after(@moves, cell)
}

pub fn Paper.has_hole(self, cell: Cell) -> Bool {
  claim result == is_pierced(@moves, cell)

  var is_hole = false
  for i, move in @moves {
    if move == :punch(place_after(@moves[..i], cell)) { is_hole = true }
  }

  is_hole
}

// Returns the cells of the sheet that are stacked at this place on the table, one for each layer.
pub fn Paper.stack_at(self, place: Cell) -> List<Cell> {
  claim every cell: Cell {
    result.has(cell) == (@sheet.has(cell) and lies_on(@moves, cell, place))
  }

  claim result == layers_at(@sheet, @moves, place)

  @sheet.cells().filter(cell => @place_of(cell) == place)
}

// Returns every stack by its place, in one pass over the sheet.
pub fn Paper.stacks(self) -> Map<Cell, List<Cell>> {
  claim every place: Cell {
    result.has(place) == (layers_at(@sheet, @moves, place).size > 0)
  }

  claim every place, layers in result { layers == layers_at(@sheet, @moves, place) }

  cells = @sheet.cells()
  var stacks = Map<Cell, List<Cell>>()
  for done, cell in cells {
    invariant every place: Cell {
      layers = cells[..done].filter(each => lies_on(@moves, each, place))
      if stacks.has(place) { stacks[place] == layers and layers.size > 0 } else { layers.size == 0 }
    }

    stacks.get_or_insert(@place_of(cell), []).push(cell)
  }

  stacks
}

fn place_after(moves: [Move], cell: Cell) -> Cell {
  claim lies_on(moves, cell, result)

  Cell { x: follow(moves, :x, cell.x), y: follow(moves, :y, cell.y) }
}

fn follow(moves: [Move], axis: Axis, start: Int) -> Int {
  claim result == lies_at(moves, axis, start)

  var at = start
  for move in moves {
    if move is :fold(fold) and fold.toward.axis == axis { at = fold.landing(at) }
  }

  at
}
