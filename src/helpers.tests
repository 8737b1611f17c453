// Short ways to write moves and patterns in tests.
import ./grid { Cell, Direction, Fold, Move, Sheet }
import ./paper { Paper }

pub fn fold(toward: Direction, line: Int) -> Move { :fold(Fold { toward, line }) }

pub fn punch(x: Int, y: Int) -> Move { :punch(Cell { x, y }) }

pub fn paper_after(columns: grid.Side, rows: grid.Side, moves: [Move]) -> Paper {
  var folded = Paper.new(Sheet { columns, rows })
  for move in moves { folded.play(move) }
  folded
}

// Draws the opened sheet, with an o for each hole and a slash between rows.
pub fn pattern(folded: Paper) -> Text {
  var text = ""
  for cell in folded.sheet.cells() {
    if cell.x == 0 and cell.y > 0 { text.add("/") }
    text.add(if folded.has_hole(cell) { "o" } else { "." })
  }

  text
}
