// Reads a screen as a player does, from its characters and colors alone. It shares nothing with the
// code that draws.
import extra/tui { Color, Frame }
import ./grid { Axis, Cell, Sheet }

// The size of a cell in characters, with one grid line.
pub table Scale | columns: Int | rows: Int {
  small         | 4            | 2
  medium        | 6            | 3
  large         | 8            | 4
}

pub type Hole = no_hole | solid | ring

// The inside of one cell. Its writing is a number of layers, or a mark.
pub data Square { background: Color, hole: Hole, writing: Text }

// The piece of grid line along a cell's left edge if the axis is x, or else along its top.
pub data Edge { axis: Axis, cell: Cell }

// Cells are counted from the board's top left, and only those with paper have a square.
pub data Board { squares: Map<Cell, Square>, heavy: Set<Edge>, dashed: Set<Edge> }

pub data Screen { header: Text, message: Text, paper: Board, target: Board }

type Grid = List<List<(Char, Color)>>

pub fn read_screen(frame: Frame, sheet: Sheet, scale: Scale) -> Screen {
  lines = frame.text().lines().map(line => copy line)
  chars: Grid = frame.runs().map(row => {
    row.flat_map(run => run.text.char_list().map(char => {
      is_hidden = run.style.color == run.style.background and run.style.color is not :usual
      (if is_hidden { ' ' } else { char }, run.style.background)
    }))
  })

  Screen {
    header: lines[0].trim(),
    message: lines[frame.rows - 3].trim(),
    paper: read_board(chars, below_title(lines, "Paper"), sheet, scale),
    target: read_board(chars, below_title(lines, "Target"), sheet, scale),
  }
}

fn below_title(lines: [Text], title: Str) -> Cell {
  row = lines.find_where(line => line.contains(title)) else panic("there's no {title}")
  Cell { x: lines[row].cut_text(title).0.char_count(), y: row + 1 }
}

fn read_board(chars: Grid, origin: Cell, sheet: Sheet, scale: Scale) -> Board {
  var board = Board { squares: Map(), heavy: Set(), dashed: Set() }
  for y in 0..=sheet.rows {
    for x in 0..=sheet.columns {
      cell = Cell { x, y }
      (left, top) = (origin.x + x * scale.columns, origin.y + y * scale.rows)
      if x < sheet.columns and y < sheet.rows {
        square = read_square(chars, left, top, scale)
        if square.background is not :usual { board.squares[cell] = square }
      }

      for char in [char_at(chars, left, top + 1).0, char_at(chars, left + 1, top).0] {
        match char {
          '┃' => board.heavy.add(Edge { axis: :x, cell })
          '━' => board.heavy.add(Edge { axis: :y, cell })
          '╏' => board.dashed.add(Edge { axis: :x, cell })
          '╍' => board.dashed.add(Edge { axis: :y, cell })
          else => {}
        }
      }
    }
  }

  board
}

fn read_square(chars: Grid, left: Int, top: Int, scale: Scale) -> Square {
  var drawing = "", writing = ""
  for y in 1..scale.rows {
    for x in 1..scale.columns {
      match char_at(chars, left + x, top + y).0 {
        ' ' => {}
        char if char is '0'..='9' | '✓' | '✗' | '?' => writing.push_char(char)
        char => drawing.push_char(char)
      }
    }
  }

  hole: Hole = match (scale, drawing[..]) {
    (_, "") => :no_hole
    (:small, "●") | (:medium, "▗▄▖▝▀▘") | (:large, "▄▄▄▐███▌▀▀▀") => :solid
    (:small, "○") | (:medium, "╭─╮╰─╯") | (:large, "╭───╮││╰───╯") => :ring
    else => panic("a cell shows {drawing}")
  }

  Square { background: char_at(chars, left + 1, top + 1).1, hole, writing }
}

// A row's runs leave out the blanks at its end.
fn char_at(chars: Grid, x: Int, y: Int) -> (Char, Color) { chars[y].get(x) else (' ', :usual) }
