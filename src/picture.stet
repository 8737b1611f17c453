// Gridded paper, drawn in characters. A picture has the table's coordinates times its zoom, so it
// can extend in any direction.
import extra/tui { Color, Frame, Style }
import ./grid { Axis, Cell, Fold }

// A cell's size in characters, including one grid line, and how a hole looks at that size.
pub table Zoom | columns: Int | rows: Int | disc: Str             | ring: Str {
  small        | 4            | 2         | "●"                   | "○"
  medium       | 6            | 3         | "▗▄▖\n▝▀▘"            | "╭─╮\n╰─╯"
  large        | 8            | 4         | " ▄▄▄ \n▐███▌\n ▀▀▀ " | "╭───╮\n│   │\n╰───╯"
}

pub fn Zoom.along(self, axis: Axis) -> Int {
  if axis is :x { @columns } else { @rows }
}

// A disc is a hole that you can see through, and a ring is one that you can't.
pub type Spot = disc | ring

// How one cell looks. `fill` colors just its inside, where `paper` also colors its grid lines.
pub data Face {
  place: Cell,
  paper: Color,
  fill: Color? = none,
  spot: Spot? = none,
  label: Text = "",
}

data Glyph { char: Char, style: Style }

pub type Picture { zoom: Zoom, glyphs: Map<Cell, Glyph> }

const ink: Color = :numbered(16)
const grid_ink: Color = :numbered(246)

// Where two faces share a grid line, the later one colors it.
pub fn Picture.new(zoom: Zoom, faces: [Face]) -> Picture {
  var picture = Picture { zoom, glyphs: Map() }
  for face in faces { picture.draw_face(face) }
  picture
}

fn Picture.draw_face(edit self, face: Face) {
  (left, top) = (face.place.x * @zoom.columns, face.place.y * @zoom.rows)
  for y in 0..=@zoom.rows {
    for x in 0..=@zoom.columns {
      char = grid_char(x % @zoom.columns == 0, y % @zoom.rows == 0)
      background = if char == ' ' { face.fill else face.paper } else { face.paper }
      @glyphs[Cell { x: left + x, y: top + y }] = Glyph {
        char,
        style: Style { color: grid_ink, background },
      }
    }
  }

  if face.spot is some(spot) {
    art = if spot is :disc { @zoom.disc } else { @zoom.ring }
    for row, line in art.lines() { @write(left + 2, top + 1 + row, line, ink) }
    @write(left + 1, top + 1, face.label, ink)
  } else {
    @write(left + @zoom.columns / 2, top + @zoom.rows / 2, face.label, ink)
  }
}

table grid_char(is_on_upright: Bool, is_on_level: Bool) -> Char {
  true  | true  => '┼'
  true  | false => '│'
  false | true  => '─'
  false | false => ' '
}

// Writes on paper that's already drawn, and keeps its color. A space leaves what's there.
fn Picture.write(edit self, x: Int, y: Int, text: Str, color: Color) {
  for offset, char in text.char_list() {
    if char != ' ' and edit @glyphs.get(Cell { x: x + offset, y }) is some(glyph) {
      glyph = Glyph { char, style: Style { color, background: glyph.style.background } }
    }
  }
}

pub type Stroke = solid | dashed

// Traces a grid line right across the paper.
pub fn Picture.trace_line(edit self, axis: Axis, line: Int, stroke: Stroke, color: Color) {
  text = stroke_text(axis, stroke)
  for at in @glyphs.keys() {
    if at.along(axis) == line * @zoom.along(axis) { @write(at.x, at.y, text, color) }
  }
}

table stroke_text(axis: Axis, stroke: Stroke) -> Str {
  :x | :solid  => "┃"
  :y | :solid  => "━"
  :x | :dashed => "╏"
  :y | :dashed => "╍"
}

pub fn Picture.outline(edit self, place: Cell, color: Color) {
  (left, top) = (place.x * @zoom.columns, place.y * @zoom.rows)
  edge = "━".repeat(@zoom.columns - 1)
  sides = "┃{" ".repeat(@zoom.columns - 1)}┃"
  @write(left, top, "┏{edge}┓", color)
  for y in 1..@zoom.rows { @write(left, top + y, sides, color) }
  @write(left, top + @zoom.rows, "┗{edge}┛", color)
}

// Returns the picture with a fold's flap partly over, where `progress` goes from 0 to 1. Seen from
// above, the flap narrows toward the crease, and then widens on the other side.
pub fn Picture.with_flap_lifted(self, fold: Fold, progress: F64) -> Picture {
  axis = fold.toward.axis
  crease = fold.line * @zoom.along(axis)
  var glyphs = copy @glyphs
  glyphs.retain((at, _) => (at.along(axis) - crease) * fold.toward.step >= 0)
  for at, glyph in @glyphs {
    distance = at.along(axis) - crease
    if distance * fold.toward.step < 0 {
      glyphs[at.moved_to(axis, crease + scaled(distance, 1.0 - 2.0 * progress))] = glyph
    }
  }

  Picture { zoom: @zoom, glyphs }
}

pub fn scaled(length: Int, factor: F64) -> Int {
  (F64(length) * factor).round().to_int() else panic("a length on the screen is small")
}

// Paints the picture with the table's origin at this column and row of the frame.
pub fn Picture.paint(self, edit frame: Frame, origin: Cell) {
  for at, glyph in @glyphs {
    frame.put(origin.x + at.x, origin.y + at.y, "{glyph.char}", glyph.style)
  }
}
