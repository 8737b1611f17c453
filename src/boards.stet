// The two boards: the player's paper on the left, and the target on the right.
import extra/tui { Color, Frame, Style }
import ./game { Game }
import ./grid { Axis, Cell, Sheet }
import ./paper { Paper }
import ./picture { Face, Picture, Spot, Zoom, scaled }
import ./real_paper { is_pierced, layers_at }
import ./round { Mark, Round }
import ./swing { Swing }

const target_color: Color = :numbered(153)
const tool_color: Color = :numbered(19)
const old_crease_color: Color = :numbered(241)

const min_gap = 2  // The columns between the boards.
const title_rows = 1

// Each count that four folds can make has its own color, and the last is for 16. A terminal with 16
// colors shows the one that's named. The other three of its colors are for lines and holes.
pub table layer_color(layers: Int) -> Color {
  1    => :numbered(255)  // bright white
  2    => :numbered(222)  // bright yellow
  3    => :numbered(150)  // bright green
  4    => :numbered(209)  // bright red
  5    => :numbered(250)  // white
  6    => :numbered(117)  // bright cyan
  7    => :numbered(137)  // red
  8    => :numbered(177)  // bright magenta
  9    => :numbered(147)  // bright blue
  10   => :numbered(142)  // yellow
  12   => :numbered(37)   // cyan
  14   => :numbered(133)  // magenta
  else => :numbered(71)   // green
}

pub table mark_look(mark: Mark) -> (Color?, Spot?, Str) {
  :blank    => (none, none, "")
  :matching => (:numbered(114), :disc, "✓")
  :extra    => (:numbered(203), :disc, "✗")
  :missing  => (:numbered(220), :ring, "?")
}

pub fn draw(edit frame: Frame, game: Game) {
  sheet = game.round().paper.sheet
  fits = Zoom.all.last_where(zoom => {
    (columns, rows) = room_needed(sheet, zoom)
    columns <= frame.columns and rows <= frame.rows
  })

  zoom = fits else return frame.put(0, 0, "Enlarge the terminal to 80 by 24.", Style {})

  (width, height) = board_size(sheet, zoom)
  gap = max((frame.columns - 2 * width) / 3, min_gap)
  top = title_rows + (frame.rows - title_rows - height + 1) / 2
  left = Cell { x: (frame.columns - 2 * width - gap) / 2, y: top }
  right = Cell { x: left.x + width + gap, y: left.y }

  frame.put(right.x, right.y - 1, "Target", Style { bold: true })
  target_picture(game, zoom).paint(edit frame, right)

  frame.put(left.x, left.y - 1, "Paper", Style { bold: true })
  if not game.shows_marks() { frame.append(" numbers are layers", Style { dim: true }) }
  draw_table(edit frame, sheet, zoom, left)
  if game.swing is some(flap) {
    draw_swing(edit frame, flap, game.round().paper, zoom, left)
  } else if game.shows_marks() {
    marked_picture(game.round(), zoom).paint(edit frame, left)
  } else {
    draw_paper(edit frame, game, zoom, left)
  }
}

fn board_size(sheet: Sheet, zoom: Zoom) -> (Int, Int) {
  (sheet.columns * zoom.columns + 1, sheet.rows * zoom.rows + 1)
}

fn room_needed(sheet: Sheet, zoom: Zoom) -> (Int, Int) {
  (width, height) = board_size(sheet, zoom)
  (2 * width + min_gap, height + title_rows)
}

// The target also shows where the tool and the earlier creases fall on the opened sheet.
fn target_picture(game: Game, zoom: Zoom) -> Picture {
  folded = game.round().paper
  var picture = Picture(zoom, folded.sheet.cells().map(place => Face {
    place,
    paper: target_color,
    spot: if game.round().puzzle.wants_hole(place) { :disc } else { none },
  }))

  trace_old_creases(edit picture, folded)
  if game.stage() is not :working { return picture }

  match game.tool().kind {
    :punch => for cell in folded.stack_at(game.tool().at) { picture.outline(cell, tool_color) }
    :crease(axis) => {
      positions = folded.positions(axis)
      crease = game.tool().at.along(axis)
      for line in 1..positions.size {
        if (positions[line - 1] < crease) != (positions[line] < crease) {
          picture.trace_line(axis, line, :solid, tool_color)
        }
      }
    }
  }

  picture
}

fn marked_picture(round: Round, zoom: Zoom) -> Picture {
  var picture = Picture(zoom, round.paper.sheet.cells().map(place => {
    (fill, spot, label) = mark_look(round.mark(place))
    Face { place, paper: layer_color(1), fill, spot, label }
  }))

  trace_old_creases(edit picture, round.paper)
  picture
}

fn trace_old_creases(edit picture: Picture, folded: Paper) {
  for axis in Axis.all {
    positions = folded.positions(axis)
    for line in 1..positions.size {
      if positions[line - 1] == positions[line] {
        picture.trace_line(axis, line, :dashed, old_crease_color)
      }
    }
  }
}

// Dots show the room that the flat sheet takes.
fn draw_table(edit frame: Frame, sheet: Sheet, zoom: Zoom, origin: Cell) {
  for y in 0..=sheet.rows {
    for x in 0..=sheet.columns {
      frame.put(origin.x + x * zoom.columns, origin.y + y * zoom.rows, "·", Style { dim: true })
    }
  }
}

fn draw_paper(edit frame: Frame, game: Game, zoom: Zoom, origin: Cell) {
  folded = game.shape()
  var picture = Picture(zoom, stack_faces(folded, game.round().paper))
  match game.tool().kind {
    _ if game.stage() is not :working => {}
    :punch => picture.outline(game.tool().at, tool_color)
    :crease(axis) => picture.trace_line(axis, game.tool().at.along(axis), :solid, tool_color)
  }

  picture.paint(edit frame, slid_origin(origin, folded, zoom))
}

fn draw_swing(edit frame: Frame, flap: Swing, punched: Paper, zoom: Zoom, origin: Cell) {
  var folded = copy flap.unfolded
  folded.play(:fold(flap.fold)) catch _ { panic("a swing shows a fold that was made") }
  (from, to) = (slid_origin(origin, flap.unfolded, zoom), slid_origin(origin, folded, zoom))
  progress = flap.progress()

  picture = Picture(zoom, stack_faces(flap.unfolded, punched))
  picture.with_flap_lifted(flap.fold, progress).paint(edit frame, Cell {
    x: from.x + scaled(to.x - from.x, progress),
    y: from.y + scaled(to.y - from.y, progress),
  })
}

fn slid_origin(origin: Cell, folded: Paper, zoom: Zoom) -> Cell {
  Cell {
    x: origin.x + slide(folded, :x) * zoom.columns,
    y: origin.y + slide(folded, :y) * zoom.rows,
  }
}

// Returns how many cells the paper is slid to keep it on its board. It moves only when a flap
// would overhang the board, and no further than it has to.
fn slide(folded: Paper, axis: Axis) -> Int {
  var cells = 0
  for count in 1..=folded.moves.size {
    (low, high) = folded.rewound(count).extent(axis)
    cells = cells.clamp(-low, folded.sheet.length(axis) - high)
  }

  cells
}

// Returns the stacks of `folded`, with the holes of `punched`.
// The thickest stacks come first, so that a grid line takes the color of its thinner side.
fn stack_faces(folded: Paper, punched: Paper) -> List<Face> {
  claim every place: Cell {
    result.any(face => face.place == place)
      == (layers_at(folded.sheet, folded.moves, place).size > 0)
  }

  claim every face in result { shows_stack(face, folded, punched) }

  var faces =
    folded.stacks().map((place, layers) => (layers.size, stack_face(place, layers, punched)))
  faces.sort_by(stack => -stack.0)
  faces.map(stack => stack.1)
}

fn stack_face(place: Cell, layers: [Cell], punched: Paper) -> Face {
  claim result.place == place
  claim shows(result, layers.size, layers.count(cell => is_pierced(punched.moves, cell)))

  holes = layers.count(cell => punched.has_hole(cell))
  spot: Spot? = if holes == layers.size { :disc } else if holes > 0 { :ring } else { none }
  label = if layers.size > 1 and spot is none { "{layers.size}" } else { "" }
  Face { place, paper: layer_color(layers.size), spot, label }
}

spec fn shows_stack(face: Face, folded: Paper, punched: Paper) -> Bool {
  layers = layers_at(folded.sheet, folded.moves, face.place)
  shows(face, layers.size, layers.count(cell => is_pierced(punched.moves, cell)))
}

// The color and the number tell the layers. There's a disc if each layer has a hole, and a ring if
// only some do, and either takes the number's place.
spec fn shows(face: Face, layers: Size, holes: Int) -> Bool {
  opaque

  face.paper == layer_color(layers)
    and face.fill is none
    and (face.spot is some(:disc)) == (holes == layers)
    and (face.spot is some(:ring)) == (0 < holes < layers)
    and if layers > 1 and holes == 0 {
      face.label == signed_decimal(layers)
    } else {
      face.label == ""
    }
}
