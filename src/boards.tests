// Someone at the screen copies the game with real paper. They fold where the crease is drawn and
// punch where the punch is drawn, and after each key the screen has to show what's in their hands.
// Nothing here looks at the game's own state.
import colors { ColorSupport }
import random
import extra/tui { Run }
import ./grid { Direction }
import ./levels { Level, Plan, last_level, plan_for }
import ./piles { Piles, flat_piles }
import ./player { Player, arrow, letter }
import ./screen { Board, Edge, Hole, Scale, Screen, Square, read_screen }

type Copier {
  player: Player,
  level: Level,
  sheet: Sheet,
  scale: Scale,
  shown: Screen,
  wanted: Set<Cell>,
  paper: Piles,
  past: List<Made> = [],
  // The paper and its past, from each time that it was started over.
  thrown_away: List<(Piles, List<Made>)> = [],
}

// A fold or a punch, and the paper as it was before.
data Made { is_fold: Bool, before: Piles }

// The terminal has just enough rows for this scale.
fn Copier.new(level: Level, scale: Scale, seed: u64) -> Copier {
  sheet = plan_for(level).sheet
  size = (max(2 * sheet.columns * scale.columns + 4, 80), sheet.rows * scale.rows + 6)
  var player = Player(level, seed, size)
  shown = read_screen(player.press(""), sheet, scale)
  wanted = Set.of(sheet.cells().filter(cell => shown.target.squares[cell].hole is :solid))
  Copier { player, level, sheet, scale, shown, wanted, paper: flat_piles(sheet) }
}

fn Copier.press(edit self, typed: Str) {
  @shown = read_screen(@player.press_and_land(typed), @sheet, @scale)
}

type Press = arrow(Direction) | fold(Direction) | tab | space | start_over | undo

fn Copier.play(edit self, press: Press) {
  tool = @tool_shown()
  match press {
    :arrow(toward) => {
      @press(arrow(toward))
      @expect_nudged(tool, toward)
    }
    :tab => @press("\t")
    :fold(toward) => {
      if tool is :crease(axis, line) and axis == toward.axis and @folds_left() > 0 {
        @past.push(Made { is_fold: true, before: @paper })
        expect @paper.fold_over(toward, line)
        @paper.slide_onto(@sheet)
      }

      @press(letter(toward))
    }
    :space => {
      if tool is :punch(at) and @punches_left() > 0 and @hole_at(at) is not :solid {
        @past.push(Made { is_fold: false, before: @paper })
        expect @paper.punch_through(at.x, at.y)
      }

      @press(" ")
    }
    :start_over => {
      @press("c")
      if @past.is_empty() {
        expect @tool_shown() == tool and @shown.message == "This sheet is already fresh."
      } else {
        @thrown_away.push((@paper, @past))
        @paper = flat_piles(@sheet)
        @past = []
        expect @tool_shown() == :crease(:x, @sheet.columns / 2)
      }
    }
    :undo => {
      if @past.pop() is some(made) {
        @paper = made.before
      } else if @thrown_away.pop() is some((paper, past)) {
        @paper = paper
        @past = past
      }

      @press("u")
    }
  }

  @expect_header_shown()
  @expect_paper_shown()
  @expect_target_shown()
}

// Opens the folds, last first, and then reads the marks.
fn Copier.open(edit self) {
  folds = @past.filter(made => made.is_fold)
  if folds.is_empty() { @press("\r") }
  for index, made in reverse folds {
    @press("\r")
    @paper.piles = made.before.piles
    if index > 0 { @expect_paper_shown() }
    expect @shown.paper.heavy.is_empty() and @shown.target.heavy.is_empty()
  }

  @expect_header_shown()
  @expect_marks_shown()
}

fn Copier.folds_left(self) -> Int { plan_for(@level).folds - @past.count(made => made.is_fold) }

fn Copier.punches_left(self) -> Int {
  plan_for(@level).punches - @past.count(made => not made.is_fold)
}

fn Copier.hole_at(self, at: Cell) -> Hole {
  pile = @paper.piles[(at.x, at.y)]
  holes = pile.count(cell => @paper.holes.has(cell))
  if holes == 0 { :no_hole } else if holes == pile.size { :solid } else { :ring }
}

type ToolShown = crease(Axis, Int) | punch(Cell)

// The heavy lines on the paper have to go round one cell, or right across the paper.
fn Copier.tool_shown(self) -> ToolShown {
  Board { squares, heavy, .. } = @shown.paper
  cells = squares.keys()
  if cells.first_where(cell => heavy == outlines([cell])) is some(cell) { return :punch(cell) }

  some(Edge { axis, cell }) = copy heavy.keys().first() else panic("no tool is shown")
  line = cell.along(axis)
  expect heavy == edges_between(cells, axis, (_, after) => after.along(axis) == line)
  :crease(axis, line)
}

fn outlines(cells: [Cell]) -> Set<Edge> {
  var edges = Set<Edge>()
  for cell in cells {
    for axis in Axis.all {
      edges.extend([Edge { axis, cell }, Edge { axis, cell: step(cell, axis.forward) }])
    }
  }

  edges
}

fn edges_between(cells: [Cell], axis: Axis, is_wanted: fn(Cell, Cell) -> Bool) -> Set<Edge> {
  inner = cells.filter(cell => cells.has(step(cell, axis.backward)))
  wanted = inner.filter(cell => is_wanted(step(cell, axis.backward), cell))
  Set.of(wanted.map(cell => Edge { axis, cell }))
}

fn step(cell: Cell, toward: Direction) -> Cell {
  match toward {
    :left => Cell { ..cell, x: cell.x - 1 }
    :right => Cell { ..cell, x: cell.x + 1 }
    :up => Cell { ..cell, y: cell.y - 1 }
    :down => Cell { ..cell, y: cell.y + 1 }
  }
}

// An arrow moves the tool by one cell, as far as the paper goes, or else turns the crease.
fn Copier.expect_nudged(self, before: ToolShown, toward: Direction) {
  (low, high) = @paper.edges(toward.axis)
  after = @tool_shown()
  match before {
    :punch(at) => {
      next = step(at, toward)
      expect after == :punch(if @paper.piles.has((next.x, next.y)) { next } else { at })
    }
    :crease(axis, line) if axis == toward.axis => {
      next = if toward is :left | :up { line - 1 } else { line + 1 }
      expect after == :crease(axis, if low < next < high { next } else { line })
    }
    :crease(_, _) => expect after is :crease(axis, _) and (axis == toward.axis) == (high - low > 1)
  }
}

fn Copier.expect_header_shown(self) {
  folds = @past.count(made => made.is_fold)
  diamonds = "◆ ".repeat(@folds_left()) + "◇ ".repeat(folds)
  circles = "● ".repeat(@punches_left()) + "○ ".repeat(@past.size - folds)
  expect @shown.header
    == "Fold and Punch    Level {@level} of 12    Folds {diamonds}   Punches {circles}".trim()
}

const green: Color = :numbered(114)
const red: Color = :numbered(203)
const yellow: Color = :numbered(220)

fn Copier.expect_marks_shown(self) {
  expect @shown.paper.dashed == @shown.target.dashed

  for cell in @sheet.cells() {
    square = @shown.paper.squares[cell]
    expect (square.hole, square.writing[..], square.background)
      == match (@paper.holes.has(cell), @wanted.has(cell)) {
        (true, true) => (Hole.solid, "✓", green)
        (true, false) => (Hole.solid, "✗", red)
        (false, true) => (Hole.ring, "?", yellow)
        (false, false) => (Hole.no_hole, "", layer_color(1))
      }
  }

  matching = @paper.holes.intersection(@wanted).size
  (extra, missing) = (@paper.holes.size - matching, @wanted.size - matching)
  expect @shown.message.ends_with("✓ {matching} matching   ✗ {extra} extra   ? {missing} missing")
  expect @shown.message.starts_with(if @paper.holes == @wanted { "Solved" } else { "Not yet." })
}

fn Copier.expect_paper_shown(self) {
  expect @shown.paper.squares.size == @paper.piles.size
  for (x, y), pile in @paper.piles {
    hole = @hole_at(Cell { x, y })
    writing = if pile.size > 1 and hole is :no_hole { "{pile.size}" } else { "" }
    expect @shown.paper.squares.get(Cell { x, y })
      == Square { background: layer_color(pile.size), hole, writing }
  }
}

// The target keeps its holes, and shows where the tool and the earlier creases fall.
fn Copier.expect_target_shown(self) {
  Board { squares, heavy, dashed } = @shown.target
  cells = @sheet.cells()
  for cell in cells {
    expect squares[cell].hole == if @wanted.has(cell) { Hole.solid } else { :no_hole }
  }

  lies = Map.of(cells, cell => (cell, @paper.find(cell)))
  expect heavy == match @tool_shown() {
    :punch(at) => outlines(@paper.piles[(at.x, at.y)])
    :crease(axis, line) => edges_between(cells, axis, (before, after) => {
      (lies[before].along(axis) < line) != (lies[after].along(axis) < line)
    })
  }

  creased = Axis.all.map(axis => edges_between(cells, axis, (a, b) => lies[a] == lies[b]))
  expect dashed == creased[0].union(creased[1]).difference(heavy)
}

// Arrows come most often, so that folds are off center and often overhang.
fn random_press(edit rng: random.Rng) -> Press {
  toward = Direction.all[rng.below(4)]
  match rng.below(12) {
    0..=4 => :arrow(toward)
    5..=7 => :fold(toward)
    8 | 9 => :space
    10 => :tab
    else => :undo
  }
}

test "the screen shows what real paper does, at every level and size" {
  (level, scale) = (each(1..=last_level), each(Scale.all))
  seed = u64(3 * level + Int(scale))
  var rng = random.new(seed), copier = Copier(level, scale, seed)
  for _ in 0..40 { copier.play(random_press(edit rng)) }
  copier.open()
}

test "the screen shows what real paper does after any keys" (
  level: Level,
  scale: Scale,
  seed: u32,
  presses: List<Press>,
) {
  var copier = Copier(level, scale, seed)
  for press in presses.first_items(30) { copier.play(press) }
  copier.open()
}

test "the screen follows an overhang, a covered hole and a hole right through" {
  var copier = Copier(2, each(Scale.all), 0)
  toward = each(Direction.all)
  for press in [Press.space, :space, :tab, :arrow(toward), :arrow(toward), :fold(toward)] {
    copier.play(press)
  }

  expect copier.past.size == 2
  copier.open()
}

test "doing what each hint says, where it's drawn, makes the target that's drawn" {
  level = each(1..=last_level)
  var copier = Copier(level, Scale.all[level % 3], 7)
  for _ in 0..plan_for(level).folds + plan_for(level).punches {
    copier.press("h")
    hint = copy copier.shown.message
    toward = Direction.all.first_where(way => {
      hint == "Hint: press {letter(way)} to fold {way.name} on this line."
    })

    expect (toward is none) == (hint == "Hint: press Space to punch here.")
    copier.play(if toward is some(way) { :fold(way) } else { :space })
  }

  expect copier.paper.holes == copier.wanted
  copier.open()
}

// Returns every thickness that up to this many folds can give a strip of paper.
fn thicknesses(strip: Piles, folds: Int) -> Set<Int> {
  var found = Set.of(strip.piles.map((_, pile) => pile.size))
  (low, high) = strip.edges(:x)
  for line in low + 1..high {
    var folded = copy strip
    if folds > 0 and folded.fold_over(:left, line) { found.add_all(thicknesses(folded, folds - 1)) }
  }

  found
}

// Returns what a terminal is sent for this color, which is the nearest one that it has.
fn as_sent(color: Color, palette: ColorSupport) -> Text {
  tui.format_runs([Run { text: " ", style: Style { background: color } }], palette)
}

// Returns every number of layers that some level's folds can make.
fn layer_counts() -> List<Int> {
  var counts = Set<Int>()
  for level in 1..=last_level {
    Plan { sheet, folds, .. } = plan_for(level)
    for folds_across in 0..=folds {
      across = thicknesses(flat_piles(Sheet { columns: sheet.columns, rows: 1 }), folds_across)
      down = thicknesses(flat_piles(Sheet { columns: sheet.rows, rows: 1 }), folds - folds_across)
      for thickness in across { counts.extend(down.map(other => thickness * other)) }
    }
  }

  counts.keys().sorted()
}

fn expect_told_apart(colors_used: [Color]) {
  for palette in [ColorSupport.ansi16, :ansi256, :true_color] {
    expect Set.of(colors_used.map(color => as_sent(color, palette))).size == colors_used.size
  }
}

test "each number of layers has its own color on any color terminal, and hides no line or hole" {
  counts = layer_counts()
  expect counts == [1, 2, 3, 4, 5, 6, 7, 8, 9, 10, 12, 14, 16]

  inks = [Color.numbered(16), tool_color, old_crease_color]
  expect_told_apart(counts.map(count => layer_color(count)) + inks)
}

test "each mark stands out from the opened paper on any color terminal" {
  expect_told_apart(Mark.all.map(mark => mark_look(mark).0 else layer_color(1)))
}

test "folding in half changes the paper's color on a terminal with 16 colors" {
  var copier = Copier(1, :small, 0)
  corner = Cell { x: 0, y: 0 }
  flat = as_sent(copier.shown.paper.squares[corner].background, :ansi16)
  copier.play(:fold(:left))
  expect as_sent(copier.shown.paper.squares[corner].background, :ansi16) != flat
}
