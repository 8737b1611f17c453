// A Session runs the view with no terminal.
import extra/tui { Color, Frame }
import ./helpers { pattern }
import ./levels { Level }

const up = "\x1b[A"
const down = "\x1b[B"
const right = "\x1b[C"
const left = "\x1b[D"

type Player { state: Game, session: ui.Session }

fn Player.new(level: Level, seed: u64 = 0, size: (Int, Int) = (80, 24)) -> Player {
  Player { state: Game.new(level, seed), session: ui.Session.new(size) }
}

fn Player.press(edit self, typed: Str) -> Frame {
  @session.send_keys(typed)
  @session.render((edit provider) => with ui.View = edit provider { show(edit @state) })
}

// The screen is narrow, so that each cell has one row.
fn screen_after(level: Level, typed: Str) -> Frame {
  var player = Player(level, size: (72, 24))
  player.press(typed)
}

// Returns the cells of one board, which are at the left or the right of the screen. A blank cell is
// a dot, and there's a slash between rows.
fn cells_shown(frame: Frame, is_target: Bool = false) -> Text {
  var rows = List<Text>()
  for line in frame.text().lines() {
    chars = line.pad_end(frame.columns).char_list()
    var half = ""
    for char in if is_target { chars[frame.columns / 2..] } else { chars[..frame.columns / 2] } {
      half.push_char(if char is '┃' | '╏' { '│' } else { char })
    }

    cells = half.split_text("│").list()
    if cells.size < 3 or half.contains("─") or half.contains("━") or half.contains("╍") { continue }
    rows.push(
      cells[1..cells.size - 1].map(cell => if cell.is_blank() { "." } else { cell.trim() }).join("")
    )
  }

  rows.join("/")
}

fn background_of(frame: Frame, text: Str) -> Color? {
  runs = frame.runs()[1..].flat_map(row => copy row)
  runs.first_where(run => run.text == text)?.style.background
}

test "the first screen has a flat sheet, the target and the limits" {
  frame = screen_after(1, "")
  expect cells_shown(frame) == "....../....../....../......"
  target = pattern(Game.new(1, 0).round.puzzle.solution)
  expect cells_shown(frame, is_target: true) == target.replace("o", "●")
  expect frame.text().contains("Level 1 of 12    Folds ◆    Punches ● ●")
}

test "a cell's number and color show its layers" {
  frame = screen_after(2, "{left}d{up}{up}s")
  expect cells_shown(frame) == "4422/4422/22../22.."
  expect background_of(frame, "2") == boards.layer_color(2)
  expect background_of(frame, "4") == boards.layer_color(4)
}

test "each number of layers that four folds can make has its own color" {
  counts = [1, 2, 3, 4, 5, 6, 7, 8, 9, 10, 12, 16]
  expect Set.of(counts.map(count => boards.layer_color(count))).size == counts.size
}

test "an overhanging flap stays on the board" {
  expect cells_shown(screen_after(1, "{left}{left}a")) == "....2/....2/....2/....2"
  expect cells_shown(screen_after(1, "{down}{down}s")) == "222222/....../......"
}

test "a hole that a flap covers is a ring" {
  expect cells_shown(screen_after(1, "\t ")) == "....../....../...●../......"
  expect cells_shown(screen_after(1, "\t \td{right}")) == "222/222/○22/222"
}

test "the target shows each crease and each cell that the tool would reach" {
  expect screen_after(2, "a").text().lines().any(line => line.count("┃") == 3)
  expect screen_after(2, "aww").text().count("┏") == 1 + 4
}

test "undo gives back the screen" {
  expect screen_after(1, "{left}a u\x7f").text() == screen_after(1, left).text()
}

test "every level fits on 80 by 24" {
  var player = Player(each(1..=last_level))
  text = player.press("").text()
  expect text.contains("Target") and not text.contains("…")
}

test "a screen of any size can be drawn" (level: Level, columns: u8, rows: u8) {
  var player = Player(level, size: (Int(columns), Int(rows % 64)))
  text = player.press("a").text()
  if columns >= 40 and rows % 64 >= 5 { expect text.contains("Target") or text.contains("Enlarge") }
}
