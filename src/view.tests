import bytes
import extra/tui { Color, Frame }
import ./helpers { pattern }
import ./levels { Level }
import ./player {
  Player, arrow, down, hinted_key, keys_for_seed_0, keys_for_seed_1, left, letter, record_shown,
  right, up,
}

// Waits for any flap to land. The screen is narrow, so that each cell has one row.
fn screen_after(level: Level, typed: Str) -> Frame {
  var player = Player(level, size: (72, 24))
  _ = player.press(typed)
  player.wait(400ms)
}

// Returns the cells of one board, which are at the left or the right of the screen. A blank cell is
// a dot, and there's a slash between rows.
fn cells_shown(frame: Frame, is_target: Bool = false) -> Text {
  var rows = List<Text>()
  for line in frame.text().lines() {
    chars = line.pad_end(frame.columns).char_list()
    var half = ""
    for char in if is_target { chars[frame.columns / 2..] } else { chars[..frame.columns / 2] } {
      half.push_char(if char is '┃' | '╏' { '│' } else { char })
    }

    cells = half.split_text("│").list()
    if cells.size < 3 or half.contains("─") or half.contains("━") or half.contains("╍") { continue }
    rows.push(
      cells[1..cells.size - 1].map(cell => if cell.is_blank() { "." } else { cell.trim() }).join("")
    )
  }

  rows.join("/")
}

fn background_of(frame: Frame, text: Str) -> Color? {
  runs = frame.runs()[1..].flat_map(row => copy row)
  runs.first_where(run => run.text == text)?.style.background
}

test "the first screen has a flat sheet, the target and the limits" {
  frame = screen_after(1, "")
  expect cells_shown(frame) == "....../....../....../......"
  target = pattern(Game.new(1, 0).round().puzzle.solution)
  expect cells_shown(frame, is_target: true) == target.replace("o", "●")
  expect frame.text().contains("Level 1 of 12    Folds ◆    Punches ● ●")
}

test "the first win in README.md goes as it's told" {
  var player = Player(1, seed: 1, size: (72, 24))
  first = player.press("")
  expect first.text().contains("Folds ◆    Punches ● ●")
  expect cells_shown(first, is_target: true) == "....../..●●../..●●../......"
  expect cells_shown(player.press_and_land("a")) == "222/222/222/222"
  expect cells_shown(player.press("{right} ")) == "222/222/22●/222"
  expect cells_shown(player.press("{up} ")) == "222/22●/22●/222"
  expect player.press_and_land("\r").text().contains("Solved!   ✓ 4 matching")
  expect player.press("n").text().contains("Level 2 of 12")
}

test "a cell's number and color show its layers" {
  frame = screen_after(2, "{left}d{up}{up}s")
  expect cells_shown(frame) == "4422/4422/22../22.."
  expect background_of(frame, "2") == boards.layer_color(2)
  expect background_of(frame, "4") == boards.layer_color(4)
}

test "an overhanging flap stays on the board" {
  expect cells_shown(screen_after(1, "{left}{left}a")) == "....2/....2/....2/....2"
  expect cells_shown(screen_after(1, "{down}{down}s")) == "222222/....../......"
}

test "a hole that a flap covers is a ring" {
  expect cells_shown(screen_after(1, "\t ")) == "....../....../...●../......"
  expect cells_shown(screen_after(1, "\t \td{right}")) == "222/222/○22/222"
}

test "the target shows each crease and each cell that the tool would reach" {
  expect screen_after(2, "a").text().lines().any(line => line.count("┃") == 3)
  expect screen_after(2, "aww").text().count("┏") == 1 + 4
}

test "undo gives back the screen" {
  expect screen_after(1, "{left}a u\x7f").text() == screen_after(1, left).text()
}

test "Backspace undoes when it's sent as Ctrl-H, and isn't a hint" {
  var player = Player(1, seed: 1)
  expect player.press("a\x08").text().contains("Folds ◆    Punches ● ●")
  _ = player.press("{keys_for_seed_1}\r")
  expect player.wait(1s).text().contains("Counts as unaided.")
}

test "a key does the same in each way that terminals send it, wherever I am" {
  (usual, other) = each(
    ("u", "\x7f"),
    ("u", "\x08"),
    (up, "\x1bOA"),
    (down, "\x1bOB"),
    (right, "\x1bOC"),
    (left, "\x1bOD"),
  )

  before = each("", "a", "a  ", "ah", "aww\r", "\r", "ac", "n", "ar")
  var one = Player(2), another = Player(2)
  _ = (one.press(before), another.press(before))
  (one.page.trouble, another.page.trouble) = (:damaged, :damaged)
  expect another.press(other).runs() == one.press(usual).runs()
  expect bytes.encode(another.state.saved()) == bytes.encode(one.state.saved())
}

test "every level fits on 80 by 24" {
  var player = Player(each(1..=last_level))
  text = player.press("").text()
  expect text.contains("Target") and not text.contains("…")
}

test "a screen of any size can be drawn" (level: Level, columns: u8, rows: u8) {
  var player = Player(level, size: (Int(columns), Int(rows % 64)))
  text = player.press("a").text()
  if columns >= 40 and rows % 64 >= 5 { expect text.contains("Target") or text.contains("Enlarge") }
}

test "one key opens the paper a fold at a time, and then marks it" {
  var player = Player(2, size: (72, 24))
  expect cells_shown(player.press("aww ")) == "444/4●4/444"
  _ = player.press("\r")
  expect cells_shown(player.wait(500ms)) == "222/2●2/222/222/2●2/222"
  expect player.wait(2s).text().contains("matching")
}

test "the marks tell matching, extra and missing holes apart" {
  var player = Player(1, size: (72, 24))
  expect pattern(player.state.round().puzzle.solution) == ".o..o./....../..oo../......"
  _ = player.press("a{right} {down} \r")
  frame = player.wait(1s)
  expect cells_shown(frame) == ".?○..?○./....../..✓●✓●../..✗●✗●.."
  expect frame.text().contains("Not yet.   ✓ 2 matching   ✗ 2 extra   ? 2 missing")
}

test "every level can be won from the keyboard, and leads to the next" {
  level = each(1..=last_level)
  var player = Player(level, seed: each(1, 2))
  _ = player.make_holes()
  expect not player.press("").text().contains("Solved")

  _ = player.press("\r\r\r\r")
  text = player.wait(500ms).text()
  expect text.contains("Solved") and text.contains("0 extra") and text.contains("0 missing")
  expect player.press("n").text().contains("Level {min(level + 1, 12)} of 12")
}

// Returns how many columns the paper takes on the screen.
fn paper_width(frame: Frame) -> Int {
  row = frame.text().lines().first_where(line => line.contains("┼")) else panic("there's no paper")
  row.char_list()[..frame.columns / 2].count(char => char is '┼' | '─' | '┃')
}

test "a flap swings over and back, and then nothing is left running" {
  var player = Player(1, size: (72, 24))
  flat = paper_width(player.press(""))
  _ = player.press("a")
  in_the_air = paper_width(player.wait(75ms))
  folded = paper_width(player.wait(1s))
  expect folded < in_the_air < flat

  expect paper_width(player.press("u")) == folded
  expect paper_width(player.wait(1s)) == flat
  expect player.session.next_timeout() is none
}

test "no keys or waits disturb the target" (level: Level, choices: List<u8>) {
  var player = Player(level, size: (80, 24))
  _ = player.press("")
  for choice in choices.first_items(30) {
    events = player.session.active_events()
    player.session.send_event(events[choice % events.size])
    var frame = player.wait(25ms * (choice % 4))
    if frame.text().contains("Your record") { frame = player.press("r") }
    expect frame.text().contains("Target")
    if player.state.level() >= 3 {
      target = pattern(player.state.round().puzzle.solution)
      expect cells_shown(frame, is_target: true) == target.replace("o", "●")
    }
  }
}

test "a hint names its key, even after a miss" {
  expect screen_after(1, "h").text().contains("Hint: press a to fold left on this line.")
  expect screen_after(1, "ha h").text().contains("Undo 1 move.")
  expect screen_after(1, "w w\rh").text().contains("Hint:")
  expect screen_after(1, "hah h h").text().contains("Hint: press Enter")
}

// Asks for a hint, and expects all of it to show beside each message about the save.
fn expect_hint_shows(edit player: Player) {
  alone = player.press("h").text()
  hint = alone.lines()[21].trim()
  expect hint.starts_with("Hint: ")

  troubles: List<(Trouble, Str)> = [
    (:unreadable, "can't be read"),
    (:damaged, "damaged"),
    (:set_aside("damaged-1"), "set aside as damaged-1"),
    (:set_aside("damaged-1000"), "damaged-1000"),
  ]

  for (trouble, said) in troubles {
    player.page.trouble = trouble
    text = player.press("").text()
    expect text.contains(hint) and text.contains(said) and not text.contains("…")
    expect text.contains("Paper") and text.contains("Target")
    expect text.lines()[22..] == alone.lines()[22..]

    // Only a long name may take a row from the boards.
    if said != "damaged-1000" { expect text.lines()[..21] == alone.lines()[..21] }
  }
}

test "no message hides a hint, on the way to a win or to a dead end" {
  var player = Player(each(1..=last_level))
  player.page.is_saved = false
  _ = player.make_holes(before_each_move: expect_hint_shows)
  expect_hint_shows(edit player)
  expect player.press("c\t {left} h").text().contains("there's no way to win")
  expect_hint_shows(edit player)
}

test "the crease isn't offered once the folds are used up" {
  expect screen_after(1, "\t").text().contains("Tab crease")
  text = screen_after(1, "a").text()
  expect not text.contains("Tab") and text.contains("The outlines on the target")
}

test "undo gives back a solved puzzle, and n still leads to the next level" {
  var player = Player(1)
  _ = player.press("{keys_for_seed_0}\r")
  solved = player.wait(1s).text()
  next = player.press("n").text()
  expect solved.contains("Solved!") and next.contains("Level 2 of 12")

  expect player.press("u").text() == solved
  expect player.press("n").text() == next
}

test "paper that was left half open goes on opening after undo" {
  var player = Player(2)
  _ = player.press("aww \r")
  _ = player.wait(500ms)
  expect player.press("nu").text().contains("Opening the paper")
  expect player.wait(2s).text().contains("matching")
}

test "a flap in the air keeps its holes, and comes down on the other side" {
  var player = Player(1, size: (72, 24))
  expect cells_shown(player.press("\t{right}{right} \t{left}{left}"))
    == "....../....../.....●/......"
  _ = player.press("a")
  while player.state.swing is some(flap) and flap.advanced() is not none {
    player.state.advance_swing()
  }

  expect cells_shown(player.press("")) == ".../.../●../..."
}

test "a fold that's being opened shows the holes that were punched through it" {
  var player = Player(1, size: (72, 24))
  expect cells_shown(player.press("a \r")) == ".../.../.●./..."
}

test "a hint says how many moves to undo, and that many undos are enough" {
  expect screen_after(1, "ww h").text().contains("there's no way to win from here. Undo 2 moves.")
  expect screen_after(1, "ww uh").text().contains("Undo 1 move.")
  expect screen_after(1, "ww uuh").text().contains("Hint: press a")
}

test "the brackets go down and up a level" {
  expect screen_after(4, "[").text().contains("Level 3 of 12")
  expect screen_after(4, "]").text().contains("Level 5 of 12")
}

test "the message says what to do next, or why nothing happened" {
  (level, typed, said) = each(
    (1, "", "Find a line that mirrors the target"),
    (3, "", "Folding in half won't do"),
    (7, "", "Punch those before your last fold"),
    (1, "a ", "The outlines on the target"),
    (1, "a {up} ", "Press Enter to open the paper"),
    (1, "aa", "No folds left"),
    (1, "a {up} {up} ", "No punches left"),
    (1, "a  ", "already a hole right through"),
    (1, "u", "nothing to undo"),
  )

  expect screen_after(level, typed).text().lines()[21].contains(said)
}

test "the help names the keys that fold over this crease" {
  expect screen_after(1, "").text().contains("←→ move   ↑↓ turn   a d fold left, right")
  expect screen_after(1, up).text().contains("↑↓ move   ←→ turn   w s fold up, down")
}

test "the right holes count only once the paper is open, and a hint then leaves it open" {
  expect screen_after(1, "{keys_for_seed_0}n").text().contains("Level 1 of 12")
  expect screen_after(1, "{keys_for_seed_0}\rh").text().contains("Solved!")
}

test "the record shows each level's counts and the totals, and a win says how it counts" {
  var player = Player(1)
  expect player.press("").text().contains("r record")
  expect record_shown(player.press("r").text()) == ""

  _ = player.press("r")
  expect player.solve().contains("Counts as unaided.")
  _ = player.press("nh")
  expect player.solve().contains("Counts as with hints.")
  _ = player.press("]".repeat(10))
  _ = player.solve()
  _ = player.press("n")
  text = player.solve()
  expect text.contains("Counts as unaided.")
    and text.contains("r record")
    and not text.contains("…")
  expect record_shown(player.press("r").text())
    == "Level 1 1 0, Level 2 0 1, Level 12 2 0, Total 3 1"
}

test "r or Esc goes back from the record, where the game's keys do nothing" {
  var player = Player(4)
  _ = player.press("ah")
  before = player.wait(1s).text()
  record = player.press("r").text()
  for key in [left, up, "w", "a", "s", "d", "\t", " ", "\r", "c", "h", "n", "[", "]", "u", "\x7f"] {
    expect player.press(key).text() == record
  }

  expect player.press(each("r", "\x1b")).text() == before
  _ = player.press("rq")
  expect player.session.has_quit()
}

test "an opening waits for the record to be closed" {
  var player = Player(1)
  _ = player.press("{keys_for_seed_0}\rr")
  expect record_shown(player.wait(2s).text()) == ""
  _ = player.press("r")
  expect player.wait(1s).text().contains("Counts as unaided.")
}

test "c gives the first screen again, and a puzzle that's solved twice counts once" {
  var player = Player(1, seed: 1)
  first = player.press("")
  expect first.text().contains("Folds ◆    Punches ● ●") and first.text().contains("←→ move")
  expect player.press("a c").runs() == first.runs()
  _ = player.press("{keys_for_seed_1}\r")
  expect player.wait(1s).text().contains("Counts as unaided.")

  expect player.press("c").runs() == first.runs() and not first.text().contains("Solved")
  _ = player.press("d{left} {up} \r")
  expect player.wait(1s).text().contains("Solved!")
  expect record_shown(player.press("r").text()) == "Level 1 1 0, Total 1 0"

  next = player.press("rcn").text()
  expect next.contains("Level 1 of 12") and next != first.text()
}

test "c starts over from the marks, and undo brings them back" {
  var player = Player(4)
  first = player.press("")
  _ = player.press("aww {left} {up} \r")
  marks = player.wait(2s).text()
  expect marks.contains("✓ 4 matching   ✗ 8 extra   ? 4 missing") and marks.contains("c start over")
  expect player.press("c").runs() == first.runs()
  expect first.text().contains("Folds ◆ ◆    Punches ● ● ●")
  expect player.press("u").text() == marks
}

test "c stops an opening, which goes on after undo" {
  var player = Player(12, seed: 3)
  first = player.press("")
  _ = player.press("aaww  \r")
  expect player.wait(each(0ms, 100ms, 500ms, 800ms)).text().contains("Opening the paper")
  expect player.press("c").runs() == first.runs()
  expect player.wait(3s).runs() == first.runs() and player.session.next_timeout() is none

  _ = player.press("u")
  expect player.wait(3s).text().contains("matching")
}

test "c leaves a fresh sheet and its crease alone, but not one that's been opened" {
  var player = Player(4)
  first = player.press("")
  moved = player.press(left).text()
  refused = player.press("c").text()
  expect refused.lines()[21].trim() == "This sheet is already fresh."
  expect refused.lines()[..21] == moved.lines()[..21] and player.state.tool().at.x == 2
  expect player.press("u").text().contains("There's nothing to undo.")

  expect player.press("\r").text().contains("? 8 missing")
  expect player.press("c").runs() == first.runs()
}

test "c doesn't change which puzzles are dealt next" {
  var steady = Player(2, seed: 5), fickle = Player(2, seed: 5)
  for (plain, with_starts) in [("n", "acn"), ("n", "acacn"), ("]", "]")] {
    expect fickle.press(with_starts).text() == steady.press(plain).text()
  }
}

test "c does nothing in the record, and the help for every key fits beside Not saved" {
  var player = Player(11, seed: 3)
  player.page.is_saved = false
  _ = player.press("arcr")
  text = player.wait(1s).text()
  expect text.contains("Folds ◆ ◆ ◇") and text.contains("Paper") and text.contains("Target")
  expect text.lines()[22..].map(line => line.trim()) == [
    "←→ move   ↑↓ turn   a d fold left, right   Tab punch   Enter open   c start over",
    "Not saved   u undo   h hint   n new puzzle   [ ] level   r record   q quit",
  ]
}

test "the help names c, with nothing cut off, at every stage" {
  var player = Player(each(1, last_level))
  player.page.is_saved = false
  keys = each("", up, "\t", "a", "a\r", "\r", "h")
  unsolved = player.press(keys).text()
  _ = player.press("c")
  for text in [unsolved, player.solve()] {
    expect text.contains("c start over") and text.contains("q quit") and not text.contains("…")
  }
}

test "capital letters do nothing" {
  var player = Player(2, seed: 1)
  before = player.press_and_land("a")
  for key in ["W", "A", "S", "D", "U", "C", "H", "N", "R", "Q"] {
    expect player.press(key).runs() == before.runs() and not player.session.has_quit()
  }
}

test "n before a win's last flap lands goes up a level, and the win counts only after undo" {
  var player = Player(1, seed: 1)
  expect player.press("{keys_for_seed_1}\rn").text().contains("Level 2 of 12")
  expect record_shown(player.press("r").text()) == ""

  back = player.press("ru").text()
  expect back.contains("Level 1 of 12") and back.contains("Solved!")
  expect back.contains("Counts as unaided.")
  expect record_shown(player.press("r").text()) == "Level 1 1 0, Total 1 0"
}

test "a win at the last level says so, and leads to another puzzle there" {
  var player = Player(last_level, seed: 1)
  for _ in 0..8 { _ = player.press(hinted_key(player.press("h").text())) }
  _ = player.press("\r")
  solved = player.wait(3s)
  expect solved.text().contains("Solved, at the hardest level!")
  expect solved.text().contains("n play another")
  expect player.press("]").runs() == solved.runs()

  next = player.press("n")
  expect next.text().contains("Level 12 of 12")
  expect cells_shown(next, is_target: true) != cells_shown(solved, is_target: true)
}

test "a terminal that's too small has no boards until it's enlarged again" {
  var player = Player(last_level, seed: 1)
  before = player.press_and_land("a")
  player.session.resize((60, 15))
  small = player.press("").text()
  expect small.contains("Enlarge the terminal to 80 by 24.")
  expect not small.contains("Paper") and not small.contains("Target")

  player.session.resize((80, 24))
  expect player.press("").runs() == before.runs()
}
