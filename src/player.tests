// Runs the view with no terminal, and presses its keys.
import extra/term_ui as ui
import extra/tui { Frame }
import ./game { Game }
import ./grid { Axis, Direction, Move }
import ./levels { Level }
import ./view

pub const up = "\x1b[A"
pub const down = "\x1b[B"
pub const right = "\x1b[C"
pub const left = "\x1b[D"

// The keys that make the holes of the first puzzle at level 1, for each of two seeds. Enter then
// wins.
pub const keys_for_seed_0 = "a{right} {up}{up}{left} "
pub const keys_for_seed_1 = "a{right} {up} "

pub data Player { state: Game, page: view.Page = view.Page {}, session: ui.Session }

pub fn Player.new(level: Level, seed: u64 = 0, size: (Int, Int) = (80, 24)) -> Player {
  Player { state: Game.new(level, seed), session: ui.Session.new(size) }
}

pub fn Player.press(edit self, typed: Str) -> Frame {
  @session.send_keys(typed)
  @session.render((edit provider) => with ui.View = edit provider {
    _ = view.show(edit @state, edit @page)
  })
}

// Draws no frames of a flap in the air, which is much quicker than waiting for it.
pub fn Player.press_and_land(edit self, typed: Str) -> Frame {
  frame = @press(typed)
  if @state.swing is none { return frame }
  while @state.swing is not none { @state.advance_swing() }
  @press("")
}

pub fn Player.wait(edit self, time: Duration) -> Frame {
  for _ in 0..time.ms() / 25 {
    @session.advance(25ms)
    _ = @press("")
  }

  @press("")
}

// Makes the dealer's moves from the keyboard, on a flat sheet, and returns the keys that it took.
pub fn Player.make_holes(edit self, before_each_move: fn(edit Player) = do_nothing) -> Text {
  var typed = ""
  for move in copy @state.round().puzzle.solution.moves {
    before_each_move(edit self)
    @make(move, edit typed)
  }

  typed
}

pub fn do_nothing(edit _player: Player) {}

// Makes the holes, hurries the paper open and returns the screen with its marks.
pub fn Player.solve(edit self) -> Text {
  _ = @make_holes()
  solved = @press("\r\r\r\r\r").text()
  expect solved.contains("Solved")
  solved
}

fn Player.make(edit self, move: Move, edit typed: Text) {
  if (move is :punch(_)) != (@state.tool().kind is :punch) { @press_noting("\t", edit typed) }
  match move {
    :fold(fold) => {
      @press_noting(arrow(fold.toward), edit typed)
      @steer(fold.toward.axis, fold.line, edit typed)
      @press_noting(letter(fold.toward), edit typed)
    }
    :punch(place) => {
      @steer(:x, place.x, edit typed)
      @steer(:y, place.y, edit typed)
      @press_noting(" ", edit typed)
    }
  }
}

// Steers the tool along one axis, with no more presses than the widest sheet needs.
fn Player.steer(edit self, axis: Axis, to: Int, edit typed: Text) {
  for _ in 0..9 {
    at = @state.tool().at.along(axis)
    if at != to {
      @press_noting(arrow(if at < to { axis.forward } else { axis.backward }), edit typed)
    }
  }
}

fn Player.press_noting(edit self, key: Str, edit typed: Text) {
  _ = @press(key)
  typed.add(key)
}

// Returns the key that makes the fold or the punch that this screen's hint names.
pub fn hinted_key(screen: Str) -> Text {
  (_, some(hint)) = screen.cut_text("Hint: press ") else panic("there's no hint")
  if hint.starts_with("Space") { " " } else { hint[..1] }
}

// Returns the rows of the record on this screen that aren't all 0, as in "Level 2 0 1, Total 0 1".
pub fn record_shown(screen: Str) -> Text {
  rows = screen.lines().map(line => line.words().list().join(" "))
  counted = rows.filter(row => row.starts_with("Level ") or row.starts_with("Total "))
  expect rows.has("Puzzles solved unaided with hints") and counted.size == 13
  for level in 1..=12 { expect counted[level - 1].starts_with("Level {level} ") }
  counted.filter(row => not row.ends_with(" 0 0")).join(", ")
}

pub table arrow(toward: Direction) -> Str {
  :left  => left
  :right => right
  :up    => up
  :down  => down
}

pub table letter(toward: Direction) -> Str {
  :left  => "a"
  :right => "d"
  :up    => "w"
  :down  => "s"
}
