// Types into the built program, PROGRAM, on a terminal of its own, and checks what it draws.
//
// It wins a puzzle on the largest sheet by following the hints, with as many puzzles as a save
// keeps, a start over, a replaced folder, a second copy, a kill and a restart on the way.
import exec
import file_details
import io
import settings
import system { Setting }
import tasks
import extra/tui

// A running copy of the game. Its output is played on `screen`, which is a terminal emulator.
type Running { child: exec.Child, screen: tui.Pane }

// A variable that holds the full path of a name in the script's own folder.
fn full_path(variable: Setting, name: Str) -> exec.EnvVar {
  exec.any_env(variable, "{io.real_path(".")}/{name}")
}

fn start() -> Running {
  start_in(".", full_path("XDG_STATE_HOME", "state"), full_path("HOME", "home"))
}

fn start_in(
  folder: Path,
  state_home: exec.EnvVar,
  home: exec.EnvVar,
  level: Int? = none,
) -> Running {
  program = settings.text("PROGRAM") else panic("PROGRAM isn't set")
  command: exec.Command = if level is some(n) { "{program} --level {n}" } else { "{program}" }
  options = exec.Start {
    input: :terminal,
    output: :terminal,
    error: :pipe,
    folder,
    rows: 24,
    columns: 80,
    input_permit: exec.any_input(),
    // The script starts in an empty folder, and must never touch the real save.
    settings: [state_home, home],
  }

  :started(child) = exec.start(command, options) else panic("it didn't start")
  var game = Running { child, screen: tui.Pane.new(80, 24, 0) }
  game.wait_for("q quit")
  game
}

fn Running.shown(self) -> Text { @screen.frame(0).text() }

// Waits until a whole frame passes the test.
fn Running.wait_until(edit self, is_ready: fn(Str) -> Bool) {
  while @screen.is_updating() or not is_ready(@shown()) {
    output = @next_output() catch _ { none }
    _ = @screen.push(output else panic("it stopped at {@shown()}"))
  }
}

fn Running.wait_for(edit self, text: Str) { @wait_until(shown => shown.contains(text)) }

fn Running.press(self, keys: Str) {
  terminal = Exec.stream(@child, :input) else panic("it has no terminal")
  terminal.add(keys.bytes)
}

// Returns none at the end of the output.
fn Running.next_output(self) -> List<u8>? {
  terminal = Exec.stream(@child, :input) else panic("it has no terminal")
  tasks.limit_waits(30s, () => terminal.next())
}

// `warning` is all that it should print on standard error.
fn Running.quit(self, warning: Str = "") {
  @press("q")

  // Read to the end, since it can't end while the terminal's buffer is full.
  while @next_output() is not none {}
  errors = Exec.stream(@child, :error) else panic("it has no standard error")
  var printed = List<u8>()
  while errors.next() is some(piece) { printed.extend(piece) }
  if printed != warning.bytes { panic("it printed {printed.utf8_lossy()}") }
  if not exec.wait_for_end(@child) is :exited(0) { panic("it didn't end cleanly") }
}

fn make_holes_until_killed() {
  var game = start()
  game.wait_for("Level 1 of 12")
  game.press("]".repeat(10) + "n".repeat(60) + "]")
  game.wait_for("Level 12 of 12")

  // The level has four folds and four punches.
  for _ in 0..8 {
    game.press("h")
    game.wait_for("Hint: press ")
    (_, some(hint)) = game.shown().cut_text("Hint: press ") else panic("the hint is gone")
    game.press(if hint.starts_with("Space") { " " } else { hint[..1] })
    game.wait_until(shown => not shown.contains("Hint:"))
  }

  game.press("c")
  game.wait_for("Folds ◆ ◆ ◆ ◆    Punches ● ● ● ●")
  _ = Exec.signal(game.child, :kill, false)
  _ = exec.wait_for_end(game.child)
}

fn replace_folder_with_a_copy() {
  io.rename("state/fold-and-punch", "state/old")
  io.make_folders("state/fold-and-punch")
  io.copy_file("state/old/save", "state/fold-and-punch/save")
}

fn win_after_a_restart() {
  var game = start()
  game.wait_for("Folds ◆ ◆ ◆ ◆    Punches ● ● ● ●")
  replace_folder_with_a_copy()
  game.press("u")
  game.wait_for("Folds ◇ ◇ ◇ ◇    Punches ○ ○ ○ ○")

  var second = start()
  second.wait_for("Not saved")
  second.press("[")
  second.wait_for("Level 11 of 12")
  second.quit("Your game wasn't saved: another copy was running.\n")

  game.press("\r")
  game.wait_for("Solved")
  game.press("n")
  game.wait_until(shown => not shown.contains("Solved") and not shown.contains("Not saved"))
  game.quit()

  // Undo comes back to it after a new puzzle.
  game = start()
  game.press("u")
  game.wait_for("Solved")
  game.wait_for("Counts as with hints.")
  game.quit()
}

fn start_with_a_pipe_for_a_save() {
  io.remove("state/fold-and-punch/save")
  file_details.make_pipe("state/fold-and-punch/save", 0o600)
  var game = start()
  game.wait_for("can't be read")
  game.quit("Your game wasn't saved: the save can't be read or written.\n")
}

fn start_from_two_folders_with_a_relative_state_home() {
  for name in ["home", "x", "y"] { io.make_folders("./{name}") }
  relative = exec.EnvVar { name: "XDG_STATE_HOME", value: "state" }
  first = start_in("x", relative, full_path("HOME", "home"), level: 5)
  first.quit()
  again = start_in("y", relative, full_path("HOME", "home"))
  again.quit()

  if not first.shown().contains("Level 5 of 12") or again.shown() != first.shown() {
    panic("the game didn't carry on")
  }

  if not io.exists("home/.local/state/fold-and-punch/save") { panic("the save isn't at home") }
  if not (io.list_names("x") + io.list_names("y")).is_empty() { panic("it wrote where it started") }
}

fn expect_level_with_a_relative_home(folder: Path, expected: Int, level: Int? = none) {
  unset = exec.EnvVar { name: "XDG_STATE_HOME", value: "" }
  game = start_in(folder, unset, exec.EnvVar { name: "HOME", value: "home" }, level)
  game.quit()
  if not game.shown().contains("Level {expected} of 12") or game.shown().contains("Not saved") {
    panic("it showed {game.shown()}")
  }
}

fn start_from_two_folders_with_a_relative_home() {
  for name in ["x", "y"] { io.make_folders("./{name}/home") }
  expect_level_with_a_relative_home("x", expected: 5, level: 5)
  if not io.exists("x/home/.local/state/fold-and-punch/save") { panic("the save isn't under x") }
  expect_level_with_a_relative_home("y", expected: 1)
  expect_level_with_a_relative_home("x", expected: 5)
}

fn main() {
  make_holes_until_killed()
  win_after_a_restart()
  start_with_a_pipe_for_a_save()
  start_from_two_folders_with_a_relative_state_home()
  start_from_two_folders_with_a_relative_home()
}
