// Types into the built program, PROGRAM, on a terminal of its own, and checks what it draws.
//
// It wins a puzzle on the largest sheet by following the hints.
import exec
import net
import settings
import tasks
import extra/tui

// Plays the program's output on `screen`, which is a terminal emulator, until a whole frame passes
// the test.
fn wait_until(terminal: net.Conn, edit screen: tui.Pane, is_ready: fn(Str) -> Bool) {
  while screen.is_updating() or not is_ready(screen.frame(0).text()) {
    output = tasks.limit_waits(10s, () => terminal.next()) catch _ { none }
    _ = screen.push(output else panic("it stopped at {screen.frame(0).text()}"))
  }
}

fn wait_for(terminal: net.Conn, edit screen: tui.Pane, text: Str) {
  wait_until(terminal, edit screen, shown => shown.contains(text))
}

fn main() {
  program = settings.program("PROGRAM") else panic("PROGRAM isn't set")
  options = exec.Start {
    input: :terminal,
    output: :terminal,
    rows: 24,
    columns: 80,
    input_permit: exec.any_input(),
    // The script starts in an empty folder, and must never touch the real save.
    settings: [exec.EnvVar { name: "XDG_STATE_HOME", value: "state" }],
  }

  :started(child) = exec.start(program, options) else panic("it didn't start")
  terminal = Exec.stream(child, :input) else panic("it has no terminal")
  var screen = tui.Pane.new(80, 24, 0)
  wait_for(terminal, edit screen, "Level 1 of 12")
  terminal.add("]".repeat(11).bytes)
  wait_for(terminal, edit screen, "Level 12 of 12")

  // The level has four folds and four punches.
  for _ in 0..8 {
    terminal.add("h".bytes)
    wait_for(terminal, edit screen, "Hint: press ")
    (_, some(hint)) = screen.frame(0).text().cut_text("Hint: press ") else panic("the hint is gone")
    terminal.add(if hint.starts_with("Space") { " ".bytes } else { hint.bytes[..1] })
    wait_until(terminal, edit screen, shown => not shown.contains("Hint:"))
  }

  terminal.add("\r".bytes)
  wait_for(terminal, edit screen, "Solved")

  // Undo comes back to it after a new puzzle.
  terminal.add("n".bytes)
  wait_until(terminal, edit screen, shown => not shown.contains("Solved"))
  terminal.add("u".bytes)
  wait_for(terminal, edit screen, "Solved")
  terminal.add("q".bytes)

  // Read to the end, since it can't end while the terminal's buffer is full.
  while tasks.limit_waits(10s, () => terminal.next()) is not none {}
  if not exec.wait_for_end(child) is :exited(0) { panic("it didn't end cleanly") }
}
