// These tests run the real main on a fake terminal. Time is simulated, so waiting takes no time.
import sockets { FakeSignals }
import system { FakeDisk, FakeEnv, FakeLog, FakeStdin, FakeStdout }
import unix { FakeTerminal }
import ./player { keys_for_seed_0 }

with Env = FakeEnv.new(),
  Fs, Disk, FileInfo, FileControl = FakeDisk.new(),
  Log = FakeLog.new(),
  Signals = FakeSignals.new(),
  Stdin = FakeStdin { input: [], stays_open: true },
  Stdout, Console = FakeStdout.new(),
  Terminal = FakeTerminal.new()

test "q quits, and the terminal is put back" {
  // If the q were lost, the program would rightly keep running.
  run_as_written()
  Stdin.after(2s, "q")
  expect main() == 0 and Terminal.mode is :normal
  expect Stdout.out.contains("Punch")
}

test "Ctrl-C isn't a success" {
  run_as_written()
  Stdin.after(1s, "\x03")
  expect main() == 130
}

test "the terminal is put back after SIGTERM" {
  run_as_written()  // If the signal were lost, the program would rightly keep running.
  Signals.after(1s, :term)
  _ = main()
  expect Terminal.mode is :normal and Signals.exit_signal == :term
}

test "it says so if there's no terminal" {
  Terminal.attached = false
  expect main() == 1 and Log.lines.any(line => line.contains("can't use the terminal"))
}

test "a level and a seed choose the puzzle, which can be won" {
  run_as_written()
  Env.arguments = ["--level", "1", "--seed", "0"]
  Stdin.after(1s, "{keys_for_seed_0}\r")
  Stdin.after(5s, "q")
  expect main() == 0 and Stdout.out.contains("Solved!")
}

test "a level that doesn't exist is refused" {
  run_as_written()
  Env.arguments = ["--level", each("0", "13", "hard")]
  expect main() == 2
}

// Returns what the game draws before any key.
fn first_screen(arguments: List<Text>) -> Text {
  Env.arguments = arguments
  Stdout.out.clear()
  Stdin.after(1s, "q")
  expect main() == 0
  Stdout.out.utf8_lossy()
}

test "the same level and seed deal the same puzzle, and others don't" {
  run_as_written()
  chosen = first_screen(["--level", "7", "--seed", "42"])
  expect chosen.contains("Level 7 of 12")
  expect first_screen(["--level", "7", "--seed", "42"]) == chosen
  expect first_screen(["--level", "7", "--seed", "43"]) != chosen
  expect first_screen(["--level", "7"]) != first_screen(["--level", "7"])
}
