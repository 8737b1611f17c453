// fold-and-punch
//
// Runs the game on the terminal until the player quits.
import cli
import io
import screen_io { ScreenIo }
import terminal
import extra/term_ui as ui
import ./game { Game }
import ./levels { Level }
import ./save_file { Cause, SaveFile }
import ./view

// Fold the paper and punch it, so that it opens into the target pattern.
data Options {
  level: Level?,  // deal a new puzzle at this level
  seed: u64?,     // practice: deal the same puzzles each time, and save nothing
}

Options is cli.Cli { level as "--level N", seed as "--seed N" }

data State { game: Game, save: SaveFile, page: view.Page = view.Page {} }

fn State.new(options: Options) -> State {
  level = options.level else 1
  if options.seed is some(seed) {
    return State { game: Game.new(level, seed), save: SaveFile.for_practice() }
  }

  (save, resumed) = SaveFile.open(options.level)
  State { game: resumed else Game.new(level, Random.bytes(8).load_le64(0)), save }
}

fn State.keep(edit self) {
  @save.keep(@game)
  @page.is_saved = @save.is_saved()
  if @save.take_trouble() is some(trouble) { @page.trouble = trouble }
}

data Outcome { ending: ui.Ending, unsaved: Cause? }

// A change is saved before the frame that shows it is painted.
fn play(options: Options) -> Outcome {
  var state = State(options)
  state.keep()
  ending = ui.run(edit state, ui.Options { uses_mouse: false }, (edit draft, edit provider) => {
    needs_saving = with ui.View = edit provider { view.show(edit draft.game, edit draft.page) }
    if needs_saving { draft.keep() }
  })

  // This keeps the tool's place, even after a signal.
  unsaved = as_cleanup(() => state.save.finish(state.game))
  Outcome { ending, unsaved }
}

// How long the program has to finish after a signal such as SIGTERM.
const time_to_stop = 5s

// Takes over the terminal, runs the view until it ends, and then puts the terminal back. Without a
// terminal, the save isn't touched.
fn run_on_screen(options: Options) -> ui.Ending {
  (outcome, received) =
    terminal.full_screen(time_to_stop, screen => with ScreenIo = screen.io() { play(options) })

  // If a signal stopped the program, it exits by that signal once main has returned.
  if received is some(signal) {
    Signals.exit_with_signal(signal)
  } else if outcome.unsaved is some(cause) {
    io.print_error("Your game wasn't saved: {cause.explanation}")
  }

  outcome.ending
}

fn main() -> u8 {
  options = cli.read<Options>("fold-and-punch") catch e { return cli.report(e) }
  ending = run_on_screen(options) catch e {
    return io.report(1, "fold-and-punch: can't use the terminal: {e}")
  }

  match ending {
    :quit => 0
    :interrupted => 130  // as a shell reports Ctrl-C
  }
}
