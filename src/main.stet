// fold-and-punch
//
// Runs the game on the terminal until the player quits.
import cli
import io
import screen_io { ScreenIo }
import terminal
import extra/term_ui as ui
import ./game { Game }
import ./levels { Level }
import ./view

// Fold the paper and punch it, so that it opens into the target pattern.
data Options {
  level: Level = 1,  // start at this level
  seed: u64?,        // deal the same puzzles each time
}

Options is cli.Cli { level as "--level N", seed as "--seed N" }

data State { game: Game, page: view.Page = view.Page {} }

// How long the program has to finish after a signal such as SIGTERM.
const time_to_stop = 5s

// Takes over the terminal, runs the view until it ends, and then puts the terminal back.
fn run_on_screen(edit state: State) -> ui.Ending {
  options = ui.Options { uses_mouse: false }
  (ending, received) = terminal.full_screen(time_to_stop, screen => with ScreenIo = screen.io() {
    ui.run(edit state, options, (edit draft, edit provider) => with ui.View = edit provider {
      view.show(edit draft.game, edit draft.page)
    })
  })

  // If a signal stopped the program, it exits by that signal once main has returned.
  if received is some(signal) { Signals.exit_with_signal(signal) }
  ending
}

fn main() -> u8 {
  options = cli.read<Options>("fold-and-punch") catch e { return cli.report(e) }
  var state = State {
    game: Game.new(options.level, options.seed else Random.bytes(8).load_le64(0)),
  }

  ending = run_on_screen(edit state) catch e {
    return io.report(1, "fold-and-punch: can't use the terminal: {e}")
  }

  match ending {
    :quit => 0
    :interrupted => 130  // as a shell reports Ctrl-C
  }
}
