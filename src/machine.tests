// Starts whole copies of the game on a simulated machine, and presses their keys.
import bytes
import io
import extra/tui
import server/scenarios { HostProcess, main_host, read_file_bytes, start_command, wait, write_file }
import ./game { Game, SavedGame }
import ./main
import ./player { Player, hinted_key, record_shown }

pub const folder = "/state/fold-and-punch"
pub const save_path = "{folder}/save"
pub const ctrl_c = "\x03"

// A frame waits for its save, and each call to the simulated disk takes a little time.
pub const time_to_save = 100ms

pub fn on_machine(scene: fn()) {
  scenarios.run(main.main, autostart: false, settings: ["XDG_STATE_HOME=/state"], scene)
}

pub fn start(arguments: Str = "") -> HostProcess {
  game = start_command(arguments, has_terminal: true)
  wait(2 * time_to_save)
  game
}

pub fn screen(game: HostProcess) -> Text {
  var pane = tui.Pane.new(80, 24, 0)
  _ = pane.push(game.terminal_output().bytes)
  pane.frame(0).text()
}

// Returns the screen once a flap has had time to land.
pub fn press(game: HostProcess, keys: Str, time: Duration = 600ms) -> Text {
  game.type_text(keys)
  wait(time)
  screen(game)
}

// Leaves by q or Ctrl-C.
pub fn quit(game: HostProcess, last_keys: Str = "", key: Str = "q") {
  game.type_text("{last_keys}{key}")
  expect game.wait_for_exit(5s) == if key == ctrl_c { 130 } else { 0 }
}

// Returns what's left on the terminal of a game that has ended.
pub fn printed(game: HostProcess) -> Text { screen(game).trim() }

pub fn restart(game: HostProcess, last_keys: Str = "") -> HostProcess {
  quit(game, last_keys)
  start()
}

pub fn record_of(game: HostProcess) -> Text {
  shown = record_shown(press(game, "r", time_to_save))
  _ = press(game, "r", time_to_save)
  shown
}

pub fn follow_hint(game: HostProcess) -> Text {
  press(game, hinted_key(press(game, "h", time_to_save)), time_to_save)
}

pub fn save_contents() -> List<u8> { read_file_bytes(save_path) else panic("there's no save") }

// Follows the hints on a flat level 1 puzzle, and returns the screen with its marks.
pub fn win(game: HostProcess) -> Text {
  for _ in 0..3 { _ = follow_hint(game) }
  solved = press(game, "\r")
  expect solved.contains("Solved!")
  solved
}

// What the player may do to the save's folder during play.
pub type FolderChange = copied | emptied | removed

pub fn change_folder(change: FolderChange) {
  saved = read_file_bytes(save_path)
  main_host().run_function(() => {
    {
      io.remove_tree("/state/old")
      if change is :copied and io.exists("/state/fold-and-punch") {
        io.rename("/state/fold-and-punch", "/state/old")
      }

      io.remove_tree("/state/fold-and-punch")
      if change is not :removed { io.make_folders("/state/fold-and-punch") }
    } catch e {
      panic("the folder can't be changed: {e}")
    }
  })

  if change is :copied and saved is some(contents) { write_file(save_path, contents) }
}

// Returns the keys that make the holes of the saved puzzle, which has to be flat.
pub fn winning_keys() -> Text {
  saved = bytes.try_decode<SavedGame>(save_contents()[4..]) else panic("the save is damaged")
  var player = Player(1)
  player.state = Game.resumed(saved) else panic("the save is refused")
  player.make_holes()
}
