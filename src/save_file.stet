// The file that keeps the game between runs.
import bytes
import crc
import io
import settings
import ./game { Game, SavedGame }
import ./levels { Level }

pub type SaveFile {
  // This is none if this run never writes.
  folder: Path? = none,
  // Whether the file holds the game that was last given to `keep`.
  pub readonly is_saved: Bool = false,
}

// For a game that isn't saved.
pub fn SaveFile.unused() -> SaveFile { SaveFile {} }

// Returns the save, and the game that it holds, if there's one to play.
pub fn SaveFile.open(new_level: Level?) -> (SaveFile, Game?) {
  folder = (state_folder() catch _ { none }) else return (SaveFile.unused(), none)
  contents = read(folder) catch _ { return (SaveFile.unused(), none) }
  found = contents else return (SaveFile { folder }, none)
  game = decode(found, new_level) else return (SaveFile.unused(), none)
  (SaveFile { folder }, game)
}

pub fn SaveFile.keep(edit self, game: Game) {
  folder = @folder else return
  @is_saved = false
  io.make_folders(folder) catch _ { return }
  io.save("{folder}/save", encode(game)) catch _ { return }
  @is_saved = true
}

fn state_folder() -> Path? {
  settings.path("XDG_STATE_HOME/fold-and-punch")
    else settings.path("HOME/.local/state/fold-and-punch")
}

// Returns none if there's no save.
fn read(folder: Path) -> List<u8>? {
  io.read("{folder}/save") catch e {
    if e.reason is :missing | :not_folder { return none }
    fail e
  }
}

// A checksum comes first, since a changed byte may still spell a game that the rules allow.
fn encode(game: Game) -> List<u8> {
  body = bytes.encode(game.saved())
  concat([crc.crc32(0, body).be_bytes(), body])
}

fn decode(contents: [u8], new_level: Level? = none) -> Game? {
  checksum = try contents.be32(0)
  if checksum != crc.crc32(0, contents[4..]) { return none }
  Game.resumed(try bytes.try_decode<SavedGame>(contents[4..]), new_level)
}
