// The file that keeps the game between runs.
import bytes
import crc
import io
import settings
import ./game { Game, SavedGame }
import ./levels { Level }

pub type SaveFile {
  // This is none if this run never writes.
  folder: Path? = none,
  // What this run last knew the file to hold.
  last_good: List<u8>? = none,
  // Even a write that fails may have replaced the file.
  last_tried: List<u8>? = none,
  // Whether the file holds the game that was last given to `keep`.
  pub readonly is_saved: Bool = false,
  trouble: Trouble? = none,
}

// What the player has to be told about a save that couldn't be played.
pub type Trouble = unreadable | damaged | set_aside(name: Text)

// The file holds a game that this run hasn't seen.
type SavedElsewhere {}

// The lock on the save's folder, which keeps other copies from writing there. It's kept apart from
// SaveFile, since the view is given a copy of that for each event, and a lock can't be copied.
shared port FolderLock = LockHolder { hold, is_held }

default FolderLock = LockHolder {}

type LockHolder { lock: io.Lock? = none }

fn LockHolder.hold(edit self, take lock: io.Lock) { @lock = lock }

fn LockHolder.is_held(self) -> Bool { @lock is not none }

// Fails with `busy` if another copy has the folder. It's made again if it's removed during a run.
fn lock_folder(folder: Path) {
  if FolderLock.is_held() and io.exists(folder) { return }
  io.make_folders(folder)
  FolderLock.hold(io.lock("{folder}/", wait: 0s))
}

// For a game that isn't saved.
pub fn SaveFile.unused() -> SaveFile { SaveFile {} }

// Returns the save, and the game that it holds, if there's one to play.
pub fn SaveFile.open(new_level: Level?) -> (SaveFile, Game?) {
  folder = (state_folder() catch _ { none }) else return (SaveFile.unused(), none)
  var save = SaveFile { folder }

  // A second copy never writes. After any other failure, each write tries for the lock again.
  lock_folder(folder) catch e {
    if e.reason is :busy { save.folder = none }
  }

  contents = read(folder) catch _ { return (SaveFile { trouble: :unreadable }, none) }
  found = contents else return (save, none)
  game = decode(found, new_level)
  if game is none { save.trouble = :damaged } else { save.last_good = found }
  (save, game)
}

// Returns each trouble only once.
pub fn SaveFile.take_trouble(edit self) -> Trouble? { @trouble.take() }

pub fn SaveFile.keep(edit self, game: Game) {
  folder = copy @folder else return
  @is_saved = false
  @write(folder, encode(game)) catch _ { return }
  @is_saved = true
}

fn SaveFile.write(edit self, folder: Path, contents: List<u8>) {
  lock_folder(folder)
  match read(folder) {
    none => {}
    some(found) if @last_good == found or @last_tried == found => @last_good = found
    some(found) if decode(found) is none => @trouble = :set_aside(set_aside(folder))
    some(_) => fail SavedElsewhere {}
  }

  @last_tried = contents
  io.save("{folder}/save", contents)
  @last_good = contents
}

// Renames the save to the first name that's free, and returns that name.
fn set_aside(folder: Path) -> Text {
  var number = 0
  loop {
    number += 1
    name = "damaged-{number}"
    io.rename_new("{folder}/save", "{folder}/{name}") catch io.Error { reason: :exists, .. } {
      continue
    }

    return name
  }
}

fn state_folder() -> Path? {
  settings.path("XDG_STATE_HOME/fold-and-punch")
    else settings.path("HOME/.local/state/fold-and-punch")
}

// Returns none if there's no save.
fn read(folder: Path) -> List<u8>? {
  path: Path = "{folder}/save"
  found = try io.stat(path)

  // Reading a pipe would wait forever.
  if found.kind is not :file { fail io.error(path, :not_file) }
  io.read(path)
}

// A checksum comes first, since a changed byte may still spell a game that the rules allow.
fn encode(game: Game) -> List<u8> {
  body = bytes.encode(game.saved())
  concat([crc.crc32(0, body).be_bytes(), body])
}

fn decode(contents: [u8], new_level: Level? = none) -> Game? {
  checksum = try contents.be32(0)
  if checksum != crc.crc32(0, contents[4..]) { return none }
  Game.resumed(try bytes.try_decode<SavedGame>(contents[4..]), new_level)
}
