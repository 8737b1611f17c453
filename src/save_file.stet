// The file that keeps the game between runs.
import bytes
import crc
import file_details
import io
import settings
import unix { Metadata }
import ./game { Game, SavedGame }
import ./levels { Level }

pub type SaveFile {
  // This is none if this run never writes.
  folder: Path? = none,
  // What this run last knew the file to hold.
  last_good: List<u8>? = none,
  // Even a write that fails may have replaced the file.
  last_tried: List<u8>? = none,
  // What became of the game that was last given to `keep`.
  pub readonly status: Status = :unsaved(:unusable),
  trouble: Trouble? = none,
}

pub type Status = saved | practice | unsaved(Cause)

// Why a game isn't saved.
pub table Cause | explanation: Str {
  second_copy   | "another copy was running."
  replaced      | "the save was replaced while you played."
  unusable      | "the save can't be read or written."
}

// What the player has to be told about a save that couldn't be played.
pub type Trouble = unreadable | damaged | set_aside(name: Text)

// The file holds a game that this run hasn't seen, or another copy has taken it since this one
// began.
type SavedElsewhere {}

// The lock on the save's folder, which keeps other copies from writing there. It's kept apart from
// SaveFile, since the view is given a copy of that for each event, and a lock can't be copied.
shared port FolderLock = LockHolder { hold, is_on }

default FolderLock = LockHolder {}

type LockHolder { held: LockedFolder? = none }

type LockedFolder { lock: io.Lock, identity: Metadata }

fn LockHolder.hold(edit self, take locked: LockedFolder) { @held = locked }

fn LockHolder.is_on(self, folder: Metadata) -> Bool {
  @held is some(locked) and locked.identity.is_same_file(folder)
}

// A lock stays with its folder, so it doesn't cover another one that takes the same name.
fn holds_lock(folder: Path) -> Bool {
  file_details.metadata(folder, follow: true) is some(found) and FolderLock.is_on(found)
}

// Makes the folder if it's missing. Returns none if another copy has it.
fn lock_folder(folder: Path) -> LockedFolder? {
  if not io.exists(folder) { io.make_folders(folder) }
  lock = io.lock("{folder}/", wait: 0s) catch io.Error { reason: :busy, .. } { return none }

  // This comes after the lock, so that a second copy knows what it is even on a failing disk.
  io.sync_parent(folder)
  identity = file_details.metadata_of(lock.file)
  LockedFolder { lock, identity }
}

pub fn SaveFile.for_practice() -> SaveFile { SaveFile { status: :practice } }

// Returns the save, and the game that it holds, if there's one to play.
pub fn SaveFile.open(new_level: Level?) -> (SaveFile, Game?) {
  folder = (state_folder() catch _ { none }) else return (SaveFile {}, none)
  var save = SaveFile { folder }

  // A second copy never writes. After any other failure, each write tries for the lock again.
  {
    match lock_folder(folder) {
      some(locked) => FolderLock.hold(locked)
      none => save = SaveFile { status: :unsaved(:second_copy) }
    }
  } catch _ {}

  contents = read(folder) catch _ {
    return (SaveFile { status: save.status, trouble: :unreadable }, none)
  }

  found = contents else return (save, none)
  game = decode(found, new_level)
  if game is none { save.trouble = :damaged } else { save.last_good = found }
  (save, game)
}

// Returns each trouble only once.
pub fn SaveFile.take_trouble(edit self) -> Trouble? { @trouble.take() }

pub fn SaveFile.keep(edit self, game: Game) {
  folder = copy @folder else return
  @write(folder, encode(game)) catch e {
    @status = :unsaved(if e is SavedElsewhere(_) { :replaced } else { :unusable })
    return
  }

  @status = :saved
}

// Keeps the game for the last time. Returns why it isn't saved, unless it is or this is practice.
pub fn SaveFile.finish(edit self, game: Game) -> Cause? {
  contents = encode(game)
  was_saved = @status is :saved and @last_good == contents
  @keep(game)
  :unsaved(cause) = @status else return none

  // That write wasn't needed if the file still holds this very game.
  is_intact = @folder is some(folder) and (read(folder) catch _ { none }) == contents
  if was_saved and is_intact { none } else { cause }
}

// Starts again if the folder is replaced meanwhile, so that the game ends up in one that's locked.
fn SaveFile.write(edit self, folder: Path, contents: List<u8>) {
  loop {
    new_lock = if holds_lock(folder) {
      none
    } else {
      some(lock_folder(folder) else fail SavedElsewhere {})
    }

    @make_way(folder)

    // Only now is the lock kept, since a copy that can't save here mustn't keep others from saving.
    if take new_lock is some(locked) { FolderLock.hold(locked) }
    @last_tried = contents
    io.save("{folder}/save", contents)
    if holds_lock(folder) { break }
  }

  @last_good = contents
}

// Sets a damaged save aside, and fails if there's one that mustn't be written over.
fn SaveFile.make_way(edit self, folder: Path) {
  match read(folder) {
    none => {}
    some(found) if @last_good == found or @last_tried == found => @last_good = found
    some(found) if decode(found) is none => @trouble = :set_aside(set_aside(folder))
    some(_) => fail SavedElsewhere {}
  }
}

// Renames the save to the first name that's free, and returns that name.
fn set_aside(folder: Path) -> Text {
  var number = 0
  loop {
    number += 1
    name = "damaged-{number}"
    io.rename_new("{folder}/save", "{folder}/{name}") catch io.Error { reason: :exists, .. } {
      continue
    }

    return name
  }
}

// A relative XDG_STATE_HOME counts as unset, or the save would depend on where the game is started.
fn state_folder() -> Path? {
  if settings.text("XDG_STATE_HOME") is some(state_home) and state_home.starts_with("/") {
    return settings.path("XDG_STATE_HOME/fold-and-punch")
  }

  settings.path("HOME/.local/state/fold-and-punch")
}

// Returns none if there's no save.
fn read(folder: Path) -> List<u8>? {
  path: Path = "{folder}/save"
  found = try io.stat(path)

  // Reading a pipe would wait forever.
  if found.kind is not :file { fail io.error(path, :not_file) }
  io.read(path)
}

// A checksum comes first, since a changed byte may still spell a game that the rules allow.
fn encode(game: Game) -> List<u8> {
  body = bytes.encode(game.saved())
  concat([crc.crc32(0, body).be_bytes(), body])
}

fn decode(contents: [u8], new_level: Level? = none) -> Game? {
  checksum = try contents.be32(0)
  if checksum != crc.crc32(0, contents[4..]) { return none }
  Game.resumed(try bytes.try_decode<SavedGame>(contents[4..]), new_level)
}
