// The file that keeps the game between runs.
import ./folder_lock
import ./game { Game }
import ./levels { Level }
import ./save_folder
import ./save_format { decode, encode }

pub type SaveFile {
  // This is none if this run never writes.
  folder: Path? = none,
  // What this run last knew the file to hold.
  last_good: List<u8>? = none,
  // Even a write that fails may have replaced the file.
  last_tried: List<u8>? = none,
  // What became of the game that was last given to `keep`.
  pub readonly status: Status = :unsaved(:unusable),
  trouble: Trouble? = none,
}

pub type Status = saved | practice | unsaved(Cause)

// Why a game isn't saved.
pub table Cause | explanation: Str {
  second_copy   | "another copy was running."
  replaced      | "the save was replaced while you played."
  unusable      | "the save can't be read or written."
}

// What the player has to be told about a save that couldn't be played.
pub type Trouble = unreadable | damaged | set_aside(name: Text)

// The file holds a game that this run neither started from nor wrote.
type UnknownSave {}

pub fn SaveFile.for_practice() -> SaveFile { SaveFile { status: :practice } }

// Returns the save, and the game that it holds, if there's one to play.
pub fn SaveFile.open(new_level: Level?) -> (SaveFile, Game?) {
  folder = (save_folder.find() catch _ { none }) else return (SaveFile {}, none)
  var save = SaveFile { folder }

  // A second copy never writes. After any other failure, each write tries for the lock again.
  folder_lock.acquire(folder, () => {}) catch e {
    if e is folder_lock.Taken(_) { save = SaveFile { status: :unsaved(:second_copy) } }
  }

  contents = save_folder.read(folder) catch _ {
    return (SaveFile { status: save.status, trouble: :unreadable }, none)
  }

  found = contents else return (save, none)
  game = decode(found, new_level)
  if game is none { save.trouble = :damaged } else { save.last_good = found }
  (save, game)
}

// Returns each trouble only once.
pub fn SaveFile.take_trouble(edit self) -> Trouble? { @trouble.take() }

pub fn SaveFile.keep(edit self, game: Game) {
  folder = copy @folder else return
  @write(folder, encode(game)) catch e {
    @status =
      :unsaved(if e is UnknownSave(_) | folder_lock.Taken(_) { :replaced } else { :unusable })
    return
  }

  @status = :saved
}

// Keeps the game for the last time. Returns why it isn't saved, unless it is or this is practice.
pub fn SaveFile.finish(edit self, game: Game) -> Cause? {
  contents = encode(game)
  was_saved = @status is :saved and @last_good == contents
  @keep(game)
  :unsaved(cause) = @status else return none

  // That write wasn't needed if the file still holds this very game.
  is_intact = @folder is some(folder) and (save_folder.read(folder) catch _ { none }) == contents
  if was_saved and is_intact { none } else { cause }
}

// Starts again if the folder is replaced meanwhile, so that the game ends up in one that's locked.
fn SaveFile.write(edit self, folder: Path, contents: List<u8>) {
  loop {
    if folder_lock.is_held(folder) {
      @make_way(folder)
    } else {
      folder_lock.acquire(folder, () => @make_way(folder))
    }

    @last_tried = contents
    save_folder.write(folder, contents)
    if folder_lock.is_held(folder) { break }
  }

  @last_good = contents
}

// Sets a damaged save aside, and fails if there's one that mustn't be written over.
fn SaveFile.make_way(edit self, folder: Path) {
  match save_folder.read(folder) {
    none => {}
    some(found) if @last_good == found or @last_tried == found => @last_good = found
    some(found) if decode(found) is none => @trouble = :set_aside(save_folder.set_aside(folder))
    some(_) => fail UnknownSave {}
  }
}
