// When this run may write the save, and what the player is told if it can't.
import io
import ./folder_lock
import ./game { Game }
import ./levels { Level }
import ./save_folder
import ./save_format { decode, encode }

pub type SaveFile { mode: Mode, trouble: Trouble? = none }

// A run stays in the mode that it started in.
type Mode = practice | never_writes(Cause) | writes(Writer)

type Writer {
  folder: Path,
  // What this run last knew the file to hold.
  last_good: List<u8>?,
  // Even a write that fails may have replaced the file.
  last_tried: List<u8>? = none,
  last_write: Outcome = :not_tried,
}

type Outcome = not_tried | succeeded | failed

// Why a game isn't saved.
pub table Cause | explanation: Str {
  second_copy   | "another copy was running."
  replaced      | "the save was replaced while you played."
  unusable      | "the save can't be read or written."
}

// What the player has to be told about a save that couldn't be played.
pub type Trouble = unreadable | damaged | set_aside(name: Text)

// The file holds a game that this run neither started from nor wrote.
type UnknownSave {}

pub fn SaveFile.for_practice() -> SaveFile { SaveFile { mode: :practice } }

// Returns the save, and the game that it holds, if there's one to play.
pub fn SaveFile.open(new_level: Level?) -> (SaveFile, Game?) {
  folder = (save_folder.find() catch _ { none })
    else return (SaveFile { mode: :never_writes(:unusable) }, none)

  // If the lock fails for any reason but another copy, each write tries for it again.
  var is_second_copy = false
  folder_lock.acquire(folder, () => {}) catch e { is_second_copy = e is folder_lock.Taken(_) }

  contents = save_folder.read(folder) catch _ {
    cause: Cause = if is_second_copy { :second_copy } else { :unusable }
    return (SaveFile { mode: :never_writes(cause), trouble: :unreadable }, none)
  }

  game = if contents is some(found) { decode(found, new_level) } else { none }
  is_damaged = contents is not none and game is none
  mode: Mode = if is_second_copy {
    :never_writes(:second_copy)
  } else {
    :writes(Writer { folder, last_good: if is_damaged { none } else { contents } })
  }

  (SaveFile { mode, trouble: if is_damaged { :damaged } else { none } }, game)
}

// Returns each trouble only once.
pub fn SaveFile.take_trouble(edit self) -> Trouble? { @trouble.take() }

pub fn SaveFile.keep(edit self, game: Game) {
  if edit @mode is :writes(writer) {
    writer.last_write = {
      writer.write(encode(game), edit @trouble)
      Outcome.succeeded
    } catch _ {
      Outcome.failed
    }
  }
}

// Whether the game that was last given to `keep` was written.
pub fn SaveFile.is_saved(self) -> Bool {
  @mode is :writes(writer) and writer.last_write is :succeeded
}

// Keeps the game for the last time. Returns why it isn't saved, unless it is or this is practice.
pub fn SaveFile.finish(edit self, game: Game) -> Cause? {
  match edit @mode {
    :practice => none
    :never_writes(cause) => cause
    :writes(writer) => writer.finish(encode(game), edit @trouble)
  }
}

fn Writer.finish(edit self, contents: List<u8>, edit trouble: Trouble?) -> Cause? {
  was_saved = @last_write is :succeeded and @last_good == contents
  @write(contents, edit trouble) catch e {
    // That write wasn't needed if the file still holds this very game.
    if was_saved and (save_folder.read(@folder) catch _ { none }) == contents { return none }

    return match e {
      UnknownSave(_) | folder_lock.Taken(_) => :replaced
      io.Error(_) => :unusable
    }
  }

  none
}

// Starts again if the folder is replaced meanwhile, so that the game ends up in one that's locked.
fn Writer.write(edit self, contents: List<u8>, edit trouble: Trouble?) {
  folder = copy @folder
  loop {
    if folder_lock.is_held(folder) {
      @make_way(edit trouble)
    } else {
      folder_lock.acquire(folder, () => @make_way(edit trouble))
    }

    @last_tried = contents
    save_folder.write(folder, contents)
    if folder_lock.is_held(folder) { break }
  }

  @last_good = contents
}

// Sets a damaged save aside, and fails if there's one that mustn't be written over.
fn Writer.make_way(edit self, edit trouble: Trouble?) {
  match save_folder.read(@folder) {
    none => {}
    some(found) if @last_good == found or @last_tried == found => @last_good = found
    some(found) if decode(found) is none => trouble = :set_aside(save_folder.set_aside(@folder))
    some(_) => fail UnknownSave {}
  }
}
