// Where the save's folder is, and the files in it.
import io
import settings

// A relative XDG_STATE_HOME counts as unset, or the save would depend on where the game is started.
pub fn find() -> Path? {
  if settings.text("XDG_STATE_HOME") is some(state_home) and state_home.starts_with("/") {
    return settings.path("XDG_STATE_HOME/fold-and-punch")
  }

  settings.path("HOME/.local/state/fold-and-punch")
}

// Returns none if there's no save.
pub fn read(folder: Path) -> List<u8>? {
  path: Path = "{folder}/save"
  found = try io.stat(path)

  // Reading a pipe would wait forever.
  if found.kind is not :file { fail io.error(path, :not_file) }
  io.read(path)
}

pub fn write(folder: Path, contents: [u8]) { io.save("{folder}/save", contents) }

// Renames the save to the first name that's free, and returns that name.
pub fn set_aside(folder: Path) -> Text {
  var number = 0
  loop {
    number += 1
    name = "damaged-{number}"
    io.rename_new("{folder}/save", "{folder}/{name}") catch io.Error { reason: :exists, .. } {
      continue
    }

    return name
  }
}
