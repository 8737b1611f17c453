// What can go wrong with the save, and what the game may then print as it's left.
import server/scenarios { main_host, set_disk_fault, write_file }
import ./machine { change_folder, save_path }

pub const second_copy = "Your game wasn't saved: another copy was running."
pub const replaced = "Your game wasn't saved: the save was replaced while you played."
pub const unusable = "Your game wasn't saved: the save can't be read or written."

// What a lone copy says as it's left, by when the mishap came.
pub table Mishap  | before_start: Str | during_play: Str | after_last_move: Str {
  nothing         | ""                | ""               | ""
  older_save      | ""                | replaced         | replaced
  damaged_save    | ""                | ""               | ""
  unreadable_save | unusable          | unusable         | unusable
  removed_folder  | ""                | ""               | ""
  full_disk       | unusable          | unusable         | ""
  failing_disk    | unusable          | unusable         | ""
  no_locks        | unusable          | ""               | ""
}

pub fn Mishap.strike(self, older: [u8]) {
  match self {
    :nothing => {}
    :older_save => write_file(save_path, older)
    :damaged_save => write_file(save_path, "oops")
    :unreadable_save => main_host().edit_disk(disk => disk.denied = [save_path])
    :removed_folder => change_folder(:removed)
    :full_disk => set_disk_fault(:full, optional: true)
    :failing_disk => set_disk_fault(:error, optional: true)
    :no_locks => main_host().edit_disk(disk => disk.has_flock = false)
  }
}
