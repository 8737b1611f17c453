// The lock on the save's folder, which keeps other copies of the game from writing there.
import file_details
import io
import unix { Metadata }

// Another copy has the lock.
pub type Taken {}

// The lock is kept here and not in SaveFile, since the view is given a copy of that for each event,
// and a lock can't be copied.
shared port FolderLock = LockHolder { hold, is_on }

default FolderLock = LockHolder {}

type LockHolder { held: LockedFolder? = none }

type LockedFolder { lock: io.Lock, identity: Metadata }

fn LockHolder.hold(edit self, take locked: LockedFolder) { @held = locked }

fn LockHolder.is_on(self, folder: Metadata) -> Bool {
  @held is some(locked) and locked.identity.is_same_file(folder)
}

// A lock stays with its folder, so it doesn't cover another one that takes the same name.
pub fn is_held(folder: Path) -> Bool {
  file_details.metadata(folder, follow: true) is some(found) and FolderLock.is_on(found)
}

// Makes the folder if it's missing, locks it and runs `check`. The lock is kept only if that
// succeeds, since a copy that can't save here mustn't keep others from saving.
pub fn acquire<E>(folder: Path, check: fn() fails E) {
  if not io.exists(folder) { io.make_folders(folder) }
  lock = io.lock("{folder}/", wait: 0s) catch io.Error { reason: :busy, .. } { fail Taken {} }

  // This comes after the lock, so that a second copy knows what it is even on a failing disk.
  io.sync_parent(folder)
  identity = file_details.metadata_of(lock.file)
  check()
  FolderLock.hold(LockedFolder { lock, identity })
}
