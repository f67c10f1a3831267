// Writes each chip's image to a folder: all of them, or none.
import file_details
import io
import ./chips { Chip }
import ./chipset
import ./store { Store }

// Fails unless the folder is missing or empty, so that old and new images never mix.
pub fn check_folder(path: Path) fails io.Error {
  // `stat` would take a link that leads nowhere for a missing folder.
  if file_details.metadata(path, follow: false) is none { return }
  if not io.list_names(path).is_empty() { fail io.error(path, :not_empty) }
}

// An image couldn't be written, and one that had been couldn't be removed.
pub data LeftBehind { cause: io.Error, removal: io.Error }

// Returns the number of images.
//
// They're written into the folder itself. Renaming a finished folder into its place would fail for
// a link, a mounted drive or the working folder.
pub fn write(path: Path, packed: Store, chip: Chip) -> Size fails io.Error | LeftBehind {
  folder = io.Folder.open_or_create(path)

  // Another run may have used the folder since it was checked, or be about to.
  _lock = folder.lock()
  if not folder.list_names().is_empty() { fail io.error(path, :not_empty) }

  var names = List<Text>()
  for socket in chipset.sockets(packed, chip) {
    name = "{socket.name()}.bin"
    folder.save_new(name, socket.image(packed, chip)) catch cause {
      // A save can fail after its file has appeared. But a file that was in the way isn't ours.
      if cause.reason != :exists and (folder.exists(name) catch _ { true }) { names.push(name) }
      remove_all(folder, names) catch removal { fail LeftBehind { cause, removal } }
      fail cause
    }

    names.push(name)
  }

  names.size
}

// Removes as many as it can before it fails. The disk may be failing, so this asks for no syncs.
fn remove_all(folder: io.Folder, names: [Text]) fails io.Error {
  var failure: io.Error? = none
  for name in names {
    folder.remove(name, durable: false) catch e { failure = e }
  }

  if failure is some(e) { fail e }
}
