// A station's folder. The program's own files are in .satmail, beside the user's three folders.
import bytes { Bytes }
import io
import ./link { Link }
import ./refusal { Refusal }
import ./station { Station }

const own_folder = ".satmail"
const state_file = ".satmail/state"

data Saved { station: Station }
Saved is Bytes { is_saved = true }

// Other runs wait for as long as this is open.
pub type Store { folder: io.Folder, lock: io.Lock, pub station: Station }

pub fn create(path: Path, link: Link) {
  folder = io.Folder.open_or_create(path)
  _lock = folder.lock()
  if folder.exists(state_file) {
    fail Refusal { reason: "{folder.name} is already a station" }
  }

  for name in [own_folder, "incoming", "outgoing", "completed"] { folder.make_folders(name) }
  folder.save(state_file, bytes.encode(Saved { station: Station { link } }))
}

pub fn open(path: Path) -> Store {
  folder = io.Folder.open_to_edit(path)
  lock = folder.lock()
  contents = folder.read(state_file) catch io.Error { reason: :missing, .. } {
    fail Refusal { reason: "{folder.name} isn't a station yet, so run init first" }
  }

  Saved { station } = bytes.try_decode<Saved>(contents)
    else fail Refusal { reason: "{folder.name_of(state_file)} is damaged" }
  Store { folder, lock, station }
}
