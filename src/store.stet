// A station's folder. The program's own files are in .satmail, beside the user's three folders.
//
// A command first writes its new files where they have no effect, and then saves the state, which
// is the moment at which it all happens. What a crash leaves behind is tidied by the next command.
import bytes { Bytes }
import io
import ./link { Link }
import ./refusal { Refusal }
import ./station { Station }

const own_folder = ".satmail"
const state_file = ".satmail/state"
const spool_folder = ".satmail/spool"  // has a folder for each unfinished message

data Saved { station: Station }
Saved is Bytes { is_saved = true }

// Other runs wait for as long as this is open.
pub type Store {
  folder: io.Folder,
  lock: io.Lock,
  pub station: Station,
  unsynced: Set<Text> = Set(),
}

pub fn create(path: Path, link: Link) {
  folder = io.Folder.open_or_create(path)
  _lock = folder.lock()
  if folder.exists(state_file) {
    fail Refusal { reason: "{folder.name} is already a station" }
  }

  for name in [spool_folder, "incoming", "outgoing", "completed"] { folder.make_folders(name) }
  folder.save(state_file, bytes.encode(Saved { station: Station { link } }))
}

pub fn open(path: Path) -> Store {
  folder = io.Folder.open_to_edit(path)
  lock = folder.lock()
  contents = folder.read(state_file) catch io.Error { reason: :missing, .. } {
    fail Refusal { reason: "{folder.name} isn't a station yet, so run init first" }
  }

  Saved { station } = bytes.try_decode<Saved>(contents)
    else fail Refusal { reason: "{folder.name_of(state_file)} is damaged" }

  // A run that was killed may have saved this state without syncing it. Tidying acts on the state,
  // so a power cut mustn't bring the old one back.
  folder.sync(own_folder)
  store = Store { folder, lock, station }
  store.tidy()
  store
}

// Keeps a file for as long as its message is unfinished.
pub fn Store.spool(edit self, serial: Int, name: Str, contents: [u8]) {
  @write_unsynced("{spool_folder}/{serial}", name, contents)
}

fn Store.write_unsynced(edit self, folder: Str, name: Str, contents: [u8]) {
  if not @unsynced.has(folder) { @folder.make_folders(folder) }
  @unsynced.add(folder)
  @folder.save("{folder}/{name}", contents, durable: false)
}

pub fn Store.commit(edit self) {
  for folder in @unsynced { @folder.sync_tree(folder) }
  @unsynced.clear()
  @folder.save(state_file, bytes.encode(Saved { station: @station }))
  @tidy()
}

fn Store.tidy(self) {
  unfinished = @station.unfinished_serials()
  for name in @folder.list_names(spool_folder) {
    is_needed = name.to_int() is some(serial) and unfinished.has(serial)
    if not is_needed { @folder.remove_tree("{spool_folder}/{name}") }
  }
}
