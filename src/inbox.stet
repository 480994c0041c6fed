// The mail that the user has saved in a station's incoming/ folder.
//
// These files aren't part of a commit, and a mail program may change them while a command runs. So
// a file is removed, or moved to rejected/, only if it's still the mail that was read.
import io
import sha256
import ./assembly { Digest }
import ./file_names

// `folder` is the station's.
pub type Inbox { folder: read io.Folder }

pub fn Inbox.new(folder: io.Folder) -> Inbox { Inbox { folder } }

// Returns paths below the incoming folder. A name that starts with a dot is still being written.
pub fn Inbox.files(self) -> List<Text> {
  entries = @folder.subfolder("incoming").walk(enter: path => not is_hidden(path))
  entries
    .filter(entry => entry.stat.kind is :file and not is_hidden(entry.name))
    .map(entry => entry.name)
}

fn is_hidden(path: Str) -> Bool { path.starts_with(".") or path.contains("/.") }

pub fn Inbox.read_mail(self, file: Str) -> List<u8> { @folder.read("incoming/{file}") }

// `digest` is the SHA-256 of the mail that was read. A removal needn't survive a power cut, since
// mail that comes back is only a repeat.
pub fn Inbox.remove(self, file: Str, digest: Digest) {
  if @hold(file, digest) is some(held) { @folder.remove(held, durable: false) }
}

// Says where the file is now.
pub fn Inbox.reject(self, file: Str, digest: Digest) -> Text {
  @folder.make_folders("rejected")
  destination = file_names.free_name(@folder, "rejected/{file_names.safe_names([file])[0]}")
  held = @hold(file, digest)
    else return "{@folder.name_of("incoming/{file}")} (since replaced or removed)"
  @folder.rename(held, destination)
  @folder.name_of(destination)
}

// A mail program may save over a file at any moment, even just after a check. So this first moves
// the file to a name of our own, and returns that path if it's still the mail that was read. The
// name isn't hidden, so whatever is left under it is read by the next run.
fn Inbox.hold(self, file: Str, digest: Digest) -> Text? {
  path = "incoming/{file}"
  held = file_names.free_name(@folder, "{path.cut_last('/').0}/satmail-held")
  @folder.rename(path, held, durable: false) catch io.Error { reason: :missing, .. } { return none }
  if @has_digest(held, digest) { return held }

  @folder.rename_new(held, path) catch io.Error { reason: :exists, .. } {}
  none
}

fn Inbox.has_digest(self, path: Str, digest: Digest) -> Bool {
  contents = @folder.read(path) catch io.Error { reason: :is_folder | :link | :not_file, .. } {
    return false
  }

  sha256.sha256(contents) == digest
}
