// The editions of a list, and the line at the top of an email that says which one it holds.
import bytes { Bytes }

const header_name = "Satmail-List"
const name_chars = ascii_set("abcdefghijklmnopqrstuvwxyz0123456789-")

pub type ListName = Text where is_list_name(it), "must be 1 to 20 of a-z, 0-9 and hyphen"

fn is_list_name(text: Str) -> Bool {
  1 <= text.size <= 20 and text.bytes.all(byte => name_chars.has(byte))
}

pub type EditionNumber = Int where it >= 1

pub data Edition { list: ListName, number: EditionNumber }
pub Edition is Bytes

pub Edition is Shown {
  fn text(self) -> Text { "edition {@number} of {@list}" }
}

pub data Header { edition: Edition }

pub fn Header.line(self) -> Text { "{header_name}: {@edition.list} {@edition.number}\r\n" }
