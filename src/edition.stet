// The editions of a list, and the line at the top of an email that says which one it holds.
import bytes { Bytes }

const header_name = "Satmail-List"
const name_chars = ascii_set("abcdefghijklmnopqrstuvwxyz0123456789-")
const hex_digits = ascii_set("0123456789abcdef")

// An attachment that holds changes has this after its file's name.
pub const changes_suffix = ".changes"

pub type ListName = Text where is_list_name(it), "must be 1 to 20 of a-z, 0-9 and hyphen"

fn is_list_name(text: Str) -> Bool {
  1 <= text.size <= 20 and text.bytes.all(byte => name_chars.has(byte))
}

pub type EditionNumber = Int where it >= 1

pub data Edition { list: ListName, number: EditionNumber }
pub Edition is Bytes

pub Edition is Shown {
  fn text(self) -> Text { "edition {@number} of {@list}" }
}

// `checksum` is that of the file which the changes make.
pub data Changed { base: EditionNumber, checksum: Text }

// `changed` is none for an edition that goes whole.
pub data Header { edition: Edition, changed: Changed? = none }

pub fn Header.line(self) -> Text {
  changed = @changed.map(each => " {each.base} {each.checksum}") else ""
  "{header_name}: {@edition.list} {@edition.number}{changed}\r\n"
}

// This is true of a malformed one too.
pub fn has_header(email: [u8]) -> Bool {
  email.first_items(header_name.size + 1).equals_no_case_ascii("{header_name}:")
}

// Accepts only what `Header.line` writes.
pub fn parse_header(email: [u8]) -> Header? {
  (line, some(rest)) = email.cut('\n') else return none
  words = (try line.utf8()).words().list()
  [_, list, number, ..] = words[..] else return none
  edition = Edition { list: try ListName.of(list), number: try parse_number(number) }
  var header = Header { edition }
  if words[3..] is [digits, checksum] {
    base = try parse_number(digits)
    if base >= edition.number or not is_checksum(checksum) { return none }
    header.changed = Changed { base, checksum }
  }

  is_folded = rest.starts_with(" ") or rest.starts_with("\t")
  if email.starts_with(header.line()) and not is_folded { header } else { none }
}

fn parse_number(text: Str) -> EditionNumber? { EditionNumber.of(try text.parse_digits(10)) }

fn is_checksum(text: Str) -> Bool {
  text.size == 32 and text.bytes.all(byte => hex_digits.has(byte))
}
