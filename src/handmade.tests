// Mail that the tests write by hand, to stand for another program's or to hold a chosen fault.
import ./message_id
import ./mime { Attachment, Contents, Envelope, Mime }

pub fn foreign_piece(parameters: Str, fragment: Str) -> List<u8> {
  concat([
    "From: Base <BASE@ice.example>\nContent-Type: message/partial; id=\"a b\"; {parameters}\n\n",
    fragment,
  ])
}

// The one piece of an email that the base's program could have written, but with any header.
pub fn edition_piece(serial: Int, header: Str, files: [(Str, Str)]) -> List<u8> {
  envelope = Envelope {
    sender: "base@ice.example",
    recipient: "port@sea.example",
    date: Moment.epoch(),
  }

  attachments = files.map(((name, text)) => Attachment { name, contents: copy text.bytes })
  email = concat([
    "Satmail-List: {header}\r\n",
    Mime.compose(envelope, Contents { subject: "Depot", attachments }, ""),
  ])
  foreign_piece("number=1; total=1", email.utf8_lossy())
    .replace("a b", message_id.for_email(serial, email))
}

pub fn depot_in(number: Int) -> Text { "flour,{number}\nsugar,20\ntea,5" }

pub fn whole_depot(serial: Int, number: Int) -> List<u8> {
  edition_piece(serial, "depot {number}", [("d.csv", depot_in(number))])
}

pub fn changed_depot(serial: Int, number: Int, base: Int) -> List<u8> {
  line = "flour,{number}\n"
  header = "depot {number} {base} {message_id.checksum(depot_in(number))}"
  edition_piece(serial, header, [("d.csv.changes", "add {line.size}\n{line}copy 2-3\n")])
}
