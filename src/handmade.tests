// Mail that the tests write by hand, to stand for another program's or to hold a chosen fault.
import codec
import ./helpers { address_a }
import ./message_id
import ./mime { Attachment, Contents, Envelope, Mime }

// The base's address, as another program might spell it.
const base_sender = "Base <BASE@ice.example>"

// Unless it's given an id, it belongs to one message of another program's.
pub fn piece_mail(
  parameters: Str,
  fragment: Str,
  id: Str = "a b",
  from: Str = base_sender,
) -> List<u8> {
  concat([
    "From: {from}\nSubject: A piece\nMIME-Version: 1.0\n",
    "Content-Type: message/partial; id=\"{id}\"; {parameters}\n\n",
    fragment,
  ])
}

// The one piece of an email that the base's program could have written, but with any header.
pub fn edition_piece(
  serial: Int,
  header: Str,
  files: [(Str, Str)],
  from: Str = base_sender,
) -> List<u8> {
  envelope = Envelope {
    sender: "base@ice.example",
    recipient: "port@sea.example",
    date: Moment.epoch(),
  }

  attachments = files.map(((name, text)) => Attachment { name, contents: copy text.bytes })
  email = concat([
    "Satmail-List: {header}\r\n",
    Mime.compose(envelope, Contents { subject: "Depot", attachments }, ""),
  ])
  piece_mail("number=1; total=1", email.utf8_lossy(), message_id.for_email(serial, email), from)
}

pub fn depot_in(number: Int) -> Text { "flour,{number}\nsugar,20\ntea,5" }

pub fn whole_depot(serial: Int, number: Int) -> List<u8> {
  edition_piece(serial, "depot {number}", [("d.csv", depot_in(number))])
}

pub fn changed_depot(serial: Int, number: Int, base: Int) -> List<u8> {
  line = "flour,{number}\n"
  header = "depot {number} {base} {message_id.checksum(depot_in(number))}"
  edition_piece(serial, header, [("d.csv.changes", "add {line.size}\n{line}copy 2-3\n")])
}

// The caller gives the checksum, so that it doesn't come from the code that's being tested.
pub fn receipt_from_a(id: Str, written: Str, answer: Str, check: Str) -> List<u8> {
  concat([
    "From: {address_a}\n\n",
    "satmail message {id}\nwritten {written}\n{answer}\ncheck {check}",
  ])
}

pub fn headers_from_a(subject: Str) -> Text {
  date = "Fri, 08 Jan 2027 06:00:00 +0000"
  "From: {address_a}\r\nTo: b@x.example\r\nDate: {date}\r\nSubject: {subject}\r\n"
}

// The email that `queue` writes for a note with no files.
pub fn note_from_a(subject: Str, note: Str) -> Text {
  format = "Content-Type: text/plain; charset=\"utf-8\"\r\nContent-Transfer-Encoding: base64\r\n"
  "{headers_from_a(subject)}{format}MIME-Version: 1.0\r\n\r\n{codec.base64("{note}\r\n")}\r\n"
}

// Another program's message in one piece. `rest` is the end of its headers, and its body.
pub fn stock_from_a(name: Str, rest: Str) -> List<u8> {
  email = "Subject: Stock\nMIME-Version: 1.0\n{rest}"
  piece_mail("number=1; total=1", email, "{name}@other.example", from: address_a)
}
