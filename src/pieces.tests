import random
import ./mime { Attachment }

const envelope = Envelope {
  sender: "a@base.example",
  recipient: "b@port.example",
  date: Moment.epoch(),
}

fn email_with(file_size: Size) -> List<u8> {
  var rng = random.new(1)
  file = Attachment { name: "stock", contents: List.filled_by(file_size, _ => u8(rng.below(256))) }
  Mime.compose(envelope, Contents { subject: "Stock", attachments: [file] }, "")
}

fn fragments_of(mails: [List<u8>]) -> List<List<u8>> {
  var fragments = List<List<u8>>()
  for mail in mails {
    :piece(piece) = Mime.read_arrival(mail).body else panic("it's a piece")
    fragments.push(piece.fragment)
  }

  fragments
}

type FileSize = Int where 0 <= it <= 3000
type Limit = Int where 330 <= it <= 1500

test "pieces fit the limit and join into the same email" (file_size: FileSize, limit: Limit) {
  email = email_with(file_size)
  Split { id, mails } = split(email, 1, envelope, limit)
  expect mails.all(mail => mail.size <= limit)
  expect join(id, mails[0], fragments_of(mails)).email == email
}

test "pieces can fill the limit exactly, as the total gains digits" {
  lines = each(9, 10, 99, 100)
  email = ("x".repeat(98) + "\r\n").repeat(lines)
  id = message_id.for_email(1, email)
  headers = Mime.write_piece(envelope, Piece { id, number: lines, total: lines, fragment: [] }).size

  mails = split(email, 1, envelope, headers + 100).mails
  expect mails.size == lines and mails[lines - 1].size == headers + 100
  expect split(email, 1, envelope, headers + 99) fails cutting.LineTooLong {}
}

test "a limit that's smaller than the headers is refused" {
  expect split("a\r\n", 1, envelope, 50) fails cutting.LineTooLong {}
}

test "one changed byte is noticed" (position: u16) {
  Split { id, mails } = split(email_with(500), 1, envelope, 600)
  var fragments = fragments_of(mails).join([])
  fragments[Int(position) % fragments.size] ^= 1
  expect join(id, mails[0], [fragments]) fails Malformed { .. }
}

test "another program's message takes its sender from the first piece" {
  joined = join("x@host", "From: b@host\n\n", [copy "Subject: Flour\r\n\r\n5 sacks\r\n".bytes])
  expect joined.email == "From: b@host\r\nSubject: Flour\r\n\r\n5 sacks\r\n".bytes
  expect joined.contents == Contents { subject: "Flour", attachments: [] }
}

test "another program's message is joined unless a piece stops inside a line" (
  widths: [u8; 3],
  position: u16,
) {
  lines = widths.map(width => "x".repeat(width) + "\r\n")
  part = "Content-Type: text/csv; name=a.csv\r\n\r\n"
  multipart = "Content-Type: multipart/mixed; boundary=b\r\n\r\n--b\r\n{part}"
  (start, end) = each(("{part}", ""), (multipart, "\r\n--b--\r\n"), (multipart, "\r\n--b--"))
  var fragments = [start + lines[0], lines[1], lines[2] + end].map(text => copy text.bytes)
  expect join("x@host", "\n", fragments).contents.attachments[0].contents == lines.join("").bytes

  edit damaged = fragments[each(0..3)]
  damaged.truncate(Int(position) % damaged.size)

  // Nothing shows a cut that falls just at the end of a line, and one after the closing boundary
  // loses nothing.
  if not damaged.ends_with("\n") and not damaged.ends_with("--b--") {
    expect join("x@host", "\n", fragments) fails Malformed { .. }
  }
}

fn multipart_start(boundary: Str) -> Text {
  "Content-Type: multipart/mixed;\n boundary=\"{boundary}\"\n\n--{boundary}\n"
}

test "only its email's own closing boundary may end a piece without a line break" {
  (start, end) = each(
    (multipart_start("b c"), "\n--b c--"),
    (multipart_start("o") + multipart_start("i"), "\n--i--\n--o--"),
    ("Content-Type: message/rfc822\n\n" + multipart_start("b"), ""),
    ("", ""),
  )
  part = "Content-Type: text/csv; name=a; boundary=b\n\n------\n--b--\nx--b c--\nx--o--\nrice --"
  email = "{start}{part}{end}".replace("\n", "\r\n")
  with_epilogue = "{email}\r\nbye --"
  kept = with_epilogue[..each(1..=with_epilogue.size)]

  // It comes in one piece, or in a piece for each line.
  fragments = kept.replace("\n", each("\n", "\n|")).split('|').map(text => copy text.bytes)
  if kept == email and end != "" {
    expect join("x@host", "\n", fragments).contents.attachments[0].contents.ends_with("rice --")
  } else if not kept.ends_with("\n") {
    expect join("x@host", "\n", fragments) fails Malformed {
      reason: "one of its pieces is cut short",
    }
  }
}
