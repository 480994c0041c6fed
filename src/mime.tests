import codec

const envelope = Envelope {
  sender: "stores@base.example",
  recipient: "depot@port.example",
  date: Moment.from_seconds(1_799_280_000),
}

fn is_safe_to_mail(email: [u8]) -> Bool {
  email.is_ascii()
    and not email.has(0)
    and email.replace("\r\n", "").all(byte => byte != '\r' and byte != '\n')
    and email.split('\n').all(line => line.size <= 79)
}

fn one_part(encoding: Str, body: Str) -> Text {
  "Content-Type: application/pdf\r\nContent-Transfer-Encoding: {encoding}\r\n\r\n{body}"
}

test "any files read back byte for byte" (files: List<List<u8>>) {
  attachments = files.map(contents => Attachment { name: "stock.csv", contents })
  contents = Contents { subject: "Stock", attachments }
  email = Mime.compose(envelope, contents, "")
  expect is_safe_to_mail(email)
  expect Mime.unpack(email) == contents
}

test "line endings, long names and other alphabets survive" {
  name = each("a b.csv", "Überwinterung; \"2027\".csv", "склад".repeat(20))
  file = Attachment { name, contents: copy "a\nb\r\nc\r--=_satmail--\n\nFrom me".bytes }
  contents = Contents { subject: "Größe ❄", attachments: [file] }
  email = Mime.compose(envelope, contents, "Grüße\n")
  expect is_safe_to_mail(email)
  expect Mime.unpack(email) == contents
}

// What has a meaning in a header, or is trimmed or folded there.
table NamePart | text: Str {
  space        | " "
  no_break     | "\u{a0}"
  quote        | "\""
  less         | "<"
  greater      | ">"
  backslash    | "\\"
  semicolon    | ";"
  percent      | "%41"
  encoded      | "=?utf-8?q?x?="
  opening      | "=?"
  emoji        | "🧊"
  long         | "a-long-word-that-takes-up-half-of-a-line"
}

test "any name reads back as it was written" (first: NamePart, rest: List<NamePart>) {
  name = ([first] + rest).map(part => part.text).join("")
  contents = Contents { subject: "Stock", attachments: [Attachment { name, contents: [1] }] }
  email = Mime.compose(envelope, contents, "")
  expect is_safe_to_mail(email)
  expect Mime.unpack(email) == contents
}

test "other programs' ways of writing a name are understood" {
  header = each(
    `Content-Disposition: attachment; filename="=?utf-8?q?=C3=A9?=.csv"`,
    "Content-Disposition: attachment; filename*=iso-8859-1''%E9.csv",
    "Content-Disposition: filename=é.csv",
    "Content-Type: text/csv; NAME=\"é.csv\"",
  )
  expect Mime.unpack("{header}\r\n\r\nflour").attachments[0].name == "é.csv"
}

test "a subject can't add a header" {
  contents = Contents { subject: "Stock\nBcc: spy@else.example", attachments: [] }
  expect Mime.compose(envelope, contents, "") fails Malformed { .. }
}

test "an email that's cut short is refused" {
  file = Attachment { name: "a", contents: List.filled(500, u8(7)) }
  email = Mime.compose(envelope, Contents { subject: "", attachments: [file] }, "")
  expect Mime.unpack(email[..email.size - 100]) fails Malformed { .. }
}

test "a part is decoded exactly or not at all" {
  expect Mime.unpack(one_part("BASE64 ", "YWJj\r\n")).attachments[0].contents == "abc".bytes
  expect Mime.unpack(one_part("base64", "YW*Jj\r\n")) fails Malformed { .. }
  expect Mime.unpack(one_part("base64", "YWJjZ\r\n")) fails Malformed { .. }
  expect Mime.unpack(one_part(each("binary", "rot13"), "abc")) fails Malformed { .. }
}

fn partial(parameters: Str, body: Str = "x\r\n") -> Text {
  "From: Bill <bill@host.example>\r\nContent-Type: message/partial; {parameters}\r\n\r\n{body}"
}

test "a piece is written as RFC 2046 says" {
  piece = Piece { id: "7@x", number: 2, total: 3, fragment: copy "abc\r\n".bytes }
  expected = """
    From: stores@base.example
    To: depot@port.example
    Date: Thu, 07 Jan 2027 00:00:00 +0000
    Subject: Piece 2 of 3
    MIME-Version: 1.0
    Content-Type: message/partial; id="7@x"; number="2"; total="3"

    abc

    """
  expect Mime.write_piece(envelope, piece).utf8_lossy() == expected.replace("\n", "\r\n")
}

test "a fragment reads back unchanged, even if it looks like headers or was saved with LF" {
  fragment = each("\r\n\r\n", "Subject:   a\r\n b\r\n", "From me\r\n.\r\n", "no line break")
  piece = Piece { id: "7@x", number: 1, total: 1, fragment: copy fragment.bytes }
  saved = Mime.write_piece(envelope, piece).replace("\r\n", each("\r\n", "\n"))
  expect Mime.read_arrival(saved) == Arrival { sender: envelope.sender, body: :piece(piece) }
}

test "another program's piece may fold its header and leave out the total" {
  piece = Piece { id: "ABC@host", number: 2, total: none, fragment: copy "x\r\n".bytes }
  expect Mime.read_arrival(partial("NUMBER=2;\r\n\tid=\"ABC@host\""))
    == Arrival { sender: "bill@host.example", body: :piece(piece) }
}

test "a piece needs an id and numbers that make sense" {
  parameters = each(
    "number=1",
    "id=a",
    "id=a; number=0",
    "id=a; number=-1",
    "id=a; number=1; total=x",
    "id=a; number=1; total=99999999999999999999",
  )
  expect Mime.read_arrival(partial(parameters)) fails Malformed { .. }
}

test "a damaged piece is read or refused, and never panics" (position: u8, new_byte: u8?) {
  var mail = copy partial(`id="a@b"; number=1; total=2`).bytes
  index = Int(position) % mail.size
  if new_byte is some(byte) { mail[index] = byte } else { mail.truncate(index) }
  _ = Mime.read_arrival(mail) catch Malformed(_) {}
}

test "headers are merged as in the example of RFC 2046" {
  first = "X-Weird: Foo\nFrom: Bill@host.com\nSubject: Audio mail (part 1 of 2)\n"
    + "Message-ID: <id1@host.com>\nContent-type: message/partial; id=a;\n number=1\n\nx"
  joined = "X-Weird: Bar\r\nSubject: Audio mail\r\nContent-type: audio/basic\r\n\r\nsound\r\n"
  expect Mime.merge_headers(first, joined).utf8_lossy()
    == "X-Weird: Foo\r\nFrom: Bill@host.com\r\nSubject: Audio mail\r\n"
      + "Content-type: audio/basic\r\n\r\nsound\r\n"
}

test "a saved email is made safe to mail, and its files stay the same" {
  file = each("", "a\nb\n", "a\r\nb", "é\rx", "x".repeat(2000), "From me\n", "space \r\n")
  part = "Content-Type: text/csv; name=\"größe.csv\"\n\n{file}"
  multipart = "Content-Type: multipart/mixed; boundary=b\n\n--b\n\nGrüße\n--b\n{part}\n--b--"
  original = "Subject: Größe\nBcc: hidden@x\n{each(part, multipart)}"

  mailable = Mime.make_mailable(original)
  expect is_safe_to_mail(mailable)
    and mailable.ends_with("\r\n")
    and not mailable.contains("hidden")
  expect Mime.unpack(mailable) == Contents {
    subject: "Größe",
    attachments: [Attachment { name: "größe.csv", contents: copy file.bytes }],
  }
}

test "an email that's already safe to mail isn't changed" {
  file = Attachment { name: "a", contents: List.filled(500, u8(200)) }
  email = Mime.compose(envelope, Contents { subject: "Stock", attachments: [file] }, "Hello")
  expect Mime.make_mailable(email) == email
}

test "spaces that a gateway adds to quoted-printable lines aren't part of the file" {
  email = one_part("quoted-printable", "flour,5=  \r\n0 \r\n")
  expect Mime.unpack(email).attachments[0].contents == "flour,50\r\n".bytes
}

test "a forwarded email that's encoded comes out as a file" {
  email = one_part("quoted-printable", "Content-Type: text/csv; name=3Da.csv\r\n\r\nflour=3D5")
    .replace("application/pdf", "message/global; name=order.eml")
  contents = copy "Content-Type: text/csv; name=a.csv\r\n\r\nflour=5".bytes
  expect Mime.unpack(email).attachments == [Attachment { name: "order.eml", contents }]
}

// Spells a file in lines of 12 bytes, by RFC 2045.
fn encoded(file: [u8], encoding: Str, padding: Str) -> Text {
  lines = file.chunks(12).map(chunk => if encoding == "base64" {
    "{codec.base64(chunk)}\r\n"
  } else {
    "{chunk.map(byte => "={codec.hex([byte]).upper_ascii()}").join("")}={padding}\r\n"
  })

  lines.join("")
}

test "an encoded part of any type comes out as the file that went in" (file: List<u8>) {
  kind = each("application/pdf", "text/csv", "message/rfc822", "message/delivery-status")
  encoding = each("base64", "quoted-printable")
  email = one_part(encoding, encoded(file, encoding, each("", " \t")))
    .replace("application/pdf", "{kind}; name=a")
  expected: List<Attachment> = [Attachment { name: "a", contents: file }]
  expect Mime.unpack(email).attachments == expected
  expect Mime.unpack(Mime.make_mailable(email)).attachments == expected
}

table SavedMail | text: Str {
  piece         | "From: a@b\nContent-Type: message/partial; id=a; number=1\n\nFrom: a@b\n\nx\n"
  letter        | "From: a@b\n\nHello\n\nFrom the galley, 2027\nflour: 5\n"
  bare          | "Subject: Flour\n\n"
}

test "a file is taken for an email only if it holds just one" (mails: List<SavedMail>) {
  separator = "From {each("a@b", "-")} Thu Jan  7 06:00:00 2027\n"
  file = mails.map(mail => "{separator}{mail.text}\n").join("").replace("\n", each("\n", "\r\n"))
  if mails.size == 1 {
    if mails[0] is :piece {
      expect Mime.read_arrival(file) fails Malformed { .. }  // It ends in a blank line.
    } else {
      _ = Mime.read_arrival(file)
    }

    _ = Mime.make_mailable(file)
  } else {
    expect Mime.read_arrival(file) fails Malformed { .. }
    expect Mime.make_mailable(file) fails Malformed { .. }
  }
}

test "any subject reads back as it was written, or is refused for a line break" (
  parts: List<NamePart>,
  text: Text,
) {
  subject = parts.map(part => part.text).join("") + each("", "\r", "=?utf-8?q?=0A?=", text[..])
  contents = Contents { subject, attachments: [Attachment { name: "a", contents: [1] }] }
  if subject.has('\r') or subject.has('\n') {
    expect Mime.compose(envelope, contents, "") fails Malformed { .. }
  } else {
    email = Mime.compose(envelope, contents, "")
    expect is_safe_to_mail(email)
    expect Mime.unpack(email) == contents
  }
}

fn unfolded(email: [u8]) -> Text { email.utf8_lossy().replace("\r\n ", " ") }

test "a saved email's long headers keep their meaning" {
  id = "<AM6PR08MB4184A1B2C3D4E5F60718293A4B5C6D7E8F9@AM6PR08MB4184.eurprd08.mail.example>"
  header = each(
    `To: "Smith, John (Stores and Logistics, Main Research Station, Adelaide Island, Antarctica)" <j@x>`,
    "In-Reply-To: {id}",
    "Content-ID: {id}",
  )
  expect unfolded(Mime.make_mailable("{header}\n\nHello\n")) == "{header}\r\n\r\nHello\r\n"
}

test "a saved email's header can't add another" {
  expect Mime.make_mailable("Subject: é a =?utf-8?q?b=0ABcc:_spy@x?=\n\n") fails Malformed { .. }
}

test "any header in ASCII is only folded" (first: NamePart, rest: List<NamePart>) {
  words = ([first] + rest).map(part => part.text).filter(word => word.is_ascii() and word != " ")
  header = "{each("To", "Subject", "References")}: x {words.join(" ")} y"
  mailable = Mime.make_mailable("{header}\n\nHello\n")
  expect is_safe_to_mail(mailable) and unfolded(mailable) == "{header}\r\n\r\nHello\r\n"
}

test "a word in a header that's too long for a piece is encoded, so that it can be folded" {
  mailable = Mime.make_mailable("Subject: {"x".repeat(1200)}\n\nHello\n")
  expect is_safe_to_mail(mailable) and Mime.unpack(mailable).subject == "x".repeat(1200)
}

test "a piece's sender and id may be folded inside their quotes" {
  mail = partial("number=1; id=\"a\r\n b\"").replace("Bill", "\"Bill,\r\n stores\"")
  piece = Piece { id: "a b", number: 1, total: none, fragment: copy "x\r\n".bytes }
  expect Mime.read_arrival(mail) == Arrival { sender: "bill@host.example", body: :piece(piece) }
}

test "a piece reads the same wherever its headers are folded" (folds: [Bool; 10]) {
  mail = partial(`id="a b"; number=1; total=2`).replace("Bill", `"Bill, stores" (the depot)`)
  words = mail.split(' ').list()
  var folded = "{words[0]}"
  for index, word in words[1..] {
    folded.add("{if folds[index] { "\r\n" } else { "" }} {word}")
  }

  expect Mime.read_arrival(folded) == Mime.read_arrival(mail)
}

test "a name without quotes is read to its end" {
  name = each("Bob's.csv", "stock list.csv")
  email = "Content-Disposition: attachment; filename={name}\r\n\r\nflour\r\n"
  expect Mime.unpack(email).attachments[0].name == name
  expect Mime.make_mailable(email) == email.bytes  // Adding quotes would break a signature.
}

test "a name means the same with or without quotes" (choices: [u8; 4]) {
  parts = ["'", "*", "%", " ", "(1)", "[", "@", ",", "=", "é", " =?utf-8?q?x?= "]
  name = "a{choices.map(choice => parts[Int(choice) % parts.size]).join("")}.csv"
  start = each("Content-Disposition: attachment; filename", "Content-Type: text/csv;\r\n NAME")
  end = each("", "; size=7", " (a comment)", `; note="a; name=b"`) + "\r\n\r\nflour\r\n"
  expected = Mime.unpack("{start}=\"{name}\"{end}")
  expect expected.attachments.size == 1
  expect Mime.unpack("{start}={name}{end}") == expected
  expect Mime.unpack(Mime.make_mailable("{start}={name}{end}")) == expected
}

// Lines that saving as mbox changes, or that look as if it had, and some that are only like those.
table BodyLine | text: Str {
  plain        | "rice 20"
  blank        | ""
  from         | "From the ship"
  quoted       | ">From the ship"
  quoted_twice | ">>From the ship"
  reply        | "> From the ship"
  inside       | "a >From the ship"
  header       | ">From: the ship"
}

test "however a piece is saved, it's read as it was sent or is refused" (
  lines: List<BodyLine>,
  ends_in_blank_line: Bool,
) {
  fragment = lines.map(line => "{line.text}\r\n").join("")
  sent: Body = :piece(Piece { id: "a", number: 1, total: none, fragment: copy fragment.bytes })
  mail = partial("id=a; number=1", fragment)
  line_break = each("\n", "\r\n")
  expect Mime.read_arrival(mail.replace("\r\n", line_break)).body == sent

  escaped = mail.replace("\nFrom ", each("\nFrom ", "\n>From "))
  mbox = "From {each("a@b Thu Jan  7 06:00:00 2027", "-")}\r\n{escaped}{if ends_in_blank_line { "\r\n" } else { "" }}"
  file = mbox.replace("\r\n", line_break)
  if mbox.ends_with("\n\r\n") or mbox.contains("\n>From ") or mbox.contains("\n>>From ") {
    expect Mime.read_arrival(file) fails Malformed { .. }
  } else {
    expect Mime.read_arrival(file).body == sent
  }
}

test "an = that starts no escape stays in quoted-printable" {
  email = one_part("quoted-printable", each("a==b\n", "a==3Db\n"))
  saved = each(copy email.bytes, Mime.make_mailable(email))
  expect Mime.unpack(saved).attachments[0].contents == "a==b\n".bytes
}

table Spelling | text: Str {
  equals       | "="
  digit        | "3"
  upper        | "D"
  lower        | "d"
  letter       | "z"
  space        | " z"
  cr           | "\r"
  crlf         | "\r\n"
}

// Only an = with two hex digits or a line break after it stands for anything but itself.
fn unquoted(text: Str) -> List<u8> {
  if text.is_empty() { return [] }
  if text.strip_prefix("=\r\n") is some(rest) { return unquoted(rest) }
  if text[0] == '=' and text.slice(1, 3) is some(digits) and codec.from_hex(digits) is some(byte) {
    return byte + unquoted(text[3..])
  }

  [text[0]] + unquoted(text[1..])
}

test "quoted-printable changes nothing but its escapes, however damaged it is" (
  parts: [Spelling; 6],
) {
  body = parts.map(part => part.text).join("")
  part = one_part("quoted-printable", body)
  multipart = "Content-Type: multipart/mixed; boundary=b\r\n\r\n--b\r\n{part}\r\n--b--\r\n"

  // A boundary's line break makes a soft one of an = that's just before it.
  (email, expected) = each((part, unquoted(body)), (multipart, unquoted(body.trim_suffix("="))))
  expect Mime.unpack(email).attachments[0].contents == expected
  expect Mime.unpack(Mime.make_mailable(email)).attachments[0].contents == expected
}
