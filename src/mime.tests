const envelope = Envelope {
  sender: "stores@base.example",
  recipient: "depot@port.example",
  date: Moment.from_seconds(1_799_280_000),
}

fn is_safe_to_mail(email: [u8]) -> Bool {
  email.is_ascii()
    and not email.has(0)
    and email.replace("\r\n", "").all(byte => byte != '\r' and byte != '\n')
    and email.split('\n').all(line => line.size <= 79)
}

fn one_part(encoding: Str, body: Str) -> Text {
  "Content-Type: application/pdf\r\nContent-Transfer-Encoding: {encoding}\r\n\r\n{body}"
}

test "any files read back byte for byte" (files: List<List<u8>>) {
  attachments = files.map(contents => Attachment { name: "stock.csv", contents })
  contents = Contents { subject: "Stock", attachments }
  email = Mime.compose(envelope, contents, "")
  expect is_safe_to_mail(email)
  expect Mime.unpack(email) == contents
}

test "line endings, long names and other alphabets survive" {
  name = each("a b.csv", "Überwinterung; \"2027\".csv", "склад".repeat(20))
  file = Attachment { name, contents: copy "a\nb\r\nc\r--=_satmail--\n\nFrom me".bytes }
  contents = Contents { subject: "Größe ❄", attachments: [file] }
  email = Mime.compose(envelope, contents, "Grüße\n")
  expect is_safe_to_mail(email)
  expect Mime.unpack(email) == contents
}

test "a subject can't add a header" {
  contents = Contents { subject: "Stock\nBcc: spy@else.example", attachments: [] }
  expect Mime.compose(envelope, contents, "") fails Malformed { .. }
}

test "an email that's cut short is refused" {
  file = Attachment { name: "a", contents: List.filled(500, u8(7)) }
  email = Mime.compose(envelope, Contents { subject: "", attachments: [file] }, "")
  expect Mime.unpack(email[..email.size - 100]) fails Malformed { .. }
}

test "a part is decoded exactly or not at all" {
  expect Mime.unpack(one_part("BASE64 ", "YWJj\r\n")).attachments[0].contents == "abc".bytes
  expect Mime.unpack(one_part("base64", "YW*Jj\r\n")) fails Malformed { .. }
  expect Mime.unpack(one_part("base64", "YWJjZ\r\n")) fails Malformed { .. }
  expect Mime.unpack(one_part(each("binary", "rot13"), "abc")) fails Malformed { .. }
}
