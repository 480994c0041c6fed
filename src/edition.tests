const sum = "ad8587f7e90bdeffdefd16211a2569ee"

test "a header reads back" (base: EditionNumber, number: EditionNumber, is_whole: Bool) {
  changed: Changed? = if is_whole { none } else { Changed { base, checksum: sum } }
  header = Header { edition: Edition { list: "stock-2", number }, changed }
  email = "{header.line()}From: a@b\r\n"
  expect has_header(email)
  expect parse_header(email) == if is_whole or base < number { header } else { none }
}

test "a malformed header is noticed, and isn't read" {
  value = each(
    "",
    " stock",
    " stock 0",
    " stock 01",
    " stock +1",
    " Stock 1",
    " ../a 1",
    "stock 1",
    " stock 1 ",
    " stock 9223372036854775808",
    " stock 2 1",
    " stock 2 0 {sum}",
    " stock 2 1 {sum}0",
    " stock 2 1 {sum.upper_ascii()}",
    " stock 2 1 {sum} 4",
    " stock 2\r\n 1 {sum}",
  )
  email = "Satmail-List:{value}\r\nFrom: a@b\r\n"
  expect has_header(email) and parse_header(email) is none
}

expect not has_header(each("", "Satmail-Lists: a 1\r\n", "To: a@b\r\nSatmail-List: a 1\r\n"))
