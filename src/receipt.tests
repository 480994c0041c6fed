fn receipt_with(answer: Answer) -> Receipt {
  Receipt { id: "7.abc@satmail", written: Moment.from_seconds(1_799_280_000), answer }
}

const gaps: List<Gap> = [
  Gap { first: 2, last: 2 },
  Gap { first: 5, last: 7 },
  Gap { first: 12, last: no_end },
]

test "a request is short and readable" {
  expect receipt_with(:resend(Request { gaps }))
    .body()
    .starts_with(
      "satmail message 7.abc@satmail\nwritten 2027-01-07T00:00:00.000Z\nresend 2 5-7 12-\ncheck "
    )
}

test "a request reads back" (
  first: (Number, Number),
  rest: List<(Number, Number)>,
  has_more: Bool,
) {
  any_gaps = ([first] + rest).map(((a, b)) => Gap { first: min(a, b), last: max(a, b) })
  receipt = receipt_with(:resend(Request { gaps: any_gaps, has_more }))
  expect parse(receipt.body()) == receipt
}

test "a receipt survives new line breaks and a footer" {
  receipt = Receipt { ..receipt_with(each(:complete, :refused)), id: each("a@b", "check") }
  expect parse(receipt.body().replace(" ", "\r\n") + "--\nPlease check for viruses") == receipt
}

test "a damaged receipt never says something else" (position: u8, new_byte: u8?) {
  receipt = receipt_with(:resend(Request { gaps }))
  var body = receipt.body().into_bytes()
  index = Int(position) % body.size
  if new_byte is some(byte) { body[index] = byte } else { body.truncate(index) }
  if parse(body.utf8_lossy()) is some(read_back) { expect read_back == receipt }
}

test "a request that was cut short says nothing of later pieces" {
  whole = Request { gaps }
  expect [1, 2, 3, 6, 8, 12].filter(n => whole.acknowledges(n)) == [1, 3, 8]

  half = whole.halved() else panic("there are three gaps")
  expect [1, 2, 3, 6, 8, 12].filter(n => half.acknowledges(n)) == [1]
  expect half.halved() is none
}
