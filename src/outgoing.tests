import ./receipt { Gap }

fn hour(n: Int) -> Moment { Moment.epoch() + 1h * n }

// Its four pieces were sent at hour 0.
fn sent_message() -> Outgoing {
  slots = List.filled(4, Slot { offset: 0, size: 1, progress: :sent(hour(0)) })
  Outgoing { id: "a", subject: "", urgency: :normal, slots }
}

fn asking(first: Int, last: Int, written: Moment) -> Receipt {
  Receipt { id: "a", written, answer: :resend(Request { gaps: [Gap { first, last }] }) }
}

test "only the pieces that are asked for are sent again, and only once" {
  var message = sent_message()
  expect message.hear(asking(2, 3, hour(5)))
  expect message.due_indexes(hour(6)) == [1, 2]

  message.slots[1].progress = :sent(hour(5))
  expect not message.hear(asking(2, 3, hour(5)))
  expect message.due_indexes(hour(6)) == [2]
}

test "a request that crossed a piece doesn't bring it back" {
  var message = sent_message()
  message.slots[3].progress = :sent(hour(24))
  _ = message.hear(asking(3, 4, hour(23)))
  expect message.due_indexes(hour(25)) == [2]
}

test "two requests have the same effect in either order" {
  var message = sent_message()
  requests: List<Receipt> = [asking(1, 4, hour(1)), asking(2, 2, hour(2))]
  for request in each(requests, requests.reversed()) { _ = message.hear(request) }
  expect message.due_indexes(hour(3)) == [1]
}

test "a piece that the other end has lost since is sent again" {
  var message = sent_message()
  _ = message.hear(asking(2, 2, hour(1)))
  _ = message.hear(asking(1, 1, hour(2)))
  expect message.due_indexes(hour(3)) == [0]
}

test "each long silence brings one piece, in turn" {
  var message = sent_message()
  expect message.due_indexes(hour(59)) == [] and message.due_indexes(hour(60)) == [0]

  message.slots[0].progress = :sent(hour(60))
  expect message.due_indexes(hour(119)) == [] and message.due_indexes(hour(120)) == [1]
}

test "a clock that was far ahead doesn't stall a message" {
  expect sent_message().due_indexes(hour(-100_000)) == [0]
}

test "a late request doesn't reopen a delivered message" {
  var message = sent_message()
  _ = message.hear(Receipt { id: "a", written: hour(2), answer: :complete })
  _ = message.hear(asking(1, 4, hour(1)))
  expect message.stage == :delivered and message.due_indexes(hour(999)) == []
}
