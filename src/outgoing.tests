import ./receipt { Gap, Request }

fn hour(n: Int) -> Moment { Moment.epoch() + 1h * n }

// Its four pieces were sent at hour 0.
fn sent_message() -> Outgoing {
  slots = List.filled(4, Slot { offset: 0, size: 1, progress: :sent, went: hour(0) })
  Outgoing { id: "a", subject: "", urgency: :normal, slots }
}

fn asking(first: Int, last: Int, written: Moment) -> Receipt {
  Receipt { id: "a", written, answer: :resend(Request { gaps: [Gap { first, last }] }) }
}

test "only the pieces that are asked for are sent again, and only once" {
  var message = sent_message()
  expect message.hear(asking(2, 3, hour(5)))
  expect message.due_indexes(hour(6)) == [1, 2]

  message.mark_sent(1, hour(5))
  expect not message.hear(asking(2, 3, hour(5)))
  expect message.due_indexes(hour(6)) == [2]
}

test "a request that crossed a piece doesn't bring it back" {
  var message = sent_message()
  message.mark_sent(3, hour(24))
  _ = message.hear(asking(3, 4, hour(23)))
  expect message.due_indexes(hour(25)) == [2]
}

test "a request that acknowledges nothing brings back only what went 60 hours before it" {
  var message = sent_message()
  written = each(hour(-60), hour(0), hour(60) - 1ms, hour(60))
  _ = message.hear(asking(1, 4, written))
  expect message.due_indexes(hour(1)).size == if written == hour(60) { 4 } else { 0 }
}

test "a piece is lost if one has arrived that went between it and the request" {
  var message = sent_message()
  went = each(-1, 0, 3, 5, 6)
  message.mark_sent(0, hour(went))
  _ = message.hear(asking(2, 4, hour(5)))
  expect message.due_indexes(hour(7)).size == if 0 <= went <= 5 { 3 } else { 0 }
}

test "a piece that was acknowledged before doesn't show that another is lost" {
  var message = sent_message()
  _ = message.hear(asking(2, 2, hour(0)))
  message.mark_sent(1, hour(0))
  expect message.hear(asking(2, 2, hour(1))) and message.due_indexes(hour(2)) == []
}

test "a piece that arrives while it's due again still shows that another is lost" {
  var message = sent_message()
  shortened = Request { gaps: [Gap { first: 2, last: 2 }], has_more: true }
  _ = message.hear(Receipt { id: "a", written: hour(1), answer: :resend(shortened) })
  expect message.due_indexes(hour(2)) == [1]

  _ = message.hear(asking(3, 4, hour(3)))
  expect message.due_indexes(hour(4)) == [2, 3]
}

test "two requests have the same effect in either order" {
  var message = sent_message()
  requests: List<Receipt> = [asking(1, 4, hour(1)), asking(2, 2, hour(2))]
  for request in each(requests, requests.reversed()) { _ = message.hear(request) }
  expect message.due_indexes(hour(3)) == [1]
}

test "a piece that the other end has lost since is sent again" {
  var message = sent_message()
  _ = message.hear(asking(2, 2, hour(1)))
  _ = message.hear(asking(1, 1, hour(2)))
  expect message.due_indexes(hour(3)) == [0]
}

test "each long silence brings one piece, in turn" {
  var message = sent_message()
  expect message.due_indexes(hour(59)) == [] and message.due_indexes(hour(60)) == [0]

  message.mark_sent(0, hour(60))
  expect message.due_indexes(hour(119)) == [] and message.due_indexes(hour(120)) == [1]
}

test "a clock that was far ahead doesn't stall a message" {
  expect sent_message().due_indexes(hour(-100_000)) == [0]
}

test "a late request doesn't reopen a delivered message" {
  var message = sent_message()
  _ = message.hear(Receipt { id: "a", written: hour(2), answer: :complete })
  _ = message.hear(asking(1, 4, hour(1)))
  expect message.stage == :delivered and message.due_indexes(hour(999)) == []
}

test "an older station's piece that went twice keeps its later time" {
  saved = SlotV1 { offset: 7, size: 1, progress: :sent(hour(24)), went: hour(0) }
  expect saved.upgraded() == Slot { offset: 7, size: 1, progress: :sent, went: hour(24) }
}
