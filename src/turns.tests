import ./outgoing { Urgency }

// Returns the sizes of the mails that go, and whose turn is next.
fn sent(
  turn: Turn,
  room: Size,
  receipt_sizes: [Size],
  due: [(Urgency, Size)],
) -> (List<Int>, Turn) {
  var receipts = List<Candidate>(), pieces = List<Candidate>()
  for serial, size in receipt_sizes {
    mail = List.filled(size, u8(0))
    receipts.push(Candidate { source: :receipt(serial, "a"), urgency: :urgent, mail })
  }

  for index, (urgency, size) in due {
    pieces.push(Candidate { source: :piece(1, index), urgency, mail: List.filled(size, u8(0)) })
  }

  link = Link { address: "a@b", peer: "c@d", size_limit: 2000, allowance: 1000 }
  choice = choose(receipts, pieces, turn, link, room)
  ((choice.receipts + choice.pieces).map(each => each.mail.size), choice.next_turn)
}

test "the pieces get the turn only if it's receipts that keep the first one back" {
  expect sent(:receipts, 1000, [200], [(:urgent, 800)]) == ([200, 800], :receipts)
  expect sent(:receipts, 1000, [200], [(:urgent, 801), (:low, 500)]) == ([200, 500], :pieces)
  expect sent(:receipts, 800, [200], [(:urgent, 801)]) == ([200], :receipts)
}

test "on the pieces' turn, other mail shares what the first one leaves" {
  expect sent(:pieces, 1000, [301, 200, 101], [(:low, 100), (:normal, 700), (:normal, 300)])
    == ([200, 700, 100], :receipts)
}

test "the pieces keep the turn until a first one goes" {
  expect sent(:pieces, 800, [200], [(:urgent, 801), (:low, 500)]) == ([200, 500], :pieces)
  expect sent(:pieces, 1000, [200], []) == ([200], :pieces)
}

test "a piece that's over either limit is never the first" {
  due: List<(Urgency, Size)> = [(:urgent, each(1001, 2001)), (:low, 900)]
  expect sent(:receipts, 1000, [200], due) == ([200], :pieces)
  expect sent(:pieces, 1000, [200], due) == ([900], :receipts)
}
