fn candidates_of(mails: [(Urgency, u8)]) -> List<Candidate> {
  var candidates = List<Candidate>()
  for index, (urgency, size) in mails {
    candidates.push(Candidate { source: :piece(1, index), urgency, mail: List.filled(size, u8(0)) })
  }

  candidates
}

fn sizes_sent(mails: [(Urgency, u8)], size_limit: Size, room: Size) -> List<Int> {
  fill(candidates_of(mails), size_limit, room).map(chosen => chosen.mail.size)
}

test "urgent mail goes first, and ties keep their order" {
  expect sizes_sent([(:low, 1), (:normal, 5), (:urgent, 4), (:normal, 3)], 9, 99) == [4, 5, 3, 1]
}

test "the room can be filled exactly, and a small mail can use what's left" {
  expect sizes_sent([(:urgent, 6), (:urgent, 5), (:low, 4), (:low, 1)], 9, 10) == [6, 4]
  expect sizes_sent([(:urgent, 1)], 9, 0) == []
  expect sizes_sent([], 9, 10) == []
}

test "a mail over the size limit stays behind, even with room to spare" {
  expect sizes_sent([(:urgent, 10), (:low, 9)], 9, 99) == [9]
}

test "less urgent mail makes no difference to what urgent mail is sent" (
  mails: List<(Urgency, u8)>,
  room: u8,
) {
  candidates = candidates_of(mails)
  expect fill(candidates, 200, room).filter(chosen => chosen.urgency is :urgent)
    == fill(candidates.filter(candidate => candidate.urgency is :urgent), 200, room)
}
