// Chooses what to send with the room that's left in a day's allowance.
import ./message_id { MessageId }
import ./outgoing { Urgency }

pub type Source = piece(serial: Int, index: Size) | receipt(serial: Int, id: MessageId)

// For a file's name.
pub fn Source.label(self) -> Text {
  match self {
    :piece(serial, index) => "message-{serial}-piece-{index + 1}"
    :receipt(serial, _) => "receipt-{serial}"
  }
}

// A mail that's ready to go.
pub data Candidate { source: Source, urgency: Urgency, mail: List<u8> }

// Takes the most urgent candidates first, and equally urgent ones in the order given. One that
// doesn't fit is passed over, so that a smaller one can use the room.
pub fn fill(candidates: [Candidate], size_limit: Size, room: Size) -> List<Candidate> {
  claim total_size(result) <= room
  claim every chosen in result { chosen.mail.size <= size_limit and candidates.has(chosen) }

  // Whatever is left behind wouldn't have fit even if everything less urgent had stayed behind too.
  claim every candidate in candidates {
    result.has(candidate) or is_crowded_out(candidate, result, size_limit, room)
  }

  // No mail goes twice.
  claim if candidates.all_distinct(each => each.source) { result.all_distinct(each => each.source) }

  // The batch is in order, and a mail loses its place only to those that are ahead of it.
  claim every j in 0..result.size {
    every i in 0..j { is_ahead(result[i], result[j], candidates) }
  }

  claim every candidate in candidates {
    result.has(candidate)
      or candidate.mail.size > size_limit
      or size_ahead(candidate, result, candidates) + candidate.mail.size > room
  }

  in_order = candidates.sorted_by(candidate => Int(candidate.urgency))
  prove every j in 0..in_order.size {
    every i in 0..j { is_ahead(in_order[i], in_order[j], candidates) }
  }

  var batch = List<Candidate>(), left = room
  for at, candidate in in_order {
    invariant total_size(batch) + left == room
    invariant every chosen in batch {
      chosen.mail.size <= size_limit and in_order[..at].has(chosen)
    }

    invariant every seen in in_order[..at] {
      batch.has(seen) or is_crowded_out(seen, batch, size_limit, room)
    }

    invariant every seen in in_order[..at] {
      batch.has(seen)
        or seen.mail.size > size_limit
        or size_ahead(seen, batch, candidates) + seen.mail.size > room
    }

    if candidate.mail.size <= min(size_limit, left) {
      left -= candidate.mail.size
      batch.push(candidate)
    }
  }

  batch
}

pub spec fn total_size(batch: [Candidate]) -> Int { batch.sum(chosen => chosen.mail.size) }

// It's more urgent, or it's as urgent and was given first.
pub spec fn is_ahead(a: Candidate, b: Candidate, candidates: [Candidate]) -> Bool {
  Int(a.urgency) < Int(b.urgency) or (a.urgency == b.urgency and appears_before(candidates, a, b))
}

spec fn size_ahead(candidate: Candidate, batch: [Candidate], candidates: [Candidate]) -> Int {
  batch.sum(chosen => if is_ahead(chosen, candidate, candidates) { chosen.mail.size } else { 0 })
}

spec fn is_crowded_out(
  candidate: Candidate,
  batch: [Candidate],
  size_limit: Int,
  room: Int,
) -> Bool {
  taken = batch.sum(chosen => if Int(chosen.urgency) <= Int(candidate.urgency) {
    chosen.mail.size
  } else {
    0
  })

  candidate.mail.size > size_limit or taken + candidate.mail.size > room
}
