// The send command.
import time
import ./batch { Candidate }
import ./link { Link }
import ./lists
import ./mime { Mime }
import ./receipt { Receipt }
import ./report { Report }
import ./station { Station }
import ./store { Store }
import ./turns

// Writes as much as today's allowance has room for into a new folder.
pub fn send(take store: Store, now: Moment) -> Report {
  // The batch is chosen from all that's due, by whose turn it is, and may use all of today's room.
  claim before turns.choose(receipts, pieces, turn, link, room) {
    last due_receipts returned receipts
      and last due_pieces returned pieces
      and turn == (old store.station).turn
      and link == store.station.link
      and room == max(link.allowance - store.station.ledger.spent_on(time.date(now)), 0)
  }

  claim before Store.stage_batch(_, day, mails) {
    day == time.date(now)
      and last turns.choose returned choice
      and mails == choice.receipts + choice.pieces
  }

  claim before Store.commit(saved) {
    last turns.choose returned choice and saved.station.turn == choice.next_turn
  }

  today = time.date(now)
  receipts = due_receipts(store.station, now)
  pieces = due_pieces(store, now)
  room = store.station.room_on(today)
  choice = turns.choose(receipts, pieces, store.station.turn, store.station.link, room)
  candidates = receipts + pieces
  chosen = choice.receipts + choice.pieces

  var lines = List<Text>()
  if chosen.is_empty() {
    lines.push("nothing was sent")
  } else {
    folder = store.stage_batch(today, chosen)
    for sent in chosen { store.station.mark_sent(sent.source, now) }
    store.station.turn = choice.next_turn
    store.commit()
    size = chosen.sum(sent => sent.mail.size)
    lines.push("wrote {chosen.size.with_noun("mail", "mails")}, {size} bytes, to {folder}")
  }

  waiting = candidates.size - chosen.size
  lines.push("{waiting} waiting, {store.station.room_on(today)} bytes left for {today}")
  Report { lines, problems: too_large(candidates, store.station.link.largest_mail()) }
}

// Warns of mail that would wait forever, as it may once a limit has been lowered.
fn too_large(candidates: [Candidate], limit: Size) -> List<Text> {
  warnings = candidates.filter(each => each.mail.size > limit).map(each => match each.source {
    :piece(serial, _) =>
      "message {serial} has pieces of over {limit} bytes, so use retry to cut it again"
    :receipt(serial, _) => "the receipt for message {serial} needs more than {limit} bytes"
  })

  Set.of(warnings).keys()
}

fn due_receipts(station: Station, now: Moment) -> List<Candidate> {
  claim result.all_distinct(each => each.source)
  claim every each in result { each.source is :receipt(_, _) and each.urgency is :urgent }

  // Each receipt tells the truth about the message that it names, however much it was shortened.
  claim before Receipt.body(written) {
    station.incoming.get(written.id) is some(message) and message.bears_out(written.answer)
  }

  // A request that's only being repeated never goes before a receipt that has news.
  claim every j in 0..result.size {
    every i in 0..j {
      is_repeat(result[j], station) or not is_repeat(result[i], station)
    }
  }

  var candidates = List<Candidate>()
  for id, message in station.incoming {
    invariant every each in candidates { each.source is :receipt(_, done) and not _rest.has(done) }

    answer = message.due_answer(now) else continue
    mail = write_receipt(Receipt { id, written: now, answer }, station.link)
    candidates.push(Candidate { source: :receipt(message.serial, id), urgency: :urgent, mail })
  }

  candidates.sorted_by(each => is_repeat(each, station))
}

fn is_repeat(candidate: Candidate, station: Station) -> Bool {
  candidate.source is :receipt(_, id)
    and station.incoming.get(id) is some(message)
    and not message.has_news()
}

// A request with too many gaps for one mail asks for the first ones, and a later one for the rest.
fn write_receipt(take receipt: Receipt, link: Link) -> List<u8> {
  proved require if receipt.answer is :resend(request) { request.is_in_order() }

  loop {
    mail = Mime.write_text(link.envelope(receipt.written), receipt.subject(), receipt.body())
    if mail.size <= link.largest_mail() { return mail }

    :resend(request) = receipt.answer else return mail
    receipt.answer = :resend(request.halved() else return mail)
  }
}

fn due_pieces(store: Store, now: Moment) -> List<Candidate> {
  claim if succeeds { result.all_distinct(each => each.source) }

  // These are just the pieces that are due, each with the urgency that its message goes at.
  claim if succeeds {
    every each in result {
      each.source is :piece(serial, index)
        and store.station.outgoing.get(serial) is some(message)
        and lists.due_indexes(store.station.outgoing, message, now).has(index)
        and each.urgency == lists.urgency_of(store.station.outgoing, message)
    }
  }

  claim if succeeds {
    every serial, message in store.station.outgoing {
      every index in lists.due_indexes(store.station.outgoing, message, now) {
        result.any(each => each.source == :piece(serial, index))
      }
    }
  }

  var candidates = List<Candidate>()
  for serial, message in store.station.outgoing {
    invariant every each in candidates { each.source is :piece(done, _) and not _rest.has(done) }

    due = lists.due_indexes(store.station.outgoing, message, now)
    if due.is_empty() { continue }

    mails = store.spooled_outgoing(serial, message.slots)
    urgency = lists.urgency_of(store.station.outgoing, message)
    for index in due {
      candidates.push(Candidate { source: :piece(serial, index), urgency, mail: mails[index] })
    }
  }

  candidates
}
