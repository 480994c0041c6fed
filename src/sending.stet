// The send command.
import time
import ./batch { Candidate }
import ./report { Report }
import ./store { Store }

// Writes as much as today's allowance has room for into a new folder.
pub fn send(take store: Store, now: Moment) -> Report {
  today = time.date(now)
  candidates = due_pieces(store)
  chosen = batch.fill(candidates, store.station.link.size_limit, store.station.room_on(today))

  var lines = List<Text>()
  if chosen.is_empty() {
    lines.push("nothing was sent")
  } else {
    folder = store.stage_batch(today, chosen)
    for sent in chosen { store.station.mark_sent(sent.source, now) }
    store.commit()
    size = chosen.sum(sent => sent.mail.size)
    lines.push("wrote {chosen.size.with_noun("mail", "mails")}, {size} bytes, to {folder}")
  }

  waiting = candidates.size - chosen.size
  lines.push("{waiting} waiting, {store.station.room_on(today)} bytes left for {today}")
  Report { lines }
}

fn due_pieces(store: Store) -> List<Candidate> {
  var candidates = List<Candidate>()
  for serial, message in store.station.outgoing {
    due = message.due_indexes()
    if due.is_empty() { continue }

    mails = store.read_spool(serial, "pieces")
    for index in due {
      slot = message.slots[index]
      mail = mails.slice(slot.offset, slot.offset + slot.size) else fail store.damaged(serial)
      candidates.push(Candidate { source: :piece(serial, index), urgency: message.urgency, mail })
    }
  }

  candidates
}
