// The receive command.
import sha256
import ./assembly { Digest, PieceCopy }
import ./inbox { Inbox }
import ./incoming { Incoming }
import ./message_id { MessageId }
import ./mime { Malformed, Mime, Piece }
import ./outgoing { Outgoing }
import ./pieces
import ./rebuilding { RefusedEdition }
import ./receipt { Receipt }
import ./report { Report }
import ./station { Station }
import ./store { Store }

// What one file in the incoming folder turned out to be.
type Finding = new | repeated | rejected(reason: Text)

// Takes in all that's in the incoming folder, and releases the messages that it completes.
pub fn receive(take store: Store) -> Report {
  // Releasing waits until every file has been seen, since the last one may be a conflicting copy.
  claim before Station.add_piece { Store.stage_completed never called }

  // Mail is removed only once what it brought has been saved.
  claim before Inbox.remove { Store.commit returned _ }
  claim before Station.add_piece { Store.commit never called }

  closed_before = closed_sendings(store.station)
  var report = Report {}, findings = Map<Text, Finding>(), digests = Map<Text, Digest>()
  for file in store.inbox().files() {
    mail = store.inbox().read_mail(file)
    digests[file] = sha256.sha256(mail)
    findings[file] = take_in(edit store, mail, edit report)
  }

  new = findings.count((_, finding) => finding is :new)
  repeated = findings.count((_, finding) => finding is :repeated)
  report.lines.insert(
    0,
    "{new} new, {repeated} repeated, {findings.size - new - repeated} rejected",
  )

  // These are in order of their numbers, so of two sendings that are whole, the lower is released.
  ids = store.station.incoming.keys()
  for id in ids { release_if_ready(edit store, id, edit report) }
  for id in ids { store.station.close_if_released(id) }
  for serial, released_as in closed_sendings(store.station) {
    if not closed_before.has(serial) {
      report.lines.push("message {serial} was already released as message {released_as}")
    }
  }

  store.commit()

  // If a crash comes before a file is removed, the next run finds that it's a repeat.
  for file, finding in findings {
    digest = digests.get(file) else panic("the file was read")
    if finding is :rejected(reason) {
      report.problems.push("{store.inbox().reject(file, digest)}: {reason}")
    } else {
      store.inbox().remove(file, digest)
    }
  }

  report
}

// Maps each closed sending's number to the one that its message was released under.
fn closed_sendings(station: Station) -> Map<Int, Int> {
  var closed = Map<Int, Int>()
  for _, sending in station.incoming {
    if sending.stage is :closed(release) { closed[sending.serial] = release.serial }
  }

  closed
}

fn take_in(edit store: Store, mail: [u8], edit report: Report) -> Finding {
  arrival = Mime.read_arrival(mail) catch e { return :rejected(e.reason) }
  peer = store.station.link.peer
  if not arrival.sender.equals_no_case_ascii(peer) { return :rejected("it isn't from {peer}") }

  match arrival.body {
    :piece(piece) => take_in_piece(edit store, piece, mail)
    :text(body) if receipt.parse(body) is some(heard) =>
      take_in_receipt(edit store.station, heard, edit report)
    :text(_) | :other => :rejected("it's neither a piece nor a receipt")
  }
}

fn take_in_receipt(edit station: Station, heard: Receipt, edit report: Report) -> Finding {
  // A receipt reaches the message that it names, and changes no other.
  claim every _, message in old station.outgoing {
    if message.id == heard.id { Outgoing.hear(_, heard) called }
  }

  claim every serial, message in old station.outgoing {
    message.id == heard.id or identical(station.outgoing.get(serial), message)
  }

  serial = station.serial_of_outgoing(heard.id)
    else return :rejected("it's a receipt for a message that wasn't sent from here")
  edit message = station.outgoing.get(serial) else panic("the serial came from the station")
  before = message.stage
  if not message.hear(heard) { return :repeated }

  if message.stage != before {
    if message.stage is :delivered { report.lines.push("message {serial} was delivered") }
    if message.stage is :refused {
      report.problems.push("message {serial} was refused at the other end, so use retry or cancel")
    }
  }

  :new
}

fn take_in_piece(edit store: Store, piece: Piece, mail: [u8]) -> Finding {
  // A piece goes into the history of its own message, as it came.
  claim every earlier: List<PieceCopy> {
    id = message_id.from_header(piece.id)
    seen = PieceCopy {
      number: piece.number,
      total: piece.total,
      digest: sha256.sha256(piece.fragment),
    }

    if (old store.station).records(id, earlier) { store.station.records(id, earlier + [seen]) }
  }

  claim before Station.add_piece(_, id, _) { id == message_id.from_header(piece.id) }

  id = message_id.from_header(piece.id)
  digest = sha256.sha256(piece.fragment)
  verdict =
    store.station.add_piece(id, PieceCopy { number: piece.number, total: piece.total, digest })
  message = store.station.incoming.get(id) else panic("it was just added")
  serial = message.serial
  match verdict {
    :new => {
      if message.stage is :collecting { store.spool_incoming(serial, piece.number, mail) }
      :new
    }
    :repeated => :repeated
    :conflicting => {
      effect = if message.stage is :released(_) | :closed(_) {
        "was already released"
      } else {
        "won't be released"
      }

      :rejected("it conflicts with other mail of message {serial}, which {effect}")
    }
  }
}

fn release_if_ready(edit store: Store, id: MessageId, edit report: Report) {
  // A message that's whole is never left waiting.
  claim if succeeds { not store.station.is_ready(id) }

  if not store.station.is_ready(id) { return }

  message = store.station.incoming.get(id) else panic("the message is ready")
  serial = message.serial
  (joined, rebuilt) = {
    whole = pieces.join(id, store.spooled_incoming(serial, 1), spooled_fragments(store, message))
    found = rebuilding.rebuild(whole, store.station.shelf, base => store.read_copy(:received, base))
    (whole, found)
  } catch Malformed { reason } | RefusedEdition { reason } {
    store.station.block(id, reason)
    report.problems.push("message {serial} won't be released: {reason}")
    return
  }

  folder = store.stage_completed(id, joined, rebuilt)
  as_edition = rebuilt.map(each => ", as {each.header.edition}") else ""
  report.lines.push(
    "released message {serial} \"{joined.contents.subject}\" to {folder}{as_edition}"
  )
}

// The pieces may have been on the disk for days, so each is checked against what arrived.
fn spooled_fragments(store: Store, message: Incoming) -> List<List<u8>> {
  claim if succeeds {
    message.assembly.total == result.size and every index, fragment in result {
      message.assembly.held.get(index + 1) == sha256.sha256(fragment)
    }
  }

  total = message.assembly.total else panic("the message is complete")
  var fragments = List<List<u8>>()
  for number in 1..=total {
    body = Mime.read_arrival(store.spooled_incoming(message.serial, number)).body
    if body is :piece(piece)
        and message.assembly.held.get(number) == sha256.sha256(piece.fragment) {
      fragments.push(piece.fragment)
    } else {
      fail Malformed { reason: "piece {number} has changed on the disk" }
    }
  }

  fragments
}
