// The receive command.
import sha256
import ./assembly { Digest, PieceCopy }
import ./inbox { Inbox }
import ./incoming { Incoming }
import ./message_id { MessageId }
import ./mime { Malformed, Mime, Piece }
import ./outgoing { Outgoing }
import ./pieces
import ./rebuilding { RefusedEdition }
import ./receipt { Receipt }
import ./report { Report }
import ./station { Station }
import ./store { Store }

// What one file in the incoming folder turned out to be.
type Finding =
  | new
  | delivered(serial: Int)  // a new receipt that stopped this message
  | refused(serial: Int)    // likewise
  | repeated
  | rejected(reason: Text)

// `digest` is the SHA-256 of the mail that was read from it.
data ArrivedFile { name: Text, digest: Digest, finding: Finding }

// Takes in all that's in the incoming folder, and releases the messages that it completes.
pub fn receive(take store: Store) -> Report {
  // Releasing waits until every file has been seen, since the last one may be a conflicting copy.
  claim before Station.add_piece { Store.stage_completed never called }

  // Mail is removed only once what it brought has been saved.
  claim before Inbox.remove { Store.commit returned _ }
  claim before Station.add_piece { Store.commit never called }

  closed_before = closed_sendings(store.station)
  files = store.inbox().files().map(name => take_in_file(edit store, name))
  var report = report_on(files)
  release_whole_messages(edit store, edit report)
  close_other_sendings(edit store.station, closed_before, edit report)
  store.commit()
  clear_up(store.inbox(), files, edit report)
  report
}

fn report_on(files: [ArrivedFile]) -> Report {
  repeated = files.count(file => file.finding is :repeated)
  rejected = files.count(file => file.finding is :rejected(_))
  new = files.size - repeated - rejected
  var report = Report { lines: ["{new} new, {repeated} repeated, {rejected} rejected"] }
  for file in files {
    match file.finding {
      :delivered(serial) => report.lines.push("message {serial} was delivered")
      :refused(serial) => report.problems.push(
        "message {serial} was refused at the other end, so use retry or cancel"
      )
      :new | :repeated => {}
      :rejected(_) => {}  // It's reported once it has been moved.
    }
  }

  report
}

// They're in order of their numbers, so of two sendings that are whole, the lower is released.
fn release_whole_messages(edit store: Store, edit report: Report) {
  for id in store.station.incoming.keys() { release_if_ready(edit store, id, edit report) }
}

// This also reports the sendings that were closed as they arrived.
fn close_other_sendings(edit station: Station, closed_before: Map<Int, Int>, edit report: Report) {
  for id in station.incoming.keys() { station.close_if_released(id) }
  for serial, released_as in closed_sendings(station) {
    if not closed_before.has(serial) {
      report.lines.push("message {serial} was already released as message {released_as}")
    }
  }
}

// Maps each closed sending's number to the one that its message was released under.
fn closed_sendings(station: Station) -> Map<Int, Int> {
  var closed = Map<Int, Int>()
  for _, sending in station.incoming {
    if sending.stage is :closed(release) { closed[sending.serial] = release.serial }
  }

  closed
}

// If a crash comes before a file is removed, the next run finds that it's a repeat.
fn clear_up(inbox: Inbox, files: [ArrivedFile], edit report: Report) {
  for file in files {
    if file.finding is :rejected(reason) {
      report.problems.push("{inbox.reject(file.name, file.digest)}: {reason}")
    } else {
      inbox.remove(file.name, file.digest)
    }
  }
}

fn take_in_file(edit store: Store, name: Str) -> ArrivedFile {
  mail = store.inbox().read_mail(name)
  ArrivedFile { name, digest: sha256.sha256(mail), finding: take_in(edit store, mail) }
}

fn take_in(edit store: Store, mail: [u8]) -> Finding {
  arrival = Mime.read_arrival(mail) catch e { return :rejected(e.reason) }
  peer = store.station.link.peer
  if not arrival.sender.equals_no_case_ascii(peer) { return :rejected("it isn't from {peer}") }

  match arrival.body {
    :piece(piece) => take_in_piece(edit store, piece, mail)
    :text(body) if receipt.parse(body) is some(heard) => take_in_receipt(edit store.station, heard)
    :text(_) | :other => :rejected("it's neither a piece nor a receipt")
  }
}

fn take_in_receipt(edit station: Station, heard: Receipt) -> Finding {
  // A receipt reaches the message that it names, and changes no other.
  claim every _, message in old station.outgoing {
    if message.id == heard.id { Outgoing.hear(_, heard) called }
  }

  claim every serial, message in old station.outgoing {
    message.id == heard.id or identical(station.outgoing.get(serial), message)
  }

  serial = station.serial_of_outgoing(heard.id)
    else return :rejected("it's a receipt for a message that wasn't sent from here")
  edit message = station.outgoing.get(serial) else panic("the serial came from the station")
  before = message.stage
  if not message.hear(heard) { return :repeated }

  if message.stage != before {
    if message.stage is :delivered { return :delivered(serial) }
    if message.stage is :refused { return :refused(serial) }
  }

  :new
}

fn take_in_piece(edit store: Store, piece: Piece, mail: [u8]) -> Finding {
  // A piece goes into the history of its own message, as it came.
  claim every earlier: List<PieceCopy> {
    id = message_id.from_header(piece.id)
    seen = PieceCopy {
      number: piece.number,
      total: piece.total,
      digest: sha256.sha256(piece.fragment),
    }

    if (old store.station).records(id, earlier) { store.station.records(id, earlier + [seen]) }
  }

  claim before Station.add_piece(_, id, _) { id == message_id.from_header(piece.id) }

  id = message_id.from_header(piece.id)
  digest = sha256.sha256(piece.fragment)
  verdict =
    store.station.add_piece(id, PieceCopy { number: piece.number, total: piece.total, digest })
  message = store.station.incoming.get(id) else panic("it was just added")
  serial = message.serial
  match verdict {
    :new => {
      if message.stage is :collecting { store.spool_incoming(serial, piece.number, mail) }
      :new
    }
    :repeated => :repeated
    :conflicting => {
      effect = if message.stage is :released(_) | :closed(_) {
        "was already released"
      } else {
        "won't be released"
      }

      :rejected("it conflicts with other mail of message {serial}, which {effect}")
    }
  }
}

fn release_if_ready(edit store: Store, id: MessageId, edit report: Report) {
  // A message that's whole is never left waiting.
  claim if succeeds { not store.station.is_ready(id) }

  if not store.station.is_ready(id) { return }

  message = store.station.incoming.get(id) else panic("the message is ready")
  serial = message.serial
  (joined, rebuilt) = {
    whole = pieces.join(id, store.spooled_incoming(serial, 1), spooled_fragments(store, message))
    found = rebuilding.rebuild(whole, store.station.shelf, base => store.read_copy(:received, base))
    (whole, found)
  } catch Malformed { reason } | RefusedEdition { reason } {
    store.station.block(id, reason)
    report.problems.push("message {serial} won't be released: {reason}")
    return
  }

  folder = store.stage_completed(id, joined, rebuilt)
  as_edition = rebuilt.map(each => ", as {each.header.edition}") else ""
  report.lines.push(
    "released message {serial} \"{joined.contents.subject}\" to {folder}{as_edition}"
  )
}

// The pieces may have been on the disk for days, so each is checked against what arrived.
fn spooled_fragments(store: Store, message: Incoming) -> List<List<u8>> {
  claim if succeeds {
    message.assembly.total == result.size and every index, fragment in result {
      message.assembly.held.get(index + 1) == sha256.sha256(fragment)
    }
  }

  total = message.assembly.total else panic("the message is complete")
  var fragments = List<List<u8>>()
  for number in 1..=total {
    body = Mime.read_arrival(store.spooled_incoming(message.serial, number)).body
    if body is :piece(piece)
        and message.assembly.held.get(number) == sha256.sha256(piece.fragment) {
      fragments.push(piece.fragment)
    } else {
      fail Malformed { reason: "piece {number} has changed on the disk" }
    }
  }

  fragments
}
