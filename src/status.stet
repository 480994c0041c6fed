// The status command.
import time
import ./incoming { Incoming }
import ./lists
import ./outgoing { Outgoing }
import ./report { Report }
import ./station { Station }
import ./store { Store }

pub fn show(store: Store, now: Moment) -> Report {
  station = store.station
  today = time.date(now)
  link = station.link
  var lines: List<Text> = [
    "{link.address} to {link.peer}",
    "size limit {link.size_limit} bytes, allowance {link.allowance} bytes a day",
    "{station.ledger.spent_on(today)} bytes sent on {today}",
  ]

  for serial, message in station.outgoing {
    if message.is_forgotten { continue }

    progress = sending_progress(message, station)
    lines.push("out {serial} \"{message.subject}\" ({message.urgency}): {progress}")
  }

  for _, message in station.incoming {
    if message.is_forgotten { continue }

    lines.push("in {message.serial}{receiving_progress(message)}")
  }

  Report { lines }
}

fn sending_progress(message: Outgoing, station: Station) -> Text {
  if message.stage is not :sending { return "{message.stage}" }
  if lists.awaited_base(station.outgoing, message) is some(base) {
    return "waiting for edition {base.number}"
  }

  due = message.slots.count(slot => slot.progress is :due)
  sent = message.slots.count(slot => slot.progress is :sent)
  "{due} to send, {sent} sent, {message.slots.size - due - sent} acknowledged"
}

fn receiving_progress(message: Incoming) -> Text {
  match message.stage {
    :released(subject) => " \"{subject}\": released"
    :closed(release) => " \"{release.subject}\": released as message {release.serial}"
    :blocked(reason) => ": blocked, {reason}"
    :collecting => {
      total = message.assembly.total.map(known => "{known}") else "an unknown number of"
      ": has {message.assembly.held.size} of {total} pieces"
    }
  }
}
