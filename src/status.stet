// The status command.
import time { Date }
import ./incoming { Incoming }
import ./outgoing { Outgoing }
import ./station { Station }

pub fn describe(station: Station, today: Date) -> List<Text> {
  link = station.link
  var lines: List<Text> = [
    "{link.address} to {link.peer}",
    "size limit {link.size_limit} bytes, allowance {link.allowance} bytes a day",
    "{station.ledger.spent_on(today)} bytes sent on {today}",
  ]

  for serial, message in station.outgoing {
    lines.push(
      "out {serial} \"{message.subject}\" ({message.urgency}): {sending_progress(message)}"
    )
  }

  for _, message in station.incoming {
    lines.push("in {message.serial}{receiving_progress(message)}")
  }

  lines
}

fn sending_progress(message: Outgoing) -> Text {
  if message.stage is not :sending { return "{message.stage}" }

  due = message.slots.count(slot => slot.progress is :due)
  sent = message.slots.count(slot => slot.progress is :sent(_))
  "{due} to send, {sent} sent, {message.slots.size - due - sent} acknowledged"
}

fn receiving_progress(message: Incoming) -> Text {
  match message.stage {
    :released(subject) => " \"{subject}\": released"
    :closed(release) => " \"{release.subject}\": released as message {release.serial}"
    :blocked(reason) => ": blocked, {reason}"
    :collecting => {
      total = message.assembly.total.map(known => "{known}") else "an unknown number of"
      ": has {message.assembly.held.size} of {total} pieces"
    }
  }
}
