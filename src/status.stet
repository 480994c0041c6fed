// The status command.
import ./outgoing { Outgoing }
import ./station { Station }

pub fn describe(station: Station) -> List<Text> {
  link = station.link
  var lines: List<Text> = [
    "{link.address} to {link.peer}",
    "size limit {link.size_limit} bytes, allowance {link.allowance} bytes a day",
  ]

  for message in station.outgoing {
    lines.push(
      "out {message.serial} \"{message.subject}\" ({message.urgency}): {sending_progress(message)}"
    )
  }

  lines
}

fn sending_progress(message: Outgoing) -> Text {
  "{message.slots.count(slot => slot.progress is :due)} to send"
}
