// The status command.
import ./station { Station }

pub fn describe(station: Station) -> List<Text> {
  link = station.link
  [
    "{link.address} to {link.peer}",
    "size limit {link.size_limit} bytes, allowance {link.allowance} bytes a day",
  ]
}
