// Helpers for the tests that run the real main.
import server/scenarios { CommandResult, main_host, remove_file, run_command, write_file }
import ./main { with_program }

pub const usual_limits = "--size-limit 1000 --allowance 5000"

// Runs a scene with the two ends of a link, in the folders base and port.
pub fn with_stations(scene: fn()) {
  with_program(() => {
    _ = succeed("base init --address base@ice.example --peer port@sea.example {usual_limits}")
    _ = succeed("port init --address port@sea.example --peer base@ice.example {usual_limits}")
    scene()
  })
}

pub const address_a = "a@x.example"

// Runs a scene with one station, in the folder b. Its peer is `address_a`.
pub fn with_station_b(size_limit: Int, allowance: Int, scene: fn()) {
  with_program(() => {
    limits = "--size-limit {size_limit} --allowance {allowance}"
    _ = succeed("b init --address b@x.example --peer {address_a} {limits}")
    scene()
  })
}

// Returns what the command printed.
pub fn succeed(command: Str) -> Text {
  outcome = run_command(command)
  expect outcome.stderr == "" and outcome.exit_code == 0
  outcome.stdout
}

pub fn refused(reason: Str) -> CommandResult {
  CommandResult { exit_code: 1, stderr: "satmail: {reason}\n" }
}

// The option that sets the time. Day 1 is January 1, 2027.
pub fn at(day: Int, hour: Int = 6) -> Text {
  "--at {Moment.from_seconds(1_798_761_600) + 24h * (day - 1) + 1h * hour}"
}

// The lines of the status that are about messages.
pub fn messages(station: Str) -> List<Text> {
  succeed("{station} status")
    .lines()
    .filter(line => line.starts_with("out ") or line.starts_with("in "))
    .map(line => "{line}")
}

// The files below a folder, in order of their names.
pub fn files_in(folder: Str) -> List<Text> {
  main_host()
    .edit_disk(disk => disk.files.keys().filter(name => name.starts_with("{folder}/")).sorted())
}

pub fn contents_of(file: Str) -> List<u8> {
  scenarios.read_file_bytes(file) else panic("{file} is missing")
}

// Has every byte value, and both kinds of line ending.
pub fn stock_list(size: Size) -> List<u8> { List.filled_by(size, i => u8((i * 7 + i / 256) % 256)) }

pub fn queue_stock(size: Size, options: Str = "") {
  write_file("stock.csv", stock_list(size))
  _ = succeed("base queue stock.csv --subject Stock {options}")
}

// Has 120 lines, and takes four pieces. Only line 50 depends on the week.
pub fn stock_in(week: Int) -> Text {
  List.filled_by(120, i => "item{i + 1},{if i == 49 { week } else { 3 * (i + 1) }}\n").join("")
}

// Returns what the command printed.
pub fn queue_week(week: Int, options: Str = "--list stock") -> Text {
  write_file("stock.csv", stock_in(week))
  succeed("base queue stock.csv --subject Stock {options} {at(1)}")
}

// Sends a day's batch, and returns its mails as the link would get them.
pub fn send(station: Str, day: Int, hour: Int = 6) -> List<List<u8>> {
  _ = succeed("{station} send {at(day, hour)}")
  files = files_in("{station}/outgoing")
  mails = files.map(file => contents_of(file))
  for file in files { remove_file(file) }
  mails
}

pub fn put_in(station: Str, mails: [List<u8>]) {
  for index, mail in mails { write_file("{station}/incoming/{index.zero_pad(3)}", mail) }
}

pub fn deliver(station: Str, mails: [List<u8>]) -> CommandResult {
  put_in(station, mails)
  run_command("{station} receive")
}

// Carries a day's mail to the port, and the answers back. Returns what the port's `receive` did.
pub fn exchange(day: Int) -> CommandResult {
  outcome = deliver("port", send("base", day))
  _ = deliver("base", send("port", day, 12))
  outcome
}

// The third line of each receipt's body.
pub fn answers(receipts: [List<u8>]) -> List<Text> {
  receipts.map(mail => "{mail.utf8_lossy().lines()[7]}")
}

// Changes one letter near the end of a piece's fragment.
pub fn altered(mail: [u8]) -> List<u8> {
  var changed = copy mail
  changed[mail.size - 5] = if mail[mail.size - 5] == 'A' { 'B' } else { 'A' }
  changed
}
