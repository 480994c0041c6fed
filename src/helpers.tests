// Helpers for the tests that run the real main.
import server/scenarios { CommandResult, main_host, run_command, write_file }

// Returns what the command printed.
pub fn succeed(command: Str) -> Text {
  outcome = run_command(command)
  expect outcome.stderr == "" and outcome.exit_code == 0
  outcome.stdout
}

// Has every byte value, and both kinds of line ending.
pub fn stock_list(size: Size) -> List<u8> { List.filled_by(size, i => u8((i * 7 + i / 256) % 256)) }

// The lines of the status that are about messages.
pub fn messages(station: Str) -> List<Text> {
  succeed("{station} status")
    .lines()
    .filter(line => line.starts_with("out ") or line.starts_with("in "))
    .map(line => "{line}")
}

// The files below a folder, in order of their names.
pub fn files_in(folder: Str) -> List<Text> {
  main_host()
    .edit_disk(disk => disk.files.keys().filter(name => name.starts_with("{folder}/")).sorted())
}

pub fn contents_of(file: Str) -> List<u8> {
  scenarios.read_file_bytes(file) else panic("{file} is missing")
}

pub fn put_in(station: Str, mails: [List<u8>]) {
  for index, mail in mails { write_file("{station}/incoming/{index.zero_pad(3)}", mail) }
}

pub fn deliver(station: Str, mails: [List<u8>]) -> CommandResult {
  put_in(station, mails)
  run_command("{station} receive")
}

// Changes one letter near the end of a piece's fragment.
pub fn altered(mail: [u8]) -> List<u8> {
  var changed = copy mail
  changed[mail.size - 5] = if mail[mail.size - 5] == 'A' { 'B' } else { 'A' }
  changed
}
