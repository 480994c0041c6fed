// These tests run the real main, and the real Python, on a simulated machine.
import server/scenarios { CommandResult, read_file, run_command, write_file }
import ./mime { Mime }

const limits = "--size-limit 1000 --allowance 5000"

// Runs a scene with the two ends of a link, in the folders base and port.
fn with_stations(scene: fn()) {
  scenarios.run(main, autostart: false, () => {
    _ = succeed("base init --address base@ice.example --peer port@sea.example {limits}")
    _ = succeed("port init --address port@sea.example --peer base@ice.example {limits}")
    scene()
  })
}

// Returns what the command printed.
fn succeed(command: Str) -> Text {
  outcome = run_command(command)
  expect outcome.stderr == "" and outcome.exit_code == 0
  outcome.stdout
}

fn refused(reason: Str) -> CommandResult {
  CommandResult { exit_code: 1, stderr: "satmail: {reason}\n" }
}

test "a station remembers its link, and can't be made twice" with scenarios {
  with_stations(() => {
    expect run_command("base init --address a@b --peer c@d {limits}")
      == refused("base is already a station")
    expect succeed("base status").starts_with(
      "base@ice.example to port@sea.example\nsize limit 1000 bytes, allowance 5000 bytes a day\n"
    )
  })
}

test "a bad address or limit is a usage error" with scenarios {
  with_stations(() => {
    expect run_command("new init --address nobody --peer c@d {limits}").exit_code == 2
    expect run_command(
      "new init --address a@b --peer c@d --size-limit 511 --allowance 900"
    ).exit_code == 2
  })
}

test "a missing or damaged state is never taken for an empty one" with scenarios {
  with_stations(() => {
    expect run_command("base/incoming status")
      == refused("base/incoming isn't a station yet, so run init first")
    write_file("base/.satmail/state", "junk")
    expect run_command("base status") == refused("base/.satmail/state is damaged")
    expect read_file("base/.satmail/state") == "junk"
  })
}

// Has every byte value, and both kinds of line ending.
fn stock_list(size: Size) -> List<u8> { List.filled_by(size, i => u8((i * 7 + i / 256) % 256)) }

fn queue_stock(size: Size, options: Str = "") {
  write_file("stock.csv", stock_list(size))
  _ = succeed("base queue stock.csv --subject Stock {options}")
}

// The lines of the status that are about messages.
fn messages(station: Str) -> List<Text> {
  succeed("{station} status")
    .lines()
    .filter(line => line.starts_with("out ") or line.starts_with("in "))
    .map(line => "{line}")
}

test "a queued message waits in pieces" with scenarios {
  with_stations(() => {
    queue_stock(2000, "--urgency low")
    expect succeed("base queue --subject Hello --note Hi")
      == "queued message 2: 1 piece, 442 bytes\n"
    expect messages("base")
      == [`out 1 "Stock" (low): 5 to send`, `out 2 "Hello" (normal): 1 to send`]
  })
}

test "nothing is queued if a file is missing" with scenarios {
  with_stations(() => {
    expect run_command("base queue lost.csv --subject Stock")
      == refused(`"lost.csv": no such file or folder`)
    expect messages("base") == []
  })
}

test "an email that Python wrote wrongly isn't queued" with scenarios {
  with_stations(() => {
    write_file("stock.csv", "flour,5")
    Mime.compose.answer_next(copy "Subject: Stock\r\n\r\n".bytes)
    expect run_command("base queue stock.csv --subject Stock")
      == refused("the attachments wouldn't arrive unchanged")
  })
}
