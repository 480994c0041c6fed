// Each command under crashes, beside another command, and without its empty folders.
import server/scenarios {
  CommandResult, check_all_or_nothing, check_concurrent, run_command, write_file,
}
import /src/handmade { changed_depot, whole_depot }
import /src/helpers {
  at, contents_of, deliver, files_in, messages, put_in, queue_stock, send, stock_in, succeed,
  with_stations,
}

// The base has a message that's partly sent, another that's half received, and mail that completes
// that one. Every time is given, so that a command writes the same bytes whenever it runs.
fn make_base_busy() {
  queue_stock(300, at(1))
  _ = succeed("port queue stock.csv --subject Order {at(1)}")
  mails = send("port", 1)
  _ = deliver("base", mails[..1])
  put_in("base", mails[1..])
}

fn with_busy_base(scene: fn()) {
  with_stations(() => {
    make_base_busy()
    scene()
  })
}

table Changing | arguments: Str {
  queue        | "queue stock.csv --subject More"
  send         | "send"
  receive      | "receive"
  retry        | "retry 1"
  cancel       | "cancel 2"
  limits       | "limits --allowance 1000"
}

fn Changing.command(self) -> Text { "base {@arguments} {at(2)}" }

// The port has an edition that's delivered, one that has begun and one that's waiting. Its new mail
// delivers the second, and brings a fourth edition of the base's list. Each displaces a copy.
fn with_busy_lists(scene: fn()) {
  with_stations(() => {
    for week in 1..=3 {
      write_file("s", "{stock_in(0).first_bytes(100)}{week}")
      _ = succeed("port queue s --subject Stock --list stock {at(1)}")
      _ = deliver("base", send("port", week))
      if week == 1 { _ = deliver("port", send("base", 1)) }
    }

    _ = deliver("port", [1, 2, 3].map(number => whole_depot(number + 10, number)))
    put_in("port", send("base", 3) + [changed_depot(14, 4, 1)])
    scene()
  })
}

table Revising | arguments: Str {
  queue        | "queue s --subject Stock --list stock"
  receive      | "receive"
  cancel       | "cancel 2"
  forget       | "forget"
}

fn Revising.command(self) -> Text { "port {@arguments} {at(4)}" }

fn remove_empty_folders(station: Str) {
  scenarios.main_host().edit_disk(disk => {
    files = disk.files.keys()
    disk.folders.retain(
      (folder, _) => not folder.starts_with("{station}/")
        or files.any(file => file.starts_with("{folder}/"))
    )
  })
}

// What a command prints, and the files that it leaves, at a new station or a busy one.
fn effects_of(
  command: Str,
  is_busy: Bool,
  is_pruned: Bool,
) -> (CommandResult, List<(Text, List<u8>)>) {
  var outcome = CommandResult {}, files = List<(Text, List<u8>)>()
  with_stations(() => {
    write_file("stock.csv", "flour,5")
    write_file("saved.eml", "Subject: Stock\n\nHello\n")
    if is_busy { make_base_busy() }
    if is_pruned { remove_empty_folders("base") }

    outcome = run_command("base {command} {at(2)}")
    files = files_in("base").map(file => (file, contents_of(file)))
    expect scenarios.main_host().edit_disk(disk => disk.is_folder("base/incoming"))
  })

  (outcome, files)
}

test "a kill, a power cut or a failing disk leaves a command done or not done" with scenarios {
  set_time_limit(120s)
  command = each(Changing.all).command()
  with_busy_base(() => check_all_or_nothing(command, reads: ["base status {at(2)}"]))
}

test "whatever fails, editions and their copies change together or not at all" with scenarios {
  set_time_limit(120s)
  command = each(Revising.all).command()
  with_busy_lists(() => {
    expect messages("port")[2].ends_with("waiting for edition 2")
    check_all_or_nothing(command, reads: ["port status {at(4)}"])
  })
}

test "two commands at once act as if one ran after the other" with scenarios {
  set_time_limit(120s)
  first = each(Changing.send, :receive, :queue)
  second = each(Changing.send, :receive, :limits)
  with_busy_base(() => check_concurrent(first.command(), second.command()))
}

test "two commands on a list's editions act as if one ran after the other" with scenarios {
  set_time_limit(120s)
  other = each(Revising.all).command()
  with_busy_lists(() => check_concurrent(Revising.queue.command(), other))
}

test "forget takes turns with a command that finishes a message" with scenarios {
  set_time_limit(120s)
  other = each("send", "receive", "cancel 2")
  with_busy_lists(() => check_concurrent("port forget", "port {other} {at(4)}"))
}

test "a station opens after its empty folders are removed" with scenarios {
  with_stations(() => {
    queue_stock(100)
    _ = send("base", 1)
    remove_empty_folders("base")
    expect messages("base") == [`out 1 "Stock" (normal): 0 to send, 1 sent, 0 acknowledged`]
  })
}

test "every command does the same without the empty folders, and brings incoming/ back"
    with scenarios {
  command = each(
    Changing.all.map(each => each.arguments) + [
      "status",
      "forget",
      "queue-email saved.eml",
      "queue stock.csv --subject Stock --list stock",
    ]
  )
  is_busy = each(false, true)
  expect effects_of(command, is_busy, is_pruned: true)
    == effects_of(command, is_busy, is_pruned: false)
}
