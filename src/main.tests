// These tests run the real main, and the real Python, on a simulated machine.
import server/scenarios {
  CommandResult, check_all_or_nothing, check_concurrent, read_file, run_command, write_file,
}
import ./handmade { changed_depot, whole_depot }
import ./helpers {
  at, contents_of, deliver, files_in, messages, put_in, queue_stock, refused, send, stock_in,
  stock_list, succeed, usual_limits, with_stations,
}
import ./season { Chore, Limits, Order, Revision, Season, SizeLimit, Turn }

pub fn with_program(scene: fn()) { scenarios.run(main, autostart: false, scene) }

test "a station remembers its link, and can't be made twice" with scenarios {
  with_stations(() => {
    expect run_command("base init --address a@b --peer c@d {usual_limits}")
      == refused("base is already a station")
    expect succeed("base status").starts_with(
      "base@ice.example to port@sea.example\nsize limit 1000 bytes, allowance 5000 bytes a day\n"
    )
  })
}

test "a bad address or limit is a usage error" with scenarios {
  with_stations(() => {
    expect run_command("new init --address nobody --peer c@d {usual_limits}").exit_code == 2
    expect run_command(
      "new init --address a@b --peer c@d --size-limit 511 --allowance 900"
    ).exit_code == 2
  })
}

test "a missing or damaged state is never taken for an empty one" with scenarios {
  with_stations(() => {
    expect run_command("base/incoming status")
      == refused("base/incoming isn't a station yet, so run init first")
    write_file("base/.satmail/state", "junk")
    expect run_command("base status") == refused("base/.satmail/state is damaged")
    expect read_file("base/.satmail/state") == "junk"
  })
}

// What the link does with one mail.
type Fate = arrives | lost | repeated | late

type SmallSize = Int where 0 <= it <= 4000

type Radio { fates: Deque<Fate>, delayed: List<(Text, List<u8>)> = [] }

// Carries a day's batch, backward, and checks its limits. When the fates run out, all mail arrives.
fn Radio.carry(edit self, from: Str, to: Str, day: Int, hour: Int) {
  mails = send(from, day, hour)
  expect mails.all(mail => mail.size <= 1000) and mails.sum(mail => mail.size) <= 5000

  var arriving = @delayed.filter(((station, _)) => station == to).map(((_, mail)) => mail)
  @delayed.retain(((station, _)) => station != to)
  for mail in mails {
    match @fates.pop_front() else :arrives {
      :arrives => arriving.push(mail)
      :lost => {}
      :repeated => {
        arriving.push(mail)
        @delayed.push((to, mail))
      }
      :late => @delayed.push((to, mail))
    }
  }

  if not arriving.is_empty() { expect deliver(to, arriving.reversed()).exit_code == 0 }
}

test "over a bad link, messages cross both ways, once and unchanged" (
  sizes: (SmallSize, SmallSize),
  fates: [Fate; 24],
) with scenarios {
  set_time_limit(120s)
  with_stations(() => {
    queue_stock(sizes.0)
    write_file("order.csv", stock_list(sizes.1))
    _ = succeed("port queue order.csv --subject Order")

    var radio = Radio { fates: Deque() }, day = 0
    for fate in fates { radio.fates.push_back(fate) }
    while not ["base", "port"].all(station => messages(station)[0].ends_with("delivered")) {
      day += 1
      expect day <= 4 + 3 * fates.size  // A loss costs at most one wait of three days.
      radio.carry("base", "port", day, 6)
      radio.carry("port", "base", day, 12)
    }

    expect contents_of("port/completed/2/attachments/stock.csv") == stock_list(sizes.0)
    expect contents_of("base/completed/2/attachments/order.csv") == stock_list(sizes.1)
    expect files_in("port/completed").size == 2 and files_in("base/completed").size == 2
  })
}

fn play_season(first_limits: (Limits, Limits), orders: [Order], turns: [Turn]) {
  with_program(() => {
    var season = Season.new(first_limits.0, first_limits.1)
    for index, order in orders {
      season.do_chore(if index < 2 { :base } else { :port }, :queue(order))
    }

    for turn in turns { season.play(turn) }
    season.finish()
  })
}

test "whatever the link and the storekeepers do, both stations keep to the rules" (
  first_limits: (Limits, Limits),
  orders: [Order; 3],
  turns: [Turn; 16],
) with scenarios {
  set_time_limit(120s)
  play_season(first_limits, orders, turns)
}

test "both stations keep to the rules when one piece fills a day" (
  limit: SizeLimit,
  orders: [Order; 3],
  turns: [Turn; 16],
) with scenarios {
  set_time_limit(120s)
  tight = Limits { size_limit: limit, allowance: limit }
  play_season((tight, tight), orders, turns)
}

test "editions keep to the rules when one list is revised on most turns" (
  first: Order,
  turns: [Turn; 24],
) with scenarios {
  set_time_limit(120s)
  with_program(() => {
    roomy = Limits { size_limit: 1500, allowance: 8000 }
    var season = Season.new(roomy, roomy)
    season.do_chore(:base, :revise(Revision { list: :stock, order: first, is_whole: false }))
    for index, turn in turns {
      chore: Chore = match turn.chore {
        :queue(order) => :revise(Revision { list: :stock, order, is_whole: false })
        :revise(revision) => :revise(Revision { ..revision, list: :stock })
        :limits(_) => :revise(Revision { list: :stock, order: first, is_whole: false })
        else => turn.chore
      }

      season.play(
        if index % 3 < 2 {
          Turn { ..turn, side: :base, chore }
        } else {
          Turn { ..turn, side: :port, chore: if chore is :forget { chore } else { :nothing } }
        }
      )
    }

    season.finish()
  })
}

test "both stations keep to the rules when they forget after every turn" (
  first_limits: (Limits, Limits),
  first: Revision,
  turns: [Turn; 16],
) with scenarios {
  set_time_limit(120s)
  with_program(() => {
    var season = Season.new(first_limits.0, first_limits.1)
    season.do_chore(:base, :revise(first))
    season.do_chore(:port, :queue(first.order))
    for turn in turns {
      season.play(turn)
      season.do_chore(turn.side, :forget)
    }

    season.finish()
  })
}

// The base has a message that's partly sent, another that's half received, and mail that completes
// that one. Every time is given, so that a command writes the same bytes whenever it runs.
fn make_base_busy() {
  queue_stock(300, at(1))
  _ = succeed("port queue stock.csv --subject Order {at(1)}")
  mails = send("port", 1)
  _ = deliver("base", mails[..1])
  put_in("base", mails[1..])
}

fn with_busy_base(scene: fn()) {
  with_stations(() => {
    make_base_busy()
    scene()
  })
}

table Changing | arguments: Str {
  queue        | "queue stock.csv --subject More"
  send         | "send"
  receive      | "receive"
  retry        | "retry 1"
  cancel       | "cancel 2"
  limits       | "limits --allowance 1000"
}

fn Changing.command(self) -> Text { "base {@arguments} {at(2)}" }

test "a kill, a power cut or a failing disk leaves a command done or not done" with scenarios {
  set_time_limit(120s)
  command = each(Changing.all).command()
  with_busy_base(() => check_all_or_nothing(command, reads: ["base status {at(2)}"]))
}

test "two commands at once act as if one ran after the other" with scenarios {
  set_time_limit(120s)
  first = each(Changing.send, :receive, :queue)
  second = each(Changing.send, :receive, :limits)
  with_busy_base(() => check_concurrent(first.command(), second.command()))
}

// The port has an edition that's delivered, one that has begun and one that's waiting. Its new mail
// delivers the second, and brings a fourth edition of the base's list. Each displaces a copy.
fn with_busy_lists(scene: fn()) {
  with_stations(() => {
    for week in 1..=3 {
      write_file("s", "{stock_in(0).first_bytes(100)}{week}")
      _ = succeed("port queue s --subject Stock --list stock {at(1)}")
      _ = deliver("base", send("port", week))
      if week == 1 { _ = deliver("port", send("base", 1)) }
    }

    _ = deliver("port", [1, 2, 3].map(number => whole_depot(number + 10, number)))
    put_in("port", send("base", 3) + [changed_depot(14, 4, 1)])
    scene()
  })
}

table Revising | arguments: Str {
  queue        | "queue s --subject Stock --list stock"
  receive      | "receive"
  cancel       | "cancel 2"
  forget       | "forget"
}

fn Revising.command(self) -> Text { "port {@arguments} {at(4)}" }

test "whatever fails, editions and their copies change together or not at all" with scenarios {
  set_time_limit(120s)
  command = each(Revising.all).command()
  with_busy_lists(() => {
    expect messages("port")[2].ends_with("waiting for edition 2")
    check_all_or_nothing(command, reads: ["port status {at(4)}"])
  })
}

test "two commands on a list's editions act as if one ran after the other" with scenarios {
  set_time_limit(120s)
  other = each(Revising.all).command()
  with_busy_lists(() => check_concurrent(Revising.queue.command(), other))
}

test "forget takes turns with a command that finishes a message" with scenarios {
  set_time_limit(120s)
  other = each("send", "receive", "cancel 2")
  with_busy_lists(() => check_concurrent("port forget", "port {other} {at(4)}"))
}

fn remove_empty_folders(station: Str) {
  scenarios.main_host().edit_disk(disk => {
    files = disk.files.keys()
    disk.folders.retain(
      (folder, _) => not folder.starts_with("{station}/")
        or files.any(file => file.starts_with("{folder}/"))
    )
  })
}

test "a station opens after its empty folders are removed" with scenarios {
  with_stations(() => {
    queue_stock(100)
    _ = send("base", 1)
    remove_empty_folders("base")
    expect messages("base") == [`out 1 "Stock" (normal): 0 to send, 1 sent, 0 acknowledged`]
  })
}

// What a command prints, and the files that it leaves, at a new station or a busy one.
fn effects_of(
  command: Str,
  is_busy: Bool,
  is_pruned: Bool,
) -> (CommandResult, List<(Text, List<u8>)>) {
  var outcome = CommandResult {}, files = List<(Text, List<u8>)>()
  with_stations(() => {
    write_file("stock.csv", "flour,5")
    write_file("saved.eml", "Subject: Stock\n\nHello\n")
    if is_busy { make_base_busy() }
    if is_pruned { remove_empty_folders("base") }

    outcome = run_command("base {command} {at(2)}")
    files = files_in("base").map(file => (file, contents_of(file)))
    expect scenarios.main_host().edit_disk(disk => disk.is_folder("base/incoming"))
  })

  (outcome, files)
}

test "every command does the same without the empty folders, and brings incoming/ back"
    with scenarios {
  command = each(
    Changing.all.map(each => each.arguments) + [
      "status",
      "forget",
      "queue-email saved.eml",
      "queue stock.csv --subject Stock --list stock",
    ]
  )
  is_busy = each(false, true)
  expect effects_of(command, is_busy, is_pruned: true)
    == effects_of(command, is_busy, is_pruned: false)
}
