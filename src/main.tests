// These tests run the real main, and the real Python, on a simulated machine.
import codec
import server/scenarios {
  CommandResult, check_all_or_nothing, check_concurrent, read_file, run_command, write_file,
}
import ./handmade {
  changed_depot, edition_piece, headers_from_a, note_from_a, piece_mail, receipt_from_a,
  whole_depot,
}
import ./helpers {
  address_a, altered, answers, at, contents_of, deliver, exchange, files_in, messages, put_in,
  queue_stock, queue_week, refused, send, stock_in, stock_list, succeed, usual_limits,
  with_station_b, with_stations,
}
import ./season { Chore, Limits, Order, Revision, Season, SizeLimit, Turn }

pub fn with_program(scene: fn()) { scenarios.run(main, autostart: false, scene) }

test "a station remembers its link, and can't be made twice" with scenarios {
  with_stations(() => {
    expect run_command("base init --address a@b --peer c@d {usual_limits}")
      == refused("base is already a station")
    expect succeed("base status").starts_with(
      "base@ice.example to port@sea.example\nsize limit 1000 bytes, allowance 5000 bytes a day\n"
    )
  })
}

test "a bad address or limit is a usage error" with scenarios {
  with_stations(() => {
    expect run_command("new init --address nobody --peer c@d {usual_limits}").exit_code == 2
    expect run_command(
      "new init --address a@b --peer c@d --size-limit 511 --allowance 900"
    ).exit_code == 2
  })
}

test "a missing or damaged state is never taken for an empty one" with scenarios {
  with_stations(() => {
    expect run_command("base/incoming status")
      == refused("base/incoming isn't a station yet, so run init first")
    write_file("base/.satmail/state", "junk")
    expect run_command("base status") == refused("base/.satmail/state is damaged")
    expect read_file("base/.satmail/state") == "junk"
  })
}

// What the link does with one mail.
type Fate = arrives | lost | repeated | late

type SmallSize = Int where 0 <= it <= 4000

type Radio { fates: Deque<Fate>, delayed: List<(Text, List<u8>)> = [] }

// Carries a day's batch, backward, and checks its limits. When the fates run out, all mail arrives.
fn Radio.carry(edit self, from: Str, to: Str, day: Int, hour: Int) {
  mails = send(from, day, hour)
  expect mails.all(mail => mail.size <= 1000) and mails.sum(mail => mail.size) <= 5000

  var arriving = @delayed.filter(((station, _)) => station == to).map(((_, mail)) => mail)
  @delayed.retain(((station, _)) => station != to)
  for mail in mails {
    match @fates.pop_front() else :arrives {
      :arrives => arriving.push(mail)
      :lost => {}
      :repeated => {
        arriving.push(mail)
        @delayed.push((to, mail))
      }
      :late => @delayed.push((to, mail))
    }
  }

  if not arriving.is_empty() { expect deliver(to, arriving.reversed()).exit_code == 0 }
}

test "over a bad link, messages cross both ways, once and unchanged" (
  sizes: (SmallSize, SmallSize),
  fates: [Fate; 24],
) with scenarios {
  set_time_limit(120s)
  with_stations(() => {
    queue_stock(sizes.0)
    write_file("order.csv", stock_list(sizes.1))
    _ = succeed("port queue order.csv --subject Order")

    var radio = Radio { fates: Deque() }, day = 0
    for fate in fates { radio.fates.push_back(fate) }
    while not ["base", "port"].all(station => messages(station)[0].ends_with("delivered")) {
      day += 1
      expect day <= 4 + 3 * fates.size  // A loss costs at most one wait of three days.
      radio.carry("base", "port", day, 6)
      radio.carry("port", "base", day, 12)
    }

    expect contents_of("port/completed/2/attachments/stock.csv") == stock_list(sizes.0)
    expect contents_of("base/completed/2/attachments/order.csv") == stock_list(sizes.1)
    expect files_in("port/completed").size == 2 and files_in("base/completed").size == 2
  })
}

fn play_season(first_limits: (Limits, Limits), orders: [Order], turns: [Turn]) {
  with_program(() => {
    var season = Season.new(first_limits.0, first_limits.1)
    for index, order in orders {
      season.do_chore(if index < 2 { :base } else { :port }, :queue(order))
    }

    for turn in turns { season.play(turn) }
    season.finish()
  })
}

test "whatever the link and the storekeepers do, both stations keep to the rules" (
  first_limits: (Limits, Limits),
  orders: [Order; 3],
  turns: [Turn; 16],
) with scenarios {
  set_time_limit(120s)
  play_season(first_limits, orders, turns)
}

test "both stations keep to the rules when one piece fills a day" (
  limit: SizeLimit,
  orders: [Order; 3],
  turns: [Turn; 16],
) with scenarios {
  set_time_limit(120s)
  tight = Limits { size_limit: limit, allowance: limit }
  play_season((tight, tight), orders, turns)
}

test "editions keep to the rules when one list is revised on most turns" (
  first: Order,
  turns: [Turn; 24],
) with scenarios {
  set_time_limit(120s)
  with_program(() => {
    roomy = Limits { size_limit: 1500, allowance: 8000 }
    var season = Season.new(roomy, roomy)
    season.do_chore(:base, :revise(Revision { list: :stock, order: first, is_whole: false }))
    for index, turn in turns {
      chore: Chore = match turn.chore {
        :queue(order) => :revise(Revision { list: :stock, order, is_whole: false })
        :revise(revision) => :revise(Revision { ..revision, list: :stock })
        :limits(_) => :revise(Revision { list: :stock, order: first, is_whole: false })
        else => turn.chore
      }

      season.play(
        if index % 3 < 2 {
          Turn { ..turn, side: :base, chore }
        } else {
          Turn { ..turn, side: :port, chore: if chore is :forget { chore } else { :nothing } }
        }
      )
    }

    season.finish()
  })
}

test "both stations keep to the rules when they forget after every turn" (
  first_limits: (Limits, Limits),
  first: Revision,
  turns: [Turn; 16],
) with scenarios {
  set_time_limit(120s)
  with_program(() => {
    var season = Season.new(first_limits.0, first_limits.1)
    season.do_chore(:base, :revise(first))
    season.do_chore(:port, :queue(first.order))
    for turn in turns {
      season.play(turn)
      season.do_chore(turn.side, :forget)
    }

    season.finish()
  })
}

// The base has a message that's partly sent, another that's half received, and mail that completes
// that one. Every time is given, so that a command writes the same bytes whenever it runs.
fn make_base_busy() {
  queue_stock(300, at(1))
  _ = succeed("port queue stock.csv --subject Order {at(1)}")
  mails = send("port", 1)
  _ = deliver("base", mails[..1])
  put_in("base", mails[1..])
}

fn with_busy_base(scene: fn()) {
  with_stations(() => {
    make_base_busy()
    scene()
  })
}

table Changing | arguments: Str {
  queue        | "queue stock.csv --subject More"
  send         | "send"
  receive      | "receive"
  retry        | "retry 1"
  cancel       | "cancel 2"
  limits       | "limits --allowance 1000"
}

fn Changing.command(self) -> Text { "base {@arguments} {at(2)}" }

test "a kill, a power cut or a failing disk leaves a command done or not done" with scenarios {
  set_time_limit(120s)
  command = each(Changing.all).command()
  with_busy_base(() => check_all_or_nothing(command, reads: ["base status {at(2)}"]))
}

test "two commands at once act as if one ran after the other" with scenarios {
  set_time_limit(120s)
  first = each(Changing.send, :receive, :queue)
  second = each(Changing.send, :receive, :limits)
  with_busy_base(() => check_concurrent(first.command(), second.command()))
}

fn load_state(station: Str, base64: Str) {
  state = codec.from_base64(base64.replace("\n", "")) else panic("it's base64")
  write_file("{station}/.satmail/state", state)
}

// The version before turns and sendings saved this, after it had released an order and its first
// retry, and had half of the second.
const state_before_sendings = """
  gjYExIIChQMIsgvmTfTo8PJmWCoxLjE5OTU1MjNkOWMyY2FiMWFmN2NjZmUzYjQ0OWI2YzVlQHNhdG1haWyEdxK0Fr+e3ujB
  +rJFT3JkZXIBgy2WD6CjzQJkAVggWNwoOZjDTR2/PL10yzfpJqgAXN82cSs4KZegOUwr+MMCWCC5YYweopsvbxs871ZVJvCZ
  kHkvac82r8TBbR8f5fcr1wAeAPip2ftjBlgsMi0xLjE5OTU1MjNkOWMyY2FiMWFmN2NjZmUzYjQ0OWI2YzVlQHNhdG1haWyE
  dxK0Fr+e3ujB+rJFT3JkZXICgy2WD6CjzQJkAVggWNwoOZjDTR2/PL10yzfpJqgAXN82cSs4KZegOUwr+MMCWCC5YYweopsv
  bxs871ZVJvCZkHkvac82r8TBbR8f5fcr1wAeAPip2ftjBlgsMy0xLjE5OTU1MjNkOWMyY2FiMWFmN2NjZmUzYjQ0OWI2YzVl
  QHNhdG1haWyEdxK0Fr+e3ujAhPwDgy2WD6CjzQJiAVggWNwoOZjDTR2/PL10yzfpJqgAXN82cSs4KZegOUwr+MMAHgD4qdn7
  YwaEOQUtely3TPpQcG9ydEBzZWEuZXhhbXBsZRmIE1BiYXNlQGljZS5leGFtcGxlGegDYAOBlidiGVNRGa8C
  """

test "an older version's station opens, and doesn't release an order yet again" with scenarios {
  with_stations(() => {
    load_state("port", state_before_sendings)
    last_pieces = ["3-1", "4-1"].map(serials => {
      id = "{serials}.1995523d9c2cab1af7ccfe3b449b6c5e@satmail"
      piece_mail("number=2; total=2", "flour\n", id)
    })

    expect deliver("port", last_pieces).exit_code == 0 and files_in("port/completed") == []
    expect messages("port") == [
      `in 1 "Order": released`,
      `in 2 "Order": released`,
      `in 3 "Order": released as message 1`,
      `in 4 "Order": released as message 1`,
    ]
  })
}

// The port has an edition that's delivered, one that has begun and one that's waiting. Its new mail
// delivers the second, and brings a fourth edition of the base's list. Each displaces a copy.
fn with_busy_lists(scene: fn()) {
  with_stations(() => {
    for week in 1..=3 {
      write_file("s", "{stock_in(0).first_bytes(100)}{week}")
      _ = succeed("port queue s --subject Stock --list stock {at(1)}")
      _ = deliver("base", send("port", week))
      if week == 1 { _ = deliver("port", send("base", 1)) }
    }

    _ = deliver("port", [1, 2, 3].map(number => whole_depot(number + 10, number)))
    put_in("port", send("base", 3) + [changed_depot(14, 4, 1)])
    scene()
  })
}

table Revising | arguments: Str {
  queue        | "queue s --subject Stock --list stock"
  receive      | "receive"
  cancel       | "cancel 2"
  forget       | "forget"
}

fn Revising.command(self) -> Text { "port {@arguments} {at(4)}" }

test "whatever fails, editions and their copies change together or not at all" with scenarios {
  set_time_limit(120s)
  command = each(Revising.all).command()
  with_busy_lists(() => {
    expect messages("port")[2].ends_with("waiting for edition 2")
    check_all_or_nothing(command, reads: ["port status {at(4)}"])
  })
}

test "two commands on a list's editions act as if one ran after the other" with scenarios {
  set_time_limit(120s)
  other = each(Revising.all).command()
  with_busy_lists(() => check_concurrent(Revising.queue.command(), other))
}

// The version before editions saved this, after it had sent a message.
const state_before_editions = """
  gjYExIIChgMIsgsxQ+ZN9Ojw8mCEOQUtely3TPpQYmFzZUBpY2UuZXhhbXBsZRmIE1Bwb3J0QHNlYS5leGFtcGxlGegDwLp4
  YgGGdxLYXVN31+oZ8tj0wB12WCoxLjU3NzA3ODYyYTFkNjAyMzA4MTY1OTIyZDk5YjFjNTk2QHNhdG1haWxFT3JkZXLA2Xpg
  oQNOhQLH/PrBHs0eAPip2ftjBgAZuwIBgZYnYhlTURm7Ag==
  """

test "a station from before editions opens, and can send them" with scenarios {
  with_stations(() => {
    load_state("base", state_before_editions)
    expect messages("base") == [`out 1 "Order" (normal): 0 to send, 1 sent, 0 acknowledged`]
    _ = queue_week(1)
    expect exchange(2).stdout.ends_with("as edition 1 of stock\n")
  })
}

test "forget takes delivered, canceled and replaced messages, and no number is given again"
    with scenarios {
  with_stations(() => {
    queue_stock(100)
    _ = deliver("port", send("base", 1).map(mail => altered(mail)))
    queue_stock(100)
    _ = exchange(1)
    _ = queue_week(1)
    _ = queue_week(2)
    queue_stock(100)
    _ = succeed("base cancel 5")

    expect succeed("base forget") == "forgot 3 messages\n"
    expect succeed("base forget") == "forgot 0 messages\n"
    expect messages("base") == [
      `out 1 "Stock" (normal): refused`,
      `out 4 "Stock" (normal): 4 to send, 0 sent, 0 acknowledged`,
    ]
    for number in [2, 3, 5, 99] {
      expect run_command("base retry {number}")
        == refused("no unfinished outgoing message has the number {number}")
      expect run_command("base cancel {number}")
        == refused("no unfinished message has the number {number}")
    }

    expect succeed("base retry 1").starts_with("queued message 6: ")
    expect succeed("base forget") == "forgot 1 message\n"
  })
}

test "forget takes no message number" with scenarios {
  with_stations(() => {
    queue_stock(100)
    _ = succeed("base cancel 1")
    before = contents_of("base/.satmail/state")
    expect run_command("base forget 1").exit_code == 2
    expect contents_of("base/.satmail/state") == before
  })
}

test "a late receipt for a forgotten message is a repeat, unlike one for an unknown message"
    with scenarios {
  with_stations(() => {
    queue_stock(2000)
    mails = send("base", 1)
    _ = deliver("port", each(mails, [mails[0]], [mails[0], altered(mails[0])]))
    receipts = send("port", 1)
    _ = succeed("base cancel 1")
    _ = succeed("base forget")
    expect deliver("base", receipts) == CommandResult { stdout: "0 new, 1 repeated, 0 rejected\n" }
    expect messages("base") == [] and send("base", 9) == []
    expect succeed("base forget") == "forgot 0 messages\n"

    // This station has forgotten another message with the same number.
    _ = succeed("new init --address base@ice.example --peer port@sea.example {usual_limits}")
    for command in ["queue --subject Other", "cancel 1", "forget"] { _ = succeed("new {command}") }
    expect deliver("new", receipts).stderr.contains("a message that wasn't sent from here")
  })
}

test "incoming messages are forgotten once their receipts have gone" with scenarios {
  with_station_b(size_limit: 1500, allowance: 10000, () => {
    expect succeed("b queue --subject Order --note 'Send flour' {at(8)}")
      == "queued message 1: 1 piece, 430 bytes\n"
    expect succeed("b send {at(8, 7)}")
      == "wrote 1 mail, 430 bytes, to b/outgoing/2027-01-08\n0 waiting, 9570 bytes left for 2027-01-08\n"

    id = "1.db9cdf083ab07a7416a578a0767feaa2@satmail"
    receipt = receipt_from_a(id, "2027-01-08T08:00:00.000Z", "complete", "45d04dc9")

    // The first is whole, the second lacks a piece, and the third fails its checksum.
    pieces = [
      ("1.f14f60e3c2f315e667718d86e346cdaf@satmail", 1, note_from_a("Ship", "Due in March")),
      ("2.7711981b2ab82d6b7b5e33beb24703ae@satmail", 2, headers_from_a("Fuel")),
      ("3.833e2856af3cf9086390766bc8bc624e@satmail", 1, note_from_a("Tee", "None left")),
    ].map(((piece_id, total, fragment)) => {
      piece_mail("number=\"1\"; total=\"{total}\"", fragment, piece_id, from: address_a)
    })

    outcome = deliver("b", [receipt] + pieces)
    expect outcome.exit_code == 1 and outcome.stderr.contains("checksum")
    expect outcome.stdout.lines() == [
      "4 new, 0 repeated, 0 rejected",
      "message 1 was delivered",
      `released message 2 "Ship" to b/completed/2`,
    ]

    expect succeed("b forget {at(8, 10)}") == "forgot 1 message\n"
    expect succeed("b send {at(8, 11)}")
      == "wrote 3 mails, 651 bytes, to b/outgoing/2027-01-08.2\n0 waiting, 8919 bytes left for 2027-01-08\n"
    expect succeed("b forget {at(8, 12)}") == "forgot 2 messages\n"
    expect succeed("b status {at(8, 13)}").lines() == [
      "b@x.example to a@x.example",
      "size limit 1500 bytes, allowance 10000 bytes a day",
      "1081 bytes sent on 2027-01-08",
      "in 3: has 1 of 2 pieces",
    ]
  })
}

test "a forgotten message whose receipt was lost is answered again, but not released again"
    with scenarios {
  with_stations(() => {
    queue_stock(100)
    _ = deliver("port", send("base", 1))
    _ = send("port", 1)
    expect succeed("port forget") == "forgot 1 message\n"
    expect run_command("port cancel 1") == refused("no unfinished message has the number 1")

    again = send("base", 4)
    expect deliver("port", again) == CommandResult { stdout: "0 new, 1 repeated, 0 rejected\n" }
    expect messages("port") == [] and succeed("port forget") == "forgot 0 messages\n"
    expect answers(send("port", 4)) == ["complete"]
    expect deliver("port", [altered(again[0])]).stderr.contains("which was already released")

    _ = succeed("base retry 1")
    expect exchange(5).stdout.ends_with("message 2 was already released as message 1\n")
    expect messages("port") == [`in 2 "Stock": released as message 1`]
    expect succeed("port forget") == "forgot 1 message\n" and files_in("port/completed").size == 2
  })
}

test "a forgotten message that was blocked or canceled is still refused" with scenarios {
  with_stations(() => {
    queue_stock(2000)
    mails = send("base", 1)
    _ = deliver("port", [mails[0]])
    _ = if each(true, false) {
      run_command("port cancel 1")
    } else {
      deliver("port", [altered(mails[0])])
    }

    _ = send("port", 1)
    expect succeed("port forget") == "forgot 1 message\n"

    expect deliver("port", mails) == CommandResult { stdout: "4 new, 1 repeated, 0 rejected\n" }
    expect answers(send("port", 2)) == ["refused"] and send("port", 9) == []
    expect messages("port") == [] and files_in("port/completed") == []
  })
}

test "forget waits for the answer to a repeat, and leaves the user's folders alone" with scenarios {
  with_stations(() => {
    queue_stock(100)
    mails = send("base", 1)
    for day in 1..=2 {
      _ = deliver("port", mails + [[]])
      expect succeed("port forget") == "forgot 0 messages\n"
      _ = succeed("port send {at(day)}")
    }

    put_in("port", mails)
    files = files_in("port")
    kept = files.filter(file => not file.contains(".satmail"))
    contents = kept.map(file => contents_of(file))
    expect succeed("port forget") == "forgot 1 message\n"
    expect kept.size == 7 and kept.map(file => contents_of(file)) == contents
    expect files_in("port") == files
  })
}

test "a list goes on from its forgotten editions, at both ends" with scenarios {
  with_stations(() => {
    _ = queue_week(1)
    _ = deliver("port", send("base", 1))
    _ = queue_week(2)
    _ = deliver("base", send("port", 1))
    for week in 2..=4 {
      for station in ["base", "port"] { expect succeed("{station} forget") == "forgot 1 message\n" }
      if week > 2 {
        expect queue_week(week).ends_with("edition {week} of stock, changed from {week - 1}\n")
      }

      _ = exchange(week)
      expect read_file("port/completed/{week}/attachments/stock.csv") == stock_in(week)
    }

    _ = succeed("port forget")
    expect deliver("port", [edition_piece(9, "stock 4", [("s", "")])]).stderr
      .contains("isn't newer than edition 4")
  })
}

test "an edition that's forgotten while canceled keeps its number, but is never a base"
    with scenarios {
  with_stations(() => {
    _ = queue_week(1)
    _ = exchange(1)
    _ = queue_week(2)
    _ = deliver("port", send("base", 2))
    _ = succeed("base cancel 2")
    expect succeed("base forget") == "forgot 2 messages\n"
    expect files_in("base/.satmail/editions") == ["base/.satmail/editions/sent-stock-1"]

    _ = deliver("base", send("port", 2))
    expect queue_week(3).ends_with("edition 3 of stock, changed from 1\n")
    _ = exchange(3)
    expect read_file("port/completed/3/attachments/stock.csv") == stock_in(3)
  })
}

test "a retried edition is still a base once its first sending is forgotten" with scenarios {
  with_stations(() => {
    _ = queue_week(1)
    _ = deliver("port", send("base", 1))
    _ = succeed("base retry 1")
    expect succeed("base forget") == "forgot 1 message\n"
    expect queue_week(2).ends_with("edition 2 of stock, changed from 1\n")

    _ = deliver("base", send("port", 1))
    expect messages("base")[1].ends_with("waiting for edition 1")
    for day in 2..=3 { _ = exchange(day) }
    expect read_file("port/completed/3/attachments/stock.csv") == stock_in(2)
  })
}

test "forget takes turns with a command that finishes a message" with scenarios {
  set_time_limit(120s)
  other = each("send", "receive", "cancel 2")
  with_busy_lists(() => check_concurrent("port forget", "port {other} {at(4)}"))
}

// The version before `forget` saved this. It has a delivered edition, a released message and an
// order that's on its way.
const state_before_forget = """
  gjYExIIGhwMIsgsxQ+ZN9Oii6/DyYlgqMS41MWE5MTVmMDEyMGI1M2RkMDg3N2NiZTg2MjQyOWY5ZkBzYXRtYWlshHcStBa/
  nt7owfqyRFNoaXACgy2WD6CjzQFiAVggUakV8BILU90Id8voYkKfn89TJeIFKK3FClIsN+hg250AHgD4qdn7YwaEOQUtely3
  TPpQYmFzZUBpY2UuZXhhbXBsZRmIE1Bwb3J0QHNlYS5leGFtcGxlGegDwLp4ZAGHdxLYXVN3WL3X6hny2PTAU+RYKjEuYmUx
  YjYyZWY5YjA2NTlmMWIyNjIyMmNkMmJlZWU2YTNAc2F0bWFpbEVTdG9ja4UZBUANBKmHq8jdgnpUdmtFc3RvY2sBAeBYIDhk
  ZTJkNzIyNjM0MGUyMzA3MzJkM2Q0NTVhM2I0NWU1AcDZeqED/wnYXV+dHgD4qdn7YwZYKjEuYmUxYjYyZWY5YjA2NTlmMWIy
  NjIyMmNkMmJlZWU2YTNAc2F0bWFpbMBIuKEDToUCx/z6wR7NHgD4qdn7YwYAGc4CA4d3EthdU3dYvdfqGfLY9MAddlgqMy5k
  MGMwODg1MzY5ZmNmZDhiZjFlMDM1OTU3OWZkOTlkNEBzYXRtYWlsRU9yZGVy4MDZemChA06FAsf8+sEezR4A+KnZ+2MGABm2
  AQOBOK9ggZYnYhlTURlmBQ==
  """

test "a station from before forget opens, and can forget its old messages" with scenarios {
  with_stations(() => {
    load_state("base", state_before_forget)
    expect messages("base").size == 3
    expect succeed("base forget") == "forgot 2 messages\n"
    expect messages("base") == [`out 3 "Order" (normal): 0 to send, 1 sent, 0 acknowledged`]
    printed = queue_week(2)
    expect printed.starts_with("queued message 4: ") and printed.ends_with("edition 2 of stock\n")
  })
}

fn remove_empty_folders(station: Str) {
  scenarios.main_host().edit_disk(disk => {
    files = disk.files.keys()
    disk.folders.retain(
      (folder, _) => not folder.starts_with("{station}/")
        or files.any(file => file.starts_with("{folder}/"))
    )
  })
}

test "a station opens after its empty folders are removed" with scenarios {
  with_stations(() => {
    queue_stock(100)
    _ = send("base", 1)
    remove_empty_folders("base")
    expect messages("base") == [`out 1 "Stock" (normal): 0 to send, 1 sent, 0 acknowledged`]
  })
}

// What a command prints, and the files that it leaves, at a new station or a busy one.
fn effects_of(
  command: Str,
  is_busy: Bool,
  is_pruned: Bool,
) -> (CommandResult, List<(Text, List<u8>)>) {
  var outcome = CommandResult {}, files = List<(Text, List<u8>)>()
  with_stations(() => {
    write_file("stock.csv", "flour,5")
    write_file("saved.eml", "Subject: Stock\n\nHello\n")
    if is_busy { make_base_busy() }
    if is_pruned { remove_empty_folders("base") }

    outcome = run_command("base {command} {at(2)}")
    files = files_in("base").map(file => (file, contents_of(file)))
    expect scenarios.main_host().edit_disk(disk => disk.is_folder("base/incoming"))
  })

  (outcome, files)
}

test "every command does the same without the empty folders, and brings incoming/ back"
    with scenarios {
  command = each(
    Changing.all.map(each => each.arguments) + [
      "status",
      "forget",
      "queue-email saved.eml",
      "queue stock.csv --subject Stock --list stock",
    ]
  )
  is_busy = each(false, true)
  expect effects_of(command, is_busy, is_pruned: true)
    == effects_of(command, is_busy, is_pruned: false)
}
