// These tests run the real main, and the real Python, on a simulated machine.
import codec
import server/scenarios {
  CommandResult, check_all_or_nothing, check_concurrent, read_file, remove_file, run_command,
  write_file,
}
import ./handmade {
  changed_depot, depot_in, edition_piece, headers_from_a, note_from_a, piece_mail, receipt_from_a,
  whole_depot,
}
import ./helpers {
  address_a, altered, answers, at, contents_of, deliver, exchange, files_in, messages, put_in,
  queue_stock, queue_week, refused, send, stock_in, stock_list, succeed, usual_limits,
  with_station_b, with_stations,
}
import ./message_id
import ./season { Chore, Limits, Order, Revision, Season, SizeLimit, Turn }

pub fn with_program(scene: fn()) { scenarios.run(main, autostart: false, scene) }

test "a station remembers its link, and can't be made twice" with scenarios {
  with_stations(() => {
    expect run_command("base init --address a@b --peer c@d {usual_limits}")
      == refused("base is already a station")
    expect succeed("base status").starts_with(
      "base@ice.example to port@sea.example\nsize limit 1000 bytes, allowance 5000 bytes a day\n"
    )
  })
}

test "a bad address or limit is a usage error" with scenarios {
  with_stations(() => {
    expect run_command("new init --address nobody --peer c@d {usual_limits}").exit_code == 2
    expect run_command(
      "new init --address a@b --peer c@d --size-limit 511 --allowance 900"
    ).exit_code == 2
  })
}

test "a missing or damaged state is never taken for an empty one" with scenarios {
  with_stations(() => {
    expect run_command("base/incoming status")
      == refused("base/incoming isn't a station yet, so run init first")
    write_file("base/.satmail/state", "junk")
    expect run_command("base status") == refused("base/.satmail/state is damaged")
    expect read_file("base/.satmail/state") == "junk"
  })
}

// What the link does with one mail.
type Fate = arrives | lost | repeated | late

type SmallSize = Int where 0 <= it <= 4000

type Radio { fates: Deque<Fate>, delayed: List<(Text, List<u8>)> = [] }

// Carries a day's batch, backward, and checks its limits. When the fates run out, all mail arrives.
fn Radio.carry(edit self, from: Str, to: Str, day: Int, hour: Int) {
  mails = send(from, day, hour)
  expect mails.all(mail => mail.size <= 1000) and mails.sum(mail => mail.size) <= 5000

  var arriving = @delayed.filter(((station, _)) => station == to).map(((_, mail)) => mail)
  @delayed.retain(((station, _)) => station != to)
  for mail in mails {
    match @fates.pop_front() else :arrives {
      :arrives => arriving.push(mail)
      :lost => {}
      :repeated => {
        arriving.push(mail)
        @delayed.push((to, mail))
      }
      :late => @delayed.push((to, mail))
    }
  }

  if not arriving.is_empty() { expect deliver(to, arriving.reversed()).exit_code == 0 }
}

test "over a bad link, messages cross both ways, once and unchanged" (
  sizes: (SmallSize, SmallSize),
  fates: [Fate; 24],
) with scenarios {
  set_time_limit(120s)
  with_stations(() => {
    queue_stock(sizes.0)
    write_file("order.csv", stock_list(sizes.1))
    _ = succeed("port queue order.csv --subject Order")

    var radio = Radio { fates: Deque() }, day = 0
    for fate in fates { radio.fates.push_back(fate) }
    while not ["base", "port"].all(station => messages(station)[0].ends_with("delivered")) {
      day += 1
      expect day <= 4 + 3 * fates.size  // A loss costs at most one wait of three days.
      radio.carry("base", "port", day, 6)
      radio.carry("port", "base", day, 12)
    }

    expect contents_of("port/completed/2/attachments/stock.csv") == stock_list(sizes.0)
    expect contents_of("base/completed/2/attachments/order.csv") == stock_list(sizes.1)
    expect files_in("port/completed").size == 2 and files_in("base/completed").size == 2
  })
}

fn play_season(first_limits: (Limits, Limits), orders: [Order], turns: [Turn]) {
  with_program(() => {
    var season = Season.new(first_limits.0, first_limits.1)
    for index, order in orders {
      season.do_chore(if index < 2 { :base } else { :port }, :queue(order))
    }

    for turn in turns { season.play(turn) }
    season.finish()
  })
}

test "whatever the link and the storekeepers do, both stations keep to the rules" (
  first_limits: (Limits, Limits),
  orders: [Order; 3],
  turns: [Turn; 16],
) with scenarios {
  set_time_limit(120s)
  play_season(first_limits, orders, turns)
}

test "both stations keep to the rules when one piece fills a day" (
  limit: SizeLimit,
  orders: [Order; 3],
  turns: [Turn; 16],
) with scenarios {
  set_time_limit(120s)
  tight = Limits { size_limit: limit, allowance: limit }
  play_season((tight, tight), orders, turns)
}

test "editions keep to the rules when one list is revised on most turns" (
  first: Order,
  turns: [Turn; 24],
) with scenarios {
  set_time_limit(120s)
  with_program(() => {
    roomy = Limits { size_limit: 1500, allowance: 8000 }
    var season = Season.new(roomy, roomy)
    season.do_chore(:base, :revise(Revision { list: :stock, order: first, is_whole: false }))
    for index, turn in turns {
      chore: Chore = match turn.chore {
        :queue(order) => :revise(Revision { list: :stock, order, is_whole: false })
        :revise(revision) => :revise(Revision { ..revision, list: :stock })
        :limits(_) => :revise(Revision { list: :stock, order: first, is_whole: false })
        else => turn.chore
      }

      season.play(
        if index % 3 < 2 {
          Turn { ..turn, side: :base, chore }
        } else {
          Turn { ..turn, side: :port, chore: if chore is :forget { chore } else { :nothing } }
        }
      )
    }

    season.finish()
  })
}

test "both stations keep to the rules when they forget after every turn" (
  first_limits: (Limits, Limits),
  first: Revision,
  turns: [Turn; 16],
) with scenarios {
  set_time_limit(120s)
  with_program(() => {
    var season = Season.new(first_limits.0, first_limits.1)
    season.do_chore(:base, :revise(first))
    season.do_chore(:port, :queue(first.order))
    for turn in turns {
      season.play(turn)
      season.do_chore(turn.side, :forget)
    }

    season.finish()
  })
}

// The base has a message that's partly sent, another that's half received, and mail that completes
// that one. Every time is given, so that a command writes the same bytes whenever it runs.
fn make_base_busy() {
  queue_stock(300, at(1))
  _ = succeed("port queue stock.csv --subject Order {at(1)}")
  mails = send("port", 1)
  _ = deliver("base", mails[..1])
  put_in("base", mails[1..])
}

fn with_busy_base(scene: fn()) {
  with_stations(() => {
    make_base_busy()
    scene()
  })
}

table Changing | arguments: Str {
  queue        | "queue stock.csv --subject More"
  send         | "send"
  receive      | "receive"
  retry        | "retry 1"
  cancel       | "cancel 2"
  limits       | "limits --allowance 1000"
}

fn Changing.command(self) -> Text { "base {@arguments} {at(2)}" }

test "a kill, a power cut or a failing disk leaves a command done or not done" with scenarios {
  set_time_limit(120s)
  command = each(Changing.all).command()
  with_busy_base(() => check_all_or_nothing(command, reads: ["base status {at(2)}"]))
}

test "two commands at once act as if one ran after the other" with scenarios {
  set_time_limit(120s)
  first = each(Changing.send, :receive, :queue)
  second = each(Changing.send, :receive, :limits)
  with_busy_base(() => check_concurrent(first.command(), second.command()))
}

fn load_state(station: Str, base64: Str) {
  state = codec.from_base64(base64.replace("\n", "")) else panic("it's base64")
  write_file("{station}/.satmail/state", state)
}

// The version before turns and sendings saved this, after it had released an order and its first
// retry, and had half of the second.
const state_before_sendings = """
  gjYExIIChQMIsgvmTfTo8PJmWCoxLjE5OTU1MjNkOWMyY2FiMWFmN2NjZmUzYjQ0OWI2YzVlQHNhdG1haWyEdxK0Fr+e3ujB
  +rJFT3JkZXIBgy2WD6CjzQJkAVggWNwoOZjDTR2/PL10yzfpJqgAXN82cSs4KZegOUwr+MMCWCC5YYweopsvbxs871ZVJvCZ
  kHkvac82r8TBbR8f5fcr1wAeAPip2ftjBlgsMi0xLjE5OTU1MjNkOWMyY2FiMWFmN2NjZmUzYjQ0OWI2YzVlQHNhdG1haWyE
  dxK0Fr+e3ujB+rJFT3JkZXICgy2WD6CjzQJkAVggWNwoOZjDTR2/PL10yzfpJqgAXN82cSs4KZegOUwr+MMCWCC5YYweopsv
  bxs871ZVJvCZkHkvac82r8TBbR8f5fcr1wAeAPip2ftjBlgsMy0xLjE5OTU1MjNkOWMyY2FiMWFmN2NjZmUzYjQ0OWI2YzVl
  QHNhdG1haWyEdxK0Fr+e3ujAhPwDgy2WD6CjzQJiAVggWNwoOZjDTR2/PL10yzfpJqgAXN82cSs4KZegOUwr+MMAHgD4qdn7
  YwaEOQUtely3TPpQcG9ydEBzZWEuZXhhbXBsZRmIE1BiYXNlQGljZS5leGFtcGxlGegDYAOBlidiGVNRGa8C
  """

test "an older version's station opens, and doesn't release an order yet again" with scenarios {
  with_stations(() => {
    load_state("port", state_before_sendings)
    last_pieces = ["3-1", "4-1"].map(serials => {
      id = "{serials}.1995523d9c2cab1af7ccfe3b449b6c5e@satmail"
      piece_mail("number=2; total=2", "flour\n", id)
    })

    expect deliver("port", last_pieces).exit_code == 0 and files_in("port/completed") == []
    expect messages("port") == [
      `in 1 "Order": released`,
      `in 2 "Order": released`,
      `in 3 "Order": released as message 1`,
      `in 4 "Order": released as message 1`,
    ]
  })
}

test "each list counts its own editions, in each direction" with scenarios {
  with_stations(() => {
    expect queue_week(1).contains(" bytes, as edition 1 of stock\n")
    expect queue_week(1, "--list -0123456789-fuel-az-")
      .contains(", as edition 1 of -0123456789-fuel-az-\n")
    _ = succeed("base cancel 1")
    expect queue_week(2).contains(", as edition 2 of stock\n")
    expect succeed("base retry 3").ends_with(", as edition 2 of stock\n")
    expect succeed("port queue stock.csv --subject S --list stock").contains("edition 1 of stock\n")
  })
}

test "an edition takes one file and a plain name" with scenarios {
  with_stations(() => {
    write_file("a", "flour,5\n")
    arguments = each(
      "--list stock",
      "a a --list stock",
      "a lost --list stock",
      "a --whole",
      "a --list ''",
      "a --list Stock",
      "a --list a_b",
      "a --list ../a",
      "a --list é",
      "a --list {"a".repeat(21)}",
    )
    expect run_command("base queue --subject Stock {arguments}").exit_code == 2
    expect messages("base") == []
  })
}

test "a whole edition is the usual email, after one more line" with scenarios {
  with_stations(() => {
    _ = queue_week(1, "")
    _ = deliver("port", send("base", 1))
    _ = queue_week(1)
    _ = deliver("port", send("base", 2))
    expect contents_of("port/completed/2/message.eml")
      == concat(["Satmail-List: stock 1\r\n", contents_of("port/completed/1/message.eml")])
  })
}

test "a saved email isn't queued as an edition" with scenarios {
  with_stations(() => {
    write_file(
      "saved.eml",
      "Satmail-List: stock 1\nSubject: Hi\nsatmail-list: stock\n 2\n\nHello\n",
    )
    _ = succeed("base queue-email saved.eml")
    expect deliver("port", send("base", 1)).stdout.ends_with("to port/completed/1\n")
    expect read_file("port/completed/1/message.eml") == "Subject: Hi\r\n\r\nHello\r\n"
  })
}

test "a new edition replaces one that hasn't begun, unless it can't be queued" with scenarios {
  with_stations(() => {
    _ = queue_week(1, "--list fuel")
    _ = queue_week(1)
    _ = succeed("base retry 2")
    before = messages("base")
    expect run_command("base queue stock.csv --subject 'a\nb' --list stock").exit_code == 1
    expect messages("base") == before

    expect queue_week(2).ends_with(", as edition 2 of stock\nmessage 3 was replaced\n")
    expect messages("base").map(line => line.cut_text(": ").1 else "") == [
      "4 to send, 0 sent, 0 acknowledged",
      "canceled",
      "replaced",
      "4 to send, 0 sent, 0 acknowledged",
    ]
    expect run_command("base {each("retry", "cancel")} 3").exit_code == 1
    expect (send("base", 1) + send("base", 2)).size == 8 and files_in("base/.satmail/spool/3") == []
  })
}

test "an edition waits until any sending of its base is delivered" with scenarios {
  with_stations(() => {
    _ = queue_week(1)
    _ = deliver("port", send("base", 1))
    _ = succeed("base retry 1")
    expect not queue_week(2).contains("replaced")
    _ = succeed("base retry 3")
    expect messages("base")[3] == `out 4 "Stock" (normal): waiting for edition 1`
    expect succeed("base send {at(2)}").contains("\n0 waiting, ")
    expect files_in("base/outgoing").all(file => file.contains("-message-2-"))

    // The first sending's receipt comes late. The retry is then no longer needed.
    _ = deliver("base", send("port", 2))
    expect succeed("base cancel 2") == ""
    _ = succeed("base send {at(3)}")
    expect files_in("base/outgoing").any(file => file.contains("-message-4-"))
  })
}

test "an edition that has begun isn't replaced, even if its retry has sent nothing" with scenarios {
  with_stations(() => {
    _ = queue_week(1)
    _ = succeed("base limits --allowance 1000")
    expect send("base", 1).size == 1
    _ = succeed("base retry 1")
    _ = queue_week(2)
    expect messages("base")[1..] == [
      `out 2 "Stock" (normal): 4 to send, 0 sent, 0 acknowledged`,
      `out 3 "Stock" (normal): waiting for edition 1`,
    ]
  })
}

test "a base goes at the urgency of the edition that's waiting, for as long as it waits"
    with scenarios {
  with_stations(() => {
    _ = succeed("base limits --allowance 1000")
    _ = queue_week(1, "--list stock --urgency low")
    _ = send("base", 1)
    queue_stock(2000)
    _ = queue_week(2, "--list stock --urgency urgent")
    expect send("base", 2)[0].contains(`id="1.`)
    expect messages("base")[0].contains("(low)")

    _ = queue_week(3, "--list stock --urgency low")
    expect send("base", 3)[0].contains(`id="2.`)
  })
}

test "canceling a base cancels the edition that's waiting for it" with scenarios {
  with_stations(() => {
    _ = queue_week(1)
    _ = exchange(1)
    _ = queue_week(2)
    _ = send("base", 2)
    _ = queue_week(3)
    expect succeed("base cancel 3") == ""
    _ = queue_week(4)
    expect succeed("base cancel 2") == "message 4 was canceled too\n"
    expect messages("base")[1..].all(line => line.ends_with(": canceled")) and send("base", 9) == []

    _ = queue_week(5)
    expect exchange(9).stdout.contains("released message 2")
  })
}

test "an edition is released as the whole file, whatever became of completed/" with scenarios {
  with_stations(() => {
    expect deliver("port", [whole_depot(1, 1)]).stdout
      .ends_with("released message 1 \"Depot\" to port/completed/1, as edition 1 of depot\n")
    write_file("port/completed/1/attachments/d.csv", "edited")
    expect deliver("port", [changed_depot(2, 3, 1)]).stdout.ends_with("/2, as edition 3 of depot\n")
    expect files_in("port/completed/2/attachments") == ["port/completed/2/attachments/d.csv"]
    expect read_file("port/completed/2/attachments/d.csv") == depot_in(3)
    expect changed_depot(2, 3, 1).ends_with(contents_of("port/completed/2/message.eml"))
  })
}

test "just the three newest editions are kept, even within one receive" with scenarios {
  with_stations(() => {
    later = [2, 3, 4, 5].map(number => changed_depot(number, number, 1))
    expect deliver("port", [whole_depot(1, 1)] + later + [changed_depot(6, 6, 2)]).stderr
      == "satmail: message 5 won't be released: its base, edition 1 of depot, isn't kept\n"
    expect files_in("port/.satmail/editions").map(file => contents_of(file).utf8_lossy())
      == [depot_in(3), depot_in(4), depot_in(6)]
  })
}

test "an edition that's old, malformed or wrong is refused, with the reason" with scenarios {
  with_stations(() => {
    _ = deliver("port", [whole_depot(1, 2)])
    changed = "depot 3 2 {message_id.checksum(depot_in(2))}"
    not_one = "it's a malformed edition, without exactly one attachment"
    (piece, reason) = each(
      (whole_depot(2, 1), "edition 1 of depot isn't newer than edition 2, which was released"),
      (whole_depot(2, 2), "edition 2 of depot isn't newer than edition 2, which was released"),
      (changed_depot(2, 3, 1), "its base, edition 1 of depot, isn't kept"),
      (changed_depot(2, 3, 3), "its Satmail-List header is malformed"),
      (edition_piece(2, "depot 3", []), not_one),
      (edition_piece(2, "depot 3", [("a", ""), ("b", "")]), not_one),
      (edition_piece(2, changed, [("d.csv", "copy 1-3\n")]), "its changes are malformed"),
      (edition_piece(2, changed, [("d.changes", "copy 1-4\n")]), "its changes are malformed"),
      (
        edition_piece(2, changed, [("d.changes", "copy 1-2\n")]),
        "the result fails SUM, the checksum in its header",
      ),
    )
    expect deliver("port", [piece]).stderr == "satmail: message 2 won't be released: {reason}\n"
    expect answers(send("port", 1)) == ["complete", "refused"]
      and files_in("port/completed/2") == []

    // It doesn't count as released.
    expect deliver("port", [changed_depot(3, 3, 2)]).exit_code == 0
  })
}

test "an edition is refused if the receiver's copy of its base is lost or damaged" with scenarios {
  with_stations(() => {
    _ = deliver("port", [whole_depot(1, 1)])
    file = "port/.satmail/editions/received-depot-1"
    is_lost = each(true, false)
    if is_lost { remove_file(file) } else { write_file(file, "a\nb\nc") }
    expect deliver("port", [changed_depot(2, 2, 1)]).stderr
      .contains(if is_lost { "isn't kept" } else { "fails SUM" })
  })
}

test "a second sending of a released edition is just closed" with scenarios {
  with_stations(() => {
    _ = queue_week(1)
    first = send("base", 1)
    _ = succeed("base retry 1")
    outcome = deliver("port", first + send("base", 2))
    expect outcome.exit_code == 0
      and outcome.stdout.ends_with("of stock\nmessage 2 was already released as message 1\n")
  })
}

test "another program's message is never an edition" with scenarios {
  with_stations(() => {
    header = "Satmail-List: stock {each("1", "x")}\n"
    piece = concat([header, piece_mail("number=1; total=1", "{header}Subject: Hi\n\nHello\n")])
    expect deliver("port", [piece]).stdout.ends_with("\"Hi\" to port/completed/1\n")
    _ = queue_week(1)
    expect exchange(1).stdout.ends_with("as edition 1 of stock\n")
  })
}

test "one station queues, replaces, receives and refuses editions" with scenarios {
  with_station_b(size_limit: 1500, allowance: 10000, () => {
    write_file("stock-1.csv", stock_in(150))
    expect succeed("b queue stock-1.csv --subject Stock --list stock {at(8)}")
      == "queued message 1: 2 pieces, 2690 bytes, as edition 1 of stock\n"
    expect succeed("b send {at(8, 7)}")
      == "wrote 2 mails, 2690 bytes, to b/outgoing/2027-01-08\n0 waiting, 7310 bytes left for 2027-01-08\n"

    write_file("stock-2.csv", stock_in(7))
    expect succeed("b queue stock-2.csv --subject Stock --list stock {at(9)}")
      == "queued message 2: 1 piece, 791 bytes, as edition 2 of stock, changed from 1\n"

    edited = stock_in(6).replace("item51,", "item50b,2\nitem51,").replace("item60,180\n", "")
    moved_from = edited.find_bytes("item101,") else panic("it has 120 items")
    write_file("stock-3.csv", edited[moved_from..] + edited[..moved_from])
    expect succeed("b queue stock-3.csv --subject Stock --list stock {at(9, 7)}").lines() == [
      "queued message 3: 1 piece, 837 bytes, as edition 3 of stock, changed from 1",
      "message 2 was replaced",
    ]
    expect messages("b") == [
      `out 1 "Stock" (normal): 0 to send, 2 sent, 0 acknowledged`,
      `out 2 "Stock" (normal): replaced`,
      `out 3 "Stock" (normal): waiting for edition 1`,
    ]

    id = "1.f08cb6064ae21881da1a5ee5daa07343@satmail"
    receipt = receipt_from_a(id, "2027-01-09T12:00:00.000Z", "complete", "0ef0678c")
    second = "stock 2 1 ad8587f7e90bdeffdefd16211a2569ee"
    third = "stock 3 2 9626dbd4e34f2a0b69b40c318406f67e"
    editions = [
      edition_piece(1, "stock 1", [("depot.csv", "flour,50\nsugar,20\ntea,5")], from: address_a),
      edition_piece(
        2,
        second,
        [("depot.csv.changes", "add 9\nflour,45\ncopy 2-3\n")],
        from: address_a,
      ),
      edition_piece(3, third, [("depot.csv.changes", "copy 1-2\n")], from: address_a),
    ]
    outcome = deliver("b", [receipt] + editions)
    expect outcome.exit_code == 1 and outcome.stderr.contains("message 6 won't be released")
    expect outcome.stdout.lines() == [
      "4 new, 0 repeated, 0 rejected",
      "message 1 was delivered",
      `released message 4 "Depot" to b/completed/4, as edition 1 of stock`,
      `released message 5 "Depot" to b/completed/5, as edition 2 of stock`,
    ]
    expect succeed("b send {at(9, 18)}")
      == "wrote 4 mails, 1483 bytes, to b/outgoing/2027-01-09\n0 waiting, 8517 bytes left for 2027-01-09\n"
  })
}

test "an edition arrives under its own name, whole or changed" with scenarios {
  with_stations(() => {
    name = each("a.changes", "trail.csv ", "=?utf-8?q?x?=", "é".repeat(115))
    for week in 1..=2 {
      write_file(name, stock_in(week))
      printed = succeed("base queue '{name}' --subject Stock --list stock")
      expect printed.contains("changed from") == (week == 2)
      _ = exchange(week)
      expect read_file("port/completed/{week}/attachments/{name}") == stock_in(week)
    }
  })
}

test "an edition goes as changes only if that makes a smaller email" with scenarios {
  with_stations(() => {
    write_file("s", stock_in(1))
    _ = succeed("base queue s --subject Stock --list stock")
    _ = send("base", 1)

    // The longer header and name cost 43 bytes, and `copy 1-N` takes 12 in base64. Sent whole,
    // five lines take 56, and four take 44.
    lines = each(0, 4, 5)
    write_file("s", stock_in(1).lines()[..lines].map(line => "{line}\n").join(""))
    expect succeed("base queue s --subject Stock --list stock").contains("changed") == (lines >= 5)
  })
}

test "an edition goes whole if it's asked to, or its base's copy is unsound, and still waits"
    with scenarios {
  with_stations(() => {
    _ = queue_week(1)
    _ = send("base", 1)
    var options = "--list stock"
    match each(0..3) {
      0 => options.add(" --whole")
      1 => remove_file("base/.satmail/editions/sent-stock-1")
      else => write_file("base/.satmail/editions/sent-stock-1", stock_in(2))
    }

    expect queue_week(2, options).ends_with(", as edition 2 of stock\n")
    expect messages("base")[1].ends_with("waiting for edition 1") and send("base", 2) == []
  })
}

test "a canceled edition is a base only once it's known to have arrived" with scenarios {
  with_stations(() => {
    _ = queue_week(1)
    _ = exchange(1)
    _ = queue_week(2)
    _ = deliver("port", send("base", 2))
    _ = succeed("base cancel 2")
    expect queue_week(3).contains("changed from 1\n")
    expect succeed("base retry 3").ends_with(", as edition 3 of stock, changed from 1\n")
    _ = deliver("base", send("port", 2))
    expect queue_week(4).contains("changed from 2\n")
    _ = exchange(3)
    expect read_file("port/completed/3/attachments/stock.csv") == stock_in(4)
  })
}

test "copies of editions don't pile up, and cancel with --whole gets past a lost base"
    with scenarios {
  with_stations(() => {
    for week in 1..=6 {
      _ = queue_week(week)
      _ = exchange(week)
      expect files_in("base/.satmail/editions").size == 1
    }

    // These arrive, but their receipts are lost.
    for week in 7..=9 {
      _ = queue_week(week)
      expect deliver("port", send("base", week)).exit_code == 0
      _ = send("port", week)
      _ = succeed("base cancel {week}")
    }

    _ = queue_week(10)
    expect exchange(10).stderr.contains("its base, edition 6 of stock, isn't kept")
    _ = succeed("base cancel 10")
    _ = queue_week(11, "--list stock --whole")
    expect files_in("base/.satmail/editions").size == 3
    _ = exchange(11)
    expect read_file("port/completed/11/attachments/stock.csv") == stock_in(11)
    expect files_in("port/.satmail/editions").size == 3
  })
}

// The port has an edition that's delivered, one that has begun and one that's waiting. Its new mail
// delivers the second, and brings a fourth edition of the base's list. Each displaces a copy.
fn with_busy_lists(scene: fn()) {
  with_stations(() => {
    for week in 1..=3 {
      write_file("s", "{stock_in(0).first_bytes(100)}{week}")
      _ = succeed("port queue s --subject Stock --list stock {at(1)}")
      _ = deliver("base", send("port", week))
      if week == 1 { _ = deliver("port", send("base", 1)) }
    }

    _ = deliver("port", [1, 2, 3].map(number => whole_depot(number + 10, number)))
    put_in("port", send("base", 3) + [changed_depot(14, 4, 1)])
    scene()
  })
}

table Revising | arguments: Str {
  queue        | "queue s --subject Stock --list stock"
  receive      | "receive"
  cancel       | "cancel 2"
  forget       | "forget"
}

fn Revising.command(self) -> Text { "port {@arguments} {at(4)}" }

test "whatever fails, editions and their copies change together or not at all" with scenarios {
  set_time_limit(120s)
  command = each(Revising.all).command()
  with_busy_lists(() => {
    expect messages("port")[2].ends_with("waiting for edition 2")
    check_all_or_nothing(command, reads: ["port status {at(4)}"])
  })
}

test "two commands on a list's editions act as if one ran after the other" with scenarios {
  set_time_limit(120s)
  other = each(Revising.all).command()
  with_busy_lists(() => check_concurrent(Revising.queue.command(), other))
}

// The version before editions saved this, after it had sent a message.
const state_before_editions = """
  gjYExIIChgMIsgsxQ+ZN9Ojw8mCEOQUtely3TPpQYmFzZUBpY2UuZXhhbXBsZRmIE1Bwb3J0QHNlYS5leGFtcGxlGegDwLp4
  YgGGdxLYXVN31+oZ8tj0wB12WCoxLjU3NzA3ODYyYTFkNjAyMzA4MTY1OTIyZDk5YjFjNTk2QHNhdG1haWxFT3JkZXLA2Xpg
  oQNOhQLH/PrBHs0eAPip2ftjBgAZuwIBgZYnYhlTURm7Ag==
  """

test "a station from before editions opens, and can send them" with scenarios {
  with_stations(() => {
    load_state("base", state_before_editions)
    expect messages("base") == [`out 1 "Order" (normal): 0 to send, 1 sent, 0 acknowledged`]
    _ = queue_week(1)
    expect exchange(2).stdout.ends_with("as edition 1 of stock\n")
  })
}

test "forget takes delivered, canceled and replaced messages, and no number is given again"
    with scenarios {
  with_stations(() => {
    queue_stock(100)
    _ = deliver("port", send("base", 1).map(mail => altered(mail)))
    queue_stock(100)
    _ = exchange(1)
    _ = queue_week(1)
    _ = queue_week(2)
    queue_stock(100)
    _ = succeed("base cancel 5")

    expect succeed("base forget") == "forgot 3 messages\n"
    expect succeed("base forget") == "forgot 0 messages\n"
    expect messages("base") == [
      `out 1 "Stock" (normal): refused`,
      `out 4 "Stock" (normal): 4 to send, 0 sent, 0 acknowledged`,
    ]
    for number in [2, 3, 5, 99] {
      expect run_command("base retry {number}")
        == refused("no unfinished outgoing message has the number {number}")
      expect run_command("base cancel {number}")
        == refused("no unfinished message has the number {number}")
    }

    expect succeed("base retry 1").starts_with("queued message 6: ")
    expect succeed("base forget") == "forgot 1 message\n"
  })
}

test "forget takes no message number" with scenarios {
  with_stations(() => {
    queue_stock(100)
    _ = succeed("base cancel 1")
    before = contents_of("base/.satmail/state")
    expect run_command("base forget 1").exit_code == 2
    expect contents_of("base/.satmail/state") == before
  })
}

test "a late receipt for a forgotten message is a repeat, unlike one for an unknown message"
    with scenarios {
  with_stations(() => {
    queue_stock(2000)
    mails = send("base", 1)
    _ = deliver("port", each(mails, [mails[0]], [mails[0], altered(mails[0])]))
    receipts = send("port", 1)
    _ = succeed("base cancel 1")
    _ = succeed("base forget")
    expect deliver("base", receipts) == CommandResult { stdout: "0 new, 1 repeated, 0 rejected\n" }
    expect messages("base") == [] and send("base", 9) == []
    expect succeed("base forget") == "forgot 0 messages\n"

    // This station has forgotten another message with the same number.
    _ = succeed("new init --address base@ice.example --peer port@sea.example {usual_limits}")
    for command in ["queue --subject Other", "cancel 1", "forget"] { _ = succeed("new {command}") }
    expect deliver("new", receipts).stderr.contains("a message that wasn't sent from here")
  })
}

test "incoming messages are forgotten once their receipts have gone" with scenarios {
  with_station_b(size_limit: 1500, allowance: 10000, () => {
    expect succeed("b queue --subject Order --note 'Send flour' {at(8)}")
      == "queued message 1: 1 piece, 430 bytes\n"
    expect succeed("b send {at(8, 7)}")
      == "wrote 1 mail, 430 bytes, to b/outgoing/2027-01-08\n0 waiting, 9570 bytes left for 2027-01-08\n"

    id = "1.db9cdf083ab07a7416a578a0767feaa2@satmail"
    receipt = receipt_from_a(id, "2027-01-08T08:00:00.000Z", "complete", "45d04dc9")

    // The first is whole, the second lacks a piece, and the third fails its checksum.
    pieces = [
      ("1.f14f60e3c2f315e667718d86e346cdaf@satmail", 1, note_from_a("Ship", "Due in March")),
      ("2.7711981b2ab82d6b7b5e33beb24703ae@satmail", 2, headers_from_a("Fuel")),
      ("3.833e2856af3cf9086390766bc8bc624e@satmail", 1, note_from_a("Tee", "None left")),
    ].map(((piece_id, total, fragment)) => {
      piece_mail("number=\"1\"; total=\"{total}\"", fragment, piece_id, from: address_a)
    })

    outcome = deliver("b", [receipt] + pieces)
    expect outcome.exit_code == 1 and outcome.stderr.contains("checksum")
    expect outcome.stdout.lines() == [
      "4 new, 0 repeated, 0 rejected",
      "message 1 was delivered",
      `released message 2 "Ship" to b/completed/2`,
    ]

    expect succeed("b forget {at(8, 10)}") == "forgot 1 message\n"
    expect succeed("b send {at(8, 11)}")
      == "wrote 3 mails, 651 bytes, to b/outgoing/2027-01-08.2\n0 waiting, 8919 bytes left for 2027-01-08\n"
    expect succeed("b forget {at(8, 12)}") == "forgot 2 messages\n"
    expect succeed("b status {at(8, 13)}").lines() == [
      "b@x.example to a@x.example",
      "size limit 1500 bytes, allowance 10000 bytes a day",
      "1081 bytes sent on 2027-01-08",
      "in 3: has 1 of 2 pieces",
    ]
  })
}

test "a forgotten message whose receipt was lost is answered again, but not released again"
    with scenarios {
  with_stations(() => {
    queue_stock(100)
    _ = deliver("port", send("base", 1))
    _ = send("port", 1)
    expect succeed("port forget") == "forgot 1 message\n"
    expect run_command("port cancel 1") == refused("no unfinished message has the number 1")

    again = send("base", 4)
    expect deliver("port", again) == CommandResult { stdout: "0 new, 1 repeated, 0 rejected\n" }
    expect messages("port") == [] and succeed("port forget") == "forgot 0 messages\n"
    expect answers(send("port", 4)) == ["complete"]
    expect deliver("port", [altered(again[0])]).stderr.contains("which was already released")

    _ = succeed("base retry 1")
    expect exchange(5).stdout.ends_with("message 2 was already released as message 1\n")
    expect messages("port") == [`in 2 "Stock": released as message 1`]
    expect succeed("port forget") == "forgot 1 message\n" and files_in("port/completed").size == 2
  })
}

test "a forgotten message that was blocked or canceled is still refused" with scenarios {
  with_stations(() => {
    queue_stock(2000)
    mails = send("base", 1)
    _ = deliver("port", [mails[0]])
    _ = if each(true, false) {
      run_command("port cancel 1")
    } else {
      deliver("port", [altered(mails[0])])
    }

    _ = send("port", 1)
    expect succeed("port forget") == "forgot 1 message\n"

    expect deliver("port", mails) == CommandResult { stdout: "4 new, 1 repeated, 0 rejected\n" }
    expect answers(send("port", 2)) == ["refused"] and send("port", 9) == []
    expect messages("port") == [] and files_in("port/completed") == []
  })
}

test "forget waits for the answer to a repeat, and leaves the user's folders alone" with scenarios {
  with_stations(() => {
    queue_stock(100)
    mails = send("base", 1)
    for day in 1..=2 {
      _ = deliver("port", mails + [[]])
      expect succeed("port forget") == "forgot 0 messages\n"
      _ = succeed("port send {at(day)}")
    }

    put_in("port", mails)
    files = files_in("port")
    kept = files.filter(file => not file.contains(".satmail"))
    contents = kept.map(file => contents_of(file))
    expect succeed("port forget") == "forgot 1 message\n"
    expect kept.size == 7 and kept.map(file => contents_of(file)) == contents
    expect files_in("port") == files
  })
}

test "a list goes on from its forgotten editions, at both ends" with scenarios {
  with_stations(() => {
    _ = queue_week(1)
    _ = deliver("port", send("base", 1))
    _ = queue_week(2)
    _ = deliver("base", send("port", 1))
    for week in 2..=4 {
      for station in ["base", "port"] { expect succeed("{station} forget") == "forgot 1 message\n" }
      if week > 2 {
        expect queue_week(week).ends_with("edition {week} of stock, changed from {week - 1}\n")
      }

      _ = exchange(week)
      expect read_file("port/completed/{week}/attachments/stock.csv") == stock_in(week)
    }

    _ = succeed("port forget")
    expect deliver("port", [edition_piece(9, "stock 4", [("s", "")])]).stderr
      .contains("isn't newer than edition 4")
  })
}

test "an edition that's forgotten while canceled keeps its number, but is never a base"
    with scenarios {
  with_stations(() => {
    _ = queue_week(1)
    _ = exchange(1)
    _ = queue_week(2)
    _ = deliver("port", send("base", 2))
    _ = succeed("base cancel 2")
    expect succeed("base forget") == "forgot 2 messages\n"
    expect files_in("base/.satmail/editions") == ["base/.satmail/editions/sent-stock-1"]

    _ = deliver("base", send("port", 2))
    expect queue_week(3).ends_with("edition 3 of stock, changed from 1\n")
    _ = exchange(3)
    expect read_file("port/completed/3/attachments/stock.csv") == stock_in(3)
  })
}

test "a retried edition is still a base once its first sending is forgotten" with scenarios {
  with_stations(() => {
    _ = queue_week(1)
    _ = deliver("port", send("base", 1))
    _ = succeed("base retry 1")
    expect succeed("base forget") == "forgot 1 message\n"
    expect queue_week(2).ends_with("edition 2 of stock, changed from 1\n")

    _ = deliver("base", send("port", 1))
    expect messages("base")[1].ends_with("waiting for edition 1")
    for day in 2..=3 { _ = exchange(day) }
    expect read_file("port/completed/3/attachments/stock.csv") == stock_in(2)
  })
}

test "forget takes turns with a command that finishes a message" with scenarios {
  set_time_limit(120s)
  other = each("send", "receive", "cancel 2")
  with_busy_lists(() => check_concurrent("port forget", "port {other} {at(4)}"))
}

// The version before `forget` saved this. It has a delivered edition, a released message and an
// order that's on its way.
const state_before_forget = """
  gjYExIIGhwMIsgsxQ+ZN9Oii6/DyYlgqMS41MWE5MTVmMDEyMGI1M2RkMDg3N2NiZTg2MjQyOWY5ZkBzYXRtYWlshHcStBa/
  nt7owfqyRFNoaXACgy2WD6CjzQFiAVggUakV8BILU90Id8voYkKfn89TJeIFKK3FClIsN+hg250AHgD4qdn7YwaEOQUtely3
  TPpQYmFzZUBpY2UuZXhhbXBsZRmIE1Bwb3J0QHNlYS5leGFtcGxlGegDwLp4ZAGHdxLYXVN3WL3X6hny2PTAU+RYKjEuYmUx
  YjYyZWY5YjA2NTlmMWIyNjIyMmNkMmJlZWU2YTNAc2F0bWFpbEVTdG9ja4UZBUANBKmHq8jdgnpUdmtFc3RvY2sBAeBYIDhk
  ZTJkNzIyNjM0MGUyMzA3MzJkM2Q0NTVhM2I0NWU1AcDZeqED/wnYXV+dHgD4qdn7YwZYKjEuYmUxYjYyZWY5YjA2NTlmMWIy
  NjIyMmNkMmJlZWU2YTNAc2F0bWFpbMBIuKEDToUCx/z6wR7NHgD4qdn7YwYAGc4CA4d3EthdU3dYvdfqGfLY9MAddlgqMy5k
  MGMwODg1MzY5ZmNmZDhiZjFlMDM1OTU3OWZkOTlkNEBzYXRtYWlsRU9yZGVy4MDZemChA06FAsf8+sEezR4A+KnZ+2MGABm2
  AQOBOK9ggZYnYhlTURlmBQ==
  """

test "a station from before forget opens, and can forget its old messages" with scenarios {
  with_stations(() => {
    load_state("base", state_before_forget)
    expect messages("base").size == 3
    expect succeed("base forget") == "forgot 2 messages\n"
    expect messages("base") == [`out 3 "Order" (normal): 0 to send, 1 sent, 0 acknowledged`]
    printed = queue_week(2)
    expect printed.starts_with("queued message 4: ") and printed.ends_with("edition 2 of stock\n")
  })
}

fn remove_empty_folders(station: Str) {
  scenarios.main_host().edit_disk(disk => {
    files = disk.files.keys()
    disk.folders.retain(
      (folder, _) => not folder.starts_with("{station}/")
        or files.any(file => file.starts_with("{folder}/"))
    )
  })
}

test "a station opens after its empty folders are removed" with scenarios {
  with_stations(() => {
    queue_stock(100)
    _ = send("base", 1)
    remove_empty_folders("base")
    expect messages("base") == [`out 1 "Stock" (normal): 0 to send, 1 sent, 0 acknowledged`]
  })
}

// What a command prints, and the files that it leaves, at a new station or a busy one.
fn effects_of(
  command: Str,
  is_busy: Bool,
  is_pruned: Bool,
) -> (CommandResult, List<(Text, List<u8>)>) {
  var outcome = CommandResult {}, files = List<(Text, List<u8>)>()
  with_stations(() => {
    write_file("stock.csv", "flour,5")
    write_file("saved.eml", "Subject: Stock\n\nHello\n")
    if is_busy { make_base_busy() }
    if is_pruned { remove_empty_folders("base") }

    outcome = run_command("base {command} {at(2)}")
    files = files_in("base").map(file => (file, contents_of(file)))
    expect scenarios.main_host().edit_disk(disk => disk.is_folder("base/incoming"))
  })

  (outcome, files)
}

test "every command does the same without the empty folders, and brings incoming/ back"
    with scenarios {
  command = each(
    Changing.all.map(each => each.arguments) + [
      "status",
      "forget",
      "queue-email saved.eml",
      "queue stock.csv --subject Stock --list stock",
    ]
  )
  is_busy = each(false, true)
  expect effects_of(command, is_busy, is_pruned: true)
    == effects_of(command, is_busy, is_pruned: false)
}
