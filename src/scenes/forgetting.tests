// What `forget` takes, and what becomes of mail and lists afterward.
import server/scenarios { CommandResult, read_file, run_command }
import /src/handmade { edition_piece, headers_from_a, note_from_a, piece_mail, receipt_from_a }
import /src/helpers {
  address_a, altered, answers, at, contents_of, deliver, exchange, files_in, messages, put_in,
  queue_stock, queue_week, refused, send, stock_in, succeed, usual_limits, with_station_b,
  with_stations,
}

test "forget takes delivered, canceled and replaced messages, and no number is given again"
    with scenarios {
  with_stations(() => {
    queue_stock(100)
    _ = deliver("port", send("base", 1).map(mail => altered(mail)))
    queue_stock(100)
    _ = exchange(1)
    _ = queue_week(1)
    _ = queue_week(2)
    queue_stock(100)
    _ = succeed("base cancel 5")

    expect succeed("base forget") == "forgot 3 messages\n"
    expect succeed("base forget") == "forgot 0 messages\n"
    expect messages("base") == [
      `out 1 "Stock" (normal): refused`,
      `out 4 "Stock" (normal): 4 to send, 0 sent, 0 acknowledged`,
    ]
    for number in [2, 3, 5, 99] {
      expect run_command("base retry {number}")
        == refused("no unfinished outgoing message has the number {number}")
      expect run_command("base cancel {number}")
        == refused("no unfinished message has the number {number}")
    }

    expect succeed("base retry 1").starts_with("queued message 6: ")
    expect succeed("base forget") == "forgot 1 message\n"
  })
}

test "forget takes no message number" with scenarios {
  with_stations(() => {
    queue_stock(100)
    _ = succeed("base cancel 1")
    before = contents_of("base/.satmail/state")
    expect run_command("base forget 1").exit_code == 2
    expect contents_of("base/.satmail/state") == before
  })
}

test "incoming messages are forgotten once their receipts have gone" with scenarios {
  with_station_b(size_limit: 1500, allowance: 10000, () => {
    expect succeed("b queue --subject Order --note 'Send flour' {at(8)}")
      == "queued message 1: 1 piece, 430 bytes\n"
    expect succeed("b send {at(8, 7)}")
      == "wrote 1 mail, 430 bytes, to b/outgoing/2027-01-08\n0 waiting, 9570 bytes left for 2027-01-08\n"

    id = "1.db9cdf083ab07a7416a578a0767feaa2@satmail"
    receipt = receipt_from_a(id, "2027-01-08T08:00:00.000Z", "complete", "45d04dc9")

    // The first is whole, the second lacks a piece, and the third fails its checksum.
    pieces = [
      ("1.f14f60e3c2f315e667718d86e346cdaf@satmail", 1, note_from_a("Ship", "Due in March")),
      ("2.7711981b2ab82d6b7b5e33beb24703ae@satmail", 2, headers_from_a("Fuel")),
      ("3.833e2856af3cf9086390766bc8bc624e@satmail", 1, note_from_a("Tee", "None left")),
    ].map(((piece_id, total, fragment)) => {
      piece_mail("number=\"1\"; total=\"{total}\"", fragment, piece_id, from: address_a)
    })

    outcome = deliver("b", [receipt] + pieces)
    expect outcome.exit_code == 1 and outcome.stderr.contains("checksum")
    expect outcome.stdout.lines() == [
      "4 new, 0 repeated, 0 rejected",
      "message 1 was delivered",
      `released message 2 "Ship" to b/completed/2`,
    ]

    expect succeed("b forget {at(8, 10)}") == "forgot 1 message\n"
    expect succeed("b send {at(8, 11)}")
      == "wrote 3 mails, 651 bytes, to b/outgoing/2027-01-08.2\n0 waiting, 8919 bytes left for 2027-01-08\n"
    expect succeed("b forget {at(8, 12)}") == "forgot 2 messages\n"
    expect succeed("b status {at(8, 13)}").lines() == [
      "b@x.example to a@x.example",
      "size limit 1500 bytes, allowance 10000 bytes a day",
      "1081 bytes sent on 2027-01-08",
      "in 3: has 1 of 2 pieces",
    ]
  })
}

test "forget waits for the answer to a repeat, and leaves the user's folders alone" with scenarios {
  with_stations(() => {
    queue_stock(100)
    mails = send("base", 1)
    for day in 1..=2 {
      _ = deliver("port", mails + [[]])
      expect succeed("port forget") == "forgot 0 messages\n"
      _ = succeed("port send {at(day)}")
    }

    put_in("port", mails)
    files = files_in("port")
    kept = files.filter(file => not file.contains(".satmail"))
    contents = kept.map(file => contents_of(file))
    expect succeed("port forget") == "forgot 1 message\n"
    expect kept.size == 7 and kept.map(file => contents_of(file)) == contents
    expect files_in("port") == files
  })
}

test "a late receipt for a forgotten message is a repeat, unlike one for an unknown message"
    with scenarios {
  with_stations(() => {
    queue_stock(2000)
    mails = send("base", 1)
    _ = deliver("port", each(mails, [mails[0]], [mails[0], altered(mails[0])]))
    receipts = send("port", 1)
    _ = succeed("base cancel 1")
    _ = succeed("base forget")
    expect deliver("base", receipts) == CommandResult { stdout: "0 new, 1 repeated, 0 rejected\n" }
    expect messages("base") == [] and send("base", 9) == []
    expect succeed("base forget") == "forgot 0 messages\n"

    // This station has forgotten another message with the same number.
    _ = succeed("new init --address base@ice.example --peer port@sea.example {usual_limits}")
    for command in ["queue --subject Other", "cancel 1", "forget"] { _ = succeed("new {command}") }
    expect deliver("new", receipts).stderr.contains("a message that wasn't sent from here")
  })
}

test "a forgotten message whose receipt was lost is answered again, but not released again"
    with scenarios {
  with_stations(() => {
    queue_stock(100)
    _ = deliver("port", send("base", 1))
    _ = send("port", 1)
    expect succeed("port forget") == "forgot 1 message\n"
    expect run_command("port cancel 1") == refused("no unfinished message has the number 1")

    again = send("base", 4)
    expect deliver("port", again) == CommandResult { stdout: "0 new, 1 repeated, 0 rejected\n" }
    expect messages("port") == [] and succeed("port forget") == "forgot 0 messages\n"
    expect answers(send("port", 4)) == ["complete"]
    expect deliver("port", [altered(again[0])]).stderr.contains("which was already released")

    _ = succeed("base retry 1")
    expect exchange(5).stdout.ends_with("message 2 was already released as message 1\n")
    expect messages("port") == [`in 2 "Stock": released as message 1`]
    expect succeed("port forget") == "forgot 1 message\n" and files_in("port/completed").size == 2
  })
}

test "a forgotten message that was blocked or canceled is still refused" with scenarios {
  with_stations(() => {
    queue_stock(2000)
    mails = send("base", 1)
    _ = deliver("port", [mails[0]])
    _ = if each(true, false) {
      run_command("port cancel 1")
    } else {
      deliver("port", [altered(mails[0])])
    }

    _ = send("port", 1)
    expect succeed("port forget") == "forgot 1 message\n"

    expect deliver("port", mails) == CommandResult { stdout: "4 new, 1 repeated, 0 rejected\n" }
    expect answers(send("port", 2)) == ["refused"] and send("port", 9) == []
    expect messages("port") == [] and files_in("port/completed") == []
  })
}

test "a list goes on from its forgotten editions, at both ends" with scenarios {
  with_stations(() => {
    _ = queue_week(1)
    _ = deliver("port", send("base", 1))
    _ = queue_week(2)
    _ = deliver("base", send("port", 1))
    for week in 2..=4 {
      for station in ["base", "port"] { expect succeed("{station} forget") == "forgot 1 message\n" }
      if week > 2 {
        expect queue_week(week).ends_with("edition {week} of stock, changed from {week - 1}\n")
      }

      _ = exchange(week)
      expect read_file("port/completed/{week}/attachments/stock.csv") == stock_in(week)
    }

    _ = succeed("port forget")
    expect deliver("port", [edition_piece(9, "stock 4", [("s", "")])]).stderr
      .contains("isn't newer than edition 4")
  })
}

test "an edition that's forgotten while canceled keeps its number, but is never a base"
    with scenarios {
  with_stations(() => {
    _ = queue_week(1)
    _ = exchange(1)
    _ = queue_week(2)
    _ = deliver("port", send("base", 2))
    _ = succeed("base cancel 2")
    expect succeed("base forget") == "forgot 2 messages\n"
    expect files_in("base/.satmail/editions") == ["base/.satmail/editions/sent-stock-1"]

    _ = deliver("base", send("port", 2))
    expect queue_week(3).ends_with("edition 3 of stock, changed from 1\n")
    _ = exchange(3)
    expect read_file("port/completed/3/attachments/stock.csv") == stock_in(3)
  })
}

test "a retried edition is still a base once its first sending is forgotten" with scenarios {
  with_stations(() => {
    _ = queue_week(1)
    _ = deliver("port", send("base", 1))
    _ = succeed("base retry 1")
    expect succeed("base forget") == "forgot 1 message\n"
    expect queue_week(2).ends_with("edition 2 of stock, changed from 1\n")

    _ = deliver("base", send("port", 1))
    expect messages("base")[1].ends_with("waiting for edition 1")
    for day in 2..=3 { _ = exchange(day) }
    expect read_file("port/completed/3/attachments/stock.csv") == stock_in(2)
  })
}
