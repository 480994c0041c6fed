// When an edition is released, and when it is refused.
import server/scenarios { read_file, remove_file, write_file }
import /src/handmade {
  changed_depot, depot_in, edition_piece, piece_mail, receipt_from_a, whole_depot,
}
import /src/helpers {
  address_a, answers, at, contents_of, deliver, exchange, files_in, messages, queue_week, send,
  stock_in, succeed, with_station_b, with_stations,
}
import /src/message_id

test "an edition is released as the whole file, whatever became of completed/" with scenarios {
  with_stations(() => {
    expect deliver("port", [whole_depot(1, 1)]).stdout
      .ends_with("released message 1 \"Depot\" to port/completed/1, as edition 1 of depot\n")
    write_file("port/completed/1/attachments/d.csv", "edited")
    expect deliver("port", [changed_depot(2, 3, 1)]).stdout.ends_with("/2, as edition 3 of depot\n")
    expect files_in("port/completed/2/attachments") == ["port/completed/2/attachments/d.csv"]
    expect read_file("port/completed/2/attachments/d.csv") == depot_in(3)
    expect changed_depot(2, 3, 1).ends_with(contents_of("port/completed/2/message.eml"))
  })
}

test "just the three newest editions are kept, even within one receive" with scenarios {
  with_stations(() => {
    later = [2, 3, 4, 5].map(number => changed_depot(number, number, 1))
    expect deliver("port", [whole_depot(1, 1)] + later + [changed_depot(6, 6, 2)]).stderr
      == "satmail: message 5 won't be released: its base, edition 1 of depot, isn't kept\n"
    expect files_in("port/.satmail/editions").map(file => contents_of(file).utf8_lossy())
      == [depot_in(3), depot_in(4), depot_in(6)]
  })
}

test "an edition that's old, malformed or wrong is refused, with the reason" with scenarios {
  with_stations(() => {
    _ = deliver("port", [whole_depot(1, 2)])
    changed = "depot 3 2 {message_id.checksum(depot_in(2))}"
    not_one = "it's a malformed edition, without exactly one attachment"
    (piece, reason) = each(
      (whole_depot(2, 1), "edition 1 of depot isn't newer than edition 2, which was released"),
      (whole_depot(2, 2), "edition 2 of depot isn't newer than edition 2, which was released"),
      (changed_depot(2, 3, 1), "its base, edition 1 of depot, isn't kept"),
      (changed_depot(2, 3, 3), "its Satmail-List header is malformed"),
      (edition_piece(2, "depot 3", []), not_one),
      (edition_piece(2, "depot 3", [("a", ""), ("b", "")]), not_one),
      (edition_piece(2, changed, [("d.csv", "copy 1-3\n")]), "its changes are malformed"),
      (edition_piece(2, changed, [("d.changes", "copy 1-4\n")]), "its changes are malformed"),
      (
        edition_piece(2, changed, [("d.changes", "copy 1-2\n")]),
        "the result fails SUM, the checksum in its header",
      ),
    )
    expect deliver("port", [piece]).stderr == "satmail: message 2 won't be released: {reason}\n"
    expect answers(send("port", 1)) == ["complete", "refused"]
      and files_in("port/completed/2") == []

    // It doesn't count as released.
    expect deliver("port", [changed_depot(3, 3, 2)]).exit_code == 0
  })
}

test "an edition is refused if the receiver's copy of its base is lost or damaged" with scenarios {
  with_stations(() => {
    _ = deliver("port", [whole_depot(1, 1)])
    file = "port/.satmail/editions/received-depot-1"
    is_lost = each(true, false)
    if is_lost { remove_file(file) } else { write_file(file, "a\nb\nc") }
    expect deliver("port", [changed_depot(2, 2, 1)]).stderr
      .contains(if is_lost { "isn't kept" } else { "fails SUM" })
  })
}

test "a second sending of a released edition is just closed" with scenarios {
  with_stations(() => {
    _ = queue_week(1)
    first = send("base", 1)
    _ = succeed("base retry 1")
    outcome = deliver("port", first + send("base", 2))
    expect outcome.exit_code == 0
      and outcome.stdout.ends_with("of stock\nmessage 2 was already released as message 1\n")
  })
}

test "another program's message is never an edition" with scenarios {
  with_stations(() => {
    header = "Satmail-List: stock {each("1", "x")}\n"
    piece = concat([header, piece_mail("number=1; total=1", "{header}Subject: Hi\n\nHello\n")])
    expect deliver("port", [piece]).stdout.ends_with("\"Hi\" to port/completed/1\n")
    _ = queue_week(1)
    expect exchange(1).stdout.ends_with("as edition 1 of stock\n")
  })
}

test "one station queues, replaces, receives and refuses editions" with scenarios {
  with_station_b(size_limit: 1500, allowance: 10000, () => {
    write_file("stock-1.csv", stock_in(150))
    expect succeed("b queue stock-1.csv --subject Stock --list stock {at(8)}")
      == "queued message 1: 2 pieces, 2690 bytes, as edition 1 of stock\n"
    expect succeed("b send {at(8, 7)}")
      == "wrote 2 mails, 2690 bytes, to b/outgoing/2027-01-08\n0 waiting, 7310 bytes left for 2027-01-08\n"

    write_file("stock-2.csv", stock_in(7))
    expect succeed("b queue stock-2.csv --subject Stock --list stock {at(9)}")
      == "queued message 2: 1 piece, 791 bytes, as edition 2 of stock, changed from 1\n"

    edited = stock_in(6).replace("item51,", "item50b,2\nitem51,").replace("item60,180\n", "")
    moved_from = edited.find_bytes("item101,") else panic("it has 120 items")
    write_file("stock-3.csv", edited[moved_from..] + edited[..moved_from])
    expect succeed("b queue stock-3.csv --subject Stock --list stock {at(9, 7)}").lines() == [
      "queued message 3: 1 piece, 837 bytes, as edition 3 of stock, changed from 1",
      "message 2 was replaced",
    ]
    expect messages("b") == [
      `out 1 "Stock" (normal): 0 to send, 2 sent, 0 acknowledged`,
      `out 2 "Stock" (normal): replaced`,
      `out 3 "Stock" (normal): waiting for edition 1`,
    ]

    id = "1.f08cb6064ae21881da1a5ee5daa07343@satmail"
    receipt = receipt_from_a(id, "2027-01-09T12:00:00.000Z", "complete", "0ef0678c")
    second = "stock 2 1 ad8587f7e90bdeffdefd16211a2569ee"
    third = "stock 3 2 9626dbd4e34f2a0b69b40c318406f67e"
    editions = [
      edition_piece(1, "stock 1", [("depot.csv", "flour,50\nsugar,20\ntea,5")], from: address_a),
      edition_piece(
        2,
        second,
        [("depot.csv.changes", "add 9\nflour,45\ncopy 2-3\n")],
        from: address_a,
      ),
      edition_piece(3, third, [("depot.csv.changes", "copy 1-2\n")], from: address_a),
    ]
    outcome = deliver("b", [receipt] + editions)
    expect outcome.exit_code == 1 and outcome.stderr.contains("message 6 won't be released")
    expect outcome.stdout.lines() == [
      "4 new, 0 repeated, 0 rejected",
      "message 1 was delivered",
      `released message 4 "Depot" to b/completed/4, as edition 1 of stock`,
      `released message 5 "Depot" to b/completed/5, as edition 2 of stock`,
    ]
    expect succeed("b send {at(9, 18)}")
      == "wrote 4 mails, 1483 bytes, to b/outgoing/2027-01-09\n0 waiting, 8517 bytes left for 2027-01-09\n"
  })
}
