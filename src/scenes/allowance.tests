// How `send` fills a day's allowance, and how receipts and pieces share it.
import server/scenarios { run_command, write_file }
import /src/handmade { piece_mail }
import /src/helpers {
  answers, at, contents_of, deliver, files_in, messages, queue_stock, send, stock_list, succeed,
  with_stations,
}
import /src/season { SizeLimit }

type FewMails = Int where 1 <= it <= 8

test "a day's allowance is filled by urgency, and the rest waits for the next day" with scenarios {
  with_stations(() => {
    queue_stock(2000, "--urgency low")
    queue_stock(900, "--urgency urgent")
    expect succeed("base send {at(1)}")
      == "wrote 6 mails, 4874 bytes, to base/outgoing/2027-01-01\n2 waiting, 126 bytes left for 2027-01-01\n"
    expect files_in("base/outgoing").map(file => file.trim_prefix("base/outgoing/2027-01-01/")) == [
      "1-message-2-piece-1.eml", "2-message-2-piece-2.eml", "3-message-2-piece-3.eml",
      "4-message-1-piece-1.eml", "5-message-1-piece-2.eml", "6-message-1-piece-5.eml",
    ]
    expect succeed("base send {at(2)}").starts_with("wrote 2 mails")
    expect succeed("base send {at(2)}").starts_with("nothing was sent\n0 waiting")
  })
}

test "sending again, or setting the clock back, doesn't renew the allowance" with scenarios {
  with_stations(() => {
    queue_stock(100)
    _ = succeed("base send {at(1)}")
    queue_stock(20_000)
    for day in [1, 1, 2, 1] { _ = succeed("base send {at(day, 23)}") }

    first_day = files_in("base/outgoing/2027-01-01") + files_in("base/outgoing/2027-01-01.2")
    expect 4000 < first_day.sum(file => contents_of(file).size) <= 5000
    expect files_in("base/outgoing/2027-01-01.3") == []
  })
}

test "an allowance that's lowered below what was spent leaves no room" with scenarios {
  with_stations(() => {
    queue_stock(20_000)
    _ = send("base", 1)
    _ = succeed("base limits --allowance 2000")
    expect succeed("base send {at(1)}").ends_with(" 0 bytes left for 2027-01-01\n")
    expect files_in("base/outgoing") == []
  })
}

test "pieces that a lower limit rules out wait until they're cut again" with scenarios {
  with_stations(() => {
    queue_stock(2000)
    _ = succeed("base limits {each("--size-limit", "--allowance")} 700")
    expect run_command("base send {at(1)}").stderr
      == "satmail: message 1 has pieces of over 700 bytes, so use retry to cut it again\n"
    _ = succeed("base retry 1")
    mails = send("base", 2)
    expect not mails.is_empty() and mails.all(mail => mail.size <= 700)
  })
}

test "old requests go after a newer receipt, and each group is in order of number" with scenarios {
  with_stations(() => {
    _ = deliver("port", List.filled_by(12, i => piece_mail("number=1", "x\n", id: "{i + 1}")))
    expect send("port", 1).size == 12

    queue_stock(100)
    _ = deliver("port", send("base", 4) + [piece_mail("number=1", "x\n", id: "7")])
    _ = succeed("port limits --allowance 1000")
    _ = succeed("port send {at(4)}")
    expect files_in("port/outgoing").map(file => file.trim_prefix("port/outgoing/2027-01-04/")) == [
      "1-receipt-7.eml", "2-receipt-13.eml", "3-receipt-1.eml", "4-receipt-2.eml",
      "5-receipt-3.eml",
    ]
  })
}

test "an urgent piece that a receipt has kept back leaves on the next day" with scenarios {
  with_stations(() => {
    for station in ["base", "port"] {
      _ = succeed("{station} limits --size-limit 20000 --allowance 20000")
    }

    queue_stock(14_050, "--urgency urgent")
    write_file("catalog.csv", stock_list(395_000))
    _ = succeed("port queue catalog.csv --subject Catalog --urgency low")
    for day in 1..=2 {
      _ = deliver("base", send("port", day))
      _ = deliver("port", send("base", day, 12))
      expect messages("port").has(`in 2 "Stock": released`) == (day == 2)
    }

    expect answers(send("base", 3)) == ["resend 3-28"]
  })
}

test "however much mail comes in, neither pieces nor receipts wait two days running" (
  size_limit: SizeLimit,
  allowance: SizeLimit,
  arrivals: [FewMails; 6],
) with scenarios {
  with_stations(() => {
    _ = succeed("port limits --size-limit {size_limit} --allowance {allowance}")
    write_file("order.csv", stock_list(8000))
    _ = succeed("port queue order.csv --subject Order")

    var batches = List<List<u8>>()
    for day, count in arrivals {
      _ = deliver("port", List.filled_by(count, i => piece_mail("number=1", "x\n", id: "{i}")))
      batches.push(send("port", day + 1).join([]))
    }

    for day in 1..batches.size {
      earlier = batches[..day - 1].join([])
      var next = 1
      while earlier.contains("Subject: Piece {next} of") { next += 1 }

      both_days = batches[day - 1] + batches[day]
      expect both_days.contains("Subject: Piece {next} of")
      expect both_days.contains("Subject: Please resend")
    }
  })
}
