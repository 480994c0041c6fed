// What each end says in its receipts, and which pieces go again.
import server/scenarios { write_file }
import /src/handmade { piece_mail }
import /src/helpers {
  altered, answers, contents_of, deliver, files_in, messages, queue_stock, send, stock_list,
  succeed, with_stations,
}

type Hours = Int where 1 <= it <= 59

// Loses nothing, and keeps batches whole and in order. Each has the hour at which it arrives.
type SlowLink { batches: Deque<(Int, List<List<u8>>)> = Deque() }

fn SlowLink.arrivals(edit self, hour: Int) -> List<List<u8>> {
  var mails = List<List<u8>>()
  while @batches.first() is some((arrival, batch)) and arrival <= hour {
    mails.extend(batch)
    _ = @batches.pop_front()
  }

  mails
}

// The base sends, and the port answers during the pause that follows. Each way takes its own time.
data Crossing { pause: Hours, lag: Hours, outward: Hours, back: Hours }

test "a whole message is acknowledged once, and again if a piece is repeated" with scenarios {
  with_stations(() => {
    queue_stock(2000)
    mails = send("base", 1)
    _ = deliver("port", mails)
    expect answers(send("port", 1)) == ["complete"]
    expect send("port", 9) == []
    _ = deliver("port", [mails[1]])
    expect answers(send("port", 9)) == ["complete"]
  })
}

test "a request names the missing pieces, and is repeated after a long silence" with scenarios {
  with_stations(() => {
    queue_stock(2000)
    mails = send("base", 1)
    _ = deliver("port", [mails[0], mails[2]])
    expect answers(send("port", 1)) == ["resend 2 4-5"]
    expect send("port", 3) == []
    expect answers(send("port", 4)) == ["resend 2 4-5"]
  })
}

test "a request with very many gaps still fits the size limit" with scenarios {
  with_stations(() => {
    _ = deliver("port", List.filled_by(70, i => piece_mail("number={(i + 1) * 1_000_000}", "x\n")))
    [request] = send("port", 1) else panic("there's one request")
    expect request.size <= 1000
      and request.contains("resend 1-999999 ")
      and request.contains(" more\r\n")
  })
}

test "a request that's cut short leaves the later pieces to the next one" with scenarios {
  with_stations(() => {
    for station in ["base", "port"] {
      _ = succeed("{station} limits --size-limit 512 --allowance 200000")
    }

    queue_stock(40_000)
    mails = send("base", 1)
    lost = mails.chunks(2).map(pair => pair[0])
    _ = deliver("port", mails.filter(mail => not lost.has(mail)))

    // Each request brings back the next of the lost pieces, and no others.
    var resent = List<List<u8>>(), day = 1
    while resent.size < lost.size {
      [request] = send("port", day, 12) else panic("there's one request")
      _ = deliver("base", [request])

      // The rest is still in doubt.
      if day == 1 { expect not messages("base")[0].contains(" 0 sent") }
      day += 1
      again = send("base", day)
      resent.extend(again)
      expect request.size <= 512
        and not again.is_empty()
        and resent == lost.first_items(resent.size)
      expect request.contains(" more\r\n") == (resent.size < lost.size)
      _ = deliver("port", again)
    }

    expect day > 2
    expect contents_of("port/completed/1/attachments/stock.csv") == stock_list(40_000)
  })
}

test "lost pieces are asked for, sent again and acknowledged" with scenarios {
  with_stations(() => {
    queue_stock(2000)
    mails = send("base", 1)
    _ = deliver("port", [mails[4], mails[0], mails[2]])
    requests = send("port", 1, 12)
    expect deliver("base", requests + requests).stdout == "1 new, 1 repeated, 0 rejected\n"
    expect messages("base") == [`out 1 "Stock" (normal): 2 to send, 0 sent, 3 acknowledged`]

    again = send("base", 2)
    expect again == [mails[1], mails[3]]
    _ = deliver("port", again)
    expect deliver("base", send("port", 2, 12)).stdout.ends_with("message 1 was delivered\n")
    expect messages("base") == [`out 1 "Stock" (normal): delivered`]
    expect send("base", 9) == [] and files_in("base/.satmail/spool") == []
  })
}

test "the sender hears of a conflict, and stops" with scenarios {
  with_stations(() => {
    queue_stock(20_000)
    mails = send("base", 1)
    _ = deliver("port", [mails[0], altered(mails[0])])
    expect deliver("base", send("port", 1)).stderr.starts_with("satmail: message 1 was refused")
    expect send("base", 2) == []
  })
}

test "no piece goes twice when each day's mail crosses" with scenarios {
  with_stations(() => {
    for station in ["base", "port"] {
      _ = succeed("{station} limits --size-limit 4000 --allowance 50000")
    }

    write_file("stock.csv", List.filled_by(50_000, i => "{i + 1}\n").join(""))
    expect succeed("base queue stock.csv --subject Stock").contains(": 106 pieces")

    var sent = 0
    for day in 1..=9 {
      (mails, receipts) = (send("base", day, 6), send("port", day, 7))
      sent += mails.size
      _ = deliver("base", receipts)
      _ = deliver("port", mails)
    }

    expect messages("port") == [`in 1 "Stock": released`] and sent == 106
  })
}

test "no request repeats a piece if batches arrive whole, in order and within 60 hours" (
  crossings: [Crossing; 8],
) with scenarios {
  set_time_limit(120s)
  with_stations(() => {
    _ = succeed("base limits --allowance 2000")
    queue_stock(5000)

    var outward = SlowLink {}, back = SlowLink {}, sent = Set<List<u8>>(), hour = 0, last_sent = 0
    for crossing in crossings {
      _ = deliver("base", back.arrivals(hour))
      mails = send("base", 1, hour)

      // All that may go again is one piece by itself, after a long silence.
      if mails.any(mail => sent.has(mail)) { expect mails.size == 1 and hour - last_sent >= 60 }
      if not mails.is_empty() { last_sent = hour }
      sent.extend(mails)
      outward.batches.push_back((hour + crossing.outward, mails))

      answered = hour + crossing.lag % crossing.pause
      _ = deliver("port", outward.arrivals(answered))
      back.batches.push_back((answered + crossing.back, send("port", 1, answered)))
      hour += crossing.pause
    }
  })
}
