// `retry` and `cancel`, and the rule that just one sending of a message is released.
import server/scenarios { CommandResult, run_command, write_file }
import /src/helpers {
  altered, answers, at, contents_of, deliver, files_in, messages, put_in, queue_stock, refused,
  send, stock_list, succeed, usual_limits, with_station_b, with_stations,
}
import /src/season { SizeLimit }

// Queues a message and retries it. Returns the pieces of each sending, cut to these limits in turn.
fn sendings(size_limits: [SizeLimit]) -> List<List<List<u8>>> {
  var sent = List<List<List<u8>>>()
  for index, size_limit in size_limits {
    _ = succeed("base limits --size-limit {size_limit}")
    if index == 0 { queue_stock(500) } else { _ = succeed("base retry {index}") }
    sent.push(send("base", index + 1))
  }

  sent
}

test "either end can cancel a message" with scenarios {
  with_stations(() => {
    queue_stock(20_000)
    _ = deliver("port", send("base", 1))
    _ = succeed("base cancel 1")
    expect send("base", 2) == [] and messages("base") == [`out 1 "Stock" (normal): canceled`]

    _ = succeed("port cancel 1")
    expect answers(send("port", 2)) == ["refused"] and send("port", 9) == []
    expect files_in("base/.satmail/spool") + files_in("port/.satmail/spool") == []
    expect run_command("port cancel 1") == refused("no unfinished message has the number 1")
  })
}

test "a canceled message isn't released when the rest of it arrives" with scenarios {
  with_stations(() => {
    queue_stock(2000)
    mails = send("base", 1)
    _ = deliver("port", mails[1..])
    _ = succeed("port cancel 1")
    expect deliver("port", mails) == CommandResult { stdout: "1 new, 4 repeated, 0 rejected\n" }
    expect messages("port") == ["in 1: blocked, it was canceled"]
      and files_in("port/completed") == []
  })
}

test "a refused message can be retried under a new id" with scenarios {
  with_stations(() => {
    queue_stock(2000)
    mails = send("base", 1)
    _ = deliver("port", mails + [altered(mails[1])])
    _ = deliver("base", send("port", 1))
    expect succeed("base retry 1").starts_with("queued message 2: 5 pieces")

    _ = deliver("port", send("base", 2))
    expect messages("port") == ["in 1: blocked, its pieces conflict", `in 2 "Stock": released`]
    expect contents_of("port/completed/2/attachments/stock.csv") == stock_list(2000)
    expect run_command("base retry 1") == refused("no unfinished outgoing message has the number 1")
  })
}

test "a saved email is held back by a lower limit, retried and canceled" with scenarios {
  with_station_b(size_limit: 1000, allowance: 5000, () => {
    head = "From: b@x.example\nTo: a@x.example\nBcc: cook@x.example\nSubject: Order\n\n"
    items = List.filled_by(30, i => "item {i + 1},{(i + 1) * 7 % 50} sacks\n")
    write_file("order.eml", head + items.join(""))
    expect succeed("b queue-email order.eml --urgency low {at(8)}")
      == "queued message 1: 1 piece, 802 bytes\n"

    expect succeed("b limits --size-limit 600") == ""
    expect run_command("b send {at(8, 7)}") == CommandResult {
      exit_code: 1,
      stdout: "nothing was sent\n1 waiting, 5000 bytes left for 2027-01-08\n",
      stderr: "satmail: message 1 has pieces of over 600 bytes, so use retry to cut it again\n",
    }

    expect succeed("b retry 1 {at(8, 8)}") == "queued message 2: 2 pieces, 1028 bytes\n"

    misused = run_command("b queue order.eml --subject Order --whole")
    expect misused.exit_code == 2 and misused.stdout == "" and misused.stderr.contains("--list")

    expect succeed("b cancel 2") == ""
    expect succeed("b status {at(8, 9)}").lines() == [
      "b@x.example to a@x.example",
      "size limit 600 bytes, allowance 5000 bytes a day",
      "0 bytes sent on 2027-01-08",
      `out 1 "Order" (low): canceled`,
      `out 2 "Order" (low): canceled`,
    ]
  })
}

test "an order whose receipt was lost isn't released again by a retry" with scenarios {
  with_stations(() => {
    queue_stock(100)
    _ = deliver("port", send("base", 1))
    _ = send("port", 1)
    _ = succeed("base retry 1")
    expect deliver("port", send("base", 2)) == CommandResult {
      stdout: "1 new, 0 repeated, 0 rejected\nmessage 2 was already released as message 1\n",
    }

    expect files_in("port/completed/2") == []
    expect deliver("base", send("port", 2)).stdout.ends_with("message 2 was delivered\n")
  })
}

test "an order that's queued again is released, and its retry is only answered" with scenarios {
  with_station_b(size_limit: 1000, allowance: 1000, () => {
    _ = succeed("a init --address a@x.example --peer b@x.example {usual_limits}")
    write_file("parts.csv", List.filled_by(200, i => "{i + 1}\n").join(""))
    expect succeed("b queue parts.csv --subject Parts --urgency urgent {at(8, 12)}")
      == "queued message 1: 2 pieces, 1841 bytes\n"

    write_file("o.csv", "flour,50\n")
    _ = succeed("a queue o.csv --subject Order {at(8)}")
    put_in("b", send("a", 8))
    expect succeed("b receive")
      == "1 new, 0 repeated, 0 rejected\nreleased message 2 \"Order\" to b/completed/2\n"
    expect succeed("b send {at(8, 18)}")
      == "wrote 1 mail, 216 bytes, to b/outgoing/2027-01-08\n2 waiting, 784 bytes left for 2027-01-08\n"

    _ = succeed("a queue o.csv --subject Order {at(8)}")
    _ = succeed("a retry 1 {at(8)}")
    put_in("b", send("a", 9))
    expect succeed("b receive").lines() == [
      "2 new, 0 repeated, 0 rejected",
      `released message 3 "Order" to b/completed/3`,
      "message 4 was already released as message 2",
    ]
    expect succeed("b send {at(9, 18)}")
      == "wrote 1 mail, 964 bytes, to b/outgoing/2027-01-09\n3 waiting, 36 bytes left for 2027-01-09\n"
    expect succeed("b send {at(10, 18)}")
      == "wrote 2 mails, 434 bytes, to b/outgoing/2027-01-10\n1 waiting, 566 bytes left for 2027-01-10\n"
    expect succeed("b status {at(10, 19)}").lines() == [
      "b@x.example to a@x.example",
      "size limit 1000 bytes, allowance 1000 bytes a day",
      "434 bytes sent on 2027-01-10",
      `out 1 "Parts" (urgent): 1 to send, 1 sent, 0 acknowledged`,
      `in 2 "Order": released`,
      `in 3 "Order": released`,
      `in 4 "Order": released as message 2`,
    ]
  })
}

test "a retried message is released once, as soon as all of one sending has arrived" (
  size_limits: [SizeLimit; 4],
  deliveries: [[u8; 4]; 4],
) with scenarios {
  with_stations(() => {
    sent = sendings(size_limits)
    mails = sent.flat_map(sending => sending)
    var arrived = List<List<u8>>()
    for delivery in deliveries.map(picks => picks.map(pick => mails[Int(pick) % mails.size]))
        + [mails] {
      expect deliver("port", delivery).exit_code == 0
      arrived.extend(delivery)

      is_whole = sent.any(sending => sending.all(mail => arrived.has(mail)))
      copies = files_in("port/completed").filter(file => file.ends_with("/stock.csv"))
      expect copies.size == if is_whole { 1 } else { 0 }
      expect copies.all(file => contents_of(file) == stock_list(500))
    }
  })
}

test "of two whole sendings the lower number is released, and a partial one is closed too"
    with scenarios {
  with_stations(() => {
    [first, second, third] = sendings([700, 700, 700]) else panic("there are three")
    _ = deliver("port", first[..1])
    _ = send("port", 4)
    expect deliver("port", third[..1] + second + third[1..]).stdout.lines()[1..] == [
      `released message 2 "Stock" to port/completed/2`,
      "message 1 was already released as message 2",
      "message 3 was already released as message 2",
    ]
    expect answers(send("port", 4)) == ["complete", "complete", "complete"]
    expect send("port", 9) == []

    expect deliver("port", first) == CommandResult { stdout: "2 new, 1 repeated, 0 rejected\n" }
    expect answers(send("port", 9)) == ["complete"] and files_in("port/.satmail/spool") == []
    expect run_command("port cancel 1") == refused("no unfinished message has the number 1")
  })
}

test "a blocked sending stays blocked, and a closed one can't be blocked" with scenarios {
  with_stations(() => {
    [first, second, third, fourth] = sendings([700, 700, 700, 700]) else panic("there are four")
    _ = deliver("port", first[..1])
    _ = succeed("port cancel 1")
    _ = deliver("port", [altered(second[0])] + second[1..] + third)
    expect deliver("port", [fourth[0], altered(fourth[0])]).stderr
      .ends_with("message 4, which was already released\n")
    expect messages("port") == [
      "in 1: blocked, it was canceled",
      "in 2: blocked, it doesn't match its checksum",
      `in 3 "Stock": released`,
      `in 4 "Stock": released as message 3`,
    ]
    expect answers(send("port", 5)) == ["refused", "refused", "complete", "complete"]
  })
}
