// What `receive` does with each file in incoming/.
import sim
import server/scenarios { CommandResult, read_file, remove_file, run_command, write_file }
import /src/handmade { piece_mail, receipt_from_a, stock_from_a }
import /src/helpers {
  at, contents_of, deliver, files_in, messages, put_in, queue_stock, send, stock_list, succeed,
  with_station_b, with_stations,
}

test "other mail is moved aside, and a hidden file is left alone" with scenarios {
  with_stations(() => {
    write_file("port/incoming/.partial", "From")
    write_file("port/incoming/day/a", "From: base@ice.example\n\nHello")
    write_file("port/incoming/b", "From: else@ice.example\n\nHello")
    write_file("port/incoming/c", "")
    expect run_command("port receive").stderr.lines() == [
      "satmail: port/rejected/b: it isn't from base@ice.example",
      "satmail: port/rejected/c: it isn't an email, or it's cut short",
      "satmail: port/rejected/day_a: it's neither a piece nor a receipt",
    ]
    expect files_in("port/incoming") == ["port/incoming/.partial"]
  })
}

test "a mailbox of several mails is moved aside, and doesn't spoil its message" with scenarios {
  with_stations(() => {
    queue_stock(2000)
    mails = send("base", 1)
    mailbox = mails.flat_map(mail => concat(["From base Fri Jan  1 06:00:00 2027\n", mail, "\n"]))
    expect deliver("port", [mailbox]).stderr
      == "satmail: port/rejected/000: it's a mailbox, so save each of its mails as a file (.eml, not mbox)\n"
    expect contents_of("port/rejected/000") == mailbox

    _ = deliver("port", mails)
    expect contents_of("port/completed/1/attachments/stock.csv") == stock_list(2000)
  })
}

test "pieces that are saved as mbox files neither start nor change a message" with scenarios {
  with_stations(() => {
    write_file("stock.csv", "flour,5\r\nrice,20\r\n")
    _ = succeed("base queue stock.csv --subject Stock --note {"x".repeat(500)}")
    mails: List<List<u8>> = each(send("base", 1), [
      piece_mail("number=1", "Content-Type: text/csv; name=stock.csv\n\nflour,5\n"),
      piece_mail("number=2; total=2", "rice,20\n"),
    ])

    _ = deliver("port", mails[..each(0, 1)])
    before = messages("port")
    saved = mails.map(mail => concat(["From base Fri Jan  1 06:00:00 2027\n", mail, "\n"]))
    reason = "saving it as mbox may have changed this piece, so save it as .eml"
    expect deliver("port", saved) == CommandResult {
      exit_code: 1,
      stdout: "0 new, 0 repeated, 2 rejected\n",
      stderr: "satmail: port/rejected/000: {reason}\nsatmail: port/rejected/001: {reason}\n",
    }

    expect messages("port") == before
    _ = deliver("port", mails)
    expect read_file("port/completed/1/attachments/stock.csv") == read_file("stock.csv")
  })
}

test "one station sorts out crossing requests, damaged pieces and mbox files" with scenarios {
  with_station_b(size_limit: 600, allowance: 1800, () => {
    write_file("stock.csv", List.filled_by(90, i => "item {i + 1},{(i + 1) * 7 % 50}\n").join(""))
    expect succeed("b queue stock.csv --subject Stock {at(8, 5)}")
      == "queued message 1: 6 pieces, 3101 bytes\n"
    expect succeed("b send {at(8)}").starts_with("wrote 3 mails, 1642 bytes")
    expect succeed("b send {at(9)}").starts_with("wrote 3 mails, 1459 bytes")

    id = "1.d232a70e94066c6d8ac4f08e0026f47d@satmail"
    file = "Content-Disposition: attachment; filename=stock.txt\n\n"
    first = deliver("b", [
      receipt_from_a(id, "2027-01-09T06:01:00.000Z", "resend 3-6", "25f26ff9"),
      stock_from_a("cut", "{file}flour 50\n-----"),
      stock_from_a(
        "boundary",
        "Content-Type: multipart/mixed; boundary=B\n\n--B\n{file}flour 50\n--B--",
      ),
      stock_from_a("equals", "Content-Transfer-Encoding: quoted-printable\n{file}a==b\na==3Db\n"),
    ])
    expect first.exit_code == 1 and first.stderr.contains("short")
    expect first.stdout.lines() == [
      "4 new, 0 repeated, 0 rejected",
      `released message 3 "Stock" to b/completed/3`,
      `released message 4 "Stock" to b/completed/4`,
    ]
    expect read_file("b/completed/4/attachments/stock.txt") == "a==b\r\na==b\r\n"
    expect succeed("b send {at(10)}")
      == "wrote 4 mails, 1113 bytes, to b/outgoing/2027-01-10\n0 waiting, 687 bytes left for 2027-01-10\n"

    mails = [
      concat([receipt_from_a(id, "2027-01-11T18:00:00.000Z", "resend 3-6", "c39854ae"), "\n\n"]),
      stock_from_a("quoted", "{file}>From the ship\nrice 20\n"),
      stock_from_a("saved", "{file}rice 20\n\n"),
      stock_from_a("saved", "{file}rice 20\n"),
    ]
    second =
      deliver("b", mails.map(mail => concat(["From a@x.example Mon Jan 11 18:00:00 2027\n", mail])))
    expect second.exit_code == 1 and second.stderr.contains("mbox")
    expect second.stdout
      == "2 new, 0 repeated, 2 rejected\nreleased message 5 \"Stock\" to b/completed/5\n"
    expect messages("b") == [
      `out 1 "Stock" (normal): 3 to send, 1 sent, 2 acknowledged`,
      "in 2: blocked, one of its pieces is cut short",
      `in 3 "Stock": released`,
      `in 4 "Stock": released`,
      `in 5 "Stock": released`,
    ]
  })
}

test "a mail that replaces a file which receive has read is left for the next one" with scenarios {
  with_stations(() => {
    queue_stock(2000)
    put_in("port", send("base", 1))
    queue_stock(100)
    [other] = send("base", 2) else panic("it's one piece")

    (outcome, _) = sim.pause_at_file_operation(
      150,
      1m,
      () => run_command("port receive"),
      _ => {
        expect files_in("port/.satmail/spool") != [] and files_in("port/incoming").size == 5
        write_file("port/incoming/000", other)
      },
    )

    expect outcome.stdout.starts_with("5 new, 0 repeated, 0 rejected\n") and outcome.exit_code == 0
    expect files_in("port/incoming") == ["port/incoming/000"]
    expect succeed("port receive").contains("released message 2")
  })
}

test "whenever a mail is saved during receive, even a killed one, it's released and not lost"
    with scenarios {
  set_time_limit(120s)
  with_stations(() => {
    email = "Subject: Late\n\n"
    mail = piece_mail("number=1; total=1", email)
    file = "port/incoming/day/0.eml"

    // What's there at first has the same size, and is taken in or rejected.
    at_first = each(
      piece_mail("number=1; total=2", email, id: "c d"),
      piece_mail("number=1; total=1", email, from: "Base <ELSE@ice.example>"),
    )
    write_file(file, at_first)
    (operation, is_killed) = (each(1..=130), each(false, true))
    (_, saved) = sim.pause_at_file_operation(
      operation,
      1m,
      () => run_command("port receive"),
      caller => {
        remove_file(file)
        write_file(file, mail)
        if is_killed { sim.kill(caller) }
      },
    )

    if operation == 130 { expect saved is none }  // So no operation was left out.
    _ = run_command("port receive")
    expect messages("port").count(line => line.ends_with(`"Late": released`))
      == if saved is none { 0 } else { 1 }
    expect files_in("port/incoming") == []
  })
}
