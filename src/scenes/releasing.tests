// When a message is released, and when it is blocked.
import server/scenarios { CommandResult, read_file, write_file }
import /src/handmade { piece_mail }
import /src/helpers {
  altered, contents_of, deliver, files_in, messages, queue_stock, send, stock_list, with_stations,
}

test "a message is released once, when its last piece arrives" with scenarios {
  with_stations(() => {
    queue_stock(2000)
    mails = send("base", 1)
    expect deliver("port", mails[1..].reversed() + [mails[2]]).stdout
      == "4 new, 1 repeated, 0 rejected\n"
    expect messages("port") == ["in 1: has 4 of 5 pieces"] and files_in("port/completed") == []

    expect deliver("port", [mails[0].replace("\r\n", "\n")]).stdout
      == "1 new, 0 repeated, 0 rejected\nreleased message 1 \"Stock\" to port/completed/1\n"
    expect contents_of("port/completed/1/attachments/stock.csv") == stock_list(2000)

    expect deliver("port", mails) == CommandResult { stdout: "0 new, 5 repeated, 0 rejected\n" }
    expect files_in("port/completed")
      == ["port/completed/1/attachments/stock.csv", "port/completed/1/message.eml"]
    expect files_in("port/incoming") == [] and files_in("port/.satmail/spool") == []
  })
}

test "a conflicting copy blocks its message, whether it comes first or last" with scenarios {
  with_stations(() => {
    queue_stock(2000)
    mails = send("base", 1)
    outcome = deliver("port", each([altered(mails[2])] + mails, mails + [altered(mails[2])]))
    expect outcome.exit_code == 1 and outcome.stderr.contains("message 1, which won't be released")

    _ = deliver("port", mails)
    expect messages("port") == ["in 1: blocked, its pieces conflict"]
      and files_in("port/completed") == []
  })
}

test "a conflicting copy that comes too late is reported" with scenarios {
  with_stations(() => {
    queue_stock(2000)
    mails = send("base", 1)
    _ = deliver("port", mails)
    expect deliver("port", [altered(mails[2])]).stderr.contains("which was already released")
    expect messages("port") == [`in 1 "Stock": released`]
  })
}

test "a damaged piece blocks its message, even if it's the only copy" with scenarios {
  with_stations(() => {
    queue_stock(2000)
    var mails = send("base", 1)
    mails[2] = altered(mails[2])
    expect deliver("port", mails).stderr
      == "satmail: message 1 won't be released: it doesn't match its checksum\n"
    expect files_in("port/completed") == []
  })
}

test "a piece that has changed in the spool isn't released" with scenarios {
  with_stations(() => {
    _ = deliver("port", [piece_mail("number=1", "\ndiesel\n")])
    write_file("port/.satmail/spool/1/1", piece_mail("number=1", "\nweasel\n"))
    _ = deliver("port", [piece_mail("number=2; total=2", "petrol\n")])
    expect messages("port") == ["in 1: blocked, piece 1 has changed on the disk"]
  })
}

test "another program's pieces are joined, and its file names can't leave the folder"
    with scenarios {
  with_stations(() => {
    head = "Subject: Fuel\nContent-Disposition: attachment; filename=\"../../x\"\n\ndiesel\n"
    _ = deliver("port", [piece_mail("number=1", head)])
    expect messages("port") == ["in 1: has 1 of an unknown number of pieces"]
    expect deliver("port", [piece_mail("number=2; total=2", "petrol\n")]).exit_code == 0
    expect read_file("port/completed/1/attachments/_._.._x") == "diesel\r\npetrol\r\n"
  })
}

test "another program's piece that's cut short blocks its message" with scenarios {
  with_stations(() => {
    head = "Content-Type: text/csv; name=a.csv\n\n"
    (first, second) = each(("flour,5", "sugar,20\n"), ("flour,50\n", "sugar,2"))
    _ = deliver("port", [
      piece_mail("number=1", head + first),
      piece_mail("number=2; total=2", second),
    ])
    expect files_in("port/completed") == []
    expect messages("port") == ["in 1: blocked, one of its pieces is cut short"]
  })
}

test "a piece that stops inside a line of hyphens is cut short" with scenarios {
  with_stations(() => {
    email = "Content-Disposition: attachment; filename=stock.txt\n\nflour 50\n-----"
    _ = deliver("port", [piece_mail("number=1; total=1", email)])
    expect messages("port") == ["in 1: blocked, one of its pieces is cut short"]
  })
}

test "a piece that was itself split isn't released as if it were a whole message" with scenarios {
  with_stations(() => {
    inner = "Content-Type: message/partial; id=b; number=1; total=2\n\nSubject: Half\n\nflour\n"
    _ = deliver("port", [piece_mail("number=1; total=1", inner)])
    expect messages("port") == ["in 1: blocked, it holds just a piece of a larger message"]
  })
}
