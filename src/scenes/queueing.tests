// What `queue` and `queue-email` accept, and what they refuse.
import server/scenarios { read_file, run_command, write_file }
import /src/helpers {
  contents_of, deliver, files_in, messages, queue_stock, refused, send, succeed, with_stations,
}
import /src/mime { Mime }

test "a queued message waits in pieces" with scenarios {
  with_stations(() => {
    queue_stock(2000, "--urgency low")
    expect succeed("base queue --subject Hello --note Hi")
      == "queued message 2: 1 piece, 442 bytes\n"
    expect messages("base") == [
      `out 1 "Stock" (low): 5 to send, 0 sent, 0 acknowledged`,
      `out 2 "Hello" (normal): 1 to send, 0 sent, 0 acknowledged`,
    ]
  })
}

test "nothing is queued if a file is missing" with scenarios {
  with_stations(() => {
    expect run_command("base queue lost.csv --subject Stock")
      == refused(`"lost.csv": no such file or folder`)
    expect messages("base") == []
  })
}

test "an email that Python wrote wrongly isn't queued" with scenarios {
  with_stations(() => {
    write_file("stock.csv", "flour,5")
    Mime.compose.answer_next(copy "Subject: Stock\r\n\r\n".bytes)
    expect run_command("base queue stock.csv --subject Stock")
      == refused("the attachments wouldn't arrive unchanged")
  })
}

test "an email whose file Python renamed isn't queued" with scenarios {
  with_stations(() => {
    write_file("stock.csv", "flour,5")
    Mime.compose.answer_next(copy "Content-Type: text/csv; name=other.csv\r\n\r\nflour,5".bytes)
    expect run_command("base queue stock.csv --subject Stock")
      == refused("the attachments wouldn't arrive unchanged")
  })
}

test "a file arrives under the name that it was queued with" with scenarios {
  with_stations(() => {
    name = each(" lead.csv", "trail.csv ", "=?utf-8?q?x?=.csv", "<draft>", `"quoted"`)
    write_file(name, "flour,5")
    _ = succeed("base queue '{name}' --subject Stock")
    _ = deliver("port", send("base", 1))
    expect files_in("port/completed/1/attachments") == ["port/completed/1/attachments/{name}"]
  })
}

test "a file with a line break in its name is refused" with scenarios {
  with_stations(() => {
    write_file("a\nb", "flour,5")
    expect run_command("base queue 'a\nb' --subject Stock").stderr.contains("can't be written")
    expect messages("base") == []
  })
}

test "a subject that looks encoded arrives as it was typed" with scenarios {
  with_stations(() => {
    subject = each("=?utf-8?q?a=0Ab?=", "=?utf-8?q?a=0D=0ABcc:_spy@x?=")
    _ = succeed("base queue --subject '{subject}'")
    expect deliver("port", send("base", 1)).stdout.contains("released message 1 \"{subject}\"")
  })
}

test "a subject that ends in a line break is refused" with scenarios {
  with_stations(() => {
    expect run_command("base queue --subject 'Stock{each("\r", "\n")}' --note Hello")
      == refused("the email can't be written: its subject has a line break")
  })
}

test "an email from a mail program arrives with its own headers" with scenarios {
  with_stations(() => {
    list = "flour,5\n".repeat(100)
    write_file(
      "saved.eml",
      "Subject: List\nCc: cook@x\nContent-Type: text/csv; name=a.csv\n\n{list}",
    )
    _ = succeed("base queue-email saved.eml --urgency urgent")
    _ = deliver("port", send("base", 1))
    expect contents_of("port/completed/1/message.eml")
      .starts_with("Subject: List\r\nCc: cook@x\r\n")
    expect read_file("port/completed/1/attachments/a.csv") == list
  })
}

test "a file that isn't an email can't be queued as one" with scenarios {
  with_stations(() => {
    write_file("stock.csv", "flour,5\n")
    expect run_command("base queue-email stock.csv").stderr.contains("the email can't be sent")
    expect messages("base") == []
  })
}

test "a file with no headers can't be queued as an email" with scenarios {
  with_stations(() => {
    write_file("saved.eml", each("", "\nflour,5\n"))
    expect run_command("base queue-email saved.eml")
      == refused("the email can't be sent: it isn't an email")
  })
}
