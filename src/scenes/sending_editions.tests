// How editions are numbered, written, replaced and made to wait for their bases.
import server/scenarios { read_file, remove_file, run_command, write_file }
import /src/helpers {
  at, contents_of, deliver, exchange, files_in, messages, queue_stock, queue_week, send, stock_in,
  succeed, with_stations,
}

test "an edition takes one file and a plain name" with scenarios {
  with_stations(() => {
    write_file("a", "flour,5\n")
    arguments = each(
      "--list stock",
      "a a --list stock",
      "a lost --list stock",
      "a --whole",
      "a --list ''",
      "a --list Stock",
      "a --list a_b",
      "a --list ../a",
      "a --list é",
      "a --list {"a".repeat(21)}",
    )
    expect run_command("base queue --subject Stock {arguments}").exit_code == 2
    expect messages("base") == []
  })
}

test "each list counts its own editions, in each direction" with scenarios {
  with_stations(() => {
    expect queue_week(1).contains(" bytes, as edition 1 of stock\n")
    expect queue_week(1, "--list -0123456789-fuel-az-")
      .contains(", as edition 1 of -0123456789-fuel-az-\n")
    _ = succeed("base cancel 1")
    expect queue_week(2).contains(", as edition 2 of stock\n")
    expect succeed("base retry 3").ends_with(", as edition 2 of stock\n")
    expect succeed("port queue stock.csv --subject S --list stock").contains("edition 1 of stock\n")
  })
}

test "a whole edition is the usual email, after one more line" with scenarios {
  with_stations(() => {
    _ = queue_week(1, "")
    _ = deliver("port", send("base", 1))
    _ = queue_week(1)
    _ = deliver("port", send("base", 2))
    expect contents_of("port/completed/2/message.eml")
      == concat(["Satmail-List: stock 1\r\n", contents_of("port/completed/1/message.eml")])
  })
}

test "a saved email isn't queued as an edition" with scenarios {
  with_stations(() => {
    write_file(
      "saved.eml",
      "Satmail-List: stock 1\nSubject: Hi\nsatmail-list: stock\n 2\n\nHello\n",
    )
    _ = succeed("base queue-email saved.eml")
    expect deliver("port", send("base", 1)).stdout.ends_with("to port/completed/1\n")
    expect read_file("port/completed/1/message.eml") == "Subject: Hi\r\n\r\nHello\r\n"
  })
}

test "an edition arrives under its own name, whole or changed" with scenarios {
  with_stations(() => {
    name = each("a.changes", "trail.csv ", "=?utf-8?q?x?=", "é".repeat(115))
    for week in 1..=2 {
      write_file(name, stock_in(week))
      printed = succeed("base queue '{name}' --subject Stock --list stock")
      expect printed.contains("changed from") == (week == 2)
      _ = exchange(week)
      expect read_file("port/completed/{week}/attachments/{name}") == stock_in(week)
    }
  })
}

test "an edition goes as changes only if that makes a smaller email" with scenarios {
  with_stations(() => {
    write_file("s", stock_in(1))
    _ = succeed("base queue s --subject Stock --list stock")
    _ = send("base", 1)

    // The longer header and name cost 43 bytes, and `copy 1-N` takes 12 in base64. Sent whole,
    // five lines take 56, and four take 44.
    lines = each(0, 4, 5)
    write_file("s", stock_in(1).lines()[..lines].map(line => "{line}\n").join(""))
    expect succeed("base queue s --subject Stock --list stock").contains("changed") == (lines >= 5)
  })
}

test "an edition goes whole if it's asked to, or its base's copy is unsound, and still waits"
    with scenarios {
  with_stations(() => {
    _ = queue_week(1)
    _ = send("base", 1)
    var options = "--list stock"
    match each(0..3) {
      0 => options.add(" --whole")
      1 => remove_file("base/.satmail/editions/sent-stock-1")
      else => write_file("base/.satmail/editions/sent-stock-1", stock_in(2))
    }

    expect queue_week(2, options).ends_with(", as edition 2 of stock\n")
    expect messages("base")[1].ends_with("waiting for edition 1") and send("base", 2) == []
  })
}

test "a new edition replaces one that hasn't begun, unless it can't be queued" with scenarios {
  with_stations(() => {
    _ = queue_week(1, "--list fuel")
    _ = queue_week(1)
    _ = succeed("base retry 2")
    before = messages("base")
    expect run_command("base queue stock.csv --subject 'a\nb' --list stock").exit_code == 1
    expect messages("base") == before

    expect queue_week(2).ends_with(", as edition 2 of stock\nmessage 3 was replaced\n")
    expect messages("base").map(line => line.cut_text(": ").1 else "") == [
      "4 to send, 0 sent, 0 acknowledged",
      "canceled",
      "replaced",
      "4 to send, 0 sent, 0 acknowledged",
    ]
    expect run_command("base {each("retry", "cancel")} 3").exit_code == 1
    expect (send("base", 1) + send("base", 2)).size == 8 and files_in("base/.satmail/spool/3") == []
  })
}

test "an edition that has begun isn't replaced, even if its retry has sent nothing" with scenarios {
  with_stations(() => {
    _ = queue_week(1)
    _ = succeed("base limits --allowance 1000")
    expect send("base", 1).size == 1
    _ = succeed("base retry 1")
    _ = queue_week(2)
    expect messages("base")[1..] == [
      `out 2 "Stock" (normal): 4 to send, 0 sent, 0 acknowledged`,
      `out 3 "Stock" (normal): waiting for edition 1`,
    ]
  })
}

test "an edition waits until any sending of its base is delivered" with scenarios {
  with_stations(() => {
    _ = queue_week(1)
    _ = deliver("port", send("base", 1))
    _ = succeed("base retry 1")
    expect not queue_week(2).contains("replaced")
    _ = succeed("base retry 3")
    expect messages("base")[3] == `out 4 "Stock" (normal): waiting for edition 1`
    expect succeed("base send {at(2)}").contains("\n0 waiting, ")
    expect files_in("base/outgoing").all(file => file.contains("-message-2-"))

    // The first sending's receipt comes late. The retry is then no longer needed.
    _ = deliver("base", send("port", 2))
    expect succeed("base cancel 2") == ""
    _ = succeed("base send {at(3)}")
    expect files_in("base/outgoing").any(file => file.contains("-message-4-"))
  })
}

test "a base goes at the urgency of the edition that's waiting, for as long as it waits"
    with scenarios {
  with_stations(() => {
    _ = succeed("base limits --allowance 1000")
    _ = queue_week(1, "--list stock --urgency low")
    _ = send("base", 1)
    queue_stock(2000)
    _ = queue_week(2, "--list stock --urgency urgent")
    expect send("base", 2)[0].contains(`id="1.`)
    expect messages("base")[0].contains("(low)")

    _ = queue_week(3, "--list stock --urgency low")
    expect send("base", 3)[0].contains(`id="2.`)
  })
}

test "canceling a base cancels the edition that's waiting for it" with scenarios {
  with_stations(() => {
    _ = queue_week(1)
    _ = exchange(1)
    _ = queue_week(2)
    _ = send("base", 2)
    _ = queue_week(3)
    expect succeed("base cancel 3") == ""
    _ = queue_week(4)
    expect succeed("base cancel 2") == "message 4 was canceled too\n"
    expect messages("base")[1..].all(line => line.ends_with(": canceled")) and send("base", 9) == []

    _ = queue_week(5)
    expect exchange(9).stdout.contains("released message 2")
  })
}

test "a canceled edition is a base only once it's known to have arrived" with scenarios {
  with_stations(() => {
    _ = queue_week(1)
    _ = exchange(1)
    _ = queue_week(2)
    _ = deliver("port", send("base", 2))
    _ = succeed("base cancel 2")
    expect queue_week(3).contains("changed from 1\n")
    expect succeed("base retry 3").ends_with(", as edition 3 of stock, changed from 1\n")
    _ = deliver("base", send("port", 2))
    expect queue_week(4).contains("changed from 2\n")
    _ = exchange(3)
    expect read_file("port/completed/3/attachments/stock.csv") == stock_in(4)
  })
}

test "copies of editions don't pile up, and cancel with --whole gets past a lost base"
    with scenarios {
  with_stations(() => {
    for week in 1..=6 {
      _ = queue_week(week)
      _ = exchange(week)
      expect files_in("base/.satmail/editions").size == 1
    }

    // These arrive, but their receipts are lost.
    for week in 7..=9 {
      _ = queue_week(week)
      expect deliver("port", send("base", week)).exit_code == 0
      _ = send("port", week)
      _ = succeed("base cancel {week}")
    }

    _ = queue_week(10)
    expect exchange(10).stderr.contains("its base, edition 6 of stock, isn't kept")
    _ = succeed("base cancel 10")
    _ = queue_week(11, "--list stock --whole")
    expect files_in("base/.satmail/editions").size == 3
    _ = exchange(11)
    expect read_file("port/completed/11/attachments/stock.csv") == stock_in(11)
    expect files_in("port/.satmail/editions").size == 3
  })
}
