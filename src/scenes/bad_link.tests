// Long drawn exchanges over a link that loses, repeats and delays mail. season.tests has the model.
import server/scenarios { write_file }
import /src/helpers {
  contents_of, deliver, files_in, messages, queue_stock, send, stock_list, succeed, with_stations,
}
import /src/main { with_program }
import /src/season { Chore, Limits, Order, Revision, Season, SizeLimit, Turn }

// What the link does with one mail.
type Fate = arrives | lost | repeated | late

type SmallSize = Int where 0 <= it <= 4000

type Radio { fates: Deque<Fate>, delayed: List<(Text, List<u8>)> = [] }

// Carries a day's batch, backward, and checks its limits. When the fates run out, all mail arrives.
fn Radio.carry(edit self, from: Str, to: Str, day: Int, hour: Int) {
  mails = send(from, day, hour)
  expect mails.all(mail => mail.size <= 1000) and mails.sum(mail => mail.size) <= 5000

  var arriving = @delayed.filter(((station, _)) => station == to).map(((_, mail)) => mail)
  @delayed.retain(((station, _)) => station != to)
  for mail in mails {
    match @fates.pop_front() else :arrives {
      :arrives => arriving.push(mail)
      :lost => {}
      :repeated => {
        arriving.push(mail)
        @delayed.push((to, mail))
      }
      :late => @delayed.push((to, mail))
    }
  }

  if not arriving.is_empty() { expect deliver(to, arriving.reversed()).exit_code == 0 }
}

fn play_season(first_limits: (Limits, Limits), orders: [Order], turns: [Turn]) {
  with_program(() => {
    var season = Season.new(first_limits.0, first_limits.1)
    for index, order in orders {
      season.do_chore(if index < 2 { :base } else { :port }, :queue(order))
    }

    for turn in turns { season.play(turn) }
    season.finish()
  })
}

test "over a bad link, messages cross both ways, once and unchanged" (
  sizes: (SmallSize, SmallSize),
  fates: [Fate; 24],
) with scenarios {
  set_time_limit(120s)
  with_stations(() => {
    queue_stock(sizes.0)
    write_file("order.csv", stock_list(sizes.1))
    _ = succeed("port queue order.csv --subject Order")

    var radio = Radio { fates: Deque() }, day = 0
    for fate in fates { radio.fates.push_back(fate) }
    while not ["base", "port"].all(station => messages(station)[0].ends_with("delivered")) {
      day += 1
      expect day <= 4 + 3 * fates.size  // A loss costs at most one wait of three days.
      radio.carry("base", "port", day, 6)
      radio.carry("port", "base", day, 12)
    }

    expect contents_of("port/completed/2/attachments/stock.csv") == stock_list(sizes.0)
    expect contents_of("base/completed/2/attachments/order.csv") == stock_list(sizes.1)
    expect files_in("port/completed").size == 2 and files_in("base/completed").size == 2
  })
}

test "whatever the link and the storekeepers do, both stations keep to the rules" (
  first_limits: (Limits, Limits),
  orders: [Order; 3],
  turns: [Turn; 16],
) with scenarios {
  set_time_limit(120s)
  play_season(first_limits, orders, turns)
}

test "both stations keep to the rules when one piece fills a day" (
  limit: SizeLimit,
  orders: [Order; 3],
  turns: [Turn; 16],
) with scenarios {
  set_time_limit(120s)
  tight = Limits { size_limit: limit, allowance: limit }
  play_season((tight, tight), orders, turns)
}

test "editions keep to the rules when one list is revised on most turns" (
  first: Order,
  turns: [Turn; 24],
) with scenarios {
  set_time_limit(120s)
  with_program(() => {
    roomy = Limits { size_limit: 1500, allowance: 8000 }
    var season = Season.new(roomy, roomy)
    season.do_chore(:base, :revise(Revision { list: :stock, order: first, is_whole: false }))
    for index, turn in turns {
      chore: Chore = match turn.chore {
        :queue(order) => :revise(Revision { list: :stock, order, is_whole: false })
        :revise(revision) => :revise(Revision { ..revision, list: :stock })
        :limits(_) => :revise(Revision { list: :stock, order: first, is_whole: false })
        else => turn.chore
      }

      season.play(
        if index % 3 < 2 {
          Turn { ..turn, side: :base, chore }
        } else {
          Turn { ..turn, side: :port, chore: if chore is :forget { chore } else { :nothing } }
        }
      )
    }

    season.finish()
  })
}

test "both stations keep to the rules when they forget after every turn" (
  first_limits: (Limits, Limits),
  first: Revision,
  turns: [Turn; 16],
) with scenarios {
  set_time_limit(120s)
  with_program(() => {
    var season = Season.new(first_limits.0, first_limits.1)
    season.do_chore(:base, :revise(first))
    season.do_chore(:port, :queue(first.order))
    for turn in turns {
      season.play(turn)
      season.do_chore(turn.side, :forget)
    }

    season.finish()
  })
}
