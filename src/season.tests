// Plays a season of turns at both stations, and checks all that they do against a model.
//
// The model is written from SPEC.md and NOTES.md, and shares no code with the program. It sees only
// the commands, the mail and the sizes of queued pieces, and knows which copies the link has
// damaged.
import server/scenarios { remove_file, run_command, write_file }
import ./helpers { altered, contents_of, deliver, files_in, messages, stock_list, succeed }

pub type Side = base | port
type Urgency = urgent | normal | low

type FileSize = Int where 0 <= it <= 2500
pub type SizeLimit = Int where 512 <= it <= 1500
type Allowance = Int where 512 <= it <= 8000
pub data Limits { size_limit: SizeLimit, allowance: Allowance }
pub data Order { urgency: Urgency, size: FileSize }

// How far back a message is from the station's newest one.
type Age = Int where 0 <= it <= 3

pub type ListName = stock | fuel
pub data Revision { list: ListName, order: Order, is_whole: Bool }

pub type Chore =
  | queue(Order)
  | nothing
  | retry(Age)
  | cancel(Age)
  | limits(Limits)
  | revise(Revision)
  | forget

table Pause | length: Duration {
  next_day  | 24h
  same_time | 0h
  hours     | 5h
  silence   | 72h
  set_back  | -24h
}

// How many good copies of a mail arrive at the next `receive`, and at the one after it.
table Fate | prompt: Int | late: Int {
  arrives  | 1           | 0
  lost     | 0           | 0
  twice    | 2           | 0
  echoed   | 1           | 1
  delayed  | 0           | 1
}

// One mail of a batch may be damaged. That copy comes in place of the good ones, or beside them.
type Position = Int where 0 <= it <= 11
data Damage { position: Position, is_extra: Bool, is_late: Bool }

// A station takes in its mail, does a chore and sends.
pub data Turn { pause: Pause, side: Side, chore: Chore, fates: [Fate; 5], damage: Damage? }

// What a mail says.
type Content = piece(number: Int) | complete | refused | resend(numbers: List<Int>)

data Mail { message: Size, content: Content, written: Moment, bytes: List<u8> }
data Flight { to: Side, mail: Mail, is_damaged: Bool, is_late: Bool }

// A mail that's ready to go. A receipt's size is the most that it could be.
data Due { rank: Rank, size: Int }
type Rank = (Int, Int, Int)

// `base` is the number under which the base was first queued.
data Edition { list: ListName, number: Int, base: Int?, changed_from: Int? }

// One sending of a message, as each end should see it.
data Message {
  from: Side,
  number: Int,
  first_number: Int,
  urgency: Urgency,
  file: List<u8>,
  edition: Edition?,
  sizes: List<Int>,  // of its pieces
  stage: Stage = :sending,
  awaited: Int? = none,               // the number of the edition that it's waiting for
  lent_urgency: Urgency = :low,       // that of the edition that's waiting for it
  last_sent: Map<Int, Mail> = Map(),  // by piece number
  wanted: Set<Int>,                   // new, or shown by a request to be lost
  acknowledged: Map<Int, Moment> = Map(),
  heard: Set<List<u8>> = Set(),
  number_there: Int = 0,
  outcome: Outcome = :unseen,
  first_copies: Map<Int, Bool> = Map(),  // whether each piece's first copy was damaged
  is_owed_an_answer: Bool = false,
  last_answered: Moment? = none,
  forgotten_at: Set<Side> = Set(),
}

type Stage = sending | delivered | refused | canceled | replaced
type Outcome = unseen | collecting | released | blocked | closed(released_as: Int)

data End {
  limits: Limits,
  last_number: Int = 0,
  spent: Map<Int, Int> = Map(),
  pieces_have_the_turn: Bool = false,
}

pub type Season {
  now: Moment = Moment.from_seconds(1_798_783_200),
  ends: List<End>,
  messages: List<Message> = [],
  flights: List<Flight> = [],
}

fn Side.other(self) -> Side {
  if self is :base { :port } else { :base }
}

fn Limits.options(self) -> Text { "--size-limit {@size_limit} --allowance {@allowance}" }
fn Limits.largest(self) -> Int { min(@size_limit, @allowance) }
fn Message.is_unfinished(self) -> Bool { @stage is :sending | :refused }
fn Message.pieces(self) -> List<Int> { numbers(1, @sizes.size) }
fn Message.missing(self) -> List<Int> { @pieces().filter(n => not @first_copies.has(n)) }
fn numbers(first: Int, last: Int) -> List<Int> { List.filled_by(last - first + 1, i => first + i) }

fn Message.is_in(self, from: Side, list: ListName) -> Bool {
  @from == from and @edition?.list == list
}

fn text_after(text: Str, label: Str) -> Str {
  text.cut_text(label).1 else panic("{label} is missing")
}

fn number_after(text: Str, label: Str) -> Int {
  rest = text_after(text, label)
  rest[..rest.skip(0, ascii_set("0123456789"))].to_int() else panic("a number follows {label}")
}

pub fn Season.new(base: Limits, port: Limits) -> Season {
  _ = succeed("base init --address base@ice --peer port@sea {base.options()}")
  _ = succeed("port init --address port@sea --peer base@ice {port.options()}")
  Season { ends: [End { limits: base }, End { limits: port }] }
}

pub fn Season.play(edit self, turn: Turn) {
  @now += turn.pause.length
  @receive(turn.side)
  @do_chore(turn.side, turn.chore)
  for position, mail in @send(turn.side) {
    var fate = turn.fates[position % turn.fates.size]
    to = turn.side.other()
    if turn.damage is some(damage) and damage.position == position {
      @flights.push(Flight { to, mail, is_damaged: true, is_late: damage.is_late })
      if not damage.is_extra { fate = :lost }
    }

    for copy_number in 0..fate.prompt + fate.late {
      @flights.push(Flight { to, mail, is_damaged: false, is_late: copy_number >= fate.prompt })
    }
  }
}

// Once the link is good and what was refused is retried, every message that's wanted gets through.
// But it's no use retrying an edition whose base is gone.
pub fn Season.finish(edit self) {
  for side in Side.all {
    @do_chore(side, :limits(Limits { size_limit: 1500, allowance: 8000 }))
  }

  var days = 0
  while @messages.any(message => message.is_unfinished()) {
    days += 1
    expect days <= 12 + @messages.size
    for side in Side.all {
      pause: Pause = if side is :base { :next_day } else { :hours }
      @play(Turn { pause, side, chore: :nothing, fates: [:arrives; 5], damage: none })
      for message in @messages.filter(each => each.from == side and each.stage is :refused) {
        if message.outcome is :blocked and not @accepts(message) {
          @cancel(side, message.number)
        } else {
          @retry(side, message.number)
        }
      }
    }
  }

  for message in @messages {
    expect message.stage is :canceled | :replaced or message.outcome is :released | :closed(_)
    expect messages("{message.from}")
        .has("out {message.number} \"Stock\" ({message.urgency}): {message.stage}")
      != message.forgotten_at.has(message.from)
  }

  for side in Side.all { @forget(side) }
}

fn Season.new_number(edit self, side: Side) -> Int {
  @ends[Int(side)].last_number += 1
  @ends[Int(side)].last_number
}

fn Season.find(self, from: Side, number: Int) -> Size? {
  @messages.find_where(message => message.from == from and message.number == number)
}

pub fn Season.do_chore(edit self, side: Side, chore: Chore) {
  newest = @ends[Int(side)].last_number
  match chore {
    :nothing => {}
    :queue(Order { urgency, size }) => {
      file = concat([stock_list(size), "{@messages.size}"])  // No two files are the same.
      write_file("stock.csv", file)
      printed = succeed("{side} queue stock.csv --subject Stock --urgency {urgency} --at {@now}")
      @add_message(side, urgency, file, none, printed, none)
    }
    :revise(revision) => @revise(side, revision)
    :forget => @forget(side)
    :retry(age) => @retry(side, max(newest - age, 1))
    :cancel(age) => @cancel(side, max(newest - age, 1))
    :limits(limits) => {
      _ = succeed("{side} limits {limits.options()}")
      @ends[Int(side)].limits = limits
    }
  }
}

fn Season.sendings(self, from: Side, first_number: Int) -> List<Message> {
  @messages.filter(message => message.from == from and message.first_number == first_number)
}

fn Season.has_begun(self, message: Message) -> Bool {
  @sendings(message.from, message.first_number).any(sending => not sending.last_sent.is_empty())
}

fn Season.revise(edit self, side: Side, revision: Revision) {
  Revision { list, order, is_whole } = revision
  earlier = @messages.filter(message => message.is_in(side, list))
  number = Set.of(earlier.map(message => message.first_number)).size + 1
  base = earlier
    .filter(message => @has_begun(message) and message.stage is not :canceled)
    .max_by(message => message.first_number)

  file = concat([stock_list(order.size), "{@messages.size}"])
  write_file("stock.csv", file)
  options = "--list {list} --urgency {order.urgency}{if is_whole { " --whole" } else { "" }}"
  printed = succeed("{side} queue stock.csv --subject Stock {options} --at {@now}")

  // Two files start with the same lines, of about 256 bytes, and changes pay if they share a few.
  is_changed = printed.contains("changed from")
  if is_whole or base is none { expect not is_changed }
  if not is_whole and min(order.size, base?.file.size else 0) >= 600 { expect is_changed }

  replaced = earlier.filter(message => message.is_unfinished() and not @has_begun(message))
  expect printed.lines()[1..].join("")
    == replaced.map(message => "message {message.number} was replaced").join("")
  for message in replaced { @stop(message, :replaced) }

  changed_from = if is_changed { base?.edition?.number } else { none }
  edition = Edition { list, number, base: base?.first_number, changed_from }
  @add_message(side, order.urgency, file, edition, printed, none)
}

fn Season.stop(edit self, message: Message, stage: Stage) {
  @messages[@find(message.from, message.number) else panic("it was queued")].stage = stage
}

// The sendings of the base that a message is waiting for, if it is.
fn Season.awaited_by(self, message: Message) -> List<Message> {
  base = @sendings(message.from, message.edition?.base else return [])
  if message.is_unfinished() and not base.any(each => each.stage is :delivered) { base } else { [] }
}

fn Season.waiting_for(self, base: Message) -> List<Message> {
  @messages.filter(message => @awaited_by(message).has(base))
}

fn Season.settle_waits(edit self) {
  for index in 0..@messages.size {
    message = @messages[index]
    awaited = @awaited_by(message).first()?.edition?.number
    lent_urgency = @waiting_for(message).first()?.urgency else :low
    @messages[index] = Message { ..message, awaited, lent_urgency }
  }
}

// Whether the other end would release a sound copy of this message now.
fn Season.accepts(self, message: Message) -> Bool {
  edition = message.edition else return true
  released = @messages
    .filter(each => each.is_in(message.from, edition.list) and each.outcome is :released)
    .filter_map(each => each.edition?.number)
    .sorted()
  released.all(number => number < edition.number)
    and (edition.changed_from.map(base => released.last_items(3).has(base)) else true)
}

fn as_edition(edition: Edition?) -> Text {
  edition.map(each => ", as edition {each.number} of {each.list}") else ""
}

fn Season.add_message(
  edit self,
  from: Side,
  urgency: Urgency,
  file: [u8],
  edition: Edition?,
  printed: Str,
  retry_of: Int?,
) {
  number = @new_number(from)
  first_number = retry_of else number
  sizes = piece_sizes(from, number)
  expect sizes.size == number_after(printed, "queued message {number}: ")
  expect sizes.all(size => size <= @ends[Int(from)].limits.largest())
  changed_from = edition?.changed_from.map(base => ", changed from {base}") else ""
  expect printed.lines()[0].ends_with(" bytes{as_edition(edition)}{changed_from}")
  wanted = Set.of(numbers(1, sizes.size))
  @messages.push(Message { from, number, first_number, urgency, file, edition, sizes, wanted })
}

// A message's pieces are spooled end to end, and all start with the same headers.
fn piece_sizes(side: Side, number: Int) -> List<Int> {
  spooled = contents_of("{side}/.satmail/spool/{number}/pieces").utf8_lossy()
  start = "{spooled.cut_text("Subject: Piece").0}Subject: Piece"
  spooled.trim_prefix(start).split_text(start).map(rest => start.size + rest.size)
}

fn Season.retry(edit self, side: Side, number: Int) {
  outcome = run_command("{side} retry {number} --at {@now}")
  index = @find(side, number)
  if index is some(at) and @messages[at].is_unfinished() {
    expect outcome.exit_code == 0
    @messages[at].stage = :canceled
    retried = @messages[at]
    @add_message(
      side, retried.urgency, retried.file, retried.edition, outcome.stdout, retried.first_number,
    )
  } else {
    expect outcome.exit_code == 1
  }
}

fn Season.cancel(edit self, side: Side, number: Int) {
  waiting = @messages
    .filter(
      message => message.from == side and message.number == number and message.is_unfinished()
    )
    .flat_map(message => @waiting_for(message))
  for message in waiting { @stop(message, :canceled) }

  var exit_code = 1
  for edit message in @messages {
    if message.from == side and message.number == number and message.is_unfinished() {
      message.stage = :canceled
      exit_code = 0
    } else if message.from != side
        and message.number_there == number
        and message.outcome is :collecting {
      message.outcome = :blocked
      message.is_owed_an_answer = true
      exit_code = 0
    }
  }

  outcome = run_command("{side} cancel {number}")
  expect outcome.exit_code == exit_code
  expect outcome.stdout == waiting.map(each => "message {each.number} was canceled too\n").join("")
}

fn Message.number_at(self, side: Side) -> Int {
  if @from == side { @number } else { @number_there }
}

fn Message.is_listed_at(self, side: Side) -> Bool {
  (@from == side or @outcome is not :unseen) and not @forgotten_at.has(side)
}

fn Message.is_finished_at(self, side: Side) -> Bool {
  if @from == side { return @stage is :delivered | :canceled | :replaced }
  @outcome is :released | :closed(_) | :blocked and not @is_owed_an_answer
}

// The finished messages leave the status, and every other line stays as it was.
fn Season.forget(edit self, side: Side) {
  before = messages("{side}")
  listed = @messages.filter(each => each.is_listed_at(side)).map(each => each.number_at(side))
  expect before.map(line => number_after(line, " ")).sorted() == listed.sorted()

  var forgotten = Set<Int>()
  for edit message in @messages {
    if message.is_listed_at(side) and message.is_finished_at(side) {
      message.forgotten_at.add(side)
      forgotten.add(message.number_at(side))
    }
  }

  expect number_after(succeed("{side} forget"), "forgot ") == forgotten.size
  expect messages("{side}") == before.filter(line => not forgotten.has(number_after(line, " ")))
}

// The mail that's due arrives backward.
fn Season.receive(edit self, side: Side) {
  arriving = @flights.filter(flight => flight.to == side and not flight.is_late).reversed()
  @flights.retain(flight => flight.to != side or flight.is_late)
  for edit flight in @flights {
    if flight.to == side { flight.is_late = false }
  }

  reported = @closing_lines(side)
  var needs_attention = false, lines = List<Text>()
  for flight in arriving {
    index = flight.mail.message
    if flight.mail.content is :piece(number) {
      if @messages[index].outcome is :unseen { @messages[index].number_there = @new_number(side) }
      if not @messages[index].take_piece(number, flight.is_damaged) { needs_attention = true }
      @close_sendings()
    } else if flight.is_damaged or not @messages[index].take_receipt(flight.mail) {
      needs_attention = true
    }
  }

  for index in numbers(0, @messages.size - 1).sorted_by(at => @messages[at].number_there) {
    is_accepted = @accepts(@messages[index])
    edit message = @messages[index]
    if message.outcome is not :collecting or not message.missing().is_empty() { continue }

    if message.first_copies.values().has(true) or not is_accepted {
      message.outcome = :blocked
      needs_attention = true
    } else {
      message.outcome = :released
      number = message.number_there
      lines.push(
        "released message {number} \"Stock\" to {side}/completed/{number}{as_edition(message.edition)}"
      )
      @close_sendings()
    }
  }

  lines.extend(@closing_lines(side).filter(line => not reported.has(line)))

  mails =
    arriving.map(each => if each.is_damaged { altered(each.mail.bytes) } else { each.mail.bytes })
  outcome = deliver("{side}", mails)
  expect outcome.exit_code == if needs_attention { 1 } else { 0 }
  expect outcome.stdout.lines().filter(line => line.contains("released")).join("\n")
    == lines.join("\n")
  expect files_in("{side}/incoming") == []

  // Just the messages that are whole have come out, once each and unchanged.
  released = @messages.filter(message => message.from != side and message.outcome is :released)
  expect files_in("{side}/completed").size == 2 * released.size
  expect Set.of(released.map(message => message.file)).size == released.size
  for message in released {
    expect contents_of("{side}/completed/{message.number_there}/attachments/stock.csv")
      == message.file
  }
}

// Once one sending of a message is released, no other is collected.
fn Season.close_sendings(edit self) {
  for released in @messages.filter(message => message.outcome is :released) {
    for edit other in @messages {
      if other.file == released.file and other.outcome is :collecting {
        other.outcome = :closed(released.number_there)
        other.is_owed_an_answer = true
      }
    }
  }
}

fn Season.closing_lines(self, side: Side) -> List<Text> {
  var lines = List<Text>()
  for message in @messages.sorted_by(each => each.number_there) {
    if message.from != side and message.outcome is :closed(released_as) {
      lines.push("message {message.number_there} was already released as message {released_as}")
    }
  }

  lines
}

// Returns false for a conflicting copy.
fn Message.take_piece(edit self, number: Int, is_damaged: Bool) -> Bool {
  @is_owed_an_answer = true
  if @outcome is :unseen { @outcome = :collecting }
  agrees = @first_copies.get_or_insert(number, is_damaged) == is_damaged
  if not agrees and @outcome is :collecting { @outcome = :blocked }
  agrees
}

// Returns false for a refusal that stops the message.
fn Message.take_receipt(edit self, mail: Mail) -> Bool {
  if @forgotten_at.has(@from) or not @heard.add(mail.bytes) { return true }

  if mail.content is :complete { @stage = :delivered }
  if mail.content is :refused and @stage is :sending {
    @stage = :refused
    return false
  }

  if mail.content is :resend(asked) {
    newly_acknowledged = @pieces().filter(n => not asked.has(n) and not @acknowledged.has(n))
    their_times = newly_acknowledged.filter_map(n => @last_sent.get(n)?.written)
    for number in @pieces() {
      if not asked.has(number) {
        _ = @wanted.swap_remove(number)
        _ = @acknowledged.get_or_insert(number, mail.written)
      } else if @acknowledged.get(number) is some(since) {
        if since < mail.written {
          _ = @acknowledged.swap_remove(number)
          @wanted.add(number)
        }
      } else if @last_sent.get(number) is some(sent) {
        is_overtaken = their_times.any(went => sent.written <= went <= mail.written)
        if mail.written - sent.written >= 60h or is_overtaken { @wanted.add(number) }
      }
    }
  }

  true
}

fn Season.read_mail(self, side: Side, take bytes: List<u8>) -> Mail {
  text = bytes.utf8_lossy()
  (from, id, content) = if text.contains("message/partial") {
    (side, text_after(text, `id="`), Content.piece(number_after(text, `number="`)))
  } else {
    (side.other(), text_after(text, "satmail message "), read_answer(text))
  }

  number = number_after(id, "")
  message = @find(from, number) else panic("it's about a message that was queued")
  first = @messages[message].first_number
  expect id.cut('.').0 == if first == number { "{number}" } else { "{number}-{first}" }
  Mail { message, content, written: @now, bytes }
}

fn read_answer(text: Str) -> Content {
  if text.contains("\ncomplete\r") { return :complete }
  if text.contains("\nrefused\r") { return :refused }

  list = (text.cut_text("\nresend ").1 else panic("it's a request")).cut_text("check").0
  :resend(list.words().list().flat_map(run => {
    (first, last) = run.cut('-')
    numbers(number_after(first, ""), number_after(last else first, ""))
  }))
}

// Receipts go first, with repeated requests last among them. Then come the more urgent pieces, and
// the older ones.
fn Message.rank(self, content: Content) -> Rank {
  if content is :piece(number) {
    (1 + min(Int(@urgency), Int(@lent_urgency)), @number, number)
  } else {
    (0, if @is_owed_an_answer { 0 } else { 1 }, @number_there)
  }
}

fn Season.rank(self, mail: Mail) -> Rank { @messages[mail.message].rank(mail.content) }

fn Season.send(edit self, side: Side) -> List<Mail> {
  @settle_waits()
  for message in @messages {
    if message.from == side and message.awaited is some(base) {
      expect messages("{side}")
        .has("out {message.number} \"Stock\" ({message.urgency}): waiting for edition {base}")
    }
  }

  // Copies don't pile up.
  for direction in ["sent", "received"] {
    for list in ListName.all {
      expect files_in("{side}/.satmail/editions")
          .count(file => file.contains("/{direction}-{list}-"))
        <= 3
    }
  }

  outcome = run_command("{side} send --at {@now}")
  files = files_in("{side}/outgoing")
  mails = files.map(file => @read_mail(side, contents_of(file)))
  for file in files { remove_file(file) }

  limits = @ends[Int(side)].limits
  edit spent = @ends[Int(side)].spent.get_or_insert(@now.seconds() / 86_400, 0)
  room = max(limits.allowance - spent, 0)
  size = mails.sum(mail => mail.bytes.size)
  spent += size
  expect size <= room and mails.all(mail => mail.bytes.size <= limits.size_limit)

  // The only thing to warn of is a message that was cut before a limit was lowered.
  expect outcome.exit_code == if outcome.stderr == "" { 0 } else { 1 }
  for warning in outcome.stderr.lines() {
    index = @find(side, number_after(warning, "satmail: message ")) else panic("it was queued")
    expect @messages[index].sizes.any(piece_size => piece_size > limits.largest())
  }

  // The ranks rise strictly, so no mail is there twice.
  ranks = mails.map(mail => @rank(mail))
  for at in 1..ranks.size { expect ranks[at - 1] < ranks[at] }

  due = @messages.flat_map(message => message.due_at(side, @now))
  expect ranks.all(rank => due.any(each => each.rank == rank))

  // On the pieces' turn, the first piece goes if it can, and has its room before any receipt.
  var favored: Rank? = none
  sendable_pieces = due.filter(each => each.rank.0 > 0 and each.size <= limits.largest())
  if sendable_pieces.min_by(each => each.rank) is some(first) and first.size <= room {
    edit end = @ends[Int(side)]
    if end.pieces_have_the_turn {
      expect ranks.has(first.rank)
      favored = first.rank
    }

    end.pieces_have_the_turn = not ranks.has(first.rank)
  }

  // Whatever stayed behind wouldn't have fit beside the mail that's ahead of it.
  for waiting in due.filter(each => not ranks.has(each.rank)) {
    ahead = mails.filter(mail => @rank(mail) < waiting.rank or @rank(mail) == favored)
    expect waiting.size > min(limits.size_limit, room - ahead.sum(mail => mail.bytes.size))
  }

  for mail in mails { @messages[mail.message].check_sent(mail) }
  mails
}

fn Message.check_sent(edit self, mail: Mail) {
  match mail.content {
    :complete => expect @outcome is :released | :closed(_)
    :refused => expect @outcome == :blocked
    :resend(asked) => expect @outcome == :collecting and asked == @missing()
    :piece(number) => {
      expect mail.bytes.size == @sizes[number - 1]
      if @last_sent.get(number) is some(earlier) { expect earlier.bytes == mail.bytes }

      @last_sent[number] = mail
      _ = @wanted.swap_remove(number)
      _ = @acknowledged.swap_remove(number)
      return
    }
  }

  @is_owed_an_answer = false
  @last_answered = mail.written
}

fn is_long_silence(since: Moment, now: Moment) -> Bool { now - since >= 60h or since - now >= 60h }

fn Message.due_at(self, side: Side, now: Moment) -> List<Due> {
  if @from == side {
    return @due_pieces(now)
      .map(number => Due { rank: @rank(:piece(number)), size: @sizes[number - 1] })
  }

  asks_again =
    @outcome is :collecting and @last_answered is some(since) and is_long_silence(since, now)
  if @is_owed_an_answer or asks_again { [Due { rank: @rank(:complete), size: 400 }] } else { [] }
}

fn Message.due_pieces(self, now: Moment) -> List<Int> {
  if @stage is not :sending or @awaited is not none { return [] }
  if not @wanted.is_empty() { return @wanted.keys() }

  // A piece that wasn't asked for goes only by itself, after a long silence.
  unanswered = @last_sent.filter_map((number, sent) => if @acknowledged.has(number) {
    none
  } else {
    (sent.written, number)
  })

  if unanswered.any(((since, _)) => not is_long_silence(since, now)) { return [] }
  [unanswered.min().map(oldest => oldest.1) else 1]
}
