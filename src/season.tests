// Plays a season of turns at both stations, and checks all that they do against a model.
//
// The model is written from SPEC.md and NOTES.md, and shares no code with the program. It sees only
// the commands and the mail, and knows which copies the link has damaged.
import server/scenarios { remove_file, run_command, write_file }
import ./helpers { altered, contents_of, deliver, files_in, messages, stock_list, succeed }

pub type Side = base | port
type Urgency = urgent | normal | low

type FileSize = Int where 0 <= it <= 2500
type SizeLimit = Int where 512 <= it <= 1500
type Allowance = Int where 512 <= it <= 8000
pub data Limits { size_limit: SizeLimit, allowance: Allowance }
pub data Order { urgency: Urgency, size: FileSize }

// How far back a message is from the station's newest one.
type Age = Int where 0 <= it <= 3

pub type Chore = queue(Order) | nothing | retry(Age) | cancel(Age) | limits(Limits)

table Pause | length: Duration {
  next_day  | 24h
  same_time | 0h
  hours     | 5h
  silence   | 72h
  set_back  | -24h
}

// How many good copies of a mail arrive at the next `receive`, and at the one after it.
table Fate | prompt: Int | late: Int {
  arrives  | 1           | 0
  lost     | 0           | 0
  twice    | 2           | 0
  echoed   | 1           | 1
  delayed  | 0           | 1
}

// One mail of a batch may be damaged. That copy comes in place of the good ones, or beside them.
type Position = Int where 0 <= it <= 11
data Damage { position: Position, is_extra: Bool, is_late: Bool }

// A station takes in its mail, does a chore and sends.
pub data Turn { pause: Pause, side: Side, chore: Chore, fates: [Fate; 5], damage: Damage? }

// What a mail says.
type Content = piece(number: Int) | complete | refused | resend(numbers: List<Int>)

data Mail { message: Size, content: Content, written: Moment, bytes: List<u8> }
data Flight { to: Side, mail: Mail, is_damaged: Bool, is_late: Bool }

// One message, as each end should see it.
data Message {
  from: Side,
  number: Int,
  urgency: Urgency,
  file: List<u8>,
  total: Int,
  cut_to: Int,
  stage: Stage = :sending,
  last_sent: Map<Int, Mail> = Map(),  // by piece number
  may_send: Set<Int>,                 // new, or asked for since it was last sent
  must_send: Set<Int>,                // new, or asked for by a request that didn't cross it
  heard: Set<List<u8>> = Set(),
  number_there: Int = 0,
  outcome: Outcome = :unseen,
  first_copies: Map<Int, Bool> = Map(),  // whether each piece's first copy was damaged
  is_owed_an_answer: Bool = false,
}

type Stage = sending | delivered | refused | canceled
type Outcome = unseen | collecting | released | blocked

data End { limits: Limits, last_number: Int = 0, spent: Map<Int, Int> = Map() }

pub type Season {
  now: Moment = Moment.from_seconds(1_798_783_200),
  ends: List<End>,
  messages: List<Message> = [],
  flights: List<Flight> = [],
}

fn Side.other(self) -> Side {
  if self is :base { :port } else { :base }
}

fn Limits.options(self) -> Text { "--size-limit {@size_limit} --allowance {@allowance}" }
fn Limits.largest(self) -> Int { min(@size_limit, @allowance) }
fn Message.is_unfinished(self) -> Bool { @stage is :sending | :refused }
fn Message.missing(self) -> List<Int> { numbers(1, @total).filter(n => not @first_copies.has(n)) }
fn numbers(first: Int, last: Int) -> List<Int> { List.filled_by(last - first + 1, i => first + i) }

fn number_after(text: Str, label: Str) -> Int {
  rest = text.cut_text(label).1 else panic("{label} is missing")
  rest[..rest.skip(0, ascii_set("0123456789"))].to_int() else panic("a number follows {label}")
}

pub fn Season.new(base: Limits, port: Limits) -> Season {
  _ = succeed("base init --address base@ice --peer port@sea {base.options()}")
  _ = succeed("port init --address port@sea --peer base@ice {port.options()}")
  Season { ends: [End { limits: base }, End { limits: port }] }
}

pub fn Season.play(edit self, turn: Turn) {
  @now += turn.pause.length
  @receive(turn.side)
  @do_chore(turn.side, turn.chore)
  for position, mail in @send(turn.side) {
    var fate = turn.fates[position % turn.fates.size]
    to = turn.side.other()
    if turn.damage is some(damage) and damage.position == position {
      @flights.push(Flight { to, mail, is_damaged: true, is_late: damage.is_late })
      if not damage.is_extra { fate = :lost }
    }

    for copy_number in 0..fate.prompt + fate.late {
      @flights.push(Flight { to, mail, is_damaged: false, is_late: copy_number >= fate.prompt })
    }
  }
}

// Once the link is good and what was refused is retried, every message that's wanted gets through.
pub fn Season.finish(edit self) {
  for side in Side.all {
    @do_chore(side, :limits(Limits { size_limit: 1500, allowance: 8000 }))
  }

  var days = 0
  while @messages.any(message => message.is_unfinished()) {
    days += 1
    expect days <= 12 + @messages.size
    for side in Side.all {
      pause: Pause = if side is :base { :next_day } else { :hours }
      @play(Turn { pause, side, chore: :nothing, fates: [:arrives; 5], damage: none })
      for message in @messages.filter(each => each.from == side and each.stage is :refused) {
        @retry(side, message.number)
      }
    }
  }

  for message in @messages {
    expect message.stage is :canceled or message.outcome is :released
    expect messages("{message.from}")
      .has("out {message.number} \"Stock\" ({message.urgency}): {message.stage}")
  }
}

fn Season.new_number(edit self, side: Side) -> Int {
  @ends[Int(side)].last_number += 1
  @ends[Int(side)].last_number
}

fn Season.find(self, from: Side, number: Int) -> Size? {
  @messages.find_where(message => message.from == from and message.number == number)
}

pub fn Season.do_chore(edit self, side: Side, chore: Chore) {
  newest = @ends[Int(side)].last_number
  match chore {
    :nothing => {}
    :queue(Order { urgency, size }) => {
      file = concat([stock_list(size), "{@messages.size}"])  // No two files are the same.
      write_file("stock.csv", file)
      printed = succeed("{side} queue stock.csv --subject Stock --urgency {urgency} --at {@now}")
      @add_message(side, urgency, file, printed)
    }
    :retry(age) => @retry(side, max(newest - age, 1))
    :cancel(age) => @cancel(side, max(newest - age, 1))
    :limits(limits) => {
      _ = succeed("{side} limits {limits.options()}")
      @ends[Int(side)].limits = limits
    }
  }
}

fn Season.add_message(edit self, from: Side, urgency: Urgency, file: [u8], printed: Str) {
  number = @new_number(from)
  total = number_after(printed, "queued message {number}: ")
  all = Set.of(numbers(1, total))
  cut_to = @ends[Int(from)].limits.largest()
  @messages.push(Message {
    from,
    number,
    urgency,
    file,
    total,
    cut_to,
    may_send: all,
    must_send: all,
  })
}

fn Season.retry(edit self, side: Side, number: Int) {
  outcome = run_command("{side} retry {number} --at {@now}")
  index = @find(side, number)
  if index is some(at) and @messages[at].is_unfinished() {
    expect outcome.exit_code == 0
    @messages[at].stage = :canceled
    @add_message(side, @messages[at].urgency, @messages[at].file, outcome.stdout)
  } else {
    expect outcome.exit_code == 1
  }
}

fn Season.cancel(edit self, side: Side, number: Int) {
  var exit_code = 1
  for edit message in @messages {
    if message.from == side and message.number == number and message.is_unfinished() {
      message.stage = :canceled
      exit_code = 0
    } else if message.from != side
        and message.number_there == number
        and message.outcome is :collecting {
      message.outcome = :blocked
      message.is_owed_an_answer = true
      exit_code = 0
    }
  }

  expect run_command("{side} cancel {number}").exit_code == exit_code
}

// The mail that's due arrives backward.
fn Season.receive(edit self, side: Side) {
  arriving = @flights.filter(flight => flight.to == side and not flight.is_late).reversed()
  @flights.retain(flight => flight.to != side or flight.is_late)
  for edit flight in @flights {
    if flight.to == side { flight.is_late = false }
  }

  var needs_attention = false
  for flight in arriving {
    index = flight.mail.message
    if flight.mail.content is :piece(number) {
      if @messages[index].outcome is :unseen { @messages[index].number_there = @new_number(side) }
      if not @messages[index].take_piece(number, flight.is_damaged) { needs_attention = true }
    } else if flight.is_damaged or not @messages[index].take_receipt(flight.mail) {
      needs_attention = true
    }
  }

  for edit message in @messages {
    if message.outcome is :collecting and message.missing().is_empty() {
      is_damaged = message.first_copies.values().has(true)
      message.outcome = if is_damaged { :blocked } else { :released }
      if is_damaged { needs_attention = true }
    }
  }

  mails =
    arriving.map(each => if each.is_damaged { altered(each.mail.bytes) } else { each.mail.bytes })
  expect deliver("{side}", mails).exit_code == if needs_attention { 1 } else { 0 }
  expect files_in("{side}/incoming") == []

  // Just the messages that are whole have come out, once each and unchanged.
  released = @messages.filter(message => message.from != side and message.outcome is :released)
  expect files_in("{side}/completed").size == 2 * released.size
  for message in released {
    expect contents_of("{side}/completed/{message.number_there}/attachments/stock.csv")
      == message.file
  }
}

// Returns false for a conflicting copy.
fn Message.take_piece(edit self, number: Int, is_damaged: Bool) -> Bool {
  @is_owed_an_answer = true
  if @outcome is :unseen { @outcome = :collecting }
  agrees = @first_copies.get_or_insert(number, is_damaged) == is_damaged
  if not agrees and @outcome is :collecting { @outcome = :blocked }
  agrees
}

// Returns false for a refusal that stops the message.
fn Message.take_receipt(edit self, mail: Mail) -> Bool {
  if not @heard.add(mail.bytes) { return true }

  if mail.content is :complete { @stage = :delivered }
  if mail.content is :refused and @stage is :sending {
    @stage = :refused
    return false
  }

  if mail.content is :resend(asked) {
    for number in asked {
      @may_send.add(number)
      if @last_sent.get(number) is some(sent) and sent.written <= mail.written {
        @must_send.add(number)
      }
    }
  }

  true
}

fn Season.read_mail(self, side: Side, take bytes: List<u8>) -> Mail {
  text = bytes.utf8_lossy()
  (from, serial, content) = if text.contains("message/partial") {
    (side, number_after(text, `id="`), Content.piece(number_after(text, `number="`)))
  } else {
    (side.other(), number_after(text, "satmail message "), read_answer(text))
  }

  message = @find(from, serial) else panic("it's about a message that was queued")
  Mail { message, content, written: @now, bytes }
}

fn read_answer(text: Str) -> Content {
  if text.contains("\ncomplete\r") { return :complete }
  if text.contains("\nrefused\r") { return :refused }

  list = (text.cut_text("\nresend ").1 else panic("it's a request")).cut_text("check").0
  :resend(list.words().list().flat_map(run => {
    (first, last) = run.cut('-')
    numbers(number_after(first, ""), number_after(last else first, ""))
  }))
}

// Receipts go first. Then come the more urgent pieces, and the older ones.
fn Message.rank(self, content: Content) -> (Int, Int, Int) {
  if content is :piece(number) {
    (1 + Int(@urgency), @number, number)
  } else {
    (0, @number_there, 0)
  }
}

fn Season.send(edit self, side: Side) -> List<Mail> {
  outcome = run_command("{side} send --at {@now}")
  files = files_in("{side}/outgoing")
  mails = files.map(file => @read_mail(side, contents_of(file)))
  for file in files { remove_file(file) }

  limits = @ends[Int(side)].limits
  edit spent = @ends[Int(side)].spent.get_or_insert(@now.seconds() / 86_400, 0)
  room = max(limits.allowance - spent, 0)
  size = mails.sum(mail => mail.bytes.size)
  spent += size
  expect size <= room and mails.all(mail => mail.bytes.size <= limits.size_limit)

  // The only thing to warn of is a message that was cut before a limit was lowered.
  expect outcome.exit_code == if outcome.stderr == "" { 0 } else { 1 }
  for warning in outcome.stderr.lines() {
    index = @find(side, number_after(warning, "satmail: message ")) else panic("it was queued")
    expect @messages[index].cut_to > limits.largest()
  }

  // The ranks rise strictly, so no mail is there twice.
  ranks = mails.map(mail => @messages[mail.message].rank(mail.content))
  for at in 1..ranks.size { expect ranks[at - 1] < ranks[at] }

  for mail in mails {
    is_alone = mails.count(other => other.message == mail.message) == 1
    @messages[mail.message].check_sent(mail, is_alone)
  }

  // Whatever stayed behind wouldn't have fit beside the mail that's ahead of it.
  for message in @messages {
    for (content, most_bytes) in message.waiting_at(side) {
      ahead =
        mails.filter(mail => @messages[mail.message].rank(mail.content) < message.rank(content))
      expect most_bytes > min(limits.size_limit, room - ahead.sum(mail => mail.bytes.size))
    }
  }

  mails
}

fn Message.check_sent(edit self, mail: Mail, is_alone: Bool) {
  match mail.content {
    :complete => expect @outcome == :released
    :refused => expect @outcome == :blocked
    :resend(asked) => expect @outcome == :collecting and asked == @missing()
    :piece(number) => {
      expect @stage == :sending

      // A piece that wasn't asked for goes only by itself, after a long silence.
      if @last_sent.get(number) is some(earlier) {
        expect earlier.bytes == mail.bytes
        is_overdue = mail.written - earlier.written >= 60h or earlier.written - mail.written >= 60h
        expect @may_send.has(number) or (is_alone and is_overdue)
      }

      @last_sent[number] = mail
      _ = @may_send.swap_remove(number)
      _ = @must_send.swap_remove(number)
      return
    }
  }

  @is_owed_an_answer = false
}

// The mail that a side still has to send, each with the most bytes that it could have.
fn Message.waiting_at(self, side: Side) -> List<(Content, Int)> {
  if @from != side {
    return if @is_owed_an_answer { [(Content.complete, 400)] } else { [] }
  }

  if @stage is not :sending { return [] }

  @missing()
    .filter(number => @must_send.has(number))
    .map(number => (Content.piece(number), @last_sent.get(number)?.bytes.size else @cut_to))
}
