// What a receiver says about one message: that it's complete, that it's refused, or which pieces
// to send again. It's plain text, so that a person whose mail program isn't this one can act on it.
import time
import ./message_id { MessageId }
import ./mime { Number }

// A run of missing pieces. While the total is unknown, the last run ends at `no_end`.
pub data Gap { first: Number, last: Number }

pub const no_end: Number = 1 << 48

// Every piece outside the gaps has arrived. But if `has_more`, the list was cut short to fit a
// mail, and says nothing about the pieces after its last gap.
pub data Request { gaps: List<Gap>, has_more: Bool = false }

pub type Answer = complete | refused | resend(Request)

pub data Receipt { id: MessageId, written: Moment, answer: Answer }

pub fn Request.asks_for(self, number: Int) -> Bool {
  @gaps.any(gap => gap.first <= number <= gap.last)
}

pub fn Request.acknowledges(self, number: Int) -> Bool {
  claim not (result and @asks_for(number))
  claim if not @has_more { result or @asks_for(number) }

  // A list that was cut short settles each piece up to the last that it asks for, and no later one.
  claim if @has_more and @is_in_order() {
    (result or @asks_for(number)) == (@gaps.last() is some(gap) and number <= gap.last)
  }

  not @asks_for(number) and (not @has_more or @gaps.any(gap => number < gap.first))
}

pub spec fn Request.is_in_order(self) -> Bool {
  every j, gap in @gaps {
    gap.first <= gap.last and every i in 0..j { @gaps[i].last < gap.first }
  }
}

// Keeps the first half of the gaps. Returns none if there's only one.
pub fn Request.halved(self) -> Request? {
  proved require @is_in_order()
  claim (result is none) == (@gaps.size < 2)
  claim if result is some(half) {
    half.is_in_order() and 1 <= half.gaps.size < @gaps.size and half.gaps.is_prefix_of(@gaps)
  }

  // It neither asks for nor acknowledges any piece that the whole request didn't.
  claim if result is some(half) {
    every number: Int {
      (@asks_for(number) or not half.asks_for(number))
        and (@acknowledges(number) or not half.acknowledges(number))
    }
  }

  if @gaps.size < 2 { return none }
  Request { gaps: @gaps[..@gaps.size / 2], has_more: true }
}

pub fn Receipt.subject(self) -> Str {
  match @answer {
    :complete => "Received"
    :refused => "Refused"
    :resend(_) => "Please resend"
  }
}

// It ends with a checksum, because a damaged list would acknowledge pieces that never arrived.
pub fn Receipt.body(self) -> Text {
  text = "satmail message {@id}\nwritten {@written}\n{answer_text(@answer)}\n"
  "{text}check {check_word(text.words().list())}\n"
}

fn answer_text(answer: Answer) -> Text {
  match answer {
    :complete => "complete"
    :refused => "refused"
    :resend(request) => {
      lines = request.gaps.chunks(6).map(gaps => gaps.map(gap => gap_text(gap)).join(" "))
      "resend {lines.join("\n")}{if request.has_more { " more" } else { "" }}"
    }
  }
}

fn gap_text(gap: Gap) -> Text {
  if gap.last == gap.first { return "{gap.first}" }
  if gap.last == no_end { "{gap.first}-" } else { "{gap.first}-{gap.last}" }
}

// Only the words count, so a gateway may wrap the lines differently.
fn check_word(words: [Str]) -> Text { message_id.checksum(words.join(" ")).first_bytes(8) }

// Whatever follows the checksum, such as a gateway's footer, is ignored.
pub fn parse(body: Str) -> Receipt? {
  words = body.words().list()
  ["satmail", "message", id, "written", written, ..] = words[..] else return none
  end = 5 + try words[5..].find("check")
  if (try words.get(end + 1)) != check_word(words[..end]) { return none }

  Receipt {
    id: try MessageId.of(id),
    written: try time.parse(written),
    answer: try parse_answer(words[5..end]),
  }
}

fn parse_answer(words: [Str]) -> Answer? {
  match words {
    ["complete"] => :complete
    ["refused"] => :refused
    ["resend", .., "more"] =>
      :resend(Request { gaps: try parse_gaps(words[1..words.size - 1]), has_more: true })
    ["resend", ..] => :resend(Request { gaps: try parse_gaps(words[1..]) })
    else => none
  }
}

fn parse_gaps(words: [Str]) -> List<Gap>? {
  var gaps = List<Gap>()
  for word in words {
    (start, end) = word.cut('-')
    first = try parse_number(start)
    last = if end == "" { no_end } else { try parse_number(end else start) }
    if last < first { return none }
    gaps.push(Gap { first, last })
  }

  if gaps.is_empty() { none } else { gaps }
}

fn parse_number(text: Str) -> Number? { Number.of(try text.parse_digits(10)) }
