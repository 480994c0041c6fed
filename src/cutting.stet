// Decides where an email is cut. RFC 2046 only allows a cut at the end of a line.

// The bytes of an email from `start` up to, but not including, `end`.
pub data Span { start: Size, end: Size }

pub data LineTooLong {}

// Cuts an email into as few spans as possible, none of which has more than `room` bytes.
pub fn cut(email: [u8], room: Size) -> List<Span> {
  // The spans follow each other from the first byte to the last, so none is lost or repeated.
  claim if succeeds { covers(result, email.size) }
  claim if succeeds {
    every span in result { fits(span, email, room) }
  }

  var spans = List<Span>(), start: Size = 0
  while start < email.size {
    var end = email.size
    if end - start > room {
      last_break = email[start..start + room].find_last('\n') else fail LineTooLong {}
      end = start + last_break + 1
    }

    spans.push(Span { start, end })
    start = end
  }

  spans
}

spec fn covers(spans: [Span], size: Int) -> Bool {
  if spans.size == 0 { return size == 0 }
  spans[0].start == 0
    and spans[spans.size - 1].end == size
    and every i in 1..spans.size { spans[i].start == spans[i - 1].end }
}

spec fn fits(span: Span, email: [u8], room: Int) -> Bool {
  span.start < span.end <= email.size
    and span.end - span.start <= room
    and (span.end == email.size or email[span.end - 1] == '\n')
}
