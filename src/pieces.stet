// Turns an email into pieces, and pieces into an email. Nothing can be proved about the Python that
// writes them, so what it returns is checked here.
import ./cutting
import ./message_id { MessageId }
import ./mime { Contents, Envelope, Malformed, Mime, Number, Piece }

// An email, and the mails that carry it, in the order of their numbers.
pub data Split { id: MessageId, mails: List<List<u8>> }

// A whole email that has passed every check that its sender made possible.
pub type Joined {
  pub readonly id: Text,
  pub readonly fragments: ProofOnly<List<List<u8>>>,  // what it was joined from
  pub readonly email: List<u8>,
  pub readonly contents: Contents,
}
  // An email that this program split is just its fragments, and has the checksum that it left with.
  claim if message_id.promised_checksum(@id) is some(promised) {
    @email == @fragments.flat_map(fragment => fragment) and message_id.checksum(@email) == promised
  }

  // Without a checksum to vouch for it, no line is made from the remains of two.
  claim if message_id.promised_checksum(@id) is none {
    every index, fragment in @fragments {
      index == @fragments.size - 1 or (fragment.size > 0 and fragment[fragment.size - 1] == '\n')
    }
  }

// Fails with LineTooLong if the limit leaves no room for the headers and one of the email's lines.
pub fn split(
  email: [u8],
  serial: Int,
  envelope: Envelope,
  limit: Size,
  first_serial: Int? = none,
) -> Split {
  claim if succeeds {
    every mail in result.mails { mail.size <= limit }
  }

  claim if succeeds {
    result.id == message_id.for_email(serial, email, first_serial)
  }

  id = message_id.for_email(serial, email, first_serial)
  spans = cut_to_fit(email, id, envelope, limit)
  var mails = List<List<u8>>()
  for index, span in spans {
    fragment = email[span.start..span.end]
    piece = Piece { id, number: index + 1, total: spans.size, fragment }
    mail = Mime.write_piece(envelope, piece)
    if mail.size > limit {
      panic("a piece's headers are longer than those that were measured")
    }

    if Mime.read_arrival(mail).body != :piece(piece) { panic("a piece doesn't read back") }
    mails.push(mail)
  }

  Split { id, mails }
}

// The headers grow with the digits in the total, which in turn depends on the room that they leave.
// So this tries a total of at most 9, then 99, and so on.
fn cut_to_fit(email: [u8], id: Str, envelope: Envelope, limit: Size) -> List<cutting.Span> {
  var most: Number = 9
  loop {
    headers = Mime.write_piece(envelope, Piece { id, number: most, total: most, fragment: [] })
    room = Size.of(limit - headers.size) else fail cutting.LineTooLong {}
    spans = cutting.cut(email, room)
    if spans.size <= most { return spans }
    most = most * 10 + 9
  }
}

// `fragments` are all of a message's fragments, in order. Fails with Malformed if they're damaged.
pub fn join(id: Str, first_mail: [u8], take fragments: List<List<u8>>) -> Joined {
  claim if succeeds { result.id == id and result.fragments == old fragments }
  claim if succeeds {
    last Mime.unpack(result.email) returned unpacked and unpacked == result.contents
  }

  // Another program's email is all of its fragments, in order, with their headers merged.
  claim before Mime.merge_headers(_, joined) { joined == (old fragments).flat_map(each => each) }
  claim if succeeds and message_id.promised_checksum(id) is none {
    last Mime.merge_headers returned merged and merged == result.email
  }

  if message_id.promised_checksum(id) is none and is_cut_short(fragments) {
    fail Malformed { reason: "one of its pieces is cut short" }
  }

  sources: ProofOnly<List<List<u8>>> = proof_only(fragments)
  var whole = List<u8>()
  for at, fragment in take fragments {
    invariant whole == sources[..at].flat_map(each => each)

    whole.extend(fragment)
  }

  email = if message_id.promised_checksum(id) is some(promised) {
    if message_id.checksum(whole) != promised {
      fail Malformed { reason: "it doesn't match its checksum" }
    }

    whole
  } else {
    Mime.merge_headers(first_mail, whole)
  }

  Joined { id, fragments: sources, contents: Mime.unpack(email), email }
}

// RFC 2046 ends each fragment at the end of a line. The last may stop at its email's own closing
// boundary.
fn is_cut_short(fragments: [List<u8>]) -> Bool {
  claim if succeeds and not result {
    every index, fragment in fragments { index == fragments.size - 1 or fragment.last() == '\n' }
  }

  for index, fragment in fragments {
    if fragment.last() != '\n' {
      return index < fragments.size - 1 or not is_closed(fragments.join([]))
    }
  }

  false
}

fn is_closed(email: [u8]) -> Bool {
  email.ends_with("--") and Mime.boundary(email) is some(own) and email.ends_with("\n--{own}--")
}

// Undoes `split`.
pub fn rejoin(id: Str, mails: [List<u8>]) -> Joined {
  var fragments = List<List<u8>>()
  for mail in mails {
    :piece(piece) = Mime.read_arrival(mail).body else fail Malformed { reason: "it isn't a piece" }
    fragments.push(piece.fragment)
  }

  join(id, mails[0], fragments)
}
