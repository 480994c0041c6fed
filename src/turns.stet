// Shares a day's room between receipts and pieces, so that neither can hold up the other for good.
import ./batch { Candidate, is_ahead, total_size }
import ./link { Link }

// Which kind of mail gets its room first.
pub type Turn = receipts | pieces

pub data Choice { receipts: List<Candidate>, pieces: List<Candidate>, next_turn: Turn }

pub fn choose(
  receipts: [Candidate],
  pieces: [Candidate],
  turn: Turn,
  link: Link,
  room: Size,
) -> Choice {
  proved require room <= link.allowance and pieces.all_distinct(each => each.source)

  // Receipts give way only on the pieces' turn, and only to a first piece that fits.
  claim if turn is :pieces
      and first_piece(pieces, link) is some(first)
      and first.mail.size <= room {
    result.pieces.has(first)
      and result.receipts == batch.fill(receipts, link.size_limit, room - first.mail.size)
  } else {
    result.receipts == batch.fill(receipts, link.size_limit, room)
  }

  // The pieces may use all that the receipts leave.
  claim result.pieces == batch.fill(pieces, link.size_limit, room - total_size(result.receipts))

  // The pieces get the turn when receipts keep the first one back, and have it until a first one
  // goes.
  claim if first_piece(pieces, link) is some(first) and first.mail.size <= room {
    (result.next_turn is :receipts) == result.pieces.has(first)
  } else {
    result.next_turn == turn
  }

  needed = first_piece(pieces, link)?.mail.size
  kept = if turn is :pieces and needed is some(size) and size <= room { size } else { 0 }
  chosen = batch.fill(receipts, link.size_limit, room - kept)
  left = room - chosen.sum(each => each.mail.size)
  next_turn: Turn = match needed {
    some(size) if size <= left => :receipts
    some(size) if size <= room => :pieces
    else => turn
  }

  proof first_goes_if_it_fits(pieces, link, left)
  Choice { receipts: chosen, pieces: batch.fill(pieces, link.size_limit, left), next_turn }
}

proof fn first_goes_if_it_fits(pieces: [Candidate], link: Link, room: Size) {
  require room <= link.allowance and pieces.all_distinct(each => each.source)
  claim if first_piece(pieces, link) is some(first) {
    batch.fill(pieces, link.size_limit, room).has(first) == (first.mail.size <= room)
  }

  if first_piece(pieces, link) is some(first) {
    prove every chosen in batch.fill(pieces, link.size_limit, room) {
      not is_ahead(chosen, first, pieces)
    }
  }
}

// A piece that's over a limit can never go, so it mustn't hold the turn.
pub fn first_piece(pieces: [Candidate], link: Link) -> Candidate? {
  claim if result is some(first) { pieces.has(first) and is_within_limits(first, link) }
  claim every piece in pieces {
    if is_within_limits(piece, link) {
      result is some(first) and (first == piece or is_ahead(first, piece, pieces))
    }
  }

  limit = link.largest_mail()
  first = try pieces.find_min_by(each => (each.mail.size > limit, Int(each.urgency)))
  if pieces[first].mail.size <= limit { pieces[first] } else { none }
}

spec fn is_within_limits(piece: Candidate, link: Link) -> Bool {
  piece.mail.size <= link.size_limit and piece.mail.size <= link.allowance
}
