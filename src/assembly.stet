// Sorts the pieces of one incoming message, however they're repeated or ordered.
import bytes { Bytes }
import sha256
import ./mime { Number }
import ./receipt { Gap, Request, no_end }

// The SHA-256 of a piece's fragment.
pub type Digest = [u8; 32]

// What one arrival says about its message.
pub data PieceCopy { number: Number, total: Number?, digest: Digest }

pub type Verdict = new | repeated | conflicting

pub type Assembly {
  pub readonly total: Number? = none,
  pub readonly held: Map<Number, Digest> = Map(),
  pub readonly has_conflict: Bool = false,
}
  claim if @total is some(total) {
    every number, _ in @held { number <= total }
  }

  // Nothing that arrives later can settle a conflict.
  claim every method {
    if old @has_conflict { @has_conflict }
  }

pub Assembly is Bytes

// No two copies differ, about a piece's bytes or about how many pieces there are.
pub spec fn all_agree(arrivals: [PieceCopy]) -> Bool {
  every a in arrivals {
    every b in arrivals {
      (a.number != b.number or a.digest == b.digest)
        and if a.total is some(total) {
          b.number <= total and (b.total is none or b.total == total)
        }
    }
  }
}

// The spec's rule for a release, in terms of the mail alone: no conflict, and no piece missing.
pub spec fn is_whole(arrivals: [PieceCopy]) -> Bool {
  all_agree(arrivals) and any a in arrivals {
    a.total is some(total) and every n in 1..=total { has_arrived(n, arrivals) }
  }
}

// There's a fragment for each piece, in order, and it's the one that each copy of that piece held.
pub spec fn are_fragments_of(fragments: [List<u8>], arrivals: [PieceCopy]) -> Bool {
  every seen in arrivals {
    (seen.total is none or seen.total == fragments.size)
      and seen.number <= fragments.size
      and seen.digest == sha256.sha256_of(fragments[seen.number - 1])
  }
}

pub spec fn has_arrived(number: Int, arrivals: [PieceCopy]) -> Bool {
  any seen in arrivals { seen.number == number }
}

// The arrivals aren't saved, so this says how an assembly stands for them. `new` makes it true of
// none, and `add` keeps it true, so it always holds of a message's whole history.
pub spec fn Assembly.records(self, arrivals: [PieceCopy]) -> Bool {
  if @has_conflict { return not all_agree(arrivals) }

  (every seen in arrivals {
    @held.get(seen.number) == seen.digest and (seen.total is none or seen.total == @total)
  })
    and (every number, _ in @held { has_arrived(number, arrivals) })
    and (@total is none or any seen in arrivals { seen.total == @total })
}

pub fn Assembly.new() -> Assembly {
  claim result.records([])

  Assembly {}
}

pub fn Assembly.add(edit self, piece: PieceCopy) -> Verdict {
  claim (result is :conflicting) == (old self).contradicts(piece)
  claim @has_conflict == (old @has_conflict or result is :conflicting)
  claim if result is not :conflicting { @held.get(piece.number) == piece.digest }
  claim (result is :new) == (@held.has(piece.number) and not (old @held).has(piece.number))
  claim every number, digest in old @held { @held.get(number) == digest }
  claim every number, _ in @held { number == piece.number or (old @held).has(number) }
  claim every earlier: List<PieceCopy> {
    if (old self).records(earlier) { @records(earlier + [piece]) }
  }

  if @contradicts(piece) {
    @has_conflict = true
    return :conflicting
  }

  if piece.total is some(total) { @total = total }
  if @held.has(piece.number) { return :repeated }

  @held[piece.number] = piece.digest
  :new
}

// Pieces that disagree about how many there are conflict too.
fn Assembly.contradicts(self, piece: PieceCopy) -> Bool {
  if @held.get(piece.number) is some(digest) and digest != piece.digest { return true }

  match (@total, piece.total) {
    (some(known), some(given)) => given != known or piece.number > known
    (some(known), none) => piece.number > known
    (none, some(given)) => piece.number > given or @held.any((number, _) => number > given)
    (none, none) => false
  }
}

pub fn Assembly.is_complete(self) -> Bool {
  claim result
    == (not @has_conflict and @total is some(total) and every n in 1..=total { @held.has(n) })
  claim every arrivals: List<PieceCopy> {
    if @records(arrivals) { result == is_whole(arrivals) }
  }

  total = @total else return false
  for number in 1..=total {
    if not @held.has(number) { return false }
  }

  not @has_conflict
}

// A request asks only for pieces that are missing, and acknowledges only those that are here.
pub spec fn Assembly.bears_out(self, request: Request) -> Bool {
  every n: Number {
    if n > (@total else no_end) {
      not request.asks_for(n)
    } else if @held.has(n) {
      not request.asks_for(n)
    } else {
      not request.acknowledges(n)
    }
  }
}

pub fn Assembly.request(self) -> Request {
  // It asks for every piece that's missing, and for no other.
  claim every n in 1..=(@total else no_end) { result.asks_for(n) == not @held.has(n) }
  claim @bears_out(result) and result.is_in_order() and not result.has_more

  numbers = @held.keys().sorted()
  var gaps = List<Gap>(), next = 1
  for at, number in numbers {
    invariant next == if at == 0 { 1 } else { numbers[at - 1] + 1 }
    invariant every gap in gaps { gap.last < next }
    invariant every n in 1..next { @held.has(n) != gaps.any(gap => gap.first <= n <= gap.last) }

    if number > next { gaps.push(Gap { first: next, last: number - 1 }) }
    next = number + 1
  }

  last = @total else no_end
  if next <= last { gaps.push(Gap { first: next, last }) }
  Request { gaps }
}
