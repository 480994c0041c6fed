// All that one end of the link remembers, apart from the bytes of the mail itself.
import bytes { Bytes }
import time { Date }
import ./allowance { Ledger }
import ./assembly { PieceCopy, Verdict }
import ./batch { Source }
import ./edition { Edition, ListName }
import ./incoming { Incoming, Release }
import ./link { Link }
import ./message_id { MessageId }
import ./outgoing { Outgoing }
import ./refusal { Refusal }
import ./shelf { Shelf }
import ./turns { Turn }
import ./lists

pub type Station {
  pub link: Link,
  last_serial: Int = 0,  // Messages are numbered for the user, in one series for both directions.
  pub outgoing: Map<Int, Outgoing> = Map(),  // by serial number
  pub readonly incoming: Map<MessageId, Incoming> = Map(),
  pub readonly ledger: Ledger = Ledger.new(),
  pub turn: Turn = :receipts,
  pub readonly shelf: Shelf = Shelf.new(),
}
  // An incoming message's record outlasts `forget`, so late pieces can't start it again.
  claim every method {
    every id, earlier in old @incoming { @incoming.get(id) is some(now) and now.follows(earlier) }
  }

  // No sending is released beside another of its message. This is said of each change and not of
  // the state, because an older version may have released two, and its stations have to open.
  claim every method {
    every id, sending in @incoming {
      if sending.stage is :released(_) and (old @incoming).get(id)?.stage != sending.stage {
        every other, rival in @incoming {
          other == id
            or rival.stage is not :released(_)
            or not message_id.is_same_message(id, other)
        }
      }
    }
  }

  // A sending is closed only if another of its message has been released, and it names that one.
  claim every method {
    every id, sending in @incoming {
      if sending.stage is :closed(release) and (old @incoming).get(id)?.stage != sending.stage {
        any other, released in @incoming {
          message_id.is_same_message(id, other)
            and released.serial == release.serial
            and released.stage == :released(release.subject)
        }
      }
    }
  }

  // Only an arrival changes what's recorded about the arrivals.
  claim every method except [add_piece] {
    every id: MessageId {
      identical(@incoming.get(id)?.assembly, (old @incoming).get(id)?.assembly)
    }
  }

  // A list's newest released edition is never forgotten, so no older one can follow it.
  claim every method {
    every list: ListName { @shelf.newest(list) >= (old @shelf).newest(list) }
  }

  // The count of messages never goes back, so no number is given twice.
  claim every method { @last_serial >= old @last_serial }

  // What was spent on a day is never forgotten.
  claim every method {
    every day: Date { @ledger.spent_on(day) >= (old @ledger).spent_on(day) }
  }

pub Station is Bytes

// True if these are the copies that have come with this id, as far as the station can tell.
pub spec fn Station.records(self, id: MessageId, arrivals: [PieceCopy]) -> Bool {
  if @incoming.get(id) is some(message) {
    message.assembly.records(arrivals)
  } else {
    arrivals.size == 0
  }
}

pub fn Station.new(link: Link) -> Station {
  claim every id: MessageId { result.records(id, []) }

  Station { link }
}

pub fn Station.new_serial(edit self) -> Int {
  claim result == old @last_serial + 1 and @last_serial == result

  @last_serial += 1
  @last_serial
}

// The messages whose bytes still have to be kept.
pub fn Station.unfinished_serials(self) -> Set<Int> {
  var serials = Set<Int>()
  for serial, message in @outgoing {
    if message.is_unfinished() { serials.add(serial) }
  }

  for _, message in @incoming {
    if message.stage is :collecting { serials.add(message.serial) }
  }

  serials
}

pub fn Station.serial_of_outgoing(self, id: Str) -> Int? {
  for serial, message in @outgoing {
    if message.id == id { return serial }
  }

  none
}

pub fn Station.add_piece(edit self, id: MessageId, piece: PieceCopy) -> Verdict {
  claim every earlier: List<PieceCopy> {
    if (old self).records(id, earlier) { @records(id, earlier + [piece]) }
  }

  claim every other: MessageId {
    other == id or identical(@incoming.get(other), (old @incoming).get(other))
  }

  // A sending that comes after its message was released is closed at once.
  claim if not (old @incoming).has(id) and (old self).release_of(id) is not none {
    @incoming.get(id)?.stage is some(:closed(_))
  }

  if not @incoming.has(id) {
    var sending = Incoming.new(@new_serial())
    if @release_of(id) is some(release) { sending.close(release) }
    @incoming[id] = sending
  }

  edit message = @incoming.get(id) else panic("it was just added")
  message.add(piece)
}

// Finds the release of any sending of this id's message.
pub fn Station.release_of(self, id: MessageId) -> Release? {
  for other, sending in @incoming {
    if sending.stage is :released(subject) and message_id.is_same_message(id, other) {
      return Release { serial: sending.serial, subject }
    }
  }

  none
}

// Stops collecting a sending if another of its message has been released.
pub fn Station.close_if_released(edit self, id: MessageId) {
  claim if (old self).release_of(id) is not none {
    @incoming.get(id)?.stage is not some(:collecting)
  }

  if @incoming.get(id)?.stage is some(:collecting) and @release_of(id) is some(release) {
    edit sending = @incoming.get(id) else panic("it's being collected")
    sending.close(release)
  }
}

pub fn Station.is_ready(self, id: MessageId) -> Bool {
  @incoming.get(id) is some(message) and message.is_ready() and @release_of(id) is none
}

pub fn Station.mark_released(edit self, id: MessageId, take subject: Text, edition: Edition?) {
  proved require @is_ready(id)
  proved require if edition is some(new) { new.number > @shelf.newest(new.list) }
  claim if edition is some(new) { @shelf.newest(new.list) == new.number }
  claim @incoming.get(id)?.stage is some(:released(_))

  edit message = @incoming.get(id) else panic("the message is ready")
  message.mark_released(subject)
  if edition is some(new) { @shelf.add(new) }
}

// For a message whose pieces are all here, but don't make a sound email.
pub fn Station.block(edit self, id: MessageId, take reason: Text) {
  proved require @is_ready(id)
  claim @incoming.get(id)?.stage is some(:blocked(_))

  edit message = @incoming.get(id) else panic("the message is ready")
  message.block(reason)
}

pub fn Station.room_on(self, day: Date) -> Size { @ledger.room_on(day, @link.allowance) }

pub fn Station.charge(edit self, day: Date, size: Size) {
  proved require size <= @room_on(day)

  @ledger.charge(day, size, @link.allowance)
}

pub fn Station.mark_sent(edit self, source: Source, now: Moment) {
  match source {
    :piece(serial, index) => {
      edit message = @outgoing.get(serial) else panic("a candidate's message is in the station")
      message.mark_sent(index, now)
    }
    :receipt(_, id) => {
      edit message = @incoming.get(id) else panic("a candidate's message is in the station")
      message.mark_answered(now)
    }
  }
}

// Gives up on a message in either direction.
pub fn Station.cancel(edit self, serial: Int) {
  if edit @outgoing.get(serial) is some(message) and message.is_unfinished() {
    message.stage = :canceled
    return
  }

  for _, edit message in @incoming {
    if message.serial == serial and message.stage is :collecting {
      message.block("it was canceled")
      return
    }
  }

  fail Refusal { reason: "no unfinished message has the number {serial}" }
}

// Returns how many messages it forgot.
pub fn Station.forget_finished(edit self) -> Int {
  // Every finished outgoing message is forgotten, and no other is touched.
  claim every serial, was in old @outgoing {
    @outgoing.get(serial) is some(kept)
      and if was.stage is :delivered | :canceled | :replaced {
        kept.is_forgotten
          and kept.id == was.id
          and kept.stage == was.stage
          and kept.listing == was.listing
      } else {
        identical(kept, was)
      }
  }

  // An incoming one is forgotten just if it has ended, and has no receipt due.
  claim every now: Moment {
    every id, was in old @incoming {
      is_finished = was.stage is not :collecting and was.due_answer(now) is none
      @incoming.get(id)?.is_forgotten == (was.is_forgotten or is_finished)
    }
  }

  // Whenever the next `send` comes, it has the same receipts and pieces to offer.
  claim every now: Moment {
    every id, was in old @incoming {
      @incoming.get(id) is some(kept) and kept.due_answer(now) == was.due_answer(now)
    }
  }

  claim every now: Moment {
    every serial, was in old @outgoing {
      @outgoing.get(serial) is some(kept)
        and lists.due_indexes(@outgoing, kept, now) == lists.due_indexes(old @outgoing, was, now)
    }
  }

  var count = 0
  for _, edit message in @outgoing {
    if message.forget() { count += 1 }
  }

  for _, edit message in @incoming {
    if message.forget() { count += 1 }
  }

  count
}
