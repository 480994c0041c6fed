// What a resend request does to a message's pieces.
//
// Mail crosses and overtakes other mail, so a request can't undo what happened after it was
// written, and a piece that it asks for may only be late.
import ./assembly { Assembly }
import ./outgoing { Slot }
import ./patience
import ./receipt { Request }

pub fn slots_after(slots: [Slot], request: Request, written: Moment) -> List<Slot> {
  // It brings back each piece that it asks for and shows to be lost. It acknowledges the pieces
  // that it says have arrived, and changes no others.
  claim result.size == slots.size
  claim every index, slot in slots {
    progress = result[index].progress
    if request.asks_for(index + 1) {
      progress == if is_lost(slot, slots, request, written) { :due } else { slot.progress }
    } else if request.acknowledges(index + 1) {
      progress is :acknowledged(_)
    } else {
      progress == slot.progress
    }
  }

  claim every index, slot in slots { result[index].went == slot.went }

  // Whatever the other end holds, a true request never brings back a piece that has arrived there,
  // or acknowledges one that hasn't. A total that's too low is left for the checksum to catch.
  claim every far_end: Assembly {
    if far_end.bears_out(request) {
      every number in 1..=min(slots.size, far_end.total else slots.size) {
        now = result[number - 1].progress
        now == slots[number - 1].progress or (now is :due) != far_end.held.has(number)
      }
    }
  }

  // No piece goes twice for being late.
  claim every since: Moment {
    if is_only_late(slots, request, written, since) {
      every index, slot in slots {
        if slot.progress is :sent { result[index].progress is not :due }
      }
    }
  }

  arrived = latest_arrived(slots, request, written)
  var after = copy slots
  for index, edit slot in after {
    if request.asks_for(index + 1) {
      if goes_again(slot, written, arrived) { slot.progress = :due }
    } else if request.acknowledges(index + 1) and slot.progress is not :acknowledged(_) {
      slot.progress = :acknowledged(written)
    }
  }

  after
}

// For a piece that a request asks for.
fn goes_again(slot: Slot, written: Moment, arrived: Moment?) -> Bool {
  match slot.progress {
    :due => false
    :sent => {
      went = slot.went else panic("a sent piece has its time")
      (arrived is some(latest) and went <= latest) or written - went >= patience.longest_wait
    }
    :acknowledged(at) => at < written  // The other end has lost it.
  }
}

// The latest time, up to `written`, at which a piece went that the request newly acknowledges.
fn latest_arrived(slots: [Slot], request: Request, written: Moment) -> Moment? {
  claim every at: Moment {
    is_overtaken(at, slots, request, written) == (result is some(latest) and at <= latest)
  }

  var latest: Moment? = none
  for index, slot in slots {
    if slot.progress is :acknowledged(_) or not request.acknowledges(index + 1) { continue }
    if slot.went is some(went) and went <= written { latest = max(went, latest else went) }
  }

  latest
}

// Whether a request that asks for this piece shows that it's lost.
spec fn is_lost(slot: Slot, slots: [Slot], request: Request, written: Moment) -> Bool {
  match slot.progress {
    :due => false
    :acknowledged(since) => since < written
    :sent =>
      slot.went is some(at) and (written - at >= 60h or is_overtaken(at, slots, request, written))
  }
}

// The request newly acknowledges a piece that last went between `at` and `written`.
spec fn is_overtaken(at: Moment, slots: [Slot], request: Request, written: Moment) -> Bool {
  any index, slot in slots {
    request.acknowledges(index + 1)
      and slot.progress is not :acknowledged(_)
      and slot.went is some(went)
      and at <= went <= written
  }
}

// When the request was written, the batches from `since` on had been on their way for less than 60
// hours, and every earlier one had arrived.
spec fn is_only_late(slots: [Slot], request: Request, written: Moment, since: Moment) -> Bool {
  written - since < 60h and every index, slot in slots {
    if slot.went is some(at) {
      if at < since { not request.asks_for(index + 1) } else { not request.acknowledges(index + 1) }
    }
  }
}
