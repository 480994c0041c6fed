// A message that this station sends, and how far each of its pieces has got.
import bytes { Bytes }
import ./assembly { Assembly }
import ./edition { Changed, Edition, Header }
import ./message_id { MessageId }
import ./patience
import ./receipt { Receipt, Request }

// The most urgent comes first.
pub type Urgency = urgent | normal | low

// `acknowledged` holds the time at which the receipt was written.
pub type Progress = due | sent | acknowledged(Moment)

pub data Slot {
  offset: Size,  // where the piece starts in the spool's file
  size: Size,
  progress: Progress = :due,
  went: Moment? = none,  // when it was last sent
} where progress is not :sent or went is not none

pub Slot is Bytes {
  version = 2
  fn upgrade(take old: SlotV1) -> Slot { old.upgraded() }
}

pub type Stage = sending | delivered | refused | canceled | replaced

// What a message that's an edition has besides. A retry takes it over.
pub data Listing {
  edition: Edition,
  checksum: Text,  // of the whole file
  base: Edition?,
  is_whole: Bool = true,
  has_begun: Bool = false,
}

pub fn Listing.header(self) -> Header {
  if @base is some(base) and not @is_whole {
    Header { edition: @edition, changed: Changed { base: base.number, checksum: @checksum } }
  } else {
    Header { edition: @edition }
  }
}

pub data Outgoing {
  id: MessageId,
  subject: Text,
  urgency: Urgency,
  slots: List<Slot>,  // The piece with the number n is `slots[n - 1]`.
  stage: Stage = :sending,
  heard: List<Receipt> = [],
  listing: Listing? = none,
  is_forgotten: Bool = false,
}

pub fn Outgoing.number_in(self, list: Str) -> Int? {
  edition = (try @listing).edition
  if edition.list == list { edition.number } else { none }
}

// A refused message is kept, so that it can be retried.
pub fn Outgoing.is_unfinished(self) -> Bool { @stage is :sending | :refused }

// Returns false if it's unfinished, or already forgotten. The id is kept to recognize late
// receipts, and the stage and listing to give later editions their numbers and bases.
pub fn Outgoing.forget(edit self) -> Bool {
  if @is_forgotten or @is_unfinished() { return false }

  self = Outgoing { ..self, subject: "", slots: [], heard: [], is_forgotten: true }
  true
}

pub fn Outgoing.mark_sent(edit self, index: Size, now: Moment) {
  @slots[index] = Slot { ..@slots[index], progress: :sent, went: now }
  if edit @listing is some(listing) { listing.has_begun = true }
}

// Returns false for a receipt that has been heard before, and for any once the message is
// forgotten.
pub fn Outgoing.hear(edit self, receipt: Receipt) -> Bool {
  claim if old @is_forgotten {
    not result
  } else {
    result == not (old @heard).has(receipt) and @heard.has(receipt)
  }

  claim result or identical(self, old self)

  // A receipt makes a piece due again only by asking for it.
  claim @slots.size == (old @slots).size
  claim every index in 0..@slots.size {
    if @slots[index].progress is :due and (old @slots)[index].progress is not :due {
      receipt.answer is :resend(request) and request.asks_for(index + 1)
    }
  }

  // A new request brings back each piece that it asks for and shows to be lost. It acknowledges the
  // pieces that it says have arrived, and changes no others.
  claim every index, slot in @slots {
    was = (old @slots)[index]
    if result and receipt.answer is :resend(request) and request.asks_for(index + 1) {
      slot.progress
        == if (old self).is_lost(was, request, receipt.written) { :due } else { was.progress }
    } else if result and receipt.answer is :resend(request) and request.acknowledges(index + 1) {
      slot.progress is :acknowledged(_)
    } else {
      slot.progress == was.progress
    }
  }

  // No receipt changes when a piece last went.
  claim every index, slot in @slots { slot.went == (old @slots)[index].went }

  // Whatever the other end holds, a true request never brings back a piece that has arrived there,
  // or acknowledges one that hasn't. A total that's too low is left for the checksum to catch.
  claim every far_end: Assembly {
    if receipt.answer is :resend(request) and far_end.bears_out(request) {
      every number in 1..=min(@slots.size, far_end.total else @slots.size) {
        now = @slots[number - 1].progress
        now == (old @slots)[number - 1].progress or (now is :due) != far_end.held.has(number)
      }
    }
  }

  // No piece goes twice for being late, so long as batches are taken in whole, in order and within
  // 60 hours.
  claim every since: Moment {
    if (old self).is_only_late(receipt, since) {
      every index, slot in old @slots {
        if slot.progress is :sent { @slots[index].progress is not :due }
      }
    }
  }

  // Only the other end's word stops a message, and nothing that it says starts one again.
  claim if result {
    match receipt.answer {
      :complete => @stage is :delivered
      :refused => if old @stage is :sending { @stage is :refused } else { @stage == old @stage }
      :resend(_) => @stage == old @stage
    }
  }

  if @is_forgotten or @heard.has(receipt) { return false }
  @heard.push(receipt)

  match receipt.answer {
    :complete => @stage = :delivered
    :refused => if @stage is :sending { @stage = :refused }
    :resend(request) => {
      arrived = @latest_arrived(request, receipt.written)
      for index, edit slot in @slots {
        slot.progress = slot.progress_after(index + 1, request, receipt.written, arrived)
      }
    }
  }

  true
}

// When the request was written, the batches from `since` on were still on their way, and every
// earlier one had arrived.
spec fn Outgoing.is_only_late(self, receipt: Receipt, since: Moment) -> Bool {
  receipt.written - since < 60h
    and receipt.answer is :resend(request)
    and every index, slot in @slots {
      if slot.went is some(at) {
        if at < since {
          not request.asks_for(index + 1)
        } else {
          not request.acknowledges(index + 1)
        }
      }
    }
}

// Whether a request that asks for this piece shows that it's lost.
spec fn Outgoing.is_lost(self, slot: Slot, request: Request, written: Moment) -> Bool {
  match slot.progress {
    :due => false
    :acknowledged(since) => since < written
    :sent => slot.went is some(at) and (written - at >= 60h or @is_overtaken(at, request, written))
  }
}

// The request newly acknowledges a piece that last went between `at` and `written`.
spec fn Outgoing.is_overtaken(self, at: Moment, request: Request, written: Moment) -> Bool {
  any index, slot in @slots {
    request.acknowledges(index + 1)
      and slot.progress is not :acknowledged(_)
      and slot.went is some(went)
      and at <= went <= written
  }
}

// The latest time, up to `written`, at which a piece went that the request newly acknowledges.
fn Outgoing.latest_arrived(self, request: Request, written: Moment) -> Moment? {
  claim every at: Moment {
    @is_overtaken(at, request, written) == (result is some(latest) and at <= latest)
  }

  var latest: Moment? = none
  for index, slot in @slots {
    if slot.progress is :acknowledged(_) or not request.acknowledges(index + 1) { continue }
    if slot.went is some(went) and went <= written { latest = max(went, latest else went) }
  }

  latest
}

// Mail crosses and overtakes other mail, so a request can't undo what happened after it was
// written, and a piece that it asks for may only be late.
fn Slot.progress_after(
  self,
  number: Int,
  request: Request,
  written: Moment,
  latest_arrived: Moment?,
) -> Progress {
  if request.asks_for(number) {
    match @progress {
      :due => :due
      :sent => {
        went = @went else panic("a sent piece has its time")
        is_overtaken = latest_arrived is some(latest) and went <= latest
        if is_overtaken or written - went >= patience.longest_wait { :due } else { :sent }
      }
      :acknowledged(at) => if at < written { :due } else { @progress }  // The other end lost it.
    }
  } else if request.acknowledges(number) and @progress is not :acknowledged(_) {
    :acknowledged(written)
  } else {
    @progress
  }
}

// Returns the indexes of the slots to send now.
pub fn Outgoing.due_indexes(self, now: Moment) -> List<Size> {
  claim every index in result { index < @slots.size }
  claim every j in 0..result.size {
    every i in 0..j { result[i] < result[j] }
  }

  claim @stage is :sending or result.is_empty()

  // Every piece that's due is offered. Any other goes alone, and only when none is due.
  claim every index, slot in @slots {
    if @stage is :sending and slot.progress is :due { result.has(index) }
  }

  claim every index in result {
    @slots[index].progress is :due
      or (result.size == 1 and every slot in @slots { slot.progress is not :due })
  }

  // A message is never left in silence for more than 60 hours after its last piece went.
  claim if @stage is :sending and result.is_empty() {
    any slot in @slots {
      slot.progress is :sent and slot.went is some(at) and now - at < 60h
    }
  }

  if @stage is not :sending { return [] }

  var due = List<Size>()
  for index, slot in @slots {
    if slot.progress is :due { due.push(index) }
  }

  if due.is_empty() and @is_unanswered(now) { [@longest_unanswered()] } else { due }
}

// After a long silence, it may be only the receipt that was lost. So just one piece is sent again,
// and the answer to that says what's missing.
fn Outgoing.is_unanswered(self, now: Moment) -> Bool {
  @slots.all(slot => slot.unanswered_since().map(at => patience.has_run_out(at, now)) else true)
}

fn Outgoing.longest_unanswered(self) -> Size {
  earliest = @slots.filter_map(slot => slot.unanswered_since()).min()
  @slots.find_where(slot => slot.unanswered_since() == earliest) else panic("a message has a piece")
}

fn Slot.unanswered_since(self) -> Moment? {
  if @progress is :sent { @went } else { none }
}

pub fn slots_for(mails: [List<u8>]) -> List<Slot> {
  var slots = List<Slot>(), offset: Size = 0
  for mail in mails {
    slots.push(Slot { offset, size: mail.size })
    offset += mail.size
  }

  slots
}

// A slot as older stations have it. While it's `sent`, its `went` may be missing or out of date.
data SlotV1 { offset: Size, size: Size, progress: ProgressV1 = :due, went: Moment? = none }
type ProgressV1 = due | sent(Moment) | acknowledged(Moment)
pub SlotV1 is Bytes

fn SlotV1.upgraded(self) -> Slot {
  SlotV1 { offset, size, progress, went } = self
  match progress {
    :due => Slot { offset, size, progress: :due, went }
    :sent(at) => Slot { offset, size, progress: :sent, went: at }
    :acknowledged(at) => Slot { offset, size, progress: :acknowledged(at), went }
  }
}
