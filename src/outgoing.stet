// A message that this station sends, and how far each of its pieces has got.
import bytes { Bytes }
import ./edition { Changed, Edition, Header }
import ./message_id { MessageId }
import ./patience
import ./receipt { Receipt }
import ./resending

// The most urgent comes first.
pub type Urgency = urgent | normal | low

// `acknowledged` holds the time at which the receipt was written.
pub type Progress = due | sent | acknowledged(Moment)

pub data Slot {
  offset: Size,  // where the piece starts in the spool's file
  size: Size,
  progress: Progress = :due,
  went: Moment? = none,  // when it was last sent
} where progress is not :sent or went is not none

pub Slot is Bytes {
  version = 2
  fn upgrade(take old: SlotV1) -> Slot { old.upgraded() }
}

pub type Stage = sending | delivered | refused | canceled | replaced

// What a message that's an edition has besides. A retry takes it over.
pub data Listing {
  edition: Edition,
  checksum: Text,  // of the whole file
  base: Edition?,
  is_whole: Bool = true,
  has_begun: Bool = false,
}

pub fn Listing.header(self) -> Header {
  if @base is some(base) and not @is_whole {
    Header { edition: @edition, changed: Changed { base: base.number, checksum: @checksum } }
  } else {
    Header { edition: @edition }
  }
}

pub data Outgoing {
  id: MessageId,
  subject: Text,
  urgency: Urgency,
  slots: List<Slot>,  // The piece with the number n is `slots[n - 1]`.
  stage: Stage = :sending,
  heard: List<Receipt> = [],
  listing: Listing? = none,
  is_forgotten: Bool = false,
}

pub fn Outgoing.number_in(self, list: Str) -> Int? {
  edition = (try @listing).edition
  if edition.list == list { edition.number } else { none }
}

// A refused message is kept, so that it can be retried.
pub fn Outgoing.is_unfinished(self) -> Bool { @stage is :sending | :refused }

// Returns false if it's unfinished, or already forgotten. The id is kept to recognize late
// receipts, and the stage and listing to give later editions their numbers and bases.
pub fn Outgoing.forget(edit self) -> Bool {
  if @is_forgotten or @is_unfinished() { return false }

  self = Outgoing { ..self, subject: "", slots: [], heard: [], is_forgotten: true }
  true
}

pub fn Outgoing.mark_sent(edit self, index: Size, now: Moment) {
  @slots[index] = Slot { ..@slots[index], progress: :sent, went: now }
  if edit @listing is some(listing) { listing.has_begun = true }
}

// Returns false for a receipt that has been heard before, and for any once the message is
// forgotten.
pub fn Outgoing.hear(edit self, receipt: Receipt) -> Bool {
  claim if old @is_forgotten {
    not result
  } else {
    result == not (old @heard).has(receipt) and @heard.has(receipt)
  }

  claim result or identical(self, old self)

  // Only a new request changes the pieces.
  claim if result and receipt.answer is :resend(request) {
    @slots == resending.slots_after(old @slots, request, receipt.written)
  } else {
    @slots == old @slots
  }

  // Only the other end's word stops a message, and nothing that it says starts one again.
  claim if result {
    match receipt.answer {
      :complete => @stage is :delivered
      :refused => if old @stage is :sending { @stage is :refused } else { @stage == old @stage }
      :resend(_) => @stage == old @stage
    }
  }

  if @is_forgotten or @heard.has(receipt) { return false }
  @heard.push(receipt)

  match receipt.answer {
    :complete => @stage = :delivered
    :refused => if @stage is :sending { @stage = :refused }
    :resend(request) => @slots = resending.slots_after(@slots, request, receipt.written)
  }

  true
}

// Returns the indexes of the slots to send now.
pub fn Outgoing.due_indexes(self, now: Moment) -> List<Size> {
  claim every index in result { index < @slots.size }
  claim every j in 0..result.size {
    every i in 0..j { result[i] < result[j] }
  }

  claim @stage is :sending or result.is_empty()

  // Every piece that's due is offered. Any other goes alone, and only when none is due.
  claim every index, slot in @slots {
    if @stage is :sending and slot.progress is :due { result.has(index) }
  }

  claim every index in result {
    @slots[index].progress is :due
      or (result.size == 1 and every slot in @slots { slot.progress is not :due })
  }

  // A message is never left in silence for more than 60 hours after its last piece went.
  claim if @stage is :sending and result.is_empty() {
    any slot in @slots {
      slot.progress is :sent and slot.went is some(at) and now - at < 60h
    }
  }

  if @stage is not :sending { return [] }

  var due = List<Size>()
  for index, slot in @slots {
    if slot.progress is :due { due.push(index) }
  }

  if due.is_empty() and @is_unanswered(now) { [@longest_unanswered()] } else { due }
}

// After a long silence, it may be only the receipt that was lost. So just one piece is sent again,
// and the answer to that says what's missing.
fn Outgoing.is_unanswered(self, now: Moment) -> Bool {
  @slots.all(slot => slot.unanswered_since().map(at => patience.has_run_out(at, now)) else true)
}

fn Outgoing.longest_unanswered(self) -> Size {
  earliest = @slots.filter_map(slot => slot.unanswered_since()).min()
  @slots.find_where(slot => slot.unanswered_since() == earliest) else panic("a message has a piece")
}

fn Slot.unanswered_since(self) -> Moment? {
  if @progress is :sent { @went } else { none }
}

// A slot as older stations have it. While it's `sent`, its `went` may be missing or out of date.
data SlotV1 { offset: Size, size: Size, progress: ProgressV1 = :due, went: Moment? = none }
type ProgressV1 = due | sent(Moment) | acknowledged(Moment)
pub SlotV1 is Bytes

fn SlotV1.upgraded(self) -> Slot {
  SlotV1 { offset, size, progress, went } = self
  match progress {
    :due => Slot { offset, size, progress: :due, went }
    :sent(at) => Slot { offset, size, progress: :sent, went: at }
    :acknowledged(at) => Slot { offset, size, progress: :acknowledged(at), went }
  }
}
