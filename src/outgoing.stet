// A message that this station sends, and how far each of its pieces has got.
import ./message_id { MessageId }
import ./patience
import ./receipt { Receipt, Request }

// The most urgent comes first.
pub type Urgency = urgent | normal | low

// `acknowledged` holds the time at which the receipt was written.
pub type Progress = due | sent(Moment) | acknowledged(Moment)

// `offset` is where the piece starts in the spool's file.
pub data Slot { offset: Size, size: Size, progress: Progress = :due }

pub type Stage = sending | delivered | refused | canceled

pub data Outgoing {
  id: MessageId,
  subject: Text,
  urgency: Urgency,
  slots: List<Slot>,  // The piece with the number n is `slots[n - 1]`.
  stage: Stage = :sending,
  heard: List<Receipt> = [],
}

// A refused message is kept, so that it can be retried.
pub fn Outgoing.is_unfinished(self) -> Bool { @stage is :sending | :refused }

// Returns false for a receipt that has been heard before.
pub fn Outgoing.hear(edit self, receipt: Receipt) -> Bool {
  // A receipt makes a piece due again only by asking for it.
  claim @slots.size == (old @slots).size
  claim every index in 0..@slots.size {
    if @slots[index].progress is :due and (old @slots)[index].progress is not :due {
      receipt.answer is :resend(request) and request.asks_for(index + 1)
    }
  }

  if @heard.has(receipt) { return false }
  @heard.push(receipt)

  match receipt.answer {
    :complete => @stage = :delivered
    :refused => if @stage is :sending { @stage = :refused }
    :resend(request) => for index, edit slot in @slots {
      slot.progress = progress_after(slot.progress, index + 1, request, receipt.written)
    }
  }

  true
}

// Mail crosses and overtakes other mail, so a request can't undo what happened after it was
// written.
fn progress_after(progress: Progress, number: Int, request: Request, written: Moment) -> Progress {
  if request.asks_for(number) {
    match progress {
      :due => :due
      :sent(at) => if at <= written { :due } else { progress }
      :acknowledged(at) => if at < written { :due } else { progress }  // The other end has lost it.
    }
  } else if request.acknowledges(number) and progress is not :acknowledged(_) {
    :acknowledged(written)
  } else {
    progress
  }
}

// Returns the indexes of the slots to send now.
pub fn Outgoing.due_indexes(self, now: Moment) -> List<Size> {
  if @stage is not :sending { return [] }

  var due = List<Size>()
  for index, slot in @slots {
    if slot.progress is :due { due.push(index) }
  }

  if due.is_empty() and @is_unanswered(now) { [@longest_unanswered()] } else { due }
}

// After a long silence, it may be only the receipt that was lost. So just one piece is sent again,
// and the answer to that says what's missing.
fn Outgoing.is_unanswered(self, now: Moment) -> Bool {
  @slots.all(slot => slot.sent_at().map(at => patience.has_run_out(at, now)) else true)
}

fn Outgoing.longest_unanswered(self) -> Size {
  earliest = @slots.filter_map(slot => slot.sent_at()).min()
  @slots.find_where(slot => slot.sent_at() == earliest) else panic("a message has a piece")
}

fn Slot.sent_at(self) -> Moment? {
  if @progress is :sent(at) { at } else { none }
}

pub fn slots_for(mails: [List<u8>]) -> List<Slot> {
  var slots = List<Slot>(), offset: Size = 0
  for mail in mails {
    slots.push(Slot { offset, size: mail.size })
    offset += mail.size
  }

  slots
}
