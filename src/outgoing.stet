// A message that this station sends, and how far each of its pieces has got.
import ./message_id { MessageId }

// The most urgent comes first.
pub type Urgency = urgent | normal | low

pub type Progress = due | sent(Moment)

// `offset` is where the piece starts in the spool's file.
pub data Slot { offset: Size, size: Size, progress: Progress = :due }

// The piece with the number n is `slots[n - 1]`.
pub data Outgoing { id: MessageId, subject: Text, urgency: Urgency, slots: List<Slot> }

pub fn Outgoing.due_indexes(self) -> List<Size> {
  var due = List<Size>()
  for index, slot in @slots {
    if slot.progress is :due { due.push(index) }
  }

  due
}

pub fn slots_for(mails: [List<u8>]) -> List<Slot> {
  var slots = List<Slot>(), offset: Size = 0
  for mail in mails {
    slots.push(Slot { offset, size: mail.size })
    offset += mail.size
  }

  slots
}
