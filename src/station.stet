// All that one end of the link remembers, apart from the bytes of the mail itself.
import bytes { Bytes }
import time { Date }
import ./allowance { Ledger }
import ./batch { Source }
import ./incoming { Incoming, Stage }
import ./link { Link }
import ./message_id { MessageId }
import ./outgoing { Outgoing }
import ./refusal { Refusal }

pub data Station {
  link: Link,
  last_serial: Int = 0,  // Messages are numbered for the user, in one series for both directions.
  outgoing: Map<Int, Outgoing> = Map(),  // by serial number
  incoming: Map<MessageId, Incoming> = Map(),
  ledger: Ledger = Ledger.new(),
}

pub Station is Bytes

pub fn Station.new_serial(edit self) -> Int {
  @last_serial += 1
  @last_serial
}

// The messages whose bytes still have to be kept.
pub fn Station.unfinished_serials(self) -> Set<Int> {
  var serials = Set<Int>()
  for serial, message in @outgoing {
    if message.is_unfinished() { serials.add(serial) }
  }

  for _, message in @incoming {
    if message.stage is :collecting { serials.add(message.serial) }
  }

  serials
}

pub fn Station.serial_of_outgoing(self, id: Str) -> Int? {
  for serial, message in @outgoing {
    if message.id == id { return serial }
  }

  none
}

pub fn Station.collecting_ids(self) -> List<MessageId> {
  @incoming.keys().filter(id => @incoming.get(id)?.stage is some(:collecting))
}

pub fn Station.set_stage(edit self, id: MessageId, take stage: Stage) {
  edit message = @incoming.get(id) else panic("the id came from the station")
  message.stage = stage
}

pub fn Station.room_on(self, day: Date) -> Size { @ledger.room_on(day, @link.allowance) }

pub fn Station.mark_sent(edit self, source: Source, now: Moment) {
  match source {
    :piece(serial, index) => {
      edit message = @outgoing.get(serial) else panic("a candidate's message is in the station")
      message.slots[index].progress = :sent(now)
    }
    :receipt(_, id) => {
      edit message = @incoming.get(id) else panic("a candidate's message is in the station")
      message.answered = now
    }
  }
}

// Gives up on a message in either direction.
pub fn Station.cancel(edit self, serial: Int) {
  if edit @outgoing.get(serial) is some(message) and message.is_unfinished() {
    message.stage = :canceled
    return
  }

  for _, edit message in @incoming {
    if message.serial == serial and message.stage is :collecting {
      message.stage = :blocked("it was canceled")
      message.answered = none
      return
    }
  }

  fail Refusal { reason: "no unfinished message has the number {serial}" }
}
