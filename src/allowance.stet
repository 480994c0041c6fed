// Counts the bytes that have been sent on each day.
import bytes { Bytes }
import time { Date }

// Every day is kept, so that a clock which is set back can't renew an allowance.
pub type Ledger { spent: Map<Date, Size> = Map() }
pub Ledger is Bytes

pub fn Ledger.new() -> Ledger { Ledger {} }

pub fn Ledger.spent_on(self, day: Date) -> Size { @spent.get(day) else 0 }

// More than the allowance may have been spent, if it has been lowered since.
pub fn Ledger.room_on(self, day: Date, allowance: Size) -> Size {
  max(allowance - @spent_on(day), 0)
}

pub fn Ledger.charge(edit self, day: Date, size: Size, allowance: Size) {
  proved require size <= @room_on(day, allowance)
  claim @spent_on(day) == (old self).spent_on(day) + size
  claim size == 0 or @spent_on(day) <= allowance
  claim every other: Date {
    other == day or @spent_on(other) == (old self).spent_on(other)
  }

  @spent[day] = @spent_on(day) + size
}
