// All that one end of the link remembers, apart from the bytes of the mail itself.
import bytes { Bytes }
import ./link { Link }
import ./outgoing { Outgoing }

pub data Station {
  link: Link,
  last_serial: Int = 0,  // Messages are numbered for the user, in one series for both directions.
  outgoing: List<Outgoing> = [],
}

pub Station is Bytes

pub fn Station.new_serial(edit self) -> Int {
  @last_serial += 1
  @last_serial
}

// The messages whose bytes still have to be kept.
pub fn Station.unfinished_serials(self) -> Set<Int> {
  Set.of(@outgoing.map(message => message.serial))
}
