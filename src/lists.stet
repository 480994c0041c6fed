// The rules for the lists that this station sends. All that's known of an edition is in its
// sendings, which are the message that it was queued as and that message's retries. Those that are
// forgotten still count.
import ./edition { Edition, EditionNumber, ListName }
import ./outgoing { Listing, Outgoing, Urgency }

// A base and the edition that's waiting for it may both be unfinished.
const kept_after_delivered = 2

// By serial number.
type Sendings = Map<Int, Outgoing>

pub fn next_edition(sendings: Sendings, list: ListName) -> Edition {
  // No number is used twice, even if its edition was replaced or canceled.
  claim result.list == list
  claim every _, message in sendings {
    if message.number_in(list) is some(number) { number < result.number }
  }

  var newest = 0
  for _, message in sendings {
    if message.number_in(list) is some(number) { newest = max(newest, number) }
  }

  Edition { list, number: newest + 1 }
}

// Finds the newest edition that has begun and isn't canceled.
pub fn next_base(sendings: Sendings, list: Str) -> Listing? {
  claim if result is some(base) {
    any _, message in sendings { message.listing == base and can_be_base(message, list) }
  }

  claim every _, message in sendings {
    if can_be_base(message, list) and message.listing is some(listing) {
      result is some(base) and base.edition.number >= listing.edition.number
    }
  }

  var newest: Listing? = none
  for _, message in sendings {
    listing = message.listing else continue
    if listing.edition.list == list
        and listing.has_begun
        and message.stage is not :canceled
        and listing.edition.number > (newest?.edition.number else 0) {
      newest = listing
    }
  }

  newest
}

spec fn can_be_base(message: Outgoing, list: Str) -> Bool {
  message.listing is some(listing)
    and listing.edition.list == list
    and listing.has_begun
    and message.stage is not :canceled
}

// Returns the numbers of the messages that it replaced.
pub fn replace_unbegun(edit sendings: Sendings, list: Str) -> List<Int> {
  // Nothing else is lost: no ordinary message, no other list's edition, and none that has begun.
  claim every serial, was in old sendings {
    if was.number_in(list) is not none and was.listing?.has_begun == false and was.is_unfinished() {
      sendings.get(serial)?.stage is some(:replaced)
    } else {
      identical(sendings.get(serial), was)
    }
  }

  var replaced = List<Int>()
  for serial, edit message in sendings {
    listing = message.listing else continue
    if listing.edition.list == list and not listing.has_begun and message.is_unfinished() {
      message.stage = :replaced
      replaced.push(serial)
    }
  }

  replaced
}

// Returns none unless the message is an edition that's waiting.
pub fn awaited_base(sendings: Sendings, message: Outgoing) -> Edition? {
  base = try (try message.listing).base
  if message.is_unfinished() and not is_delivered(sendings, base) { base } else { none }
}

fn is_delivered(sendings: Sendings, edition: Edition) -> Bool {
  sendings.any((_, message) => message.stage is :delivered and message.listing?.edition == edition)
}

fn is_waiting_for(sendings: Sendings, message: Outgoing, base: Outgoing) -> Bool {
  base.listing is some(listing) and awaited_base(sendings, message) == listing.edition
}

// Returns the numbers of the messages that are waiting for this one.
pub fn waiting_for(sendings: Sendings, base: Outgoing) -> List<Int> {
  var serials = List<Int>()
  if base.listing is none { return serials }

  for serial, message in sendings {
    if is_waiting_for(sendings, message, base) { serials.push(serial) }
  }

  serials
}

// Returns the indexes of the message's slots to send now.
pub fn due_indexes(sendings: Sendings, message: Outgoing, now: Moment) -> List<Size> {
  // Nothing of an edition goes before its base is delivered, and nothing else is held back.
  claim if message.listing?.base is some(base) and not has_arrived(sendings, base) {
    result.is_empty()
  } else {
    result == message.due_indexes(now)
  }

  if awaited_base(sendings, message) is none { message.due_indexes(now) } else { [] }
}

spec fn has_arrived(sendings: Sendings, edition: Edition) -> Bool {
  any _, message in sendings {
    message.listing?.edition == edition and message.stage is :delivered
  }
}

spec fn waits(sendings: Sendings, message: Outgoing, base: Outgoing) -> Bool {
  base.listing is some(listing)
    and message.listing?.base == listing.edition
    and message.is_unfinished()
    and not has_arrived(sendings, listing.edition)
}

// A base goes as urgently as the edition that's waiting for it, if that's the more urgent.
pub fn urgency_of(sendings: Sendings, message: Outgoing) -> Urgency {
  claim Int(result) <= Int(message.urgency)
  claim every _, other in sendings {
    if waits(sendings, other, message) { Int(result) <= Int(other.urgency) }
  }

  claim result == message.urgency
    or any _, other in sendings { waits(sendings, other, message) and result == other.urgency }

  var urgency = message.urgency
  if message.listing is none { return urgency }

  for _, other in sendings {
    if Int(other.urgency) < Int(urgency) and is_waiting_for(sendings, other, message) {
      urgency = other.urgency
    }
  }

  urgency
}

// The editions whose files are kept, since they may yet be a base. Those are each list's newest
// delivered one and the newest after it. A canceled one counts if it has begun, as it may arrive,
// but not once it's forgotten, as its receipt would then be ignored.
pub fn possible_bases(sendings: Sendings) -> List<Edition> {
  var delivered = Map<ListName, EditionNumber>(), others = Map<ListName, Set<EditionNumber>>()
  for _, message in sendings {
    listing = message.listing else continue
    Edition { list, number } = listing.edition
    if listing.has_begun and message.stage is :delivered {
      delivered[list] = max(delivered.get(list) else number, number)
    } else if (listing.has_begun and not message.is_forgotten) or message.is_unfinished() {
      others.get_or_insert(list, Set()).add(number)
    }
  }

  var editions = delivered.map((list, number) => Edition { list, number })
  for list, numbers in others {
    later = numbers.keys().filter(number => number > (delivered.get(list) else 0)).sorted()
    for number in later.last_items(kept_after_delivered) { editions.push(Edition { list, number }) }
  }

  editions
}
