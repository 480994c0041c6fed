// The rules for the lists that this station sends. All that's known of an edition is in its
// sendings, which are the message that it was queued as and that message's retries.
import ./edition { Edition, EditionNumber, ListName }
import ./outgoing { Listing, Outgoing, Urgency }

// A base and the edition that's waiting for it may both be unfinished.
const kept_after_delivered = 2

// By serial number.
type Sendings = Map<Int, Outgoing>

pub fn next_edition(sendings: Sendings, list: ListName) -> Edition {
  // No number is used twice, even if its edition was replaced or canceled.
  claim result.list == list
  claim every _, message in sendings {
    if message.number_in(list) is some(number) { number < result.number }
  }

  var newest = 0
  for _, message in sendings {
    if message.number_in(list) is some(number) { newest = max(newest, number) }
  }

  Edition { list, number: newest + 1 }
}

// Finds the newest edition that has begun and isn't canceled.
pub fn next_base(sendings: Sendings, list: Str) -> Listing? {
  var newest: Listing? = none
  for _, message in sendings {
    listing = message.listing else continue
    if listing.edition.list == list
        and listing.has_begun
        and message.stage is not :canceled
        and listing.edition.number > (newest?.edition.number else 0) {
      newest = listing
    }
  }

  newest
}

// Returns the numbers of the messages that it replaced.
pub fn replace_unbegun(edit sendings: Sendings, list: Str) -> List<Int> {
  var replaced = List<Int>()
  for serial, edit message in sendings {
    listing = message.listing else continue
    if listing.edition.list == list and not listing.has_begun and message.is_unfinished() {
      message.stage = :replaced
      replaced.push(serial)
    }
  }

  replaced
}

// Returns none unless the message is an edition that's waiting.
pub fn awaited_base(sendings: Sendings, message: Outgoing) -> Edition? {
  base = try (try message.listing).base
  if message.is_unfinished() and not is_delivered(sendings, base) { base } else { none }
}

fn is_delivered(sendings: Sendings, edition: Edition) -> Bool {
  sendings.any((_, message) => message.stage is :delivered and message.listing?.edition == edition)
}

fn is_waiting_for(sendings: Sendings, message: Outgoing, base: Outgoing) -> Bool {
  base.listing is some(listing) and awaited_base(sendings, message) == listing.edition
}

// Returns the numbers of the messages that are waiting for this one.
pub fn waiting_for(sendings: Sendings, base: Outgoing) -> List<Int> {
  var serials = List<Int>()
  if base.listing is none { return serials }

  for serial, message in sendings {
    if is_waiting_for(sendings, message, base) { serials.push(serial) }
  }

  serials
}

// Returns the indexes of the message's slots to send now.
pub fn due_indexes(sendings: Sendings, message: Outgoing, now: Moment) -> List<Size> {
  if awaited_base(sendings, message) is none { message.due_indexes(now) } else { [] }
}

// A base goes as urgently as the edition that's waiting for it, if that's the more urgent.
pub fn urgency_of(sendings: Sendings, message: Outgoing) -> Urgency {
  var urgency = message.urgency
  if message.listing is none { return urgency }

  for _, other in sendings {
    if Int(other.urgency) < Int(urgency) and is_waiting_for(sendings, other, message) {
      urgency = other.urgency
    }
  }

  urgency
}

// The editions whose files are kept, since they may yet be a base. Those are each list's newest
// delivered one and the newest after it. A canceled one counts if it has begun, as it may arrive.
pub fn possible_bases(sendings: Sendings) -> List<Edition> {
  var delivered = Map<ListName, EditionNumber>(), others = Map<ListName, Set<EditionNumber>>()
  for _, message in sendings {
    listing = message.listing else continue
    Edition { list, number } = listing.edition
    if listing.has_begun and message.stage is :delivered {
      delivered[list] = max(delivered.get(list) else number, number)
    } else if listing.has_begun or message.is_unfinished() {
      others.get_or_insert(list, Set()).add(number)
    }
  }

  var editions = delivered.map((list, number) => Edition { list, number })
  for list, numbers in others {
    later = numbers.keys().filter(number => number > (delivered.get(list) else 0)).sorted()
    for number in later.last_items(kept_after_delivered) { editions.push(Edition { list, number }) }
  }

  editions
}
