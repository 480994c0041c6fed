// The rules for the lists that this station sends. All that's known of an edition is in its
// sendings, which are the message that it was queued as and that message's retries.
import ./edition { Edition, ListName }
import ./outgoing { Outgoing }

// By serial number.
type Sendings = Map<Int, Outgoing>

pub fn next_edition(sendings: Sendings, list: ListName) -> Edition {
  // No number is used twice, even if its edition was replaced or canceled.
  claim result.list == list and result.number >= 1
  claim every _, message in sendings {
    if message.number_in(list) is some(number) { number < result.number }
  }

  var newest = 0
  for _, message in sendings {
    if message.number_in(list) is some(number) { newest = max(newest, number) }
  }

  Edition { list, number: newest + 1 }
}
