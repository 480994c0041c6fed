// Which editions of the other end's lists this station has released, as far as it keeps them.
import bytes { Bytes }
import ./edition { Edition, EditionNumber, ListName }

// The sender may take an older one for the base, if it canceled newer ones that still arrived.
const kept_per_list = 3

pub type Shelf { kept: Map<ListName, List<EditionNumber>> = Map() }  // oldest first
pub Shelf is Bytes

pub fn Shelf.new() -> Shelf { Shelf {} }

// Returns 0 if none of the list's editions has been released.
pub fn Shelf.newest(self, list: ListName) -> Int {
  if @kept.get(list) is some(numbers) and numbers.last() is some(number) { number } else { 0 }
}

pub fn Shelf.keeps(self, edition: Edition) -> Bool {
  @kept.get(edition.list) is some(numbers) and numbers.has(edition.number)
}

pub fn Shelf.editions(self) -> List<Edition> {
  var editions = List<Edition>()
  for list, numbers in @kept {
    for number in numbers { editions.push(Edition { list, number }) }
  }

  editions
}

pub fn Shelf.add(edit self, edition: Edition) {
  proved require edition.number > @newest(edition.list)
  claim @newest(edition.list) == edition.number
  claim every list: ListName {
    list == edition.list or @newest(list) == (old self).newest(list)
  }

  edit numbers = @kept.get_or_insert(edition.list, [])
  if numbers.size == kept_per_list { _ = numbers.remove(0) }
  numbers.push(edition.number)
}
