fn piece(number: Number, total: Number?, contents: u8 = 0) -> PieceCopy {
  PieceCopy { number, total, digest: [contents; 32] }
}

fn is_complete_after(arrivals: [PieceCopy]) -> Bool {
  var assembly = Assembly.new()
  for arrival in arrivals { _ = assembly.add(arrival) }
  assembly.is_complete()
}

test "pieces may be repeated and out of order" {
  var assembly = Assembly.new()
  expect assembly.add(piece(2, none)) == :new
  expect assembly.add(piece(3, 3)) == :new
  expect assembly.add(piece(2, 3)) == :repeated
  expect not assembly.is_complete()
  expect assembly.add(piece(1, none)) == :new
  expect assembly.is_complete()
}

test "a conflict isn't settled by more good copies" {
  expect not is_complete_after([piece(1, 2), piece(1, 2, 9), piece(1, 2), piece(2, 2)])
}

test "a huge total costs nothing" { expect not is_complete_after([piece(1, 1 << 48)]) }

type Few = Int where 1 <= it <= 3

test "matches a model that looks at all the arrivals at once" (arrivals: List<(Few, Few?, Bool)>) {
  var copies = List<PieceCopy>(), totals = Set<Int>()
  for (number, total, is_altered) in arrivals {
    copies.push(piece(number, total, if is_altered and number == 2 { 1 } else { 0 }))
    if total is some(given) { totals.add(given) }
  }

  numbers = Set.of(copies.map(copied => Int(copied.number)))
  versions = Set.of(copies.map(copied => (copied.number, copied.digest[0])))
  expected = totals.keys() == [numbers.size]
    and numbers.all(number => number <= numbers.size)
    and versions.size == numbers.size
  expect is_complete_after(copies) == expected
}

test "a request lists the runs of missing pieces" {
  var assembly = Assembly.new()
  for number in [5, 2, 6] { _ = assembly.add(piece(number, none)) }
  early: List<Gap> = [Gap { first: 1, last: 1 }, Gap { first: 3, last: 4 }]
  expect assembly.request().gaps == early + [Gap { first: 7, last: no_end }]

  _ = assembly.add(piece(7, 7))
  expect assembly.request().gaps == early
}
