import random

const depot = "flour,50\nsugar,20\ntea,5"

fn applied(base: Str, changes: Str) -> Text? { apply(base, changes).map(file => file.utf8_lossy()) }

test "lines are copied and bytes are added, in the order given" {
  expect applied(depot, "add 9\nflour,45\ncopy 2-3\n") == "flour,45\nsugar,20\ntea,5"
  expect applied(depot, "copy 3-3\nadd 2\n0\ncopy 1-1\ncopy 1-1\n")
    == "tea,50\nflour,50\nflour,50\n"
  expect applied("a\r\nb\rc\n", "copy 2-2\n") == "b\rc\n"
  expect applied(depot, "add 9\ncopy 1-1\nadd 1\nx") == "copy 1-1\nx"
  expect applied(depot, "") == ""
}

test "malformed changes are refused" {
  expect applied(depot, each("copy 0-1\n", "copy 2-1\n", "copy 1-4\n", "copy 1\n", "copy 1-\n"))
    is none
  expect applied(depot, each("copy 1-2", "copy 1-2\r\n", "copy  1-2\n", "move 1-2\n", "\n")) is none
  expect applied(depot, each("add 3\nab", "add -1\n", "add +1\na", "add 0", "add 1\na\n")) is none
  expect applied(depot, "{each("add ", "copy 1-")}{Int.max_value()}{each("", "0")}\n") is none
  expect applied(each("", "a\n"), "copy 2-2\n") is none
}

fn changes_between(base: Str, file: Str) -> Text { between(base, file).utf8_lossy() }

test "lines that the base has are copied, even if they've moved" {
  expect changes_between(depot, "flour,45\nsugar,20\ntea,5") == "add 9\nflour,45\ncopy 2-3\n"
  expect changes_between("a\nb\nc\n", "c\nx\ny\na\nb\nz")
    == "copy 3-3\nadd 4\nx\ny\ncopy 1-2\nadd 1\nz"
  expect changes_between(depot, depot) == "copy 1-3\n"
  expect changes_between(depot, "") == "" and changes_between("", "a\n") == "add 2\na\n"
}

test "a line with no LF isn't the same as one with it" {
  expect changes_between(depot, "{depot}\n") == "copy 1-2\nadd 6\ntea,5\n"
  expect changes_between("{depot}\n", depot) == "copy 1-2\nadd 5\ntea,5"
}

test "any file is made from any base" (base: List<u8>, file: List<u8>) {
  expect apply(base, between(base, file)) == file
}

type Line = a | b | c

// Tries every place in the base, for each run in turn. Each copy is given as the lines it copies.
fn plain_changes(base: [Line], file: [Line]) -> List<Text> {
  var steps = List<Text>(), rest = file
  while not rest.is_empty() {
    var size = 0
    for start in 0..base.size {
      while size < rest.size and base[start..].first_items(size + 1) == rest[..size + 1] {
        size += 1
      }
    }

    if size > 0 {
      steps.push("copy {text_of(rest[..size])}")
    } else {
      size = rest.find_where(line => base.has(line)) else rest.size
      steps.push("add {text_of(rest[..size])}")
    }

    rest = rest[size..]
  }

  steps
}

fn text_of(lines: [Line]) -> Text { lines.map(line => "{line}\n").join("") }

test "the instructions are as few as a plain search finds" (base: List<Line>, file: List<Line>) {
  var steps = List<Text>()
  for line in changes_between(text_of(base), text_of(file)).lines() {
    if line.starts_with("copy ") {
      steps.push("copy {applied(text_of(base), "{line}\n") else panic("it's in the base")}")
    } else if line.starts_with("add ") {
      steps.push("add ")
    } else {
      steps[steps.size - 1].add("{line}\n")
    }
  }

  expect steps == plain_changes(base, file)
}

test "100 edits to 200,000 lines stay small, however the lines repeat" {
  set_time_limit(120s)
  (kinds, is_periodic) = each((1, true), (2, false), (7, true), (1000, false), (200_000, true))
  var rng = random.new(1)
  base = List.filled_by(200_000, i => "{if is_periodic { i % kinds } else { rng.below(kinds) }}\n")
  var file = copy base
  for _ in 0..100 {
    at = rng.below(file.size)
    match rng.below(3) {
      0 => file[at] = "new\n"
      1 => file.insert(at, base[rng.below(base.size)])
      else => _ = file.remove(at)
    }
  }

  expect between(base.join(""), file.join("")).size <= 201 * "copy 200000-200000\n".size
}
