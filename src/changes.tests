const depot = "flour,50\nsugar,20\ntea,5"

fn applied(base: Str, changes: Str) -> Text? { apply(base, changes).map(file => file.utf8_lossy()) }

test "lines are copied and bytes are added, in the order given" {
  expect applied(depot, "add 9\nflour,45\ncopy 2-3\n") == "flour,45\nsugar,20\ntea,5"
  expect applied(depot, "copy 3-3\nadd 2\n0\ncopy 1-1\ncopy 1-1\n")
    == "tea,50\nflour,50\nflour,50\n"
  expect applied("a\r\nb\rc\n", "copy 2-2\n") == "b\rc\n"
  expect applied(depot, "add 9\ncopy 1-1\nadd 1\nx") == "copy 1-1\nx"
  expect applied(depot, "") == ""
}

test "malformed changes are refused" {
  expect applied(depot, each("copy 0-1\n", "copy 2-1\n", "copy 1-4\n", "copy 1\n", "copy 1-\n"))
    is none
  expect applied(depot, each("copy 1-2", "copy 1-2\r\n", "copy  1-2\n", "move 1-2\n", "\n")) is none
  expect applied(depot, each("add 3\nab", "add -1\n", "add +1\na", "add 0", "add 1\na\n")) is none
  expect applied(depot, "{each("add ", "copy 1-")}{Int.max_value()}{each("", "0")}\n") is none
  expect applied(each("", "a\n"), "copy 2-2\n") is none
}
