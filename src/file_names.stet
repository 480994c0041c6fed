// Chooses the names that files are saved under. A sender's names can't be trusted.
import io
import unicode

// Most disks allow 255 bytes, and this leaves room for a number in front.
const max_name_bytes = 230

// Returns a name for each one given. They differ even on a disk that ignores case, and none is a
// path or a hidden file.
pub fn safe_names(given: [Text]) -> List<Text> {
  var names = List<Text>(), last_suffix = Map<Text, Int>(), taken = Set<Text>()
  for each in given {
    plain = plain_name(each)
    edit count = last_suffix.get_or_insert(unicode.name_key(plain), 1)
    var name = copy plain
    while taken.has(unicode.name_key(name)) {
      count += 1
      name = "{count}-{plain}"
    }

    taken.add(unicode.name_key(name))
    names.push(name)
  }

  names
}

fn plain_name(given: Str) -> Text {
  var name = ""

  // The end is kept, since it has the extension.
  for c in given.last_bytes(max_name_bytes).chars {
    is_unsafe =
      c is '/' | '\\' or c.is_unsafe_to_print() or c < ' ' or (c == '.' and name.is_empty())
    name.push_char(if is_unsafe { '_' } else { c })
  }

  if name.is_empty() { "attachment" } else { name }
}

// Adds `.2`, `.3` and so on to a path that's taken.
pub fn free_name(folder: io.Folder, wanted: Str) -> Text {
  var name = "{wanted}", count = 1
  while folder.exists(name) {
    count += 1
    name = "{wanted}.{count}"
  }

  name
}

expect safe_names(["stock list.csv", "Größe.pdf"]) == ["stock list.csv", "Größe.pdf"]

expect safe_names(["../../x", ".profile", "..", "", "a\nb\\c"])
  == ["_._.._x", "_profile", "_.", "attachment", "a_b_c"]

expect safe_names(["a", "A", "2-A", "a"]) == ["a", "2-A", "2-2-A", "3-a"]
expect safe_names(["é".repeat(200) + ".csv"]) == ["é".repeat(113) + ".csv"]

test "every attachment gets a file of its own" (given: List<Text>) {
  names = safe_names(given + given)
  expect Set.of(names).size == given.size * 2
  expect names.all(name => 1 <= name.size <= 255 and not name.has('/') and not name.has(0))
}
