// The instructions that make a file from its base, `copy 5-9` and `add 12`. NOTES.md has the
// format.
import ./runs { RunFinder }

// Copies every line that the base has. Each copy is as long as it can be, so there are as few as
// possible, however the lines repeat.
pub fn between(base: [u8], file: [u8]) -> List<u8> {
  claim apply(base, result) == file

  var ids = Map<List<u8>, Size>()
  finder = RunFinder.new(line_ids(base, line_bounds(base), edit ids))
  bounds = line_bounds(file)
  lines = line_ids(file, bounds, edit ids)

  var changes = List<u8>(), done = 0, at = 0
  while at < lines.size {
    if finder.longest_run(lines[at..]) is some(run) {
      put_add(edit changes, file[bounds[done]..bounds[at]])
      changes.extend("copy {run.start + 1}-{run.start + run.size}\n")
      at += run.size
      done = at
    } else {
      at += 1
    }
  }

  put_add(edit changes, file[bounds[done]..])
  if apply(base, changes) != file { panic("the changes don't make the file") }
  changes
}

fn put_add(edit changes: List<u8>, added: [u8]) {
  if added.is_empty() { return }

  changes.extend("add {added.size}\n")
  changes.extend(added)
}

// Equal lines get the same id.
fn line_ids(file: [u8], bounds: [Size], edit ids: Map<List<u8>, Size>) -> List<Size> {
  var lines = List<Size>()
  for number in 1..bounds.size {
    unused = ids.size
    lines.push(ids.get_or_insert(file[bounds[number - 1]..bounds[number]], unused))
  }

  lines
}

// Returns none if the changes are malformed, or copy a line that the base doesn't have.
pub fn apply(base: [u8], changes: [u8]) -> List<u8>? {
  bounds = line_bounds(base)
  var file = List<u8>(), rest = changes
  while not rest.is_empty() {
    (instruction, some(after)) = rest.cut('\n') else return none
    if instruction.strip_prefix("add ") is some(digits) {
      added = try after.slice(0, try digits.parse_digits(10))
      file.extend(added)
      rest = after[added.size..]
    } else {
      (first, last) = try parse_copy(instruction)
      if not (1 <= first <= last < bounds.size) { return none }
      file.extend(base[bounds[first - 1]..bounds[last]])
      rest = after
    }
  }

  file
}

fn parse_copy(instruction: [u8]) -> (Int, Int)? {
  (first, last) = (try instruction.strip_prefix("copy ")).cut('-')
  (try first.parse_digits(10), try (try last).parse_digits(10))
}

// Line n, counting from 1, is `file[result[n - 1]..result[n]]`.
fn line_bounds(file: [u8]) -> List<Size> {
  var bounds: List<Size> = [0]
  for at, byte in file {
    if byte == '\n' or at == file.size - 1 { bounds.push(at + 1) }
  }

  bounds
}
