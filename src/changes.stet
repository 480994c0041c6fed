// The instructions that make a file from its base, `copy 5-9` and `add 12`. NOTES.md has the
// format.

// Returns none if the changes are malformed, or copy a line that the base doesn't have.
pub fn apply(base: [u8], changes: [u8]) -> List<u8>? {
  bounds = line_bounds(base)
  var file = List<u8>(), rest = changes
  while not rest.is_empty() {
    (instruction, some(after)) = rest.cut('\n') else return none
    if instruction.strip_prefix("add ") is some(digits) {
      added = try after.slice(0, try digits.parse_digits(10))
      file.extend(added)
      rest = after[added.size..]
    } else {
      (first, last) = try parse_copy(instruction)
      if not (1 <= first <= last < bounds.size) { return none }
      file.extend(base[bounds[first - 1]..bounds[last]])
      rest = after
    }
  }

  file
}

fn parse_copy(instruction: [u8]) -> (Int, Int)? {
  (first, last) = (try instruction.strip_prefix("copy ")).cut('-')
  (try first.parse_digits(10), try (try last).parse_digits(10))
}

// Line n, counting from 1, is `file[result[n - 1]..result[n]]`.
fn line_bounds(file: [u8]) -> List<Size> {
  var bounds: List<Size> = [0]
  for at, byte in file {
    if byte == '\n' or at == file.size - 1 { bounds.push(at + 1) }
  }

  bounds
}
