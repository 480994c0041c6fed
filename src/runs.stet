// Finds the longest run of a base's lines that a file goes on with. Lines are given as numbers.
//
// It searches a suffix array. Trying each place where a line occurs would take quadratic time on a
// list that has few different lines.

pub data Run { start: Size, size: Size }

// `starts` has every position in `lines`, sorted by the lines from there to the end.
pub type RunFinder { lines: List<Size>, starts: List<Size> }

pub fn RunFinder.new(take lines: List<Size>) -> RunFinder {
  require lines.all(line => line < lines.size)

  var starts = List.filled_by(lines.size, at => Size(at)), ranks = copy lines, width = 1

  // `ranks` compares the first `width` lines at each position, and each round doubles that.
  loop {
    keys = List.filled_by(ranks.size, at => pair_key(ranks, at, width))
    starts.sort_by_int(at => keys[at])

    var rank: Size = 0
    for place, start in starts {
      if place > 0 and keys[start] != keys[starts[place - 1]] { rank += 1 }
      ranks[start] = rank
    }

    if rank + 1 >= lines.size { return RunFinder { lines, starts } }
    width *= 2
  }
}

// Orders by the rank at `at`, and then by the one after it. The end comes before any line.
fn pair_key(ranks: [Size], at: Int, width: Int) -> Int {
  ranks[at] * (ranks.size + 1) + rank_or_end(ranks, at + width) + 1
}

fn rank_or_end(ranks: [Size], at: Int) -> Int {
  if at < ranks.size { ranks[at] } else { -1 }
}

// Returns none if the base doesn't have the first of the wanted lines.
pub fn RunFinder.longest_run(self, wanted: [Size]) -> Run? {
  var matches = @starts[..], size: Size = 0
  for line in wanted {
    low = matches.partition_point(start => rank_or_end(@lines, start + size) < line)
    high = matches.partition_point(start => rank_or_end(@lines, start + size) <= line)
    if low == high { break }

    matches = matches[low..high]
    size += 1
  }

  if size == 0 { none } else { Run { start: matches[0], size } }
}
