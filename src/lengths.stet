// Statistics of the lengths of stay. Memory grows with the different lengths, and not the visits.

pub type Lengths { counts: Map<Int, Int> = Map() }

// The median and the mean have one decimal place.
pub data Statistics { shortest: Int, median: Text, mean: Text, longest: Int }

pub fn Lengths.new() -> Lengths { Lengths {} }

pub fn Lengths.add(edit self, frames: Int) { @counts.get_or_insert(frames, 0) += 1 }

pub spec fn Lengths.counted(self) -> Int { @counts.values().sum() }

pub fn Lengths.count(self) -> Int {
  claim result == @counted()

  @counts.values().sum()
}

pub fn Lengths.statistics(self) -> Statistics? {
  ascending = @counts.keys().sorted()
  shortest = try ascending.first()
  longest = try ascending.last()
  count = @count()
  middle_pair = i128(@ranked(ascending, (count - 1) / 2)) + @ranked(ascending, count / 2)
  var total: i128 = 0
  for frames, times in @counts { total += i128(frames) * times }
  Statistics { shortest, median: quotient(middle_pair, 2), mean: quotient(total, count), longest }
}

// Returns the length that would be at position `rank` if they were all listed in order.
fn Lengths.ranked(self, ascending: [Int], rank: Int) -> Int {
  var passed = 0
  for frames in ascending {
    passed += @counts[frames]
    if passed > rank { return frames }
  }

  panic("the rank is below the count")
}

// Rounds half up, to one decimal place.
fn quotient(total: i128, count: i128) -> Text {
  tenths = (total * 20 + count) / (count * 2)
  "{tenths / 10}.{tenths % 10}"
}
