fn statistics_of(stays: [Int]) -> Statistics? {
  var lengths = Lengths()
  for frames in stays { lengths.add(frames) }
  lengths.statistics()
}

test "statistics of none, an odd number and an even number of stays" {
  expect statistics_of([]) is none
  expect statistics_of([9, 1, 1])
    == Statistics { shortest: 1, median: "1.0", mean: "3.7", longest: 9 }
  expect statistics_of([9, 2, 1, 1])
    == Statistics { shortest: 1, median: "1.5", mean: "3.3", longest: 9 }
}

test "the longest stays don't overflow" {
  longest = Int.max_value()
  expect statistics_of([longest, longest, longest - 3]) == Statistics {
    shortest: longest - 3,
    median: "9223372036854775807.0",
    mean: "9223372036854775806.0",
    longest,
  }
}
