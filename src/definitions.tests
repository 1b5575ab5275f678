test "pockets may share parts, and a gate may take several lines" {
  pockets = parse("""
    # Two pockets
    pocket S1
      inner 1 2  # the floor
      gate north 8
      surrounding 7 -3
      gate north 9

    pocket S2
      inner 7
    """)

  expect pockets.map(pocket => pocket.name) == ["S1", "S2"]
  expect pockets[0].place([2]) == :inner
  expect pockets[0].place([-3, 7, 8, 9]) == :surrounding("north+7+-3")
  expect pockets[1].place([7]) == :inner
  expect pockets[1].place([1]) == :outside
}

test "a byte-order mark and CR LF are accepted" {
  expect parse("\u{feff}pocket P\r\ninner 1\r\n")[0].place([1]) == :inner
}

test "a mistake is reported with its line" {
  expect parse("inner 1") fails Error { line: 1, message: "expected `pocket NAME` first" }
  expect parse("pocket a b") fails Error { line: 1, message: "expected `pocket NAME`" }
  expect parse("pocket P\npocket P") fails Error { line: 2, message: "there's already a pocket P" }
  expect parse("pocket P\ninner 1-5") fails Error {
    line: 2,
    message: "1-5 isn't the number of a part",
  }

  expect parse("pocket P\ninner 1\nsurrounding 1") fails Error {
    line: 3,
    message: "part 1 is already in pocket P",
  }

  line = each("inner", "surrounding", "outer 1", "gate north", "gate 7 8", "gate a+b 8")
  expect parse("pocket P\n{line}") fails Error { line: 2, .. }
}

test "there has to be a pocket that can be visited" {
  expect parse("# nothing") fails Error { line: none, message: "it defines no pocket" }
  expect parse("pocket P\nsurrounding 7") fails Error {
    line: none,
    message: "pocket P has no inner parts",
  }
}
