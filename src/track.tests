// Takes a word for each frame: "." is outside, "in" is inner, and any other names gates.
fn follow(frames: Str) -> (List<Departure>, Stay?) {
  var track = Track.unseen, departures = List<Departure>()
  for frame, word in frames.words().list() {
    place: Place = match word {
      "." => :outside
      "in" => :inner
      else => :surrounding(word)
    }

    if track.move(frame, place) is some(departure) { departures.push(departure) }
  }

  (departures, track.stay())
}

test "brushing the surrounding parts isn't a visit" {
  (departures, stay) = follow(". 7 8 . 7")
  expect departures.is_empty() and stay is none
}

test "a rattle doesn't split a visit, and isn't part of its way out" {
  (departures, stay) = follow(". 7 8 in 9 in in 8 6 .")
  expect stay is none
  expect departures == [
    Departure {
      stay: Stay { began: 3, last_reached: 5, entry: :through(first: "7", last: "8"), rattles: 1 },
      exit: :through(first: "8", last: "6"),
    },
  ]
}

test "one frame outside ends a visit" {
  (departures, stay) = follow(". in . in")
  expect departures == [
    Departure {
      stay: Stay { began: 1, last_reached: 1, entry: :direct, rattles: 0 },
      exit: :direct,
    },
  ]
  expect stay == Stay { began: 3, last_reached: 3, entry: :direct, rattles: 0 }
}

test "an approach that turned back isn't part of the way in" {
  expect follow(". 7 . 8 in").1?.entry.label() == "8"
}

test "a molecule that starts inside has no known way in, and may end on its way out" {
  (departures, stay) = follow("in 7")
  expect departures.is_empty()
  expect stay == Stay { began: 0, last_reached: 0, entry: :unknown, rattles: 0 }
}
