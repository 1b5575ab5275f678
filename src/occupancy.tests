// Takes a row for each molecule, such as "A . 7 in .", with a word for each frame: "." is outside,
// "in" is inner, and any other names gates.
fn follow(rows: [Str]) -> List<Visit> {
  table_of_words = rows.map(row => row.words().list())
  frames = table_of_words[0].size - 1
  var occupancy = Occupancy("P"), visits = List<Visit>()
  for frame in 0..frames {
    var moves = Map<Text, Place>()
    for words in table_of_words {
      if words[frame + 1] == words[frame] { continue }
      moves[words[0]] = match words[frame + 1] {
        "." => :outside
        "in" => :inner
        else => :surrounding(words[frame + 1])
      }
    }

    visits.append(occupancy.advance(frame, moves))
  }

  visits + occupancy.unfinished(frames)
}

fn outlines(rows: [Str]) -> List<Text> {
  follow(rows).map(visit => {
    ending = if visit.ending is :unfinished { "unfinished" } else { "departed" }
    "{visit.molecule} {visit.stay.began}+{visit.frames()} {visit.stay.entry.label()} {ending}"
  })
}

test "each molecule has visits of its own" {
  expect outlines([
    "C in in 7  .  in",
    "B .  7  in .  7",
    "A .  in 7  in 7",
  ])
    == [
      "B 2+1 7 departed",
      "C 0+3 (unknown) departed",
      "A 1+4 (direct) unfinished",
      "C 4+1 (direct) unfinished",
    ]
}
