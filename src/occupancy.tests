// Takes a row for each molecule, such as "A . 7 in .", with a word for each frame: "." is outside,
// "in" is inner, and any other names gates.
fn follow(rows: [Str]) -> List<Visit> {
  table_of_words = rows.map(row => row.words().list())
  frames = table_of_words[0].size - 1
  var occupancy = Occupancy("P"), visits = List<Visit>()
  for frame in 0..frames {
    var moves = Map<Text, Place>()
    for words in table_of_words {
      if words[frame + 1] == words[frame] { continue }
      moves[words[0]] = match words[frame + 1] {
        "." => :outside
        "in" => :inner
        else => :surrounding(words[frame + 1])
      }
    }

    visits.append(occupancy.advance(frame, moves))
  }

  visits + occupancy.unfinished(frames)
}

fn outlines(rows: [Str]) -> List<Text> {
  follow(rows).map(visit => {
    ending = if visit.ending is :unfinished { "unfinished" } else { "departed" }
    "{visit.molecule} {visit.stay.began}+{visit.frames()} {visit.stay.entry.label()} {ending}"
  })
}

test "each molecule has visits of its own" {
  expect outlines([
    "C in in 7  .  in",
    "B .  7  in .  7",
    "A .  in 7  in 7",
  ])
    == [
      "B 2+1 7 departed",
      "C 0+3 (unknown) departed",
      "A 1+4 (direct) unfinished",
      "C 4+1 (direct) unfinished",
    ]
}

fn displacements(rows: [Str]) -> List<Text> {
  follow(rows).filter_map(visit => {
    :departed(_, some(other)) = visit.ending else return none
    "{other} displaced {visit.molecule}"
  })
}

test "a newcomer displaces a molecule that's inside, rattling or just leaving" {
  leaver = each("A in in in .", "A in 7 7 .", "A in in . .")
  expect displacements([leaver, "B . . in in"]) == ["B displaced A"]
}

test "one newcomer can displace several, and the latest to come is the one that's named" {
  expect displacements(["A in in .", "B in in .", "C . in in"])
    == ["C displaced A", "C displaced B"]
  expect displacements(["A in in in .", "B . in in in", "D . . in in", "C . . in in"])
    == ["C displaced A"]
}

test "what isn't a displacement" {
  expect displacements(["A in . .", "B . . in"]).is_empty()         // The pocket was empty by then.
  expect displacements(["A . in .", "B in in in"]).is_empty()       // B was there first.
  expect displacements(["A . in .", "B . in in"]).is_empty()        // They came together.
  expect displacements(["A in in .", "B . in 7"]).is_empty()        // B had backed off.
  expect displacements(["A in 7 7", "B . in in"]).is_empty()        // A never left.
  expect displacements(["A in 7 in .", "B . in in in"]).is_empty()  // A got back in beside B.
}
