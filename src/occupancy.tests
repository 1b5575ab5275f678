// Takes a row for each molecule, such as "A . 7 in .", with a word for each frame: "." is outside,
// "in" is inner, and any other names gates.
fn follow(rows: [Str], grace: Grace) -> List<Visit> {
  table_of_words = rows.map(row => row.words().list())
  frames = table_of_words[0].size - 1
  var occupancy = Occupancy("P"), visits = List<Visit>()
  for frame in 0..frames {
    var moves = Map<Text, Place>()
    for words in table_of_words {
      if words[frame + 1] == words[frame] { continue }
      moves[words[0]] = match words[frame + 1] {
        "." => :outside
        "in" => :inner
        else => :surrounding(words[frame + 1])
      }
    }

    visits.append(occupancy.advance(Span { frame, until: frame + 1, grace }, moves))
  }

  visits + occupancy.unfinished(frames)
}

fn outlines(rows: [Str], grace: Grace = 0) -> List<Text> {
  follow(rows, grace).map(visit => {
    ending = if visit.ending is :unfinished { "unfinished" } else { "departed" }
    "{visit.molecule} {visit.stay.began}+{visit.frames()} {visit.stay.entry.label()} {ending}"
  })
}

test "each molecule has visits of its own" {
  expect outlines([
    "C in in 7  .  in",
    "B .  7  in .  7",
    "A .  in 7  in 7",
  ])
    == [
      "B 2+1 7 departed",
      "C 0+3 (unknown) departed",
      "A 1+4 (direct) unfinished",
      "C 4+1 (direct) unfinished",
    ]
}

fn displacements(rows: [Str], grace: Grace = 0) -> List<Text> {
  follow(rows, grace).filter_map(visit => {
    :departed(_, some(other)) = visit.ending else return none
    "{other} displaced {visit.molecule}"
  })
}

test "a newcomer displaces a molecule that's inside, rattling or just leaving" {
  leaver = each("A in in in .", "A in 7 7 .", "A in in . .")
  expect displacements([leaver, "B . . in in"]) == ["B displaced A"]
}

test "one newcomer can displace several, and the latest to come is the one that's named" {
  expect displacements(["A in in .", "B in in .", "C . in in"])
    == ["C displaced A", "C displaced B"]
  expect displacements(["A in in in .", "B . in in in", "D . . in in", "C . . in in"])
    == ["C displaced A"]
}

test "what isn't a displacement" {
  expect displacements(["A in . .", "B . . in"]).is_empty()         // The pocket was empty by then.
  expect displacements(["A . in .", "B in in in"]).is_empty()       // B was there first.
  expect displacements(["A . in .", "B . in in"]).is_empty()        // They came together.
  expect displacements(["A in in .", "B . in 7"]).is_empty()        // B had backed off.
  expect displacements(["A in 7 7", "B . in in"]).is_empty()        // A never left.
  expect displacements(["A in 7 in .", "B . in in in"]).is_empty()  // A got back in beside B.
}

// Returns each visit's frames, rattles, absences and routes.
fn details(row: Str, grace: Grace) -> List<Text> {
  follow([row], grace).map(visit => {
    stay = visit.stay
    exit = if visit.ending is :departed(route, _) { route.label() } else { "unfinished" }
    "{stay.began}..{visit.until}, {stay.rattles}, {stay.absences}, {stay.entry.label()}, {exit}"
  })
}

test "an absence as long as the grace is bridged, and a longer one is a departure" {
  row = "A . in . . in . . ."
  expect details(row, 2) == ["1..5, 1, 1, (direct), (direct)"]
  expect details(row, 1) == ["1..2, 0, 0, (direct), (direct)", "4..5, 0, 0, (direct), (direct)"]
}

test "a return to the inner contacts is one rattle, whatever came between" {
  expect details("A . in . 7 . 8 in", 1) == ["1..7, 1, 2, (direct), unfinished"]
  expect details("A . in . 7", 1) == ["1..4, 0, 1, (direct), unfinished"]
}

test "routes reach across the absences that are bridged, and no others" {
  expect details("A 7 . 8 . in . 9 . 6 . .", 1) == ["4..9, 0, 2, 7 > 8, 9 > 6"]
  expect details("A 7 . . in . . 9", 1) == ["3..4, 0, 0, (direct), (direct)"]
  expect details("A 7 . 8 . .", 1).is_empty()
}

test "a visit that's in an absence at the end is unfinished, and stops at its last contact" {
  expect details("A . in 7 . .", 2) == ["1..3, 0, 0, (direct), unfinished"]
  expect details("A . in 7 . . .", 2) == ["1..3, 0, 0, (direct), 7"]
}

test "a displacer has to be inside as the absence begins, whatever it does later" {
  expect displacements(["A in in . . .", "B . in in . ."], 2) == ["B displaced A"]
  expect displacements(["A in in . . .", "B . in in in in", "C . . . in in"], 2)
    == ["B displaced A"]
  expect displacements(["A in in . . .", "B . . . in in"], 2).is_empty()   // B came too late.
  expect displacements(["A in in . . .", "B . in . in in"], 2).is_empty()  // B was absent then.
}

test "what isn't a displacement, given a grace" {
  expect displacements(["A . in in . .", "B in . in in in"], 1).is_empty()  // B only came back.
  expect displacements(["A in . 7 7", "B . in in in"], 1).is_empty()  // A's absence was bridged.
  expect displacements(["A in in .", "B . in in"], 1).is_empty()  // A might still return.
  expect displacements(["A in . in . .", "B . in in in in"], 1).is_empty()  // A got back in.
}
