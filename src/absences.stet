// Keeps the molecules that have lost contact with a pocket, until they return or their time is up.
import sorted { SortedMap }
import ./track { Frame, Track }

pub data Absence {
  since: Frame,         // The first frame with no contact.
  track: Track,         // As it was in the frame before that.
  displaced_by: Text?,  // The newcomer to name, if this turns out to be a departure.
}

// A return leaves nothing behind, so memory doesn't grow with the absences that were bridged.
pub type Absences {
  pub readonly by_molecule: Map<Text, Absence> = Map(),
  by_age: SortedMap<(Frame, Text), ()> = SortedMap.new(),
}
  claim @by_age.is_valid()
  claim every name, absence in @by_molecule { @by_age.has((absence.since, name)) }
  claim every entry in @by_age.entries() { @by_molecule.get(entry.key.1)?.since == entry.key.0 }

pub fn Absences.new() -> Absences {
  claim every name: Text { result.get(name) is none }

  Absences {}
}

pub fn Absences.get(self, molecule: Str) -> read Absence? { @by_molecule.get(molecule) }

// Says that no other molecule's absence has begun, changed or ended since `before`.
pub spec fn Absences.differs_only_in(self, before: Absences, molecule: Str) -> Bool {
  every name: Text { name == molecule or @get(name) == before.get(name) }
}

pub fn Absences.add(edit self, molecule: Str, take absence: Absence) {
  proved require @get(molecule) is none
  claim @get(molecule) == old absence and @differs_only_in(old self, molecule)

  _ = @by_age.put((absence.since, molecule), ())
  @by_molecule[molecule] = absence
}

pub fn Absences.remove(edit self, molecule: Str) -> Absence? {
  claim result == (old self).get(molecule)
  claim @get(molecule) is none and @differs_only_in(old self, molecule)

  absence = try @by_molecule.swap_remove(molecule)
  _ = @by_age.remove((absence.since, molecule))
  absence
}

// Returns the frame in which the oldest absence began.
pub fn Absences.earliest(self) -> Frame? {
  claim every name: Text {
    if @get(name) is some(absence) { result is some(frame) and frame <= absence.since }
  }

  (try @by_age.first()).key.0
}

// Takes out the oldest absence, if it began before that frame. A tie goes by name.
pub fn Absences.remove_oldest(edit self, before: Int) -> (Text, Absence)? {
  claim match result {
    some((molecule, absence)) => absence.since < before
      and (old self).get(molecule) == absence
      and @get(molecule) is none
      and @differs_only_in(old self, molecule)
    none => identical(self, old self) and every name: Text {
      if @get(name) is some(absence) { absence.since >= before }
    }
  }

  if (try @earliest()) >= before { return none }
  oldest = @by_age.pop_first() else panic("it has an earliest absence")
  (_, molecule) = take oldest.key
  absence = @by_molecule.swap_remove(molecule) else panic("both maps have the same absences")
  (molecule, absence)
}

test "absences come out by age and then by name, and only when they're old enough" {
  var absences = Absences()
  for (molecule, since) in [("C", 1), ("B", 2), ("D", 2), ("A", 2)] {
    absences.add(molecule, Absence { since, track: :approaching(:direct), displaced_by: none })
  }

  // B returns, and then loses contact again.
  expect absences.remove("B")?.since == 2 and absences.remove("B") is none
  absences.add("B", Absence { since: 5, track: :approaching(:direct), displaced_by: none })

  var removed = List<Text>()
  while absences.remove_oldest(before: 5) is some((molecule, _)) { removed.push(molecule) }
  expect removed == ["C", "A", "D"]
  expect absences.earliest() == 5
}
