// Chooses the molecules to report on, by their kinds.

// What a molecule's name begins with, such as NA for NA7.
pub type Kind = Text
  where not it.is_empty(), "can't be empty",
    not it.has(' ') and not it.has('\t'), "can't have a space or a tab in it"

// It has each kind once, in the order first given. With none, it chooses every molecule.
pub type Selection { pub readonly kinds: List<Kind> }

// Says that the name is the kind, followed by nothing but digits.
spec fn is_named_for(name: [u8], kind: [u8]) -> Bool {
  kind.size <= name.size
    and name[..kind.size] == kind
    and every byte in name[kind.size..] { '0' <= byte <= '9' }
}

// Says that a report with `--only` for each of these kinds should have the molecule's visits.
pub spec fn is_wanted(molecule: Str, kinds: [Kind]) -> Bool {
  kinds.is_empty() or any kind in kinds { is_named_for(molecule.bytes, kind.bytes) }
}

// Says that a visit has crossed off just its molecule's kinds, or none if that isn't chosen.
pub spec fn Selection.has_tallied(self, molecule: Str, before: [Kind], after: [Kind]) -> Bool {
  if not is_wanted(molecule, @kinds) { return after == before }
  every kind: Kind {
    after.has(kind) == (before.has(kind) and not is_named_for(molecule.bytes, kind.bytes))
  }
}

pub fn Selection.new(kinds: [Kind]) -> Selection {
  // Dropping the repeats loses no molecule, and adds none.
  claim every molecule: Text {
    is_wanted(molecule, result.kinds) == is_wanted(molecule, kinds)
  }

  Selection { kinds: Set.of(kinds).keys() }
}

pub fn Selection.chooses(self, molecule: Str) -> Bool {
  claim result == is_wanted(molecule, @kinds)

  @kinds.is_empty() or @kinds.any(kind => is_of_kind(molecule, kind))
}

// Removes each kind that the molecule is of. The others keep their order.
pub fn cross_off(edit kinds: List<Kind>, molecule: Str) {
  kinds.retain(kind => not is_of_kind(molecule, kind))
}

fn is_of_kind(molecule: Str, kind: Str) -> Bool {
  claim result == is_named_for(molecule.bytes, kind.bytes)

  molecule.strip_prefix(kind) is some(number) and number.bytes.all(byte => byte.is_digit())
}
