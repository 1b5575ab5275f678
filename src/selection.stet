// Chooses the molecules to report on, by their kinds.

// What a molecule's name begins with, such as NA for NA7.
pub type Kind = Text
  where not it.is_empty(), "can't be empty",
    not it.has(' ') and not it.has('\t'), "can't have a space or a tab in it"

pub type Selection {
  // Each is here once, in the order first given. With none, every molecule is chosen.
  pub readonly kinds: List<Kind>,
  unseen: List<Kind>,  // Those that no reported visit has been of so far, in the same order.
}

// Says that the name is the kind, followed by nothing but digits.
spec fn is_named_for(name: [u8], kind: [u8]) -> Bool {
  kind.size <= name.size
    and name[..kind.size] == kind
    and every byte in name[kind.size..] { '0' <= byte <= '9' }
}

// Says that a report with `--only` for each of these kinds should have the molecule's visits.
pub spec fn is_wanted(molecule: Str, kinds: [Kind]) -> Bool {
  kinds.is_empty() or any kind in kinds { is_named_for(molecule.bytes, kind.bytes) }
}

// Says that a visit has marked just its molecule's kinds as seen, or none if that isn't chosen.
pub spec fn Selection.has_marked_seen(self, before: Selection, molecule: Str) -> Bool {
  if not is_wanted(molecule, before.kinds) { return self == before }
  @kinds == before.kinds and every kind: Kind {
    @unseen.has(kind) == (before.unseen.has(kind) and not is_named_for(molecule.bytes, kind.bytes))
  }
}

pub fn Selection.new(kinds: [Kind]) -> Selection {
  // Dropping the repeats loses no molecule, and adds none.
  claim every molecule: Text {
    is_wanted(molecule, result.kinds) == is_wanted(molecule, kinds)
  }

  distinct = Set.of(kinds).keys()
  Selection { kinds: distinct, unseen: distinct }
}

pub fn Selection.chooses(self, molecule: Str) -> Bool {
  claim result == is_wanted(molecule, @kinds)

  @kinds.is_empty() or @kinds.any(kind => is_of_kind(molecule, kind))
}

// Call it for each visit that's reported.
pub fn Selection.mark_seen(edit self, molecule: Str) {
  @unseen.retain(kind => not is_of_kind(molecule, kind))
}

pub fn Selection.warnings(self) -> List<Text> {
  @unseen.map(kind => "no molecule of kind {kind} visited a pocket")
}

fn is_of_kind(molecule: Str, kind: Str) -> Bool {
  claim result == is_named_for(molecule.bytes, kind.bytes)

  molecule.strip_prefix(kind) is some(number) and number.bytes.all(byte => byte.is_digit())
}
