// Chooses the molecules to report on, by their kinds.

// What a molecule's name begins with, such as NA for NA7.
pub type Kind = Text
  where not it.is_empty(), "can't be empty",
    not it.has(' ') and not it.has('\t'), "can't have a space or a tab in it"

// It has each kind once, in the order first given. With none, it chooses every molecule.
pub type Selection { pub readonly kinds: List<Kind> }

pub fn Selection.new(kinds: [Kind]) -> Selection { Selection { kinds: Set.of(kinds).keys() } }

pub fn Selection.chooses(self, molecule: Str) -> Bool {
  @kinds.is_empty() or @kinds.any(kind => is_of_kind(molecule, kind))
}

fn is_of_kind(molecule: Str, kind: Str) -> Bool {
  molecule.strip_prefix(kind) is some(number) and number.bytes.all(byte => byte.is_digit())
}
