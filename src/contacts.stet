// The contacts that molecules hold with one pocket's parts.
import ./pocket { Part, Pocket }
import ./track { Place }

pub type Conflict = already_formed | not_formed

pub type Contacts {
  pocket: Pocket,
  held: Map<Text, List<Part>> = Map(),
  changed: Set<Text> = Set(),  // The molecules whose contacts have changed since `take_moves`.
}

pub fn Contacts.new(take pocket: Pocket) -> Contacts { Contacts { pocket } }

pub fn Contacts.add(edit self, molecule: Str, part: Part) {
  edit parts = @held.get_or_insert(molecule, [])
  if parts.has(part) { fail Conflict.already_formed }
  parts.push(part)
  @changed.add(molecule)
}

pub fn Contacts.remove(edit self, molecule: Str, part: Part) {
  edit parts = @held.get(molecule) else fail Conflict.not_formed
  _ = parts.swap_remove(parts.find(part) else fail Conflict.not_formed)
  if parts.is_empty() { _ = @held.swap_remove(molecule) }
  @changed.add(molecule)
}

pub fn Contacts.remove_all(edit self) {
  for molecule, _ in @held { @changed.add(molecule) }
  @held.clear()
}

// Returns the places of the molecules that may have moved. Call it once a frame is complete, since
// a molecule that trades one contact for another within a frame hasn't left.
pub fn Contacts.take_moves(edit self) -> Map<Text, Place> {
  var moves = Map<Text, Place>()
  for molecule in @changed {
    moves[molecule] = if @held.get(molecule) is some(parts) {
      @pocket.place(parts)
    } else {
      :outside
    }
  }

  @changed.clear()
  moves
}
