// The contacts that molecules hold with one pocket's parts.
import ./pocket { Part, Pocket }
import ./track { Place }

pub type Conflict = already_formed | not_formed

pub data Contact { molecule: Text, part: Part }

pub type Contacts {
  pub readonly pocket: Pocket,
  held: Map<Text, List<Part>> = Map(),
  changed: Set<Text> = Set(),  // The molecules whose contacts have changed since `take_moves`.
  counted: ProofOnly<Map<Text, List<Part>>> = proof_only(Map()),  // What was held at that call.
}
  // No change goes unnoticed.
  claim every name: Text { @changed.has(name) or @parts(name) == @counted_parts(name) }
  claim every name: Text {
    every part: Part { @parts(name).count_of(part) <= 1 }
  }

  claim every name: Text {
    every part: Part {
      if @parts(name).has(part) { @pocket.roles.has(part) }
    }
  }

// The parts that the molecule holds now, which may be in the middle of a frame.
pub spec fn Contacts.parts(self, molecule: Str) -> [Part] { @held.get(molecule) else [] }

// The parts that it held in the last frame that was counted.
pub spec fn Contacts.counted_parts(self, molecule: Str) -> [Part] { @counted.get(molecule) else [] }

// Says that no frame has been counted since `before`.
pub spec fn Contacts.is_in_same_frame(self, before: Contacts) -> Bool {
  identical(@pocket, before.pocket) and identical(@counted, before.counted)
}

pub spec fn Contacts.holds_the_same(self, before: Contacts) -> Bool {
  every name: Text { @parts(name) == before.parts(name) }
}

// Says that this one contact has formed or broken since `before`, and that no other has.
pub spec fn Contacts.has_changed(
  self,
  before: Contacts,
  molecule: Str,
  part: Part,
  is_formed: Bool,
) -> Bool {
  every name: Text {
    every other: Part {
      @parts(name).has(other)
        == if name == molecule and other == part {
          is_formed
        } else {
          before.parts(name).has(other)
        }
    }
  }
}

pub fn Contacts.new(take pocket: Pocket) -> Contacts {
  claim identical(result.pocket, old pocket)
  claim every name: Text {
    result.parts(name) == [] and result.counted_parts(name) == []
  }

  Contacts { pocket }
}

pub fn Contacts.has(self, contact: Contact) -> Bool {
  @held.get(contact.molecule) is some(parts) and parts.has(contact.part)
}

pub fn Contacts.list(self) -> List<Contact> {
  claim every contact: Contact {
    result.has(contact) == @parts(contact.molecule).has(contact.part)
  }

  var listed = List<Contact>()
  for molecule, parts in @held {
    invariant every contact: Contact {
      listed.has(contact)
        == (not _rest.has(contact.molecule) and @parts(contact.molecule).has(contact.part))
    }

    for part in parts { listed.push(Contact { molecule, part }) }
  }

  listed
}

pub fn Contacts.add(edit self, molecule: Str, part: Part) {
  proved require @pocket.roles.has(part)
  claim fails == (old self).parts(molecule).has(part)
  claim if succeeds { @has_changed(old self, molecule, part, true) }
  claim @is_in_same_frame(old self)

  edit parts = @held.get_or_insert(molecule, [])
  if parts.has(part) { fail Conflict.already_formed }
  parts.push(part)
  @changed.add(molecule)
}

pub fn Contacts.remove(edit self, molecule: Str, part: Part) {
  claim succeeds == (old self).parts(molecule).has(part)
  claim if succeeds { @has_changed(old self, molecule, part, false) }
  claim @is_in_same_frame(old self)

  edit parts = @held.get(molecule) else fail Conflict.not_formed
  _ = parts.swap_remove(parts.find(part) else fail Conflict.not_formed)
  if parts.is_empty() { _ = @held.swap_remove(molecule) }
  @changed.add(molecule)
}

pub fn Contacts.remove_all(edit self) {
  claim every name: Text { @parts(name) == [] }
  claim @is_in_same_frame(old self)

  for molecule, _ in @held { @changed.add(molecule) }
  @held.clear()
}

// Returns the places of the molecules that may have moved. Call it once a frame is complete, since
// a molecule that trades one contact for another within a frame hasn't left.
pub fn Contacts.take_moves(edit self) -> Map<Text, Place> {
  // Each molecule is given the place of the parts that it holds, unless those are as they were.
  claim every name: Text {
    match result.get(name) {
      some(place) => (place is :inner) == @pocket.has_inner(@parts(name))
        and (place is :outside) == not @pocket.has_any(@parts(name))
      none => @parts(name) == (old self).counted_parts(name)
    }
  }

  claim @holds_the_same(old self) and every name: Text { @counted_parts(name) == @parts(name) }

  var moves = Map<Text, Place>()
  for molecule in @changed {
    moves[molecule] = if @held.get(molecule) is some(parts) {
      @pocket.place(parts)
    } else {
      :outside
    }
  }

  @changed.clear()
  @counted = proof_only(@held)
  moves
}
