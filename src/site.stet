// Ties the visits at one pocket to the contacts that are held with its parts.
import ./contacts { Contacts }
import ./occupancy { Occupancy, Visit }
import ./pocket { Part, Pocket }
import ./track { Frame }

pub type Site { pub readonly contacts: Contacts, pub readonly occupancy: Occupancy }
  claim @occupancy.pocket == @contacts.pocket.name

  // The visits always agree with the last frame that was counted, so no move has been missed.
  claim every name: Text {
    @occupancy.is_inside(name) == @contacts.pocket.has_inner(@contacts.counted_parts(name))
      and if @occupancy.stay(name) is not none {
        @contacts.pocket.has_any(@contacts.counted_parts(name))
      }
  }

pub spec fn Site.has_part(self, part: Part) -> Bool { @contacts.pocket.roles.has(part) }

// Says that only contacts have changed since `before`.
pub spec fn Site.is_in_same_frame(self, before: Site) -> Bool {
  @contacts.is_in_same_frame(before.contacts) and identical(@occupancy, before.occupancy)
}

// Says that it has counted a frame, and that no contact has changed since.
pub spec fn Site.is_settled(self) -> Bool {
  @occupancy.latest_frame is not none
    and every name: Text { @contacts.parts(name) == @contacts.counted_parts(name) }
}

// Says that the molecule is visiting, but no longer holds any of the pocket's parts.
pub spec fn Site.is_leaving(self, molecule: Str) -> Bool {
  @occupancy.stay(molecule) is not none and not @contacts.pocket.has_any(@contacts.parts(molecule))
}

// Says that the contacts of `before` have been counted as a frame, for every molecule.
pub spec fn Site.has_counted(self, before: Site, frame: Frame) -> Bool {
  defined = before.contacts.pocket
  identical(@contacts.pocket, defined) and every name: Text {
    held = before.contacts.parts(name)
    @contacts.counted_parts(name) == held
      and track.is_next_stay(
        before.occupancy.stay(name),
        @occupancy.stay(name),
        frame,
        arrives: defined.has_inner(held)
          and not defined.has_inner(before.contacts.counted_parts(name)),
        is_back: false,
        has_left: not defined.has_any(held),
      )
  }
}

// Says that the visit was going on here `before`, and ended in the frame that was counted since.
pub spec fn Site.has_ended(self, before: Site, frame: Frame, visit: Visit) -> Bool {
  opaque
  :departed(_, displaced_by) = visit.ending else return false
  visit.pocket == before.occupancy.pocket
    and before.occupancy.stay(visit.molecule) == visit.stay
    and before.is_leaving(visit.molecule)
    and visit.stay.began <= visit.stay.last_reached < visit.until
    and visit.until == frame
    and @is_latest_newcomer(displaced_by, after: visit.stay.last_reached)
}

// Of the molecules that hold an inner contact on a visit that began after that frame, says that
// `named` came last, or if it's none, that there isn't any.
pub spec fn Site.is_latest_newcomer(self, named: Text?, after: Frame) -> Bool {
  some(newcomer) = named else return every name: Text { @inside_since(name) <= after }
  @inside_since(newcomer) > after
    and every name: Text { @inside_since(name) <= @inside_since(newcomer) }
}

// When the molecule's visit began, or -1 if it held no inner contact in the last counted frame.
pub spec fn Site.inside_since(self, molecule: Str) -> Int {
  if not @contacts.pocket.has_inner(@contacts.counted_parts(molecule)) { return -1 }
  @occupancy.stay(molecule)?.began else -1
}

pub fn Site.new(defined: Pocket) -> Site {
  claim identical(result.contacts.pocket, defined) and result.occupancy.latest_frame is none
  claim every name: Text {
    result.contacts.parts(name) == [] and result.occupancy.stay(name) is none
  }

  Site { contacts: Contacts(defined), occupancy: Occupancy(defined.name) }
}

pub fn Site.change_contact(edit self, molecule: Str, part: Part, is_formed: Bool) {
  claim fails == ((old @contacts).parts(molecule).has(part) == is_formed)
  claim if succeeds {
    @contacts.has_changed(old @contacts, molecule, part, is_formed)
  }

  claim @is_in_same_frame(old self)

  if is_formed { @contacts.add(molecule, part) } else { @contacts.remove(molecule, part) }
}

pub fn Site.break_all_contacts(edit self) {
  claim @is_in_same_frame(old self) and every name: Text { @contacts.parts(name) == [] }

  @contacts.remove_all()
}

// Takes the contacts that are held now as those of a new frame. Returns the visits that end in it.
pub fn Site.count_frame(edit self, frame: Frame) -> List<Visit> {
  proved require @occupancy.is_before(frame)
  claim @occupancy.latest_frame == frame and @has_counted(old self, frame)
  claim @contacts.holds_the_same(old @contacts)
  claim every visit in result { @has_ended(old self, frame, visit) }
  claim every name: Text {
    result.count(visit => visit.molecule == name) == Int((old self).is_leaving(name))
  }

  @occupancy.advance(track.Span { frame, until: frame + 1, grace: 0 }, @contacts.take_moves())
}
