// Ties the visits at one pocket to the contacts that are held with its parts.
import ./contacts { Contacts }
import ./occupancy { Occupancy }
import ./pocket { Part, Pocket }
import ./track { Frame, Grace, Span }
import ./visit { Visit }

pub type Site { pub readonly contacts: Contacts, pub readonly occupancy: Occupancy }
  claim @occupancy.pocket == @contacts.pocket.name

  // The visits always agree with the last frame that was counted, so no move has been missed.
  claim every name: Text {
    @occupancy.is_inside(name) == @contacts.pocket.has_inner(@contacts.counted_parts(name))
      and @occupancy.is_in_contact(name) == @contacts.pocket.has_any(@contacts.counted_parts(name))
  }

pub spec fn Site.has_part(self, part: Part) -> Bool { @contacts.pocket.roles.has(part) }

// Says that only contacts have changed since `before`.
pub spec fn Site.is_in_same_frame(self, before: Site) -> Bool {
  @contacts.is_in_same_frame(before.contacts) and identical(@occupancy, before.occupancy)
}

// Says that it has counted a frame, and that no contact has changed since.
pub spec fn Site.is_settled(self) -> Bool {
  @occupancy.latest_frame is not none
    and every name: Text { @contacts.parts(name) == @contacts.counted_parts(name) }
}

// Says that no absence that's open has lasted more than the grace, in the frames before `until`.
pub spec fn Site.is_within_grace(self, until: Frame, grace: Grace) -> Bool {
  every name: Text { not @occupancy.is_overdue(name, until, grace) }
}

// Says that the molecule held one of the pocket's parts in the last frame that was counted.
pub spec fn Site.was_in_contact(self, molecule: Str) -> Bool {
  @contacts.pocket.has_any(@contacts.counted_parts(molecule))
}

// Says that the molecule is visiting, but holds none of the pocket's parts, and that by the end of
// the span it will have held none for more frames in a row than the grace.
pub spec fn Site.is_leaving(self, molecule: Str, span: Span) -> Bool {
  since = @occupancy.absences.get(molecule)?.since else span.frame
  @occupancy.stay(molecule) is not none
    and not @contacts.pocket.has_any(@contacts.parts(molecule))
    and span.until - since > span.grace
}

// Says that the contacts of `before` have been counted as the span's, for every molecule.
pub spec fn Site.has_counted(self, before: Site, span: Span) -> Bool {
  defined = before.contacts.pocket
  identical(@contacts.pocket, defined) and every name: Text {
    held = before.contacts.parts(name)
    @contacts.counted_parts(name) == held
      and track.is_next_stay(
        before.occupancy.stay(name),
        @occupancy.stay(name),
        span.frame,
        arrives: defined.has_inner(held)
          and not defined.has_inner(before.contacts.counted_parts(name)),
        is_back: defined.has_any(held) and not before.was_in_contact(name),
        has_left: before.is_leaving(name, span),
      )
      and if @occupancy.stay(name) is not none and not defined.has_any(held) {
        @occupancy.absences.get(name) is some(absence)
          and @is_dated(before, span.frame, name, absence.since, absence.displaced_by)
      }
  }
}

// Says that a visitor's absence is dated to its first frame, and has the displacer of that frame.
// If it had begun `before`, both are as they were.
pub spec fn Site.is_dated(
  self,
  before: Site,
  frame: Frame,
  molecule: Str,
  since: Frame,
  displaced_by: Text?,
) -> Bool {
  if before.was_in_contact(molecule) {
    since == frame
      and before.occupancy.stay(molecule) is some(stay)
      and @is_latest_newcomer(displaced_by, after: stay.last_reached)
  } else {
    before.occupancy.absences.get(molecule) is some(absence)
      and since == absence.since
      and displaced_by == absence.displaced_by
  }
}

// Says that the visit was going on here `before`, and that the span has shown it to have ended.
pub spec fn Site.has_ended(self, before: Site, span: Span, visit: Visit) -> Bool {
  opaque
  :departed(_, displaced_by) = visit.ending else return false
  visit.pocket == before.occupancy.pocket
    and before.occupancy.stay(visit.molecule) == visit.stay
    and before.is_leaving(visit.molecule, span)
    and visit.stay.began <= visit.stay.last_reached < visit.until <= span.frame
    and span.until - visit.until > span.grace
    and @is_dated(before, span.frame, visit.molecule, visit.until, displaced_by)
}

// Of the molecules that hold an inner contact on a visit that began after that frame, says that
// `named` came last, or if it's none, that there isn't any.
pub spec fn Site.is_latest_newcomer(self, named: Text?, after: Frame) -> Bool {
  some(newcomer) = named else return every name: Text { @inside_since(name) <= after }
  @inside_since(newcomer) > after
    and every name: Text { @inside_since(name) <= @inside_since(newcomer) }
}

// When the molecule's visit began, or -1 if it held no inner contact in the last counted frame.
pub spec fn Site.inside_since(self, molecule: Str) -> Int {
  if not @contacts.pocket.has_inner(@contacts.counted_parts(molecule)) { return -1 }
  @occupancy.stay(molecule)?.began else -1
}

pub fn Site.new(defined: Pocket) -> Site {
  claim identical(result.contacts.pocket, defined) and result.occupancy.latest_frame is none
  claim every name: Text {
    result.contacts.parts(name) == []
      and result.occupancy.stay(name) is none
      and result.occupancy.absences.get(name) is none
  }

  Site { contacts: Contacts(defined), occupancy: Occupancy(defined.name) }
}

pub fn Site.change_contact(edit self, molecule: Str, part: Part, is_formed: Bool) {
  proved require @has_part(part)
  claim fails == ((old @contacts).parts(molecule).has(part) == is_formed)
  claim if succeeds {
    @contacts.has_changed(old @contacts, molecule, part, is_formed)
  }

  claim @is_in_same_frame(old self)

  if is_formed { @contacts.add(molecule, part) } else { @contacts.remove(molecule, part) }
}

pub fn Site.break_all_contacts(edit self) {
  claim @is_in_same_frame(old self) and every name: Text { @contacts.parts(name) == [] }

  @contacts.remove_all()
}

// Takes the contacts that are held now as those of a new span of frames. Returns the visits that it
// shows to have ended.
pub fn Site.count_frames(edit self, span: Span) -> List<Visit> {
  proved require @occupancy.is_before(span.frame)
  proved require @is_within_grace(span.frame, span.grace)  // So any return is in time.
  claim @occupancy.latest_frame == span.frame and @has_counted(old self, span)
  claim @is_within_grace(span.until, span.grace)
  claim @contacts.holds_the_same(old @contacts)
  claim every visit in result { @has_ended(old self, span, visit) }
  claim every name: Text {
    result.count(visit => visit.molecule == name) == Int((old self).is_leaving(name, span))
  }

  @occupancy.advance(span, @contacts.take_moves())
}
