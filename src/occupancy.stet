// Follows all the molecules at one pocket, a frame at a time, and reports their visits.
import ./displacement { Search, is_latest_newcomer }
import ./track { Frame, Grace, Place, Span, Stay, Track }
import ./visit { Visit }
import ./waitlist { Dated, Waitlist }

// A molecule that has lost contact with the pocket, until it returns or its time is up.
pub data Absence {
  since: Frame,         // The first frame with no contact.
  track: Track,         // As it was in the frame before that.
  displaced_by: Text?,  // The newcomer to name, if this turns out to be a departure.
}

pub Absence is Dated {
  fn date(self) -> Frame { @since }
}

// A molecule that's been away for longer than the grace is forgotten, so memory doesn't grow with
// the length of the run.
pub type Occupancy {
  pub readonly pocket: Text,
  tracks: Map<Text, Track> = Map(),  // Of the molecules that hold a contact.
  pub readonly absences: Waitlist<Text, Absence> = Waitlist(),
  pub readonly latest_frame: Frame? = none,
}
  claim every name: Text {
    if @stay(name) is some(stay) {
      @latest_frame is some(latest) and stay.began <= stay.last_reached <= latest
    }
  }

  claim every name: Text {
    if @absences.get(name) is some(absence) {
      not @is_in_contact(name)
        and @latest_frame is some(latest)
        and absence.since <= latest
        and if absence.track.stay() is some(stay) { stay.last_reached < absence.since }
    }
  }

pub fn Occupancy.new(pocket: Str) -> Occupancy { Occupancy { pocket } }

pub spec fn Occupancy.is_before(self, frame: Frame) -> Bool {
  if @latest_frame is some(latest) { latest < frame } else { true }
}

// Returns the molecule's visit, if one is going on. It may be absent just now.
pub spec fn Occupancy.stay(self, molecule: Str) -> Stay? {
  if @absences.get(molecule) is some(absence) { return absence.track.stay() }
  (try @tracks.get(molecule)).stay()
}

pub spec fn Occupancy.is_in_contact(self, molecule: Str) -> Bool { @tracks.has(molecule) }

pub spec fn Occupancy.is_inside(self, molecule: Str) -> Bool {
  @tracks.get(molecule) is some(:inside(_))
}

// Says that the molecule has been absent for more than the grace, in the frames before `until`.
pub spec fn Occupancy.is_overdue(self, molecule: Str, until: Frame, grace: Grace) -> Bool {
  @absences.get(molecule) is some(absence) and until - absence.since > grace
}

// Says that a frame has brought the molecule to `place` if that's a contact, and that it's
// otherwise as it was.
spec fn Occupancy.has_touched(
  self,
  before: Occupancy,
  frame: Frame,
  molecule: Str,
  place: Place?,
) -> Bool {
  if place is none or place is some(:outside) { return @is_unchanged(before, molecule) }
  @is_in_contact(molecule)
    and @absences.get(molecule) is none
    and @is_inside(molecule) == (place is some(:inner))
    and track.is_next_stay(
      before.stay(molecule),
      @stay(molecule),
      frame,
      arrives: place is some(:inner) and not before.is_inside(molecule),
      is_back: not before.is_in_contact(molecule),
      has_left: false,
    )
}

spec fn Occupancy.is_unchanged(self, before: Occupancy, molecule: Str) -> Bool {
  @tracks.get(molecule) == before.tracks.get(molecule)
    and @absences.get(molecule) == before.absences.get(molecule)
}

spec fn Occupancy.is_forgotten(self, molecule: Str) -> Bool {
  not @is_in_contact(molecule) and @absences.get(molecule) is none
}

// Says that the molecule has lost its last contact in the span's first frame.
spec fn Occupancy.has_lost_contact(self, before: Occupancy, span: Span, molecule: Str) -> Bool {
  if span.until - span.frame > span.grace { return @is_forgotten(molecule) }
  not @is_in_contact(molecule)
    and @absences.get(molecule) is some(absence)
    and absence.since == span.frame
    and before.tracks.get(molecule) == absence.track
}

// Says that a span has taken the molecule to `place`, or if that's none, has left it where it was.
spec fn Occupancy.has_moved(
  self,
  before: Occupancy,
  span: Span,
  molecule: Str,
  place: Place?,
) -> Bool {
  if place is some(:outside) and before.is_in_contact(molecule) {
    @has_lost_contact(before, span, molecule)
  } else if (place is none or place is some(:outside))
      and before.is_overdue(molecule, span.until, span.grace) {
    @is_forgotten(molecule)
  } else {
    @has_touched(before, span.frame, molecule, place)
  }
}

// Says that the visit ends as the absence that its molecule was in `before` said that it would.
spec fn was_awaited(visit: Visit, before: Occupancy) -> Bool {
  before.absences.get(visit.molecule) is some(absence)
    and visit.until == absence.since
    and visit.ending is :departed(_, displaced_by)
    and displaced_by == absence.displaced_by
}

// Says that the visit's molecule has lost contact in this frame, and that the right one is named as
// its displacer.
spec fn Occupancy.has_just_ended(self, before: Occupancy, frame: Frame, visit: Visit) -> Bool {
  before.is_in_contact(visit.molecule)
    and visit.until == frame
    and visit.ending is :departed(_, displaced_by)
    and is_latest_newcomer(@tracks, displaced_by, after: visit.stay.last_reached)
}

// Says that each visit that's been interrupted in this frame has the right displacer ready.
spec fn Occupancy.has_named_displacers(self, frame: Frame) -> Bool {
  every name: Text {
    if @absences.get(name) is some(absence)
        and absence.since == frame
        and @stay(name) is some(stay) {
      is_latest_newcomer(@tracks, absence.displaced_by, after: stay.last_reached)
    }
  }
}

// Takes a new span of frames, in which a molecule that isn't in `moves` is where it was before.
// Returns the visits that it shows to have ended, in order of their frames and then of their names.
pub fn Occupancy.advance(edit self, span: Span, moves: Map<Text, Place>) -> List<Visit> {
  proved require @is_before(span.frame)  // No frame is counted twice.
  claim @latest_frame == span.frame
  claim every name: Text { @has_moved(old self, span, name, moves.get(name)) }

  // Each visit that ends is reported once, and no other is.
  claim every name: Text {
    result.count(visit => visit.molecule == name)
      == Int((old self).stay(name) is not none and @stay(name) is none)
  }

  claim every visit in result {
    visit.pocket == @pocket
      and (old self).stay(visit.molecule) == visit.stay
      and @stay(visit.molecule) is none
  }

  // The date and the displacer are settled as contact is lost, however long the wait is after that.
  claim @has_named_displacers(span.frame)
  claim every visit in result {
    was_awaited(visit, old self) or @has_just_ended(old self, span.frame, visit)
  }

  // However `last_reached` is worked out, nobody is displaced by itself, or by a molecule that was
  // there first.
  claim every visit in result {
    if visit.until == span.frame and visit.ending is :departed(_, some(other)) {
      other != visit.molecule
        and @stay(other) is some(stay)
        and visit.stay.began < stay.began <= span.frame
    }
  }

  claim every name: Text {
    if @absences.get(name) is some(absence)
        and absence.since == span.frame
        and absence.displaced_by is some(other)
        and @stay(name) is some(lost) {
      other != name and @stay(other) is some(stay) and lost.began < stay.began <= span.frame
    }
  }

  // The contacts come first, since they bridge absences, and since a newcomer may arrive in the
  // frame that another leaves.
  @touch_all(span.frame, moves)
  awaited = @end_absences(span)
  if not moves.any((_, place) => place is :outside) { return awaited }
  just_ended = @leave_all(span, moves)
  if awaited.is_empty() { just_ended } else { awaited + just_ended }
}

fn Occupancy.touch_all(edit self, frame: Frame, moves: Map<Text, Place>) {
  proved require @is_before(frame)
  claim @latest_frame == frame
  claim every name: Text { @has_touched(old self, frame, name, moves.get(name)) }

  // A molecule is visiting from when it reaches the inner contacts.
  claim every name: Text {
    (@stay(name) is not none) == (moves.get(name) == :inner or (old self).stay(name) is not none)
  }

  is_first = @latest_frame is none
  @latest_frame = frame
  for molecule, place in moves {
    invariant every name: Text {
      @has_touched(old self, frame, name, if _rest.has(name) { none } else { moves.get(name) })
    }

    if place is not :outside { @touch(frame, molecule, place, is_first) }
  }
}

// `is_first` says that this is the run's first frame. The name is a Text, as the waitlist's keys
// are, since a Str would be copied to look it up.
fn Occupancy.touch(edit self, frame: Frame, molecule: Text, place: Place, is_first: Bool) {
  proved require @latest_frame == frame and place is not :outside
  claim @has_touched(old self, frame, molecule, place)
  claim every name: Text { name == molecule or @is_unchanged(old self, name) }

  if @absences.remove(molecule) is some(absence) {
    @tracks[molecule] = absence.track.after_absence()
  }

  edit followed = @tracks.get_or_insert(molecule, if is_first { :unseen } else { :away })
  _ = followed.move(frame, place)
}

// Ends the absences that the span makes too long, and returns the visits that end with them.
fn Occupancy.end_absences(edit self, span: Span) -> List<Visit> {
  claim identical(@tracks, old @tracks)
  claim every name: Text {
    if (old self).is_overdue(name, span.until, span.grace) {
      @is_forgotten(name)
    } else {
      @is_unchanged(old self, name)
    }
  }

  claim every name: Text {
    result.count(visit => visit.molecule == name)
      == Int((old self).stay(name) is not none and @stay(name) is none)
  }

  claim every visit in result {
    visit.pocket == @pocket
      and (old self).stay(visit.molecule) == visit.stay
      and @is_forgotten(visit.molecule)
      and was_awaited(visit, old self)
  }

  var visits = List<Visit>()
  while @absences.remove_oldest(before: span.until - span.grace) is some((molecule, absence)) {
    if departure(@pocket, molecule, absence) is some(visit) { visits.push(visit) }
  }

  visits
}

// Takes each molecule that has moved outside off the tracks, and keeps its absence. If the span
// already makes that too long, as it always does with no grace, its departure is returned instead.
fn Occupancy.leave_all(edit self, span: Span, moves: Map<Text, Place>) -> List<Visit> {
  proved require @latest_frame == span.frame
  proved require every name: Text {
    if moves.get(name) == :outside and @stay(name) is some(stay) { stay.last_reached < span.frame }
  }

  proved require every name: Text { @absences.get(name)?.since != span.frame }
  claim every name: Text {
    if moves.get(name) == :outside and (old self).is_in_contact(name) {
      @has_lost_contact(old self, span, name)
    } else {
      @is_unchanged(old self, name)
    }
  }

  claim every name: Text {
    result.count(visit => visit.molecule == name)
      == Int((old self).stay(name) is not none and @stay(name) is none)
  }

  claim @has_named_displacers(span.frame)
  claim every visit in result {
    visit.pocket == @pocket
      and (old self).stay(visit.molecule) == visit.stay
      and moves.get(visit.molecule) == :outside
      and @is_forgotten(visit.molecule)
      and @has_just_ended(old self, span.frame, visit)
  }

  is_too_long = span.until - span.frame > span.grace
  var search = Search.not_made, visits = List<Visit>()
  for molecule, place in moves {
    invariant every name: Text {
      if moves.get(name) == :outside and (old self).is_in_contact(name) and not _rest.has(name) {
        @has_lost_contact(old self, span, name)
      } else {
        @is_unchanged(old self, name)
      }
    }

    invariant search.is_right(old @tracks, moves)
    invariant every name: Text {
      if @absences.get(name) is some(absence)
          and absence.since == span.frame
          and absence.track.stay() is some(stay) {
        search.has_named(absence.displaced_by, stay.last_reached)
      }
    }

    invariant every visit in visits {
      visit.pocket == @pocket
        and (old self).stay(visit.molecule) == visit.stay
        and (old self).is_in_contact(visit.molecule)
        and moves.get(visit.molecule) == :outside
        and visit.until == span.frame
        and is_too_long
        and visit.ending is :departed(_, displaced_by)
        and search.has_named(displaced_by, visit.stay.last_reached)
    }

    if place is not :outside { continue }
    followed = @tracks.swap_remove(molecule) else continue
    if is_too_long and not followed.is_visiting() { continue }

    displaced_by = search.displacer_of(followed, @tracks, moves)
    absence = Absence { since: span.frame, track: followed, displaced_by }
    if not is_too_long {
      @absences.add(molecule, absence)
    } else if departure(@pocket, molecule, absence) is some(visit) {
      visits.push(visit)
    }
  }

  visits.sort_by(visit => visit.molecule[..])
  visits
}

// Makes the move outside that was put off. That ends no visit if the molecule was only approaching.
inline fn departure(pocket: Str, molecule: Str, take absence: Absence) -> Visit? {
  left = try absence.track.move(absence.since, :outside)
  Visit {
    pocket,
    molecule,
    stay: left.stay,
    until: absence.since,
    ending: :departed(exit: left.exit, displaced_by: absence.displaced_by),
  }
}

// Returns the visits that are still going on in a run that stops just before `until`.
pub fn Occupancy.unfinished(self, until: Frame) -> List<Visit> {
  claim every visit in result {
    visit.ending is :unfinished
      and visit.pocket == @pocket
      and visit.until == (@absences.get(visit.molecule)?.since else until)
      and @stay(visit.molecule) == visit.stay
  }

  claim every name: Text {
    result.count(visit => visit.molecule == name) == Int(@stay(name) is not none)
  }

  var visits = List<Visit>()
  for molecule, followed in @tracks {
    invariant every name: Text {
      visits.count(visit => visit.molecule == name)
        == Int(@stay(name) is not none and @is_in_contact(name) and not _rest.has(name))
    }

    if followed.stay() is some(stay) {
      visits.push(Visit { pocket: @pocket, molecule, stay, until, ending: :unfinished })
    }
  }

  // One that's absent might still have returned, but its stay is only known up to its last contact.
  for molecule, absence in @absences.by_key {
    invariant every name: Text {
      visits.count(visit => visit.molecule == name)
        == Int(@stay(name) is not none and not _rest.has(name))
    }

    if absence.track.stay() is some(stay) {
      visits.push(Visit {
        pocket: @pocket,
        molecule,
        stay,
        until: absence.since,
        ending: :unfinished,
      })
    }
  }

  visits.sort_by(visit => visit.molecule[..])
  visits
}
