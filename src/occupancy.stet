// Follows all the molecules at one pocket, a frame at a time, and reports their visits.
import ./route { Route }
import ./track { Departure, Frame, Place, Stay, Track }

pub type Ending = departed(exit: Route, displaced_by: Text?) | unfinished

pub data Visit {
  pocket: Text,
  molecule: Text,
  stay: Stay,
  until: Frame,  // The first frame outside, or if it's unfinished, the first that the run lacks.
  ending: Ending,
}

pub fn Visit.frames(self) -> Int { @until - @stay.began }

// A molecule that's away has no track, so memory doesn't grow with the length of the run.
pub type Occupancy {
  pub readonly pocket: Text,
  tracks: Map<Text, Track> = Map(),
  pub readonly latest_frame: Frame? = none,
}
  claim every name: Text {
    if @stay(name) is some(stay) {
      @latest_frame is some(latest) and stay.began <= stay.last_reached <= latest
    }
  }

pub fn Occupancy.new(pocket: Str) -> Occupancy { Occupancy { pocket } }

pub spec fn Occupancy.is_before(self, frame: Frame) -> Bool {
  if @latest_frame is some(latest) { latest < frame } else { true }
}

// Returns the molecule's visit, if one is going on.
pub fn Occupancy.stay(self, molecule: Str) -> Stay? { (try @tracks.get(molecule)).stay() }

pub spec fn Occupancy.is_inside(self, molecule: Str) -> Bool {
  @tracks.get(molecule) is some(:inside(_))
}

// Says that a frame has taken the molecule to `place`, or if that's none, has left it where it was.
pub spec fn Occupancy.has_moved(
  self,
  before: Occupancy,
  frame: Frame,
  molecule: Str,
  place: Place?,
) -> Bool {
  was_inside = before.is_inside(molecule)
  @is_inside(molecule) == (place is some(:inner) or (place is none and was_inside))
    and track.is_next_stay(
      before.stay(molecule),
      @stay(molecule),
      frame,
      arrives: place is some(:inner) and not was_inside,
      is_outside: place is some(:outside),
    )
}

// Takes a new frame, in which a molecule that isn't in `moves` is where it was before. Returns the
// visits that end in that frame.
pub fn Occupancy.advance(edit self, frame: Frame, moves: Map<Text, Place>) -> List<Visit> {
  proved require @is_before(frame)  // No frame is counted twice.
  claim @latest_frame == frame
  claim every name: Text { @has_moved(old self, frame, name, moves.get(name)) }

  // A molecule is only displaced as it leaves, by another that came later and is inside now.
  claim every visit in result {
    if visit.ending is :departed(_, some(other)) {
      moves.get(visit.molecule) == :outside
        and other != visit.molecule
        and @tracks.get(other) is some(:inside(stay))
        and stay.began > visit.stay.last_reached
    }
  }

  // However `last_reached` is worked out, nobody is displaced by a molecule that was there first.
  claim every visit in result {
    if visit.ending is :departed(_, some(other)) {
      @stay(other) is some(stay) and visit.stay.began < stay.began <= frame
    }
  }

  // No displacement is missed, and of the molecules that qualify, the latest to come is named.
  claim every visit in result {
    every name: Text {
      if @is_inside(name) and @stay(name) is some(stay) and stay.began > visit.stay.last_reached {
        visit.ending is :departed(_, some(other))
          and @stay(other) is some(named)
          and named.began >= stay.began
      }
    }
  }

  // Naming the newcomer changes nothing else about the visits that ended.
  claim every name: Text {
    result.count(visit => visit.molecule == name)
      == Int((old self).stay(name) is not none and moves.get(name) == :outside)
  }

  claim every visit in result {
    visit.ending is :departed(_, _)
      and visit.pocket == @pocket
      and visit.until == frame
      and (old self).stay(visit.molecule) == visit.stay
  }

  visits = @move_all(frame, moves)
  if visits.is_empty() { return visits }

  // This comes after all the moves, since a newcomer may arrive in the frame that another leaves.
  newcomer = @newest_inside() else return visits
  visits.map(visit => visit.with_displacement(newcomer))
}

fn Occupancy.move_all(edit self, frame: Frame, moves: Map<Text, Place>) -> List<Visit> {
  proved require @is_before(frame)
  claim every name: Text { @has_moved(old self, frame, name, moves.get(name)) }

  // A molecule is visiting from when it reaches the inner contacts until it's outside.
  claim every name: Text {
    (@stay(name) is not none) == match moves.get(name) {
      some(:inner) => true
      some(:outside) => false
      else => (old self).stay(name) is not none
    }
  }

  // Each visit that ends is reported once, and no other is.
  claim every name: Text {
    result.count(visit => visit.molecule == name)
      == Int((old self).stay(name) is not none and moves.get(name) == :outside)
  }

  claim every visit in result {
    visit.ending is :departed(_, none)
      and visit.pocket == @pocket
      and moves.get(visit.molecule) == :outside
      and visit.until == frame
      and (old self).stay(visit.molecule) == visit.stay
  }

  is_first = @latest_frame is none
  @latest_frame = frame
  var visits = List<Visit>()
  for molecule, place in moves {
    invariant every name: Text {
      @has_moved(old self, frame, name, if _rest.has(name) { none } else { moves.get(name) })
    }

    if @move(frame, molecule, place, is_first) is some(departure) {
      visits.push(Visit {
        pocket: @pocket,
        molecule,
        stay: departure.stay,
        until: frame,
        ending: :departed(exit: departure.exit, displaced_by: none),
      })
    }
  }

  visits.sort_by(visit => visit.molecule[..])
  visits
}

data Arrival { molecule: Text, began: Frame }

// A molecule that came back to the inner contacts with the newcomer there wasn't pushed out by it.
fn Visit.with_displacement(self, newcomer: Arrival) -> Visit {
  if @ending is :departed(exit, _) and newcomer.began > @stay.last_reached {
    return Visit { ..self, ending: :departed(exit: exit, displaced_by: newcomer.molecule) }
  }

  self
}

// Of the molecules at the inner contacts, finds the one whose visit began last. A tie goes by name.
fn Occupancy.newest_inside(self) -> Arrival? {
  claim if result is some(newest) {
    @tracks.get(newest.molecule) is some(:inside(stay)) and stay.began == newest.began
  }

  claim every name: Text {
    if @tracks.get(name) is some(:inside(stay)) {
      result is some(newest) and newest.began >= stay.began
    }
  }

  var newest: Arrival? = none
  for molecule, followed in @tracks {
    :inside(stay) = followed else continue
    if newest is some(best) and (-best.began, best.molecule[..]) < (-stay.began, molecule[..]) {
      continue
    }

    newest = Arrival { molecule, began: stay.began }
  }

  newest
}

// `is_first` says that this is the run's first frame.
fn Occupancy.move(
  edit self,
  frame: Frame,
  molecule: Str,
  place: Place,
  is_first: Bool,
) -> Departure? {
  proved require @latest_frame == frame
  claim @has_moved(old self, frame, molecule, place)
  claim every name: Text {
    name == molecule or @tracks.get(name) == (old @tracks).get(name)
  }

  claim (result is not none) == ((old self).stay(molecule) is not none and place is :outside)
  claim if result is some(departure) { (old self).stay(molecule) == departure.stay }

  edit followed = @tracks.get_or_insert(molecule, if is_first { :unseen } else { :away })
  departure = followed.move(frame, place)
  if place is :outside { _ = @tracks.swap_remove(molecule) }
  departure
}

// Returns the visits that are still going on in a run that stops just before `until`.
pub fn Occupancy.unfinished(self, until: Frame) -> List<Visit> {
  claim every visit in result {
    visit.ending is :unfinished
      and visit.pocket == @pocket
      and visit.until == until
      and @stay(visit.molecule) == visit.stay
  }

  claim every name: Text {
    result.count(visit => visit.molecule == name) == Int(@stay(name) is not none)
  }

  var visits = List<Visit>()
  for molecule, followed in @tracks {
    if followed.stay() is some(stay) {
      visits.push(Visit { pocket: @pocket, molecule, stay, until, ending: :unfinished })
    }
  }

  visits.sort_by(visit => visit.molecule[..])
  visits
}
