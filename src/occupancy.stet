// Follows all the molecules at one pocket, a frame at a time, and reports their visits.
import ./route { Route }
import ./track { Departure, Frame, Place, Stay, Track }

pub type Ending = departed(exit: Route, displaced_by: Text?) | unfinished

pub data Visit {
  pocket: Text,
  molecule: Text,
  stay: Stay,
  until: Frame,  // The first frame outside, or if it's unfinished, the first that the run lacks.
  ending: Ending,
}

pub fn Visit.frames(self) -> Int { @until - @stay.began }

// A molecule that's away has no track, so memory doesn't grow with the length of the run.
pub type Occupancy {
  pocket: Text,
  tracks: Map<Text, Track> = Map(),
  pub readonly latest_frame: Frame? = none,
}

pub fn Occupancy.new(pocket: Str) -> Occupancy { Occupancy { pocket } }

pub spec fn Occupancy.is_before(self, frame: Frame) -> Bool {
  if @latest_frame is some(latest) { latest < frame } else { true }
}

// Returns the molecule's visit, if one is going on.
pub fn Occupancy.stay(self, molecule: Str) -> Stay? { (try @tracks.get(molecule)).stay() }

// Takes a new frame, in which a molecule that isn't in `moves` is where it was before. Returns the
// visits that end in that frame.
pub fn Occupancy.advance(edit self, frame: Frame, moves: Map<Text, Place>) -> List<Visit> {
  proved require @is_before(frame)  // No frame is counted twice.
  claim @latest_frame == frame

  // A molecule is only displaced as it leaves, by another that came later and is inside now.
  claim every visit in result {
    if visit.ending is :departed(_, some(other)) {
      moves.get(visit.molecule) == :outside
        and other != visit.molecule
        and @tracks.get(other) is some(:inside(stay))
        and stay.began > visit.stay.last_reached
    }
  }

  // Naming the newcomer changes nothing else about the visits that ended.
  claim every name: Text {
    result.count(visit => visit.molecule == name)
      == Int((old self).stay(name) is not none and moves.get(name) == :outside)
  }

  claim every visit in result {
    visit.ending is :departed(_, _)
      and visit.until == frame
      and (old self).stay(visit.molecule) == visit.stay
  }

  visits = @move_all(frame, moves)
  if visits.is_empty() { return visits }

  // This comes after all the moves, since a newcomer may arrive in the frame that another leaves.
  newcomer = @newest_inside() else return visits
  visits.map(visit => visit.with_displacement(newcomer))
}

fn Occupancy.move_all(edit self, frame: Frame, moves: Map<Text, Place>) -> List<Visit> {
  // A molecule is visiting from when it reaches the inner contacts until it's outside.
  claim every name: Text {
    (@stay(name) is not none) == match moves.get(name) {
      some(:inner) => true
      some(:outside) => false
      else => (old self).stay(name) is not none
    }
  }

  // Each visit that ends is reported once, and no other is.
  claim every name: Text {
    result.count(visit => visit.molecule == name)
      == Int((old self).stay(name) is not none and moves.get(name) == :outside)
  }

  claim every visit in result {
    visit.ending is :departed(_, none)
      and moves.get(visit.molecule) == :outside
      and visit.until == frame
      and (old self).stay(visit.molecule) == visit.stay
  }

  var visits = List<Visit>()
  for molecule, place in moves {
    invariant every name: Text {
      if _rest.has(name) or not moves.has(name) { @stay(name) == (old self).stay(name) }
    }

    if @move(frame, molecule, place) is some(departure) {
      visits.push(Visit {
        pocket: @pocket,
        molecule,
        stay: departure.stay,
        until: frame,
        ending: :departed(exit: departure.exit, displaced_by: none),
      })
    }
  }

  @latest_frame = frame
  visits.sort_by(visit => visit.molecule[..])
  visits
}

data Arrival { molecule: Text, began: Frame }

// A molecule that came back to the inner contacts with the newcomer there wasn't pushed out by it.
fn Visit.with_displacement(self, newcomer: Arrival) -> Visit {
  if @ending is :departed(exit, _) and newcomer.began > @stay.last_reached {
    return Visit { ..self, ending: :departed(exit: exit, displaced_by: newcomer.molecule) }
  }

  self
}

// Of the molecules at the inner contacts, finds the one whose visit began last. A tie goes by name.
fn Occupancy.newest_inside(self) -> Arrival? {
  claim if result is some(newest) {
    @tracks.get(newest.molecule) is some(:inside(stay)) and stay.began == newest.began
  }

  var newest: Arrival? = none
  for molecule, followed in @tracks {
    :inside(stay) = followed else continue
    if newest is some(best) and (-best.began, best.molecule[..]) < (-stay.began, molecule[..]) {
      continue
    }

    newest = Arrival { molecule, began: stay.began }
  }

  newest
}

fn Occupancy.move(edit self, frame: Frame, molecule: Str, place: Place) -> Departure? {
  edit followed =
    @tracks.get_or_insert(molecule, if @latest_frame is none { :unseen } else { :away })
  departure = followed.move(frame, place)
  if place is :outside { _ = @tracks.swap_remove(molecule) }
  departure
}

// Returns the visits that are still going on in a run that stops just before `until`.
pub fn Occupancy.unfinished(self, until: Frame) -> List<Visit> {
  claim every visit in result {
    visit.ending is :unfinished and @stay(visit.molecule) == visit.stay
  }

  claim every name: Text {
    result.count(visit => visit.molecule == name) == Int(@stay(name) is not none)
  }

  var visits = List<Visit>()
  for molecule, followed in @tracks {
    if followed.stay() is some(stay) {
      visits.push(Visit { pocket: @pocket, molecule, stay, until, ending: :unfinished })
    }
  }

  visits.sort_by(visit => visit.molecule[..])
  visits
}
