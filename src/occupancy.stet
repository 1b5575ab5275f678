// Follows all the molecules at one pocket, a frame at a time, and reports their visits.
import ./route { Route }
import ./track { Frame, Place, Stay, Track }

pub type Ending = departed(exit: Route) | unfinished

pub data Visit {
  pocket: Text,
  molecule: Text,
  stay: Stay,
  until: Frame,  // The first frame outside, or if it's unfinished, the first that the run lacks.
  ending: Ending,
}

pub fn Visit.frames(self) -> Int { @until - @stay.began }

// A molecule that's away has no track, so memory doesn't grow with the length of the run.
pub type Occupancy { pocket: Text, tracks: Map<Text, Track> = Map(), has_frames: Bool = false }

pub fn Occupancy.new(pocket: Str) -> Occupancy { Occupancy { pocket } }

// Returns the molecule's visit, if one is going on.
pub fn Occupancy.stay(self, molecule: Str) -> Stay? { (try @tracks.get(molecule)).stay() }

// Takes a new frame, in which a molecule that isn't in `moves` is where it was before. Returns the
// visits that end in that frame.
pub fn Occupancy.advance(edit self, frame: Frame, moves: Map<Text, Place>) -> List<Visit> {
  // A molecule is visiting from when it reaches the inner contacts until it's outside.
  claim every name: Text {
    (@stay(name) is not none) == match moves.get(name) {
      some(:inner) => true
      some(:outside) => false
      else => (old self).stay(name) is not none
    }
  }

  // Each visit that ends is reported once, and no other is.
  claim every name: Text {
    result.count(visit => visit.molecule == name)
      == Int((old self).stay(name) is not none and moves.get(name) == :outside)
  }

  claim every visit in result {
    visit.ending is :departed(_)
      and visit.until == frame
      and (old self).stay(visit.molecule) == visit.stay
  }

  var visits = List<Visit>()
  for molecule, place in moves {
    if @move(frame, molecule, place) is some(departure) {
      visits.push(Visit {
        pocket: @pocket,
        molecule,
        stay: departure.stay,
        until: frame,
        ending: :departed(exit: departure.exit),
      })
    }
  }

  @has_frames = true
  visits.sort_by(visit => visit.molecule[..])
  visits
}

fn Occupancy.move(edit self, frame: Frame, molecule: Str, place: Place) -> track.Departure? {
  edit followed = @tracks.get_or_insert(molecule, if @has_frames { :away } else { :unseen })
  departure = followed.move(frame, place)
  if place is :outside { _ = @tracks.swap_remove(molecule) }
  departure
}

// Returns the visits that are still going on in a run that stops just before `until`.
pub fn Occupancy.unfinished(self, until: Frame) -> List<Visit> {
  claim every visit in result {
    visit.ending is :unfinished and @stay(visit.molecule) == visit.stay
  }

  claim every name: Text {
    result.count(visit => visit.molecule == name) == Int(@stay(name) is not none)
  }

  var visits = List<Visit>()
  for molecule, followed in @tracks {
    if followed.stay() is some(stay) {
      visits.push(Visit { pocket: @pocket, molecule, stay, until, ending: :unfinished })
    }
  }

  visits.sort_by(visit => visit.molecule[..])
  visits
}
