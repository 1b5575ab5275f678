// Follows one molecule at one pocket, and decides when its visits begin and end.
import ./route { Gates, Route }

pub type Frame = Int where it >= 0

// The most frames in a row that a molecule can be without a contact, and still not have left.
pub type Grace = Int where 0 <= it <= 1_000_000, "has to be from 0 to 1000000"

// The frames from `frame` to just before `until`, which all have the same contacts, and the grace
// to judge them by.
pub data Span { frame: Frame, until: Frame, grace: Grace }

// Where a molecule is in one frame. One that holds both kinds of contact is at the inner ones.
pub type Place = outside | surrounding(Gates) | inner

// What's known of a visit while it's going on.
pub data Stay {
  began: Frame,
  last_reached: Frame,  // When it last came to the inner contacts, at first or after a rattle.
  entry: Route,
  rattles: Int,       // The times that it left the inner contacts and came back.
  absences: Int = 0,  // The times that it lost all contact and came back in time.
}

pub data Departure { stay: Stay, exit: Route }

pub type Track =
  | unseen  // The run has no earlier frame.
  | away
  | approaching(Route)
  | inside(Stay)
  | rattling(Stay, Route)  // The route is the way out, unless the molecule turns back.

pub fn Track.stay(self) -> Stay? {
  match self {
    :unseen | :away | :approaching(_) => none
    :inside(stay) | :rattling(stay, _) => stay
  }
}

pub fn Track.is_visiting(self) -> Bool { self is :inside(_) | :rattling(_, _) }

// The rule for what one frame does to a molecule's visit, where none means that it isn't visiting.
// It `arrives` if it's at the inner contacts in this frame, and wasn't in the one before. It
// `is_back` if it holds any of the pocket's parts in this frame, and held none in the one before.
pub spec fn is_next_stay(
  before: Stay?,
  after: Stay?,
  frame: Frame,
  arrives: Bool,
  is_back: Bool,
  has_left: Bool,
) -> Bool {
  if has_left or (before is none and not arrives) { return after is none }
  some(stay) = after else return false
  match before {
    none => stay.began == frame
      and stay.last_reached == frame
      and stay.rattles == 0
      and stay.absences == 0
    some(earlier) => stay.began == earlier.began
      and stay.last_reached == (if arrives { frame } else { earlier.last_reached })
      and stay.entry == earlier.entry
      and stay.rattles == earlier.rattles + Int(arrives)
      and stay.absences == earlier.absences + Int(is_back)
  }
}

// Takes the molecule's place in a new frame, and returns the departure if that ends a visit. A move
// outside can't be undone, so make it only once the absence is known to be too long to bridge.
pub fn Track.move(edit self, frame: Frame, place: Place) -> Departure? {
  // A visit is reported when the molecule holds none of the pocket's contacts, and then it's over.
  claim (result is not none) == ((old self).stay() is not none and place is :outside)
  claim if result is some(departure) { (old self).stay() == departure.stay }
  claim (self is :away) == (place is :outside)
  claim (self is :inside(_)) == (place is :inner)

  // It begins on reaching the inner contacts, and in no other way. It then goes on as the same
  // visit, and only a return to them changes it, which is what `last_reached` and `rattles` record.
  claim is_next_stay(
    (old self).stay(),
    @stay(),
    frame,
    arrives: place is :inner and (old self) is not :inside(_),
    is_back: false,
    has_left: place is :outside,
  )

  match place {
    :outside => match replace(edit self, :away) {
      :unseen | :away | :approaching(_) => {}
      :inside(stay) => return Departure { stay, exit: :direct }
      :rattling(stay, exit) => return Departure { stay, exit }
    }
    :surrounding(gates) => self = @in_surroundings(gates)
    :inner => self = :inside(@stay_on_reaching_inner(frame))
  }

  none
}

// Returns the track to go on from after an absence that's bridged. The molecule has been away from
// the inner contacts, but the absence's frames are no part of any route.
pub fn Track.after_absence(self) -> Track {
  match self {
    :unseen | :away | :approaching(_) => self
    :inside(stay) => :rattling(Stay { ..stay, absences: stay.absences + 1 }, :direct)
    :rattling(stay, exit) => :rattling(Stay { ..stay, absences: stay.absences + 1 }, exit)
  }
}

fn Track.in_surroundings(self, gates: Gates) -> Track {
  match self {
    :unseen | :away => :approaching(Route.direct.extended(gates))
    :approaching(entry) => :approaching(entry.extended(gates))
    :inside(stay) => :rattling(stay, Route.direct.extended(gates))
    :rattling(stay, exit) => :rattling(stay, exit.extended(gates))
  }
}

fn Track.stay_on_reaching_inner(self, frame: Frame) -> Stay {
  match self {
    :unseen => Stay { began: frame, last_reached: frame, entry: :unknown, rattles: 0 }
    :away => Stay { began: frame, last_reached: frame, entry: :direct, rattles: 0 }
    :approaching(entry) => Stay { began: frame, last_reached: frame, entry, rattles: 0 }
    :inside(stay) => stay
    :rattling(stay, _) => Stay { ..stay, last_reached: frame, rattles: stay.rattles + 1 }
  }
}
