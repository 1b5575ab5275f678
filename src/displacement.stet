// Decides which molecule, if any, displaces a visitor that loses its last contact with a pocket.
//
// It has to hold an inner contact in that frame, on a visit that began after the visitor last came
// to the inner contacts. If several do, it's the one whose visit began last, and a tie goes by
// name. So only the newest molecule inside can be a displacer, and one search serves a whole frame.
import ./track { Frame, Place, Track }

// Of the molecules that are inside on a visit that began after that frame, says that `named` came
// last, or if it's none, that there isn't any.
pub spec fn is_latest_newcomer(tracks: Map<Text, Track>, named: Text?, after: Frame) -> Bool {
  (if named is some(other) {
    tracks.get(other) is some(:inside(stay)) and stay.began > after
  })
    and every name: Text {
      if tracks.get(name) is some(:inside(stay)) and stay.began > after {
        named is some(other)
          and tracks.get(other) is some(:inside(newest))
          and newest.began >= stay.began
      }
    }
}

data Newcomer { molecule: Text, began: Frame }

// One frame's search for the newest molecule inside. It goes through the whole pocket, so it's only
// made once, and only when a visitor needs it.
pub type Search = not_made | made(Newcomer?)

pub spec fn Search.is_right(self, tracks: Map<Text, Track>, moves: Map<Text, Place>) -> Bool {
  if self is :made(newcomer) { is_newest(newcomer, tracks, moves) } else { true }
}

// Says that it's been made, and that this is its answer for a visitor that came in that frame.
pub spec fn Search.has_named(self, named: Text?, last_reached: Frame) -> Bool {
  :made(newcomer) = self else return false
  if newcomer is some(newest) and newest.began > last_reached {
    named == newest.molecule
  } else {
    named is none
  }
}

// Takes the track of a molecule that `moves` takes outside. The frame's moves to a contact have to
// have been made in `tracks`.
pub fn Search.displacer_of(
  edit self,
  leaver: Track,
  tracks: Map<Text, Track>,
  moves: Map<Text, Place>,
) -> Text? {
  last_reached = (try leaver.stay()).last_reached
  if self is :not_made { self = :made(newest_inside(tracks, moves)) }

  // One that came back to the inner contacts with the newcomer there wasn't pushed out by it.
  if self is :made(some(newest)) and newest.began > last_reached { newest.molecule } else { none }
}

// Of the molecules that are at the inner contacts, and that `moves` doesn't take outside, says that
// this one's visit began last, or if it's none, that there isn't any.
spec fn is_newest(found: Newcomer?, tracks: Map<Text, Track>, moves: Map<Text, Place>) -> Bool {
  (if found is some(newest) {
    tracks.get(newest.molecule) is some(:inside(stay))
      and stay.began == newest.began
      and moves.get(newest.molecule) != :outside
  })
    and every name: Text {
      if tracks.get(name) is some(:inside(stay)) and moves.get(name) != :outside {
        found is some(newest) and newest.began >= stay.began
      }
    }
}

fn newest_inside(tracks: Map<Text, Track>, moves: Map<Text, Place>) -> Newcomer? {
  claim is_newest(result, tracks, moves)

  var newest: Newcomer? = none
  for molecule, followed in tracks {
    invariant every name: Text {
      if not _rest.has(name)
          and tracks.get(name) is some(:inside(stay))
          and moves.get(name) != :outside {
        newest is some(best) and best.began >= stay.began
      }
    }

    :inside(stay) = followed else continue
    if newest is some(best) and (-best.began, best.molecule[..]) < (-stay.began, molecule[..]) {
      continue
    }

    if moves.get(molecule) is some(:outside) { continue }
    newest = Newcomer { molecule, began: stay.began }
  }

  newest
}
