// Keeps the pockets that have an absence open, so that a frame needn't look at them all to find
// those whose time is up. A pocket is known by its position.
import sorted { SortedMap }
import ./track { Frame }

pub type Waitlist {
  since: Map<Size, Frame> = Map(),
  by_age: SortedMap<(Frame, Size), ()> = SortedMap.new(),
}
  claim @by_age.is_valid()
  claim every position, frame in @since { @by_age.has((frame, position)) }
  claim every entry in @by_age.entries() { @since.get(entry.key.1) == entry.key.0 }

pub fn Waitlist.new() -> Waitlist {
  claim every position: Size { result.get(position) is none }

  Waitlist {}
}

// The frame that the pocket has been waiting since.
pub spec fn Waitlist.get(self, position: Size) -> Frame? { @since.get(position) }

pub spec fn Waitlist.differs_only_in(self, before: Waitlist, position: Size) -> Bool {
  every other: Size { other == position or @get(other) == before.get(other) }
}

// With none, it takes the pocket off the list.
pub fn Waitlist.set(edit self, position: Size, since: Frame?) {
  claim @get(position) == since and @differs_only_in(old self, position)

  if @since.get(position) == since { return }
  if @since.swap_remove(position) is some(frame) { _ = @by_age.remove((frame, position)) }
  if since is some(frame) {
    @since[position] = frame
    _ = @by_age.put((frame, position), ())
  }
}

// Takes out the pocket that has waited longest, if that's since before the given frame.
pub fn Waitlist.remove_oldest(edit self, before: Int) -> Size? {
  claim match result {
    some(position) => (old self).get(position) is not none
      and @get(position) is none
      and @differs_only_in(old self, position)
    none => identical(self, old self) and every position: Size {
      if @get(position) is some(frame) { frame >= before }
    }
  }

  (frame, position) = (try @by_age.first()).key
  if frame >= before { return none }
  @set(position, none)
  position
}
