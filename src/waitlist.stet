// Keeps what's waiting, so that those whose time is up can be found without looking at the rest. A
// pocket has a waitlist of its absent molecules, and a survey has one of the pockets that have any.
import sorted { SortedMap }
import ./track { Frame }

pub trait Dated { date(self) -> Frame }  // The frame in which the wait began.

Frame is Dated {
  fn date(self) -> Frame { self }
}

// A removal leaves nothing behind, so memory doesn't grow with the waits that are over.
pub type Waitlist<K: Key + Ordered + Copy + Owned, V: Dated> {
  pub readonly by_key: Map<K, V> = Map(),
  by_age: SortedMap<(Frame, K), ()> = SortedMap.new(),
}
  claim @by_age.is_valid()
  claim every key, value in @by_key { @by_age.has((value.date(), key)) }
  claim every entry in @by_age.entries() {
    @by_key.get(entry.key.1) is some(value) and value.date() == entry.key.0
  }

pub fn Waitlist.new<K: Key + Ordered + Copy + Owned, V: Dated>() -> Waitlist<K, V> {
  claim every key: K { result.get(key) is none }

  Waitlist {}
}

pub fn Waitlist.get(self, key: K) -> read V? { @by_key.get(key) }

// Says that no other key's wait has begun, changed or ended since `before`.
pub spec fn Waitlist.differs_only_in(self, before: Waitlist<K, V>, key: K) -> Bool {
  every other: K { other == key or identical(@get(other), before.get(other)) }
}

pub fn Waitlist.add(edit self, key: K, take value: V) {
  proved require @get(key) is none
  claim identical(@get(key), some(old value)) and @differs_only_in(old self, key)

  _ = @by_age.put((value.date(), key), ())
  @by_key[key] = value
}

pub fn Waitlist.remove(edit self, key: K) -> V? {
  claim identical(result, (old self).get(key))
  claim @get(key) is none and @differs_only_in(old self, key)

  value = try @by_key.swap_remove(key)
  _ = @by_age.remove((value.date(), key))
  value
}

// Returns the frame in which the oldest wait began.
pub fn Waitlist.earliest(self) -> Frame? {
  claim every key: K {
    if @get(key) is some(value) { result is some(frame) and frame <= value.date() }
  }

  (try @by_age.first()).key.0
}

// Takes out the oldest, if its wait began before that frame. A tie goes by key.
pub fn Waitlist.remove_oldest(edit self, before: Int) -> (K, V)? {
  claim match result {
    some((key, value)) => value.date() < before
      and identical((old self).get(key), some(value))
      and @get(key) is none
      and @differs_only_in(old self, key)
    none => identical(self, old self) and every key: K {
      if @get(key) is some(value) { value.date() >= before }
    }
  }

  if (try @earliest()) >= before { return none }
  oldest = @by_age.pop_first() else panic("it has an earliest wait")
  (_, key) = take oldest.key
  value = @by_key.swap_remove(key) else panic("both maps have the same keys")
  (key, value)
}

test "waits come out by age and then by key, and only when they're old enough" {
  var waitlist = Waitlist<Text, Frame>()
  for (key, since) in [("C", 1), ("B", 2), ("D", 2), ("A", 2)] { waitlist.add(key, since) }

  // B's wait ends, and then another begins.
  expect waitlist.remove("B") == 2 and waitlist.remove("B") is none
  waitlist.add("B", 5)

  var removed = List<Text>()
  while waitlist.remove_oldest(before: 5) is some((key, _)) { removed.push(key) }
  expect removed == ["C", "A", "D"]
  expect waitlist.earliest() == 5
}
