// Follows every pocket through a run.
import ./contacts { Contact }
import ./pocket { Part, Pocket }
import ./site { Site }
import ./track { Frame, Grace, Span }
import ./visit { Visit }
import ./waitlist { Waitlist }

pub type Survey {
  pub readonly sites: List<Site>,
  sites_by_part: Map<Part, List<Size>>,
  // The positions of the sites that have to count the open frame, in order. That's all of them in
  // the first frame, and after that just those whose contacts have changed, or that have an absence
  // to end.
  pending: List<Size>,
  // When each site's oldest absence began, by its position.
  waitlist: Waitlist<Size, Frame>,
  pub readonly grace: Grace,
  pub readonly first_frame: Frame,
  // The frames before this one have been counted. Changes to contacts belong to this one, and have
  // no effect on any visit until it's counted too.
  pub readonly open_frame: Frame,
}
  claim every site in @sites { site.occupancy.is_before(@open_frame) }
  claim is_ascending(@pending) and every position in @pending { position < @sites.size }
  claim every at, site in @sites { @pending.has(at) or site.is_settled() }

  // No absence stays open past the grace, so a longer one is never bridged.
  claim every site in @sites { site.is_within_grace(@open_frame, @grace) }
  claim every at, site in @sites { @pending.has(at) or is_listed(site, @waitlist.get(at)) }
  claim every at: Size { at < @sites.size or @waitlist.get(at) is none }

  // A part leads to each pocket that has it, once, and to no other.
  claim every part: Part {
    every position: Size {
      positions_of(@sites_by_part, part).count_of(position)
        == Int(position < @sites.size and @sites[position].has_part(part))
    }
  }

spec fn positions_of(index: Map<Part, List<Size>>, part: Part) -> [Size] { index.get(part) else [] }

// Says that `since` is no later than any of the site's absences.
spec fn is_listed(site: Site, since: Frame?) -> Bool {
  every name: Text {
    if site.occupancy.absences.get(name) is some(absence) {
      since is some(frame) and frame <= absence.since
    }
  }
}

spec fn is_ascending(positions: [Size]) -> Bool {
  every later in 0..positions.size {
    every earlier in 0..later { positions[earlier] < positions[later] }
  }
}

// Says that only contacts have changed since `before`, so that every visit is as it was.
pub spec fn Survey.is_in_same_frame(self, before: Survey) -> Bool {
  @open_frame == before.open_frame
    and @grace == before.grace
    and @sites.size == before.sites.size
    and every at, site in @sites { site.is_in_same_frame(before.sites[at]) }
}

// Says that no contact has changed since the last frame that was counted.
pub spec fn Survey.is_between_frames(self) -> Bool {
  every site in @sites {
    every name: Text {
      site.contacts.parts(name) == site.contacts.counted_parts(name)
    }
  }
}

pub spec fn Survey.holds_the_same(self, before: Survey) -> Bool {
  @sites.size == before.sites.size
    and every at, site in @sites { site.contacts.holds_the_same(before.sites[at].contacts) }
}

// Says that this contact has changed at each pocket that has the part, and that no other has.
pub spec fn Survey.has_changed(
  self,
  before: Survey,
  molecule: Str,
  part: Part,
  is_formed: Bool,
) -> Bool {
  @sites.size == before.sites.size and every at, site in @sites {
    if site.has_part(part) {
      site.contacts.has_changed(before.sites[at].contacts, molecule, part, is_formed)
    } else {
      site.contacts.holds_the_same(before.sites[at].contacts)
    }
  }
}

// Says that the molecule holds the part, at any pocket that has it.
pub spec fn Survey.is_held(self, contact: Contact) -> Bool {
  any site in @sites {
    site.has_part(contact.part) and site.contacts.parts(contact.molecule).has(contact.part)
  }
}

pub spec fn Survey.is_in_a_pocket(self, part: Part) -> Bool {
  any site in @sites { site.has_part(part) }
}

// Says that the change forms a contact that's held, or breaks one that isn't.
pub spec fn Survey.is_contradicted_by(self, molecule: Str, part: Part, is_formed: Bool) -> Bool {
  any site in @sites {
    site.has_part(part) and site.contacts.parts(molecule).has(part) == is_formed
  }
}

spec fn count_visits(visits: [Visit], pocket: Str, molecule: Str) -> Int {
  visits.count(visit => visit.pocket == pocket and visit.molecule == molecule)
}

// This is 0 or 1, as no two pockets have the same name.
spec fn count_leaving(sites: [Site], pocket: Str, molecule: Str, span: Span) -> Int {
  sites.count(site => site.occupancy.pocket == pocket and site.is_leaving(molecule, span))
}

// Says that the frames since `before` have been counted at every pocket, and that `ended` has each
// visit that they show to have ended once, and nothing else.
pub spec fn Survey.has_counted(self, before: Survey, ended: [Visit]) -> Bool {
  span = Span { frame: before.open_frame, until: @open_frame, grace: before.grace }
  @sites.size == before.sites.size
    and @grace == before.grace
    and (every at, site in @sites { site.has_counted(before.sites[at], span) })
    and (every visit in ended {
      any at, site in @sites { site.has_ended(before.sites[at], span, visit) }
    })
    and every pocket: Text {
      every name: Text {
        count_visits(ended, pocket, name) == count_leaving(before.sites, pocket, name, span)
      }
    }
}

pub fn Survey.new(pockets: [Pocket], first_frame: Frame, grace: Grace) -> Survey {
  claim result.open_frame == first_frame and result.sites.size == pockets.size
  claim result.grace == grace and result.is_between_frames()
  claim every at, site in result.sites {
    identical(site.contacts.pocket, pockets[at]) and every name: Text {
      site.contacts.parts(name) == [] and site.occupancy.stay(name) is none
    }
  }

  Survey {
    sites: pockets.map(pocket => Site(pocket)),
    sites_by_part: index_parts(pockets),
    pending: List.filled_by(pockets.size, position => Size(position)),
    waitlist: Waitlist(),
    grace,
    first_frame,
    open_frame: first_frame,
  }
}

fn index_parts(pockets: [Pocket]) -> Map<Part, List<Size>> {
  claim every part: Part {
    every at: Size {
      positions_of(result, part).count_of(at)
        == Int(at < pockets.size and pockets[at].roles.has(part))
    }
  }

  var index = Map<Part, List<Size>>()
  for position, pocket in pockets {
    invariant every part: Part {
      every at: Size {
        positions_of(index, part).count_of(at) == Int(at < position and pockets[at].roles.has(part))
      }
    }

    for added, _ in pocket.roles {
      invariant every part: Part {
        every at: Size {
          positions_of(index, part).count_of(at) == Int(
            (at < position or (at == position and not _rest.has(part)))
              and pockets[at].roles.has(part)
          )
        }
      }

      index.get_or_insert(added, []).push(position)
    }
  }

  index
}

pub fn Survey.has_part(self, part: Part) -> Bool {
  claim result == @is_in_a_pocket(part)

  @sites_by_part.get(part) is some(positions) and not positions.is_empty()
}

pub fn Survey.held_contacts(self) -> Set<Contact> {
  claim every contact: Contact { result.has(contact) == @is_held(contact) }

  Set.of(@sites.flat_map(site => site.contacts.list()))
}

pub fn Survey.holds(self, contact: Contact) -> Bool {
  claim result == @is_held(contact)

  positions = @sites_by_part.get(contact.part) else return false
  positions.any(position => @sites[position].contacts.has(contact))
}

// A contact with a part that's in no pocket is passed over.
pub fn Survey.change_contact(edit self, molecule: Str, part: Part, is_formed: Bool) {
  claim fails == (old self).is_contradicted_by(molecule, part, is_formed)
  claim if succeeds { @has_changed(old self, molecule, part, is_formed) }
  claim @is_in_same_frame(old self)

  positions = @sites_by_part.get(part) else return
  for done, position in positions {
    invariant @is_in_same_frame(old self)
    invariant every at, site in @sites {
      if positions[..done].has(at) {
        site.contacts.has_changed((old @sites)[at].contacts, molecule, part, is_formed)
          and (old @sites)[at].contacts.parts(molecule).has(part) != is_formed
      } else {
        identical(site, (old @sites)[at])
      }
    }

    prove positions.count_of(position) == 1
    prove not positions[..done].has(position)
    prove (old @sites)[position].has_part(part)
    prove identical(@sites[position], (old @sites)[position])
    add_in_order(edit @pending, position)
    @sites[position].change_contact(molecule, part, is_formed)
  }
}

fn add_in_order(edit positions: List<Size>, added: Size) {
  proved require is_ascending(positions)
  claim is_ascending(positions)
  claim every position: Size {
    positions.has(position) == (position == added or (old positions).has(position))
  }

  at = positions.partition_point(position => position < added)
  if positions.get(at) != added { positions.insert(at, added) }
}

pub fn Survey.break_all_contacts(edit self) {
  claim @is_in_same_frame(old self)
  claim every site in @sites {
    every name: Text { site.contacts.parts(name) == [] }
  }

  @pending = List.filled_by(@sites.size, position => Size(position))
  for edit site in @sites { site.break_all_contacts() }
}

// Counts the frames before `frame`, and adds the visits that they show to have ended to `visits`.
pub fn Survey.advance_to(edit self, frame: Frame, edit visits: List<Visit>) {
  claim @open_frame == max(old @open_frame, frame) and @holds_the_same(old self)
  claim if frame <= old @open_frame {
    identical(self, old self) and visits == old visits
  } else {
    (old visits).is_prefix_of(visits) and @has_counted(old self, visits[(old visits).size..])
  }

  if frame <= @open_frame { return }

  earlier = visits.size
  @add_overdue_sites(frame)
  @count_pending(frame, edit visits)
  if visits.size > earlier + 1 { sort_by_frame(edit visits, earlier) }
}

// Makes a site pending if it has an absence that the frames before `until` may make too long.
fn Survey.add_overdue_sites(edit self, until: Frame) {
  claim identical(self, Survey { ..old self, pending: @pending, waitlist: @waitlist })
  claim every at, site in @sites { @pending.has(at) or site.is_within_grace(until, @grace) }

  while @waitlist.remove_oldest(before: until - @grace) is some((position, _)) {
    add_in_order(edit @pending, position)
  }
}

// Sorts the visits from `start` on. Those that ended in the same frame keep their order.
fn sort_by_frame(edit visits: List<Visit>, start: Size) {
  proved require start <= visits.size
  claim visits.size == (old visits).size and visits[..start] == (old visits)[..start]
  claim every visit in visits[start..] { (old visits)[start..].has(visit) }
  claim every pocket: Text {
    every name: Text {
      count_visits(visits[start..], pocket, name)
        == count_visits((old visits)[start..], pocket, name)
    }
  }

  visits[start..].sort_by(visit => visit.until)
}

fn Survey.count_pending(edit self, until: Frame, edit visits: List<Visit>) {
  proved require until > @open_frame
  proved require every at, site in @sites {
    @pending.has(at) or site.is_within_grace(until, @grace)
  }

  claim @open_frame == until and @holds_the_same(old self)
  claim (old visits).is_prefix_of(visits) and @has_counted(old self, visits[(old visits).size..])

  // No contact changes in the frames after the open one, so they're all counted at once.
  span = Span { frame: @open_frame, until, grace: @grace }
  for done, position in @pending {
    invariant every at, site in @sites {
      if @pending[..done].has(at) {
        site.has_counted((old @sites)[at], span)
          and site.contacts.holds_the_same((old @sites)[at].contacts)
          and site.occupancy.latest_frame == @open_frame
          and site.is_within_grace(until, @grace)
          and is_listed(site, @waitlist.get(at))
      } else {
        identical(site, (old @sites)[at]) and @waitlist.get(at) == (old @waitlist).get(at)
      }
    }

    invariant every at: Size { at < @sites.size or @waitlist.get(at) is none }
    invariant every visit in visits[(old visits).size..] {
      any at in @pending[..done] { @sites[at].has_ended((old @sites)[at], span, visit) }
    }

    // Each molecule that was leaving has been reported, or is at a site that's still to come.
    invariant every pocket: Text {
      every name: Text {
        count_visits(visits[(old visits).size..], pocket, name)
            + count_leaving(@sites, pocket, name, span)
          == count_leaving(old @sites, pocket, name, span)
      }
    }

    prove not @pending[..done].has(position)
    prove identical(@sites[position], (old @sites)[position])
    spec before = @sites
    ended = @sites[position].count_frames(span)
    set_wait(edit @waitlist, position, @sites[position].occupancy.absences.earliest())
    prove every pocket: Text {
      every name: Text {
        count_visits(ended, pocket, name) == Int(
          before[position].occupancy.pocket == pocket and before[position].is_leaving(name, span)
        )
      }
    }

    prove every pocket: Text {
      every name: Text {
        count_visits(ended, pocket, name) + count_leaving(@sites, pocket, name, span)
          == count_leaving(before, pocket, name, span)
      }
    }

    visits.append(ended)
  }

  // Counting the frame at the other sites would have changed nothing.
  prove every at, site in @sites { site.has_counted((old @sites)[at], span) }
  prove every site in @sites { site.is_settled() }
  prove every site in @sites {
    every name: Text { not site.is_leaving(name, span) }
  }

  @pending.clear()
  @open_frame = until
}

// With none, it takes the site off the list.
fn set_wait(edit waitlist: Waitlist<Size, Frame>, position: Size, since: Frame?) {
  claim waitlist.get(position) == since and waitlist.differs_only_in(old waitlist, position)

  if waitlist.get(position) == since { return }
  _ = waitlist.remove(position)
  if since is some(frame) { waitlist.add(position, frame) }
}

// Returns the visits that were going on in the last frame that was counted.
pub fn Survey.unfinished(self) -> List<Visit> {
  claim every visit in result {
    visit.ending is :unfinished
      and visit.stay.began < visit.until
      and visit.until <= @open_frame <= visit.until + @grace
      and any site in @sites {
        site.occupancy.pocket == visit.pocket
          and site.occupancy.stay(visit.molecule) == visit.stay
          and if site.was_in_contact(visit.molecule) {
            visit.until == @open_frame
          } else {
            site.occupancy.absences.get(visit.molecule)?.since == visit.until
          }
      }
  }

  claim every pocket: Text {
    every name: Text {
      count_visits(result, pocket, name) == @sites.count(
        site => site.occupancy.pocket == pocket and site.occupancy.stay(name) is not none
      )
    }
  }

  @sites.flat_map(site => site.occupancy.unfinished(@open_frame))
}
