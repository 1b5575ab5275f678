// Follows every pocket through a run.
import ./occupancy { Visit }
import ./pocket { Part, Pocket }
import ./site { Site }
import ./track { Frame }

pub type Survey {
  sites: List<Site>,
  sites_by_part: Map<Part, List<Size>>,
  pub readonly first_frame: Frame,
  // The frames before this one have been counted. Changes to contacts belong to this one, and have
  // no effect on any visit until it's counted too.
  pub readonly open_frame: Frame,
}
  claim every site in @sites { site.occupancy.is_before(@open_frame) }

pub fn Survey.new(pockets: [Pocket], first_frame: Frame) -> Survey {
  var sites_by_part = Map<Part, List<Size>>()
  for position, pocket in pockets {
    for part, _ in pocket.roles { sites_by_part.get_or_insert(part, []).push(position) }
  }

  sites = pockets.map(pocket => Site(pocket))
  Survey { sites, sites_by_part, first_frame, open_frame: first_frame }
}

// A contact with a part that's in no pocket is passed over.
pub fn Survey.change_contact(edit self, molecule: Str, part: Part, is_formed: Bool) {
  for position in @sites_by_part.get(part) else return {
    @sites[position].change_contact(molecule, part, is_formed)
  }
}

pub fn Survey.break_all_contacts(edit self) {
  for edit site in @sites { site.break_all_contacts() }
}

// Counts the frames before `frame`, and adds the visits that ended in them to `visits`.
pub fn Survey.advance_to(edit self, frame: Frame, edit visits: List<Visit>) {
  if frame <= @open_frame { return }

  // Nothing changes in the frames after the open one, so only that one needs any work.
  for edit site in @sites { visits.append(site.count_frame(@open_frame)) }

  @open_frame = frame
}

// Returns the visits that were going on in the last frame that was counted.
pub fn Survey.unfinished(self) -> List<Visit> {
  @sites.flat_map(site => site.occupancy.unfinished(@open_frame))
}
