// Proves that a restart by itself changes no visit. Nothing here is ever run.
part of segment

import ./contacts { Contact }
import ./pocket { Part }
import ./track { Span }

// Says that the listing has just those of a pocket's contacts that the survey holds, in any order.
pub spec fn lists_what_is_held(listed: [Contact], survey: Survey) -> Bool {
  every site in survey.sites {
    every contact: Contact {
      if site.has_part(contact.part) {
        listed.has(contact) == site.contacts.parts(contact.molecule).has(contact.part)
      }
    }
  }
}

// Goes through the first frame of a restart in which no molecule has moved. Returns the visits that
// end in it.
pub fn restart_in_place(
  header: Header,
  next_start: Frame?,
  listed: [Contact],
  edit survey: Survey,
) -> List<Visit> {
  proved require header.frame == survey.open_frame and survey.is_between_frames()

  // The frame isn't replaced in turn.
  proved require if next_start is some(next) { header.frame < next }
  proved require if header.keeps_contacts {
    listed.is_empty()
  } else {
    lists_what_is_held(listed, survey)
  }

  claim if succeeds { survey.open_frame == header.frame + 1 }

  // The frame ends a visit only by making an open absence too long, as it would with no restart.
  // Every other visit is as it was, and so is its absence.
  claim every at, site in survey.sites {
    every name: Text {
      earlier = (old survey).sites[at].occupancy
      if succeeds and earlier.is_overdue(name, survey.open_frame, survey.grace) {
        site.occupancy.stay(name) is none
      } else {
        site.occupancy.stay(name) == earlier.stay(name)
          and if earlier.stay(name) is not none {
            site.occupancy.absences.get(name)?.since == earlier.absences.get(name)?.since
          }
      }
    }
  }

  claim if succeeds {
    every visit in result {
      visit.until < header.frame and visit.until + survey.grace == header.frame
    }
  }

  claim if succeeds and survey.grace == 0 { result.is_empty() }

  _ = Segment.begin("restart", header, next_start, edit survey)
  for done, formed in listed {
    invariant survey.is_in_same_frame(old survey)
    invariant if header.keeps_contacts {
      survey.holds_the_same(old survey)
    } else {
      lists_what_is_held(listed[..done], survey)
    }

    survey.change_contact(formed.molecule, formed.part, true)
  }

  // The contacts that were listed are held again.
  prove every site in survey.sites {
    every name: Text {
      every held: Part {
        if site.has_part(held) {
          listed.has(Contact { molecule: name, part: held }) == site.contacts.parts(name).has(held)
            or header.keeps_contacts
        }
      }
    }
  }

  // So each molecule is where it was in the frame before.
  prove every site in survey.sites {
    every name: Text {
      site.contacts.pocket.has_inner(site.contacts.parts(name))
          == site.contacts.pocket.has_inner(site.contacts.counted_parts(name))
        and site.contacts.pocket.has_any(site.contacts.parts(name))
          == site.contacts.pocket.has_any(site.contacts.counted_parts(name))
    }
  }

  // So none is leaving, unless it was already absent.
  spec span = Span { frame: header.frame, until: header.frame + 1, grace: survey.grace }
  prove every site in survey.sites {
    every name: Text {
      if site.is_leaving(name, span) { site.occupancy.is_overdue(name, span.until, span.grace) }
    }
  }

  var visits = List<Visit>()
  survey.advance_to(header.frame + 1, edit visits)
  visits
}
