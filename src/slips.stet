// Notices the restarts that look like slips. The logs can't show what was meant, so such a restart
// is still followed, and only gets a warning.
import ./contacts { Contact }
import ./log_line { Change }
import ./segment { Segment }
import ./survey { Survey }
import ./track { Frame }

// What became of the contacts that a log's header broke.
type Broken =
  | unjudged(Set<Contact>)  // The log's first frame may still list them again.
  | all_lost                // There were some, and that frame held none of them.
  | not_all_lost

// What one log shows of a slip, by itself or by the next log.
pub type Clues {
  broken: Broken,
  // It has a whole line for a pocket's part in its first frame, or in the next log's first frame.
  has_change_at_start: Bool = false,
  has_change_at_next_start: Bool = false,
}

// Says that nothing has been noticed yet, but the contacts that the header broke. Those are all
// that were held `before` it, or none.
pub spec fn Clues.is_new(self, breaks_contacts: Bool, before: Survey) -> Bool {
  not @has_change_at_start
    and not @has_change_at_next_start
    and @broken is :unjudged(contacts)
    and every contact: Contact {
      contacts.has(contact) == (breaks_contacts and before.is_held(contact))
    }
}

// Says that the broken contacts have been compared with those of `first_frame` if that was due, and
// are otherwise as they were.
pub spec fn Clues.has_judged(self, before: Clues, is_due: Bool, first_frame: Survey) -> Bool {
  if is_due and before.broken is :unjudged(contacts) {
    is_all_lost = not contacts.is_empty()
      and every contact in contacts { not first_frame.is_held(contact) }
    if is_all_lost { @broken is :all_lost } else { @broken is :not_all_lost }
  } else {
    identical(@broken, before.broken)
  }
}

// Says that a line has added these changes to the ones that were noticed `before`, and no others.
pub spec fn Clues.has_noticed(self, before: Clues, at_start: Bool, at_next_start: Bool) -> Bool {
  @has_change_at_start == (before.has_change_at_start or at_start)
    and @has_change_at_next_start == (before.has_change_at_next_start or at_next_start)
}

pub fn Clues.new(take broken: Set<Contact>) -> Clues { Clues { broken: :unjudged(broken) } }

// Call it once the log's first frame is complete, while the survey has that frame's contacts.
pub fn Clues.judge_first_frame(edit self, survey: Survey) {
  :unjudged(contacts) = @broken else return
  is_all_lost = not contacts.is_empty() and not contacts.any(contact => survey.holds(contact))
  @broken = if is_all_lost { :all_lost } else { :not_all_lost }
}

// Takes a whole line of a log whose first frame is `start`.
pub fn Clues.notice(edit self, change: Change, start: Frame, next_start: Frame?, survey: Survey) {
  if change.frame == start and survey.has_part(change.part) { @has_change_at_start = true }
  if change.frame == next_start and survey.has_part(change.part) {
    @has_change_at_next_start = true
  }
}

// Takes two logs that have been read, of which `earlier` came just before `restart`.
pub fn warning(earlier: Segment, restart: Segment) -> Text? {
  // There's none if the restart's first frame is incomplete or is replaced.
  claim if restart.complete_until <= restart.header.frame
      or restart.next_start == restart.header.frame {
    result is none
  }

  claim if restart.counted_until() > restart.header.frame {
    (result is not none)
      == if restart.header.keeps_contacts {
        earlier.clues.has_change_at_next_start and not restart.clues.has_change_at_start
      } else {
        restart.clues.broken is :all_lost
      }
  }

  first = restart.header.frame
  if restart.counted_until() <= first { return none }

  if restart.header.keeps_contacts {
    if restart.clues.has_change_at_start or not earlier.clues.has_change_at_next_start {
      return none
    }

    "{restart.name} has no change in frame {first}, though {earlier.name} has, "
      + "so check its `resume` line"
  } else {
    if restart.clues.broken is not :all_lost { return none }
    "{restart.name} keeps none of frame {first - 1}'s contacts, "
      + "so check its names and whether it should begin with `resume`"
  }
}
