// Reads one log, a line at a time, and feeds the frames that are known to be complete to a survey.
part restart_proof

import ./log_line { Change, Header }
import ./slips { Clues }
import ./survey { Survey }
import ./track { Frame }
import ./visit { Visit }

pub data Mistake { message: Text }

pub type EndLine =
  | missing
  | cut_short  // It has no line ending, so the frame's number may have lost digits.
  | whole

// What one log has shown so far, or once it's been read, all that it showed.
pub type Segment {
  pub readonly name: Text,
  pub readonly header: Header,
  // Where the next log begins. Its frames replace this one's from there on.
  pub readonly next_start: Frame?,
  // The log has all of the frames before this one. A frame is only known to be complete once a
  // later line follows it, since a crash can stop the log between two changes in one frame.
  pub readonly complete_until: Frame,
  pub readonly end_line: EndLine = :missing,
  pub readonly clues: Clues,
}

pub fn Segment.begin(
  name: Str,
  header: Header,
  next_start: Frame?,
  edit survey: Survey,
) -> Segment {
  // No frame is missing since the log before, and the logs are in order.
  proved require header.frame == survey.open_frame
    and header.frame <= (next_start else header.frame)
  claim if succeeds {
    result.name == name
      and result.header == header
      and result.complete_until == header.frame
      and result.next_start == next_start
      and result.end_line is :missing
  }

  // It takes over the contacts of the frame before, with none from a frame that it replaces.
  proved require survey.is_between_frames()

  // A header leaves every visit as it is. After `start`, the contacts have to be listed again.
  claim survey.is_in_same_frame(old survey)
  claim if header.keeps_contacts or next_start == header.frame {
    identical(survey, old survey)
  } else {
    every site in survey.sites {
      every molecule: Text { site.contacts.parts(molecule) == [] }
    }
  }

  // A `start` remembers just the contacts of the frame before, unless the next log replaces it.
  claim if succeeds {
    result.clues.is_new(not header.keeps_contacts and next_start != header.frame, old survey)
  }

  if header.keeps_contacts and header.frame == survey.first_frame {
    fail Mistake { message: "there's no earlier frame to resume from" }
  }

  var segment = Segment {
    name,
    header,
    next_start,
    complete_until: header.frame,
    clues: Clues(Set()),
  }

  // The contacts that the log lists again form in the same frame, so their visits carry on.
  if not header.keeps_contacts and segment.owns(header.frame) {
    segment.clues = Clues(survey.held_contacts())
    survey.break_all_contacts()
  }

  segment
}

fn Segment.owns(self, frame: Frame) -> Bool {
  @next_start is none or @next_start is some(next) and frame < next
}

// The log's frames that count are the ones before this.
pub fn Segment.counted_until(self) -> Frame {
  min(@complete_until, @next_start else @complete_until)
}

pub fn Segment.replaced_frames(self) -> Int { @complete_until - @counted_until() }

// Returns none for a blank line above the header.
pub fn read_header(text: [u8]) -> Header? {
  no_start = Mistake {
    message: "a log has to begin with a whole line `start FRAME` or `resume FRAME`",
  }

  line = log_line.parse(text.strip_prefix("\u{feff}") else text) catch _ { fail no_start }
  match line {
    :blank => none
    :header(header) if text.ends_with("\n") => header
    else => fail no_start
  }
}

// Says that the text is a whole line of that frame, for a part that's in a pocket.
spec fn is_change_in(text: [u8], frame: Frame?, survey: Survey) -> Bool {
  log_line.parse(text) returns :change(change)
    and text.ends_with("\n")
    and change.frame == frame
    and survey.is_in_a_pocket(change.part)
}

// Takes a line that's below the header, with its line ending if it has one.
pub fn Segment.add_line(edit self, text: [u8], edit survey: Survey, edit visits: List<Visit>) {
  // The survey has counted all the frames that it may, so a change lands in its own frame.
  proved require survey.open_frame == @counted_until()
  claim if succeeds {
    survey.open_frame == min(@complete_until, @next_start else @complete_until)
  }

  // Only two things show that a frame is complete: a whole line of a later frame, and `end`.
  claim identical(self, old self)
    or log_line.parse(text) returns line and match line {
      :change(change) =>
        text.ends_with("\n") and @complete_until == change.frame and @end_line is :missing
      :end(frame) => @complete_until == frame + 1 and @end_line is not :missing
      else => false
    }

  claim @complete_until >= old @complete_until and @next_start == old @next_start
  claim @name == old @name and @header == old @header

  // A whole change is refused just when it's out of order, or contradicts a frame that counts.
  claim if log_line.parse(text) returns :change(change) and text.ends_with("\n") {
    is_late = (old @end_line) is not :missing or change.frame < old @complete_until
    is_replaced = @next_start is some(next) and change.frame >= next
    contradicts = (old survey).is_contradicted_by(change.molecule, change.part, change.is_formed)
    fails == (is_late or (contradicts and not is_replaced))
  }

  // Otherwise it's made, unless the next log replaces its frame. No other line changes a contact.
  claim if log_line.parse(text) returns :change(change) and text.ends_with("\n") {
    if succeeds {
      @complete_until == change.frame
        and if @next_start is some(next) and change.frame >= next {
          survey.holds_the_same(old survey)
        } else {
          survey.has_changed(old survey, change.molecule, change.part, change.is_formed)
        }
    }
  } else {
    survey.holds_the_same(old survey)
  }

  // An `end` that fits the lines above it is taken, with or without its line ending.
  claim if log_line.parse(text) returns :end(frame)
      and frame >= old @complete_until
      and (old @end_line) is :missing {
    succeeds and @end_line is not :missing
  }

  // But only with its line ending does it show that nothing more was cut off.
  claim if @end_line is :whole and (old @end_line) is not :whole {
    text.ends_with("\n") and log_line.parse(text) returns :end(_)
  }

  // Visits change only as a frame is counted, and then those that end are all passed on.
  claim if survey.open_frame == (old survey).open_frame {
    survey.is_in_same_frame(old survey) and visits == old visits
  } else {
    (old visits).is_prefix_of(visits)
      and survey.has_counted(old survey, visits[(old visits).size..])
  }

  // No frame is counted that the next log replaces, or that this one may not have in full.
  claim survey.open_frame <= max((old survey).open_frame, @complete_until)
  claim if @next_start is some(next) { survey.open_frame <= max((old survey).open_frame, next) }

  // Once the next log's first frame is reached, this one's lines have no effect.
  claim if @next_start is some(next)
      and old @complete_until >= next
      and (old survey).open_frame >= next {
    identical(survey, old survey) and visits == old visits
  }

  // The next log takes over with no change left over from this one.
  claim if @next_start == survey.open_frame and (old survey).open_frame < survey.open_frame {
    survey.is_between_frames()
  }

  // The contacts that its `start` broke are compared with its first frame's, as that's counted.
  claim @clues.has_judged(
    old @clues,
    is_due: (old survey).open_frame == @header.frame and survey.open_frame > @header.frame,
    first_frame: old survey,
  )

  // Each whole line for a pocket's part in either log's first frame is noticed, and no other is.
  claim if succeeds {
    @clues.has_noticed(
      old @clues,
      at_start: is_change_in(text, @header.frame, survey),
      at_next_start: is_change_in(text, @next_start, survey),
    )
  }

  if not text.ends_with("\n") and @end_line is :missing and not @is_valid_end(text) {
    return  // A crash cut this line short, so it may say anything.
  }

  line = log_line.parse(text) catch e { fail Mistake { message: e.message } }
  if @end_line is not :missing and line is not :blank {
    fail Mistake { message: "this line comes after `end`" }
  }

  match line {
    :blank => {}
    :header(_) => fail Mistake { message: "each restart needs a log of its own" }
    :change(change) => {
      @reach(change.frame)
      @judge_start_if_due(survey)
      survey.advance_to(@counted_until(), edit visits)
      if @owns(change.frame) { apply(change, edit survey) }
      @clues.notice(change, @header.frame, @next_start, survey)
    }
    :end(frame) => {
      @reach(frame)
      @complete_until = frame + 1
      @end_line = if text.ends_with("\n") { :whole } else { :cut_short }
      @judge_start_if_due(survey)
      survey.advance_to(@counted_until(), edit visits)
    }
  }
}

// The survey only has the contacts of the log's first frame until that's counted, so they're judged
// just before it is.
fn Segment.judge_start_if_due(edit self, survey: Survey) {
  if survey.open_frame == @header.frame and @counted_until() > @header.frame {
    @clues.judge_first_frame(survey)
  }
}

fn Segment.is_valid_end(self, text: [u8]) -> Bool {
  line = log_line.parse(text) catch _ { return false }
  line is :end(frame) and frame >= @complete_until
}

fn Segment.reach(edit self, frame: Frame) {
  if frame < @complete_until {
    fail Mistake { message: "frame {frame} comes after frame {@complete_until}" }
  }

  @complete_until = frame
}

fn apply(change: Change, edit survey: Survey) {
  survey.change_contact(change.molecule, change.part, change.is_formed) catch e {
    state = match e {
      :already_formed => "already holds"
      :not_formed => "doesn't hold"
    }

    fail Mistake { message: "{change.molecule} {state} a contact with part {change.part}" }
  }
}
