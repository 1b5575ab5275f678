// Works out what a run's logs covered, and what to warn of, once they've all been read.
import ./segment { Segment }
import ./slips
import ./track { Frame }

// `until` is just past the run's last frame.
pub data Coverage { first: Frame, until: Frame, replaced_frames: i128, warnings: List<Text> }

spec fn no_log_got_past(segments: [Segment], until: Frame) -> Bool {
  every segment in segments { segment.complete_until <= until }
}

// Says that each log was read up to where the next one begins.
pub spec fn are_joined(segments: [Segment]) -> Bool {
  every at in 1..segments.size { segments[at - 1].next_start == segments[at].header.frame }
}

// Takes all of a run's logs, in order.
pub fn Coverage.new(segments: [Segment]) -> Coverage {
  proved require segments.size > 0 and are_joined(segments)

  // The run ends where the last log does.
  claim result.until == segments[segments.size - 1].complete_until

  // If any log completed a frame after the run's last, the last warning says how far they got.
  claim no_log_got_past(segments, result.until)
    or any shortfall_warning(_, furthest) returned text {
      no_log_got_past(segments, furthest.complete_until) and result.warnings.last() == text
    }

  // It's no false alarm: the log that it names did get that far, and the run didn't.
  claim every shortfall_warning(until, furthest) returned _ {
    until == result.until
      and until < furthest.complete_until
      and any segment in segments { identical(segment, furthest) }
  }

  // No warning of a slip is lost.
  claim has_every_slip(segments, result.warnings)

  final = segments[segments.size - 1]
  var warnings = restart_warnings(segments)
  if end_line_warning(final) is some(warning) { warnings.push(warning) }

  furthest = furthest_of(segments)
  if final.complete_until < furthest.complete_until {
    warnings.push(shortfall_warning(final.complete_until, furthest))
  }

  Coverage {
    first: segments[0].header.frame,
    until: final.complete_until,
    replaced_frames: segments.sum(segment => i128(segment.replaced_frames())),
    warnings,
  }
}

spec fn has_every_slip(segments: [Segment], warnings: [Text]) -> Bool {
  every at in 1..segments.size {
    if slips.warning(segments[at - 1], segments[at]) is some(text) { warnings.has(text) }
  }
}

fn restart_warnings(segments: [Segment]) -> List<Text> {
  var warnings = List<Text>()
  for at in 1..segments.size {
    earlier = segments[at - 1]
    restart = segments[at]
    if restart.header.frame == earlier.header.frame {
      warnings.push("{restart.name} replaces all of {earlier.name}, as it begins at the same frame")
    }

    if slips.warning(earlier, restart) is some(warning) { warnings.push(warning) }
  }

  warnings
}

fn end_line_warning(final: Segment) -> Text? {
  until = final.complete_until
  match final.end_line {
    :missing => "{final.name} has no `end` line, so frame {until} may be incomplete and is left out"
    :cut_short =>
      "{final.name} stops in its `end` line, so the run may have gone on past frame {until - 1}"
    :whole => none
  }
}

// A tie goes to the log that was given last.
fn furthest_of(segments: [Segment]) -> read Segment {
  until = segments.map(segment => segment.complete_until).max()
  segments.last_where(segment => segment.complete_until == until) else panic("a run has a log")
}

fn shortfall_warning(until: Frame, furthest: Segment) -> Text {
  "the run ends at frame {until - 1}, "
    + "but {furthest.name} went on to frame {furthest.complete_until - 1}"
}
