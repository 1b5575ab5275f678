// Reads a run's logs from their files, a line at a time, and joins them at the restarts.
import cli
import io
import streams
import system
import ./log_line { Header }
import ./occupancy { Visit }
import ./pocket { Pocket }
import ./segment { Mistake, Segment, read_header }
import ./survey { Survey }
import ./track { Frame, Grace }

// The input can't be trusted to give a right answer. The message says where and why.
pub data BadInput { message: Text }

pub type Files = List<cli.FileOrDash>
  where it.size > 0, "has to name at least one log",
    it.count(file => file.file() is none) <= 1, "can only name standard input once"

// What the logs covered, with `until` just past the last frame.
pub data Coverage { first: Frame, until: Frame, replaced_frames: i128, warnings: List<Text> }

// A log that has been read as far as its header.
unique type Log { name: Text, reader: io.Reader, lines: streams.LineReader, header: Header }

// A log that has been read to its end.
data Finished { name: Text, segment: Segment }

// How far a log got, with `until` just past its last complete frame.
data Reach { name: Text, until: Frame }

// Says that a log of that name has been read, and got just that far.
spec fn was_reached(reach: Reach) -> Bool {
  any read_log(log) returned segment {
    log.name == reach.name and segment.complete_until == reach.until
  }
}

spec fn no_log_got_past(until: Frame) -> Bool {
  every read_log returned segment { segment.complete_until <= until }
}

spec fn was_read(finished: Finished) -> Bool {
  any read_log(log) returned segment {
    log.name == finished.name and identical(segment, finished.segment)
  }
}

spec fn has_every_slip(warnings: [Text]) -> Bool {
  every slip_warning returned found {
    if found is some(text) { warnings.has(text) }
  }
}

fn open_log(file: cli.FileOrDash) -> Log {
  claim if succeeds {
    io.reader_or_stdin never failed and io.Reader.next never failed
  }

  name = if file.file() is none { "standard input" } else { file.text() }
  var reader = io.reader_or_stdin(file.path()), lines = streams.LineReader.new(system.no_limit)
  while next_line(edit lines, edit reader) {
    found = read_header(lines.line_with_ending()) catch e { fail mistake_at(name, lines, e) }

    if found is some(header) { return Log { name, reader, lines, header } }
  }

  fail BadInput { message: "{name}: the log is empty" }
}

fn next_line(edit lines: streams.LineReader, edit reader: io.Reader) -> Bool {
  lines.next(() => reader.next()) catch streams.LineTooLong(_) { panic("lines have no limit") }
}

// Passes each visit to `report` as it ends, and then the unfinished ones.
pub fn read_run(
  pockets: [Pocket],
  files: Files,
  grace: Grace,
  report: fn(Visit) fails io.Error,
) -> Coverage {
  // A log that's refused, or that can't be read to its end, is never passed off as one that
  // crashed.
  claim if succeeds { Segment.begin never failed and Segment.add_line never failed }
  claim if succeeds { open_log never failed and io.Reader.next never failed }

  // Every log is read, and the run ends where the last one does.
  claim if succeeds {
    read_log.calls.size == files.size
      and last read_log returned segment
      and result.until == segment.complete_until
  }

  // If any log completed a frame after the run's last, the last warning says how far they got.
  claim if succeeds {
    no_log_got_past(result.until) or any shortfall_warning(_, furthest) returned text {
      no_log_got_past(furthest.until) and result.warnings.last() == text
    }
  }

  // It's no false alarm: the log that it names did get that far, and the run didn't.
  claim if succeeds {
    every shortfall_warning(until, furthest) returned _ {
      until == result.until and until < furthest.until
    }
  }

  claim before shortfall_warning(_, furthest) { was_reached(furthest) }

  // Each log is checked for a slip once it's been read, against the log just before it.
  claim if succeeds { slip_warning.calls.size == files.size }
  claim before slip_warning(name, segment, _) {
    last read_log(log) returned read and log.name == name and identical(segment, read)
  }

  claim before slip_warning(_, segment, previous) {
    if previous is some(earlier) {
      was_read(earlier) and earlier.segment.next_start == segment.header.frame
    } else {
      read_log.calls.size == 1
    }
  }

  // No warning of a slip is lost.
  claim if succeeds { has_every_slip(result.warnings) }

  var log = open_log(files[0]), run = Survey(pockets, log.header.frame, grace)
  var replaced_frames: i128 = 0, warnings = List<Text>()
  var furthest = Reach { name: log.name, until: run.first_frame }
  var previous: Finished? = none

  // A log can't be read until the next one's header has said which of its frames count.
  for file in files[1..] {
    invariant no_log_got_past(furthest.until)
    invariant furthest.until <= run.open_frame or was_reached(furthest)
    invariant if previous is some(earlier) {
      was_read(earlier) and earlier.segment.next_start == log.header.frame
    } else {
      read_log never called
    }

    invariant has_every_slip(warnings)

    restart = open_log(file)
    check_order(log, restart)
    if restart.header.frame == log.header.frame {
      warnings.push("{restart.name} replaces all of {log.name}, as it begins at the same frame")
    }

    segment = read_log(edit log, restart.header.frame, edit run, report)
    check_no_gap(log, segment, restart)
    if slip_warning(log.name, segment, previous) is some(warning) { warnings.push(warning) }
    replaced_frames += segment.replaced_frames()
    if segment.complete_until >= furthest.until {
      furthest = Reach { name: log.name, until: segment.complete_until }
    }

    previous = Finished { name: log.name, segment }
    log = restart
  }

  last_segment = read_log(edit log, none, edit run, report)
  prove last_segment.complete_until == run.open_frame
  prove no_log_got_past(max(furthest.until, run.open_frame))
  if slip_warning(log.name, last_segment, previous) is some(warning) { warnings.push(warning) }
  if end_line_warning(log.name, last_segment) is some(warning) { warnings.push(warning) }
  if run.open_frame < furthest.until { warnings.push(shortfall_warning(run.open_frame, furthest)) }

  if run.open_frame == run.first_frame {
    fail BadInput { message: "the run has no complete frame" }
  }

  for visit in run.unfinished() { report(visit) }
  Coverage { first: run.first_frame, until: run.open_frame, replaced_frames, warnings }
}

// The logs can't show what was meant, so a restart that looks like a slip is still followed.
fn slip_warning(name: Str, segment: Segment, previous: Finished?) -> Text? {
  // There's none for the first log, or if the log's first frame is incomplete or is replaced.
  claim if previous is none
      or segment.complete_until <= segment.header.frame
      or segment.next_start == segment.header.frame {
    result is none
  }

  claim if previous is some(log) and segment.counted_until() > segment.header.frame {
    (result is not none)
      == if segment.header.keeps_contacts {
        log.segment.has_change_at_next_start and not segment.has_change_at_start
      } else {
        segment.has_lost_all_contacts
      }
  }

  earlier = try previous
  first = segment.header.frame
  if segment.counted_until() <= first { return none }

  if segment.header.keeps_contacts {
    if segment.has_change_at_start or not earlier.segment.has_change_at_next_start { return none }
    "{name} has no change in frame {first}, though {earlier.name} has, so check its `resume` line"
  } else {
    if not segment.has_lost_all_contacts { return none }
    "{name} keeps none of frame {first - 1}'s contacts, "
      + "so check its names and whether it should begin with `resume`"
  }
}

fn end_line_warning(name: Str, segment: Segment) -> Text? {
  until = segment.complete_until
  match segment.end_line {
    :missing => "{name} has no `end` line, so frame {until} may be incomplete and is left out"
    :cut_short =>
      "{name} stops in its `end` line, so the run may have gone on past frame {until - 1}"
    :whole => none
  }
}

fn shortfall_warning(until: Frame, furthest: Reach) -> Text {
  "the run ends at frame {until - 1}, but {furthest.name} went on to frame {furthest.until - 1}"
}

fn check_order(log: Log, restart: Log) {
  if restart.header.frame >= log.header.frame { return }
  fail BadInput {
    message: "{restart.name} begins at frame {restart.header.frame}, before {log.name} does. "
      + "Give the logs in the order that they were run",
  }
}

// Anything could have happened in a missing frame, so no visit can be followed across one.
fn check_no_gap(log: Log, segment: Segment, restart: Log) {
  counted_until = segment.counted_until()
  if counted_until == restart.header.frame { return }
  reason = if segment.end_line is :missing { ", and {log.name} has no `end` line" } else { "" }
  fail BadInput {
    message: "frames {counted_until} to {restart.header.frame - 1} are missing "
      + "between {log.name} and {restart.name}{reason}",
  }
}

fn read_log(
  edit log: Log,
  next_start: Frame?,
  edit run: Survey,
  report: fn(Visit) fails io.Error,
) -> Segment {
  proved require log.header.frame == run.open_frame
    and log.header.frame <= (next_start else log.header.frame)
  proved require run.is_between_frames()
  claim if succeeds { Segment.begin never failed and Segment.add_line never failed }
  claim if succeeds {
    io.Reader.next never failed and last next_line returned false
  }

  claim if succeeds and next_start == run.open_frame { run.is_between_frames() }

  var segment = Segment.begin(log.header, next_start, edit run) catch e {
    fail mistake_at(log.name, log.lines, e)
  }

  var visits = List<Visit>()
  while next_line(edit log.lines, edit log.reader) {
    segment.add_line(log.lines.line_with_ending(), edit run, edit visits) catch e {
      fail mistake_at(log.name, log.lines, e)
    }

    for visit in visits { report(visit) }
    visits.clear()
  }

  segment
}

fn mistake_at(name: Str, lines: streams.LineReader, mistake: Mistake) -> BadInput {
  BadInput { message: "{name}:{lines.number}: {mistake.message}" }
}
