// Reads a run's logs from their files, a line at a time, and joins them at the restarts.
import cli
import io
import streams
import system
import ./coverage { Coverage }
import ./log_line { Header }
import ./pocket { Pocket }
import ./segment { Mistake, Segment, read_header }
import ./survey { Survey }
import ./track { Frame, Grace }
import ./visit { Visit }

// The input can't be trusted to give a right answer. The message says where and why.
pub data BadInput { message: Text }

pub type Files = List<cli.FileOrDash>
  where it.size > 0, "has to name at least one log",
    it.count(file => file.file() is none) <= 1, "can only name standard input once"

// A log that has been read as far as its header.
unique type Log { name: Text, reader: io.Reader, lines: streams.LineReader, header: Header }

// Says that the segments are just those of the logs that have been read, in order.
spec fn were_read(segments: [Segment]) -> Bool {
  segments.size == read_log.calls.size
    and every at, segment in segments { identical(read_log.calls[at].result, some(segment)) }
}

fn open_log(file: cli.FileOrDash) -> Log {
  claim if succeeds {
    io.reader_or_stdin never failed and io.Reader.next never failed
  }

  name = if file.file() is none { "standard input" } else { file.text() }
  var reader = io.reader_or_stdin(file.path()), lines = streams.LineReader.new(system.no_limit)
  while next_line(edit lines, edit reader) {
    found = read_header(lines.line_with_ending()) catch e { fail mistake_at(name, lines, e) }

    if found is some(header) { return Log { name, reader, lines, header } }
  }

  fail BadInput { message: "{name}: the log is empty" }
}

fn next_line(edit lines: streams.LineReader, edit reader: io.Reader) -> Bool {
  lines.next(() => reader.next()) catch streams.LineTooLong(_) { panic("lines have no limit") }
}

// Passes each visit to `report` as it ends, and then the unfinished ones.
pub fn read_run(
  pockets: [Pocket],
  files: Files,
  grace: Grace,
  report: fn(Visit) fails io.Error,
) -> Coverage {
  // A log that's refused, or that can't be read to its end, is never passed off as one that
  // crashed.
  claim if succeeds { Segment.begin never failed and Segment.add_line never failed }
  claim if succeeds { open_log never failed and io.Reader.next never failed }

  // Every log is read, and what the run covered is worked out from them all.
  claim before Coverage.new(segments) { segments.size == files.size and were_read(segments) }
  claim if succeeds {
    last Coverage.new returned covered and identical(result, covered)
  }

  // The unfinished visits are those of the last log's last complete frame.
  claim before Survey.unfinished(run) {
    last read_log returned segment and run.open_frame == segment.complete_until
  }

  var log = open_log(files[0]), run = Survey(pockets, log.header.frame, grace)
  var segments = List<Segment>()
  loop {
    invariant segments.size < files.size and were_read(segments) and coverage.are_joined(segments)
    invariant if segments.size > 0 { segments[segments.size - 1].next_start == log.header.frame }
    invariant log.header.frame == run.open_frame and run.is_between_frames()

    // A log can't be read until the next one's header has said which of its frames count.
    restart = open_restart(files.get(segments.size + 1), after: log)
    segment = read_log(edit log, restart?.header.frame, edit run, report)
    check_no_gap(segment, restart)
    segments.push(segment)
    log = restart else break
  }

  if run.open_frame == run.first_frame {
    fail BadInput { message: "the run has no complete frame" }
  }

  for visit in run.unfinished() { report(visit) }
  Coverage(segments)
}

// Returns none if there's no file, since `after` is the last log.
fn open_restart(file: cli.FileOrDash?, after: Log) -> Log? {
  claim if succeeds { (result is none) == (file is none) }
  claim if succeeds and result is some(restart) { restart.header.frame >= after.header.frame }

  restart = open_log(try file)
  if restart.header.frame >= after.header.frame { return restart }
  fail BadInput {
    message: "{restart.name} begins at frame {restart.header.frame}, before {after.name} does. "
      + "Give the logs in the order that they were run",
  }
}

// Anything could have happened in a missing frame, so no visit can be followed across one.
fn check_no_gap(earlier: Segment, restart: Log?) {
  next = restart else return
  counted_until = earlier.counted_until()
  if counted_until == next.header.frame { return }
  reason = if earlier.end_line is :missing { ", and {earlier.name} has no `end` line" } else { "" }
  fail BadInput {
    message: "frames {counted_until} to {next.header.frame - 1} are missing "
      + "between {earlier.name} and {next.name}{reason}",
  }
}

fn read_log(
  edit log: Log,
  next_start: Frame?,
  edit run: Survey,
  report: fn(Visit) fails io.Error,
) -> Segment {
  proved require log.header.frame == run.open_frame
    and log.header.frame <= (next_start else log.header.frame)
  proved require run.is_between_frames()
  claim if succeeds { Segment.begin never failed and Segment.add_line never failed }
  claim if succeeds {
    io.Reader.next never failed and last next_line returned false
  }

  claim if succeeds {
    result.name == log.name
      and result.header == log.header
      and result.next_start == next_start
      and run.open_frame == result.counted_until()
  }

  claim if succeeds and next_start == run.open_frame { run.is_between_frames() }

  var segment = Segment.begin(log.name, log.header, next_start, edit run) catch e {
    fail mistake_at(log.name, log.lines, e)
  }

  var visits = List<Visit>()
  while next_line(edit log.lines, edit log.reader) {
    segment.add_line(log.lines.line_with_ending(), edit run, edit visits) catch e {
      fail mistake_at(log.name, log.lines, e)
    }

    for visit in visits { report(visit) }
    visits.clear()
  }

  segment
}

fn mistake_at(name: Str, lines: streams.LineReader, mistake: Mistake) -> BadInput {
  BadInput { message: "{name}:{lines.number}: {mistake.message}" }
}
