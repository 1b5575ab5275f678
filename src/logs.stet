// Reads a run's log from its file, and holds only one line of it at a time.
import cli
import io
import streams
import system
import ./occupancy { Visit }
import ./pocket { Pocket }
import ./segment { Segment }
import ./survey { Survey }
import ./track { Frame }

// The input can't be trusted to give a right answer. The message says where and why.
pub data BadInput { message: Text }

// What the logs covered, with `until` just past the last frame.
pub data Coverage { first: Frame, until: Frame, warnings: List<Text> }

// A log that has been read as far as its `start` line.
unique type Log { name: Text, reader: io.Reader, lines: streams.LineReader, start: Frame }

fn open_log(file: cli.FileOrDash) -> Log {
  name = if file.file() is none { "standard input" } else { file.text() }
  var reader = io.reader_or_stdin(file.path()), lines = streams.LineReader.new(system.no_limit)
  while next_line(edit lines, edit reader) {
    found = segment.read_start(lines.line_with_ending()) catch e {
      fail BadInput { message: "{name}:{lines.number}: {e.message}" }
    }

    if found is some(start) { return Log { name, reader, lines, start } }
  }

  fail BadInput { message: "{name}: the log is empty" }
}

fn next_line(edit lines: streams.LineReader, edit reader: io.Reader) -> Bool {
  lines.next(() => reader.next()) catch streams.LineTooLong(_) { panic("lines have no limit") }
}

// Passes each visit to `report` as it ends, and then the unfinished ones.
pub fn read_run(
  pockets: [Pocket],
  file: cli.FileOrDash,
  report: fn(Visit) fails io.Error,
) -> Coverage {
  var log = open_log(file), run = Survey(pockets, log.start), warnings = List<Text>()
  part = read_log(edit log, edit run, report)
  if not part.has_ended {
    warnings.push(
      "{log.name} has no `end` line, so frame {part.complete_until} may be incomplete and is left out"
    )
  }

  if run.open_frame == run.first_frame {
    fail BadInput { message: "the run has no complete frame" }
  }

  for visit in run.unfinished() { report(visit) }
  Coverage { first: run.first_frame, until: run.open_frame, warnings }
}

fn read_log(edit log: Log, edit run: Survey, report: fn(Visit) fails io.Error) -> Segment {
  var part = Segment(log.start), visits = List<Visit>()
  while next_line(edit log.lines, edit log.reader) {
    part.add_line(log.lines.line_with_ending(), edit run, edit visits) catch e {
      fail BadInput { message: "{log.name}:{log.lines.number}: {e.message}" }
    }

    for visit in visits { report(visit) }
    visits.clear()
  }

  part
}
