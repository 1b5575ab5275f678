// These tests run the real main on a simulated machine.
import server/scenarios { CommandResult, run_command, write_file }
import ./model
import ./model_summary

pub const one_pocket = "pocket P\ninner 1 2\nsurrounding 7 8\n"

pub const small_pocket = "pocket S1\n  inner 1\n  surrounding 7 8\n"

pub const trypsin = "pocket S1\n  inner 189 190\n  surrounding 57 99\n"

pub const gated_trypsin = "{trypsin}  gate loop 215 216\n"

pub const two_pockets = "{gated_trypsin}pocket S2\n  inner 300\n  surrounding 301\n"

// Runs the scene on a machine whose file `pockets` has those definitions.
pub fn with_tool(pockets: Str, scene: fn()) {
  scenarios.run(main, autostart: false, files: [("pockets", pockets)], scene)
}

// Writes the logs to the files a, b and so on, and runs the program on them.
pub fn run_logs(texts: [Text], options: Str = "") -> CommandResult {
  var command = "pockets {options}"
  for position, log in texts {
    name = model.log_names[position]
    write_file(name, log)
    command.add(" {name}")
  }

  run_command(command)
}

// Takes the logs in short, with a comma for the end of a line, and a bar for the end of a log.
pub fn run_on(texts: Str, options: Str = "") -> CommandResult {
  run_logs(texts.split('|').map(log => log.replace(",", "\n")), options)
}

pub fn pockets_report(texts: Str) -> Text {
  outcome = run_on(texts)
  expect outcome.exit_code == 0
  outcome.stdout.cut_text("\n\n").1 else panic("a report has a heading")
}

// The frames of a drawn run, for a test that runs the program many times on each.
pub fn short_run(seed: u64) -> List<model.Snapshot> {
  copy model.make_run(seed).frames.first_items(12)
}

// What --csv gives for a run that's accepted. With a grace, it has a column of absences.
pub fn listed(rows: [Str], warnings: [Text] = [], has_grace: Bool = false) -> CommandResult {
  heading = "pocket,molecule,status,began,left,frames,rattles,route_in,route_out,displaced_by"
    + if has_grace { ",absences\n" } else { "\n" }
  CommandResult {
    stdout: heading + rows.map(row => "{row}\n").join(""),
    stderr: warning_lines(warnings),
  }
}

pub fn refusal(message: Str) -> CommandResult {
  CommandResult { exit_code: 1, stderr: "visits: {message}\n" }
}

pub fn warning_lines(warnings: [Text]) -> Text {
  warnings.map(warning => "visits: warning: {warning}\n").join("")
}

pub fn keeps_none(log: Str, frame: Int) -> Text {
  "{log} keeps none of frame {frame}'s contacts, "
    + "so check its names and whether it should begin with `resume`"
}

pub fn has_no_change(log: Str, frame: Int, earlier: Str) -> Text {
  "{log} has no change in frame {frame}, though {earlier} has, so check its `resume` line"
}

pub fn never_visited(kind: Str) -> Text { "no molecule of kind {kind} visited a pocket" }

test "a visit with a rattle, from standard input" with scenarios {
  log = "start 0\n2 A + 7\n3 A + 1\n4 A - 1\n5 A + 2\n5 A - 7\n7 A + 8\n7 A - 2\n9 A - 8\nend 20\n"
  with_tool(one_pocket, () => {
    expect run_command("pockets -", input: log) == CommandResult {
      stdout: """
        Frames 0 to 20

        Pocket P: 1 visit, 1 departed, 0 unfinished

          Stay, in frames  visits  shortest  median  mean  longest  rattles
          whole visits          1         6     6.0   6.0        6        1

          Route in  visits
          7              1

          Route out  visits
          8               1

        """,
    }
  })
}

test "--csv lists every visit" with scenarios {
  log = """
    start 0
    0 A + 1
    2 B,1 + 7
    3 B,1 + 8
    4 B,1 + 2
    4 A - 1
    4 A + 8
    6 A - 8
    end 9

    """

  with_tool(one_pocket, () => {
    expect run_command("pockets - --csv", input: log) == CommandResult {
      stdout: """
        pocket,molecule,status,began,left,frames,rattles,route_in,route_out,displaced_by
        P,A,departed,0,6,6,0,(unknown),8,"B,1"
        P,"B,1",unfinished,4,,6,0,7 > 7+8,,

        """,
    }

    expect run_command("pockets - --csv", input: "{log}x\n").exit_code == 1
  })
}

const example: [(Str, [u8])] = embed "../examples/"

test "the README's example" with scenarios {
  with_tool(one_pocket, () => {
    for (name, contents) in example { write_file(name, contents) }
    expect run_command("pockets.txt run1.log run2.log --csv") == CommandResult {
      stdout: """
        pocket,molecule,status,began,left,frames,rattles,route_in,route_out,displaced_by
        S1,WAT7,departed,0,35,35,0,(unknown),99,BEN1
        S1,BEN1,departed,31,134,103,1,57 > loop,loop,
        S1,WAT9,unfinished,153,,48,0,loop,,

        """,
    }
  })
}

test "each pocket has its own part of the summary, in the order of the definitions" with scenarios {
  with_tool("pocket Z\ninner 1\npocket P\ninner 2\n", () => {
    report = pockets_report("start 0,1 A + 2,3 A - 2,end 5,")
    expect report.starts_with(
      "Pocket Z: no visits\n\nPocket P: 1 visit, 1 departed, 0 unfinished\n"
    )
  })
}

test "ten displacements are listed, unless --top says otherwise" with scenarios {
  // In each frame, a new molecule takes the place of the one before.
  swaps = List.filled_by(12, at => "{at + 1} M{at} - 1,{at + 1} M{at + 1} + 1,").join("")
  log = "start 0,0 M0 + 1,{swaps}end 20,"
  with_tool(one_pocket, () => {
    expect run_on(log).stdout.contains("M10 displaced M9     10\n  and 2 more\n")
    expect run_on(log, "--top 11").stdout.contains("M11 displaced M10     11\n  and 1 more\n")
  })
}

test "a crash in the middle of a frame or a line isn't a departure" with scenarios {
  with_tool(one_pocket, () => {
    // The whole frame would have been "15 A - 1" and "15 A + 2".
    for rest in ["", "1", "15 A +", "16 A + 7", "end 1", "\0\0"] {
      outcome = run_on("start 0,1 A + 1,15 A - 1,{rest}")
      expect outcome.exit_code == 0
      expect outcome.stdout == run_on("start 0,1 A + 1,end 14,").stdout
      expect outcome.stdout.contains("1 visit, 0 departed, 1 unfinished")
      expect outcome.stderr
        == "visits: warning: a has no `end` line, so frame 15 may be incomplete and is left out\n"
    }
  })
}

test "there's a warning if the `end` line may have lost digits" with scenarios {
  with_tool(one_pocket, () => {
    // The whole line would have been "end 200".
    outcome = run_on("start 0,5 A + 1,end 20")
    expect outcome.exit_code == 0
    expect outcome.stdout == run_on("start 0,5 A + 1,end 20,").stdout
    expect outcome.stderr
      == "visits: warning: a stops in its `end` line, so the run may have gone on past frame 20\n"
  })
}

test "a departure in the last frame of a whole log counts" with scenarios {
  with_tool(one_pocket, () => {
    expect run_on("start 0,1 A + 1,15 A - 1,end 15,").stdout.contains("1 departed, 0 unfinished")
  })
}

test "a byte-order mark, comments and CR LF are accepted" with scenarios {
  with_tool(one_pocket, () => {
    expect run_on("\u{feff}# run 1\r,\r,start 0\r,1 A + 1\r,end 5\r,# done")
      == run_on("start 0,1 A + 1,end 5,")
  })
}

test "a damaged log is refused" with scenarios {
  with_tool(one_pocket, () => {
    no_start = refusal("a:1: a log has to begin with a whole line `start FRAME` or `resume FRAME`")
    expect run_on("") == refusal("a: the log is empty")
    expect run_on("1 A + 1,") == no_start
    expect run_on("start five,") == no_start
    expect run_on("start 5") == no_start
    expect run_on("start 5,5 A + 1,") == refusal("the run has no complete frame")
    expect run_on("start 5,4 A + 1,") == refusal("a:2: frame 4 comes after frame 5")
    expect run_on("start 5,8 A + 99,end 7,") == refusal("a:3: frame 7 comes after frame 8")
    expect run_on("start 5,6 A + x,") == refusal("a:2: a part has to be a whole number")
    expect run_on("start 5,6 A - 1,") == refusal("a:2: A doesn't hold a contact with part 1")
    expect run_on("start 5,6 A + 1,7 A + 1,")
      == refusal("a:3: A already holds a contact with part 1")
    expect run_on("start 5,end 6,7 A + 1") == refusal("a:3: this line comes after `end`")
    expect run_on("start 5,start 6,") == refusal("a:2: each restart needs a log of its own")
  })
}

test "a log that shrinks while it's read isn't taken to have crashed" with scenarios {
  with_tool(one_pocket, () => {
    // The first log has been opened, and waits until the restart's header has come.
    write_file("a", "start 0\n1 A + 1\n20 A - 1\n{"# padding\n".repeat(10_000)}end 30\n")
    command = scenarios.start_command("pockets a -")
    scenarios.wait(1s)
    write_file("a", "start 0\n")
    command.type_text("resume 10\nend 40\n")
    command.close_input()
    expect command.wait_for_exit(10s) == 2
    expect command.stdout() == ""
    expect command.stderr().starts_with("visits: \"a\": ")
  })
}

test "the summary and --csv both give every warning" with scenarios {
  options = each("", "--csv")
  with_tool(one_pocket, () => {
    outcome = run_on("start 0,end 9,|start 0,1 A + 1,15 A - 1,", options)
    expect outcome.exit_code == 0
    expect outcome.stderr == """
      visits: warning: b replaces all of a, as it begins at the same frame
      visits: warning: b has no `end` line, so frame 15 may be incomplete and is left out

      """
  })
}

test "a visit from the surrounding parts is whole, and displacement has no time limit"
    with scenarios {
  log = "start 0,0 BEN1 + 57,5 BEN1 + 189,10 BEN1 - 189,5000 WAT2 + 190,9000 BEN1 - 57,end 9999,"
  with_tool(trypsin, () => {
    expect run_on(log, "--csv") == listed([
      "S1,BEN1,departed,5,9000,8995,0,57,57,WAT2", "S1,WAT2,unfinished,5000,,5000,0,(direct),,",
    ])
    expect model_summary.without_layout(run_on(log).stdout)
      .has("whole visits 1 8995 8995.0 8995.0 8995 0")
    expect pockets_report("start 0,0 BEN1 + 57,9 BEN1 - 57,end 20,") == "Pocket S1: no visits\n"
  })
}

test "mistakes in the pockets and on the command line" with scenarios {
  with_tool(one_pocket, () => {
    write_file("bad", "pocket P\ninner x\n")
    expect run_command("bad -") == refusal("bad:2: x isn't the number of a part")
    write_file("empty", "")
    expect run_command("empty -") == refusal("empty: it defines no pocket")
    expect run_command("pockets x")
      == CommandResult { exit_code: 2, stderr: "visits: \"x\": no such file or folder\n" }
    expect run_command("pockets").exit_code == 2
    expect run_command("pockets - -").exit_code == 2
    expect run_command("pockets - --top 0").exit_code == 2
    expect run_command("--help").stdout.contains("usage")
  })
}

test "an earlier log that stops in its `end` line is taken at its word" with scenarios {
  with_tool(one_pocket, () => {
    expect run_on("start 0,5 A + 1,end 100|resume 90,end 200,", "--csv")
      == listed(["P,A,unfinished,5,,196,0,(direct),,"])
  })
}

test "a gap after a crash is refused, with the reason" with scenarios {
  with_tool(one_pocket, () => {
    expect run_on("start 0,5 BEN1 + 1,|resume 50,end 200,")
      == refusal("frames 5 to 49 are missing between a and b, and a has no `end` line")

    // The user can say by hand how far the log is complete.
    expect run_on("start 0,5 BEN1 + 1,end 49,|resume 50,end 200,", "--csv")
      == listed(["P,BEN1,unfinished,5,,196,0,(direct),,"])
  })
}

test "--top shortens the routes and the displacements" with scenarios {
  log = "start 0,0 WAT1 + 189,3 BEN1 + 57,5 BEN1 + 190,6 BEN1 - 57,8 WAT1 - 189,10 WAT2 + 215,"
    + "12 WAT2 + 189,13 WAT2 - 215,14 BEN1 - 190,14 BEN1 + 99,16 BEN1 - 99,20 WAT2 - 189,"
    + "22 WAT3 + 57,24 WAT3 + 190,24 WAT3 - 57,end 30,"
  with_tool(gated_trypsin, () => {
    expect run_on(log, "--top 1") == CommandResult {
      stdout: """
        Frames 0 to 30

        Pocket S1: 4 visits, 3 departed, 1 unfinished

          Stay, in frames        visits  shortest  median  mean  longest  rattles
          whole visits                2         8     9.5   9.5       11        0
          inside from the start       1         8     8.0   8.0        8        0
          unfinished                  1         7     7.0   7.0        7        0

          Route in        visits
          57                   2
          2 other routes       2

          Route out      visits
          (direct)            2
          1 other route       1

          Displacement         frame
          BEN1 displaced WAT1      8
          and 1 more

          Unfinished  began  frames so far
          WAT3           24              7

        """,
    }
  })
}

test "ties go by the pockets' order, and then by the molecules' names" with scenarios {
  log = "start 0,1 WAT9 + 5,1 WAT10 + 5,4 NA2 + -3,4 NA1 + -3,6 WAT9 - 5,6 WAT10 - 5,end 9,"
  with_tool("pocket S2\n  inner 5\npocket S1\n  inner 5 -3\n", () => {
    expect run_on(log, "--csv") == listed([
      "S2,WAT10,departed,1,6,5,0,(direct),(direct),",
      "S2,WAT9,departed,1,6,5,0,(direct),(direct),",
      "S1,WAT10,departed,1,6,5,0,(direct),(direct),NA1",
      "S1,WAT9,departed,1,6,5,0,(direct),(direct),NA1",
      "S1,NA1,unfinished,4,,6,0,(direct),,",
      "S1,NA2,unfinished,4,,6,0,(direct),,",
    ])
  })
}

test "a line after `end` is refused even with no line ending, unless it's blank or a comment"
    with scenarios {
  log = "start 0,5 BEN1 + 189,end 20,"
  with_tool(gated_trypsin, () => {
    expect run_on("{log}21 BEN1 - 189") == refusal("a:4: this line comes after `end`")
    for rest in [" ", "# done"] { expect run_on("{log}{rest}") == run_on(log) }
  })
}

test "a part has to be a whole number, even if it's in no pocket" with scenarios {
  with_tool(gated_trypsin, () => {
    expect run_on("start 0,5 BEN1 + 189,6 BEN1 + 184A,end 20,")
      == refusal("a:3: a part has to be a whole number")
  })
}

test "a gate's name has to begin with an ASCII letter, and have no other punctuation than - or _"
    with scenarios {
  with_tool(one_pocket, () => {
    for name in ["2a", "Ω-loop", "loopΩ", "F/G"] {
      write_file("pockets", "pocket S1\n  inner 189 190\n  gate {name} 215 216\n")
      expect run_on("start 0,5 BEN1 + 189,end 20,")
        == refusal("pockets:3: a gate's name is a letter and then letters, digits, - or _")
    }
  })
}

test "a run with restarts and crashes matches the model" (seed: u64) with scenarios {
  made = model.make_run(seed)
  with_tool(model.pockets_file, () => {
    expect run_logs(made.logs, "--csv")
      == listed(model.expected_rows(made.frames).lines(), made.warnings)
  })
}

test "the summary of such a run matches the model" (seed: u64) with scenarios {
  made = model.make_run(seed)
  with_tool(model.pockets_file, () => {
    for (options, top) in [("", 10), ("--top 1", 1), ("--top 3", 3)] {
      outcome = run_logs(made.logs, options)
      expect outcome.exit_code == 0
      expect model_summary.without_layout(outcome.stdout) == model_summary.expected_lines(made, top)
      expect outcome.stderr == warning_lines(made.warnings)
    }
  })
}

test "a gap is put down to a crash just when the log before it has lost its `end`" (seed: u64)
    with scenarios {
  frames = short_run(seed).first_items(3)
  log = model.plain_log(frames, 0, frames.size)
  until = model.first_frame + frames.size
  with_tool(model.pockets_file, () => {
    for size in "start 100\n".size..=log.size {
      written = log[..size]
      outcome = run_logs(["start 0\nend 99\n", written, "resume 200\nend 300\n"])
      gap = "to 199 are missing between b and c"
      if written.contains("end {until - 1}") {
        expect outcome == refusal("frames {until} {gap}")
        continue
      }

      // The frame of its last whole line may be incomplete.
      last_line = written.cut_last('\n').0.lines().last() else panic("it has a header")
      frame = last_line.trim_prefix("start ").cut(' ').0
      expect outcome == refusal("frames {frame} {gap}, and b has no `end` line")
    }
  })
}

test "a change that's logged twice is refused, if its part is in a pocket" (seed: u64)
    with scenarios {
  frames = short_run(seed)
  log = model.plain_log(frames, 0, frames.size)
  lines = log.lines()
  with_tool(model.pockets_file, () => {
    undamaged = run_logs([log])
    for at, line in lines {
      [_, molecule, sign, part] = line.words().list() else continue
      outcome = run_logs([(copy lines[..at + 1] + lines[at..]).join("\n") + "\n"])
      state = if sign == "+" { "already holds" } else { "doesn't hold" }
      expect outcome
        == if part == "7" {
          undamaged
        } else {
          refusal("a:{at + 2}: {molecule} {state} a contact with part {part}")
        }
    }
  })
}

test "a crash at any byte makes up no departure" with scenarios {
  // If only a piece of frame 104 or 107 counted, or `- 12` were read as `- 1`, A would leave early.
  log = """
    start 100
    101 A + 1
    101 B + 3
    102 A + 12
    103 A - 12
    104 A - 1
    104 A + 4
    105 B - 3
    107 A - 4
    107 A + 1
    109 A - 1
    end 110

    """

  with_tool(model.pockets_file, () => {
    for size in "start 100\n101 A + 1\n".size..=log.size {
      written = log[..size]
      outcome = run_logs([written], "--csv")
      expect outcome.exit_code == 0

      // A departure is known once a whole line of a later frame follows it.
      var known = List<Text>()
      if written.contains("107 A - 4\n") {
        known.push("Q,B,departed,101,105,4,0,(direct),(direct),")
      }

      if written.contains("end 110") { known.push("P,A,departed,101,109,8,1,(direct),(direct),") }
      expect outcome.stdout.lines().filter(row => row.contains("departed")).join("\n")
        == known.join("\n")
      expect outcome.stderr.contains("no `end` line") == not written.contains("end 110")
    }
  })
}

test "a log that's cut anywhere gives its whole report, or says that something's wrong" (
  seed: u64,
  quiet_frames: u16,
) with scenarios {
  // The frames have few digits and the run may end quietly, so a piece of a line can look right.
  frames = short_run(seed).first_items(3)
  var log = "start 0\n", logged: model.Snapshot = Set()
  for frame, held in frames {
    log.add(model.changes(frame, logged, held).join(""))
    logged = held
  }

  log.add("end {frames.size + quiet_frames}\n")
  with_tool(model.pockets_file, () => {
    whole = run_logs([log])
    expect whole.exit_code == 0 and whole.stderr == ""
    for size in 0..log.size {
      outcome = run_logs([log[..size]])
      expect outcome == whole or outcome.stderr != ""
    }
  })
}
