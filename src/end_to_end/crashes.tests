// Logs that a crash has cut short.
import server/scenarios { write_file }
import ../main { listed, one_pocket, refusal, run_logs, run_on, short_run, with_tool }
import ../model

test "a crash in the middle of a frame or a line isn't a departure" with scenarios {
  with_tool(one_pocket, () => {
    // The whole frame would have been "15 A - 1" and "15 A + 2".
    for rest in ["", "1", "15 A +", "16 A + 7", "end 1", "\0\0"] {
      outcome = run_on("start 0,1 A + 1,15 A - 1,{rest}")
      expect outcome.exit_code == 0
      expect outcome.stdout == run_on("start 0,1 A + 1,end 14,").stdout
      expect outcome.stdout.contains("1 visit, 0 departed, 1 unfinished")
      expect outcome.stderr
        == "visits: warning: a has no `end` line, so frame 15 may be incomplete and is left out\n"
    }
  })
}

test "a departure in the last frame of a whole log counts" with scenarios {
  with_tool(one_pocket, () => {
    expect run_on("start 0,1 A + 1,15 A - 1,end 15,").stdout.contains("1 departed, 0 unfinished")
  })
}

test "a crash at any byte makes up no departure" with scenarios {
  // If only a piece of frame 104 or 107 counted, or `- 12` were read as `- 1`, A would leave early.
  log = """
    start 100
    101 A + 1
    101 B + 3
    102 A + 12
    103 A - 12
    104 A - 1
    104 A + 4
    105 B - 3
    107 A - 4
    107 A + 1
    109 A - 1
    end 110

    """

  with_tool(model.pockets_file, () => {
    for size in "start 100\n101 A + 1\n".size..=log.size {
      written = log[..size]
      outcome = run_logs([written], "--csv")
      expect outcome.exit_code == 0

      // A departure is known once a whole line of a later frame follows it.
      var known = List<Text>()
      if written.contains("107 A - 4\n") {
        known.push("Q,B,departed,101,105,4,0,(direct),(direct),")
      }

      if written.contains("end 110") { known.push("P,A,departed,101,109,8,1,(direct),(direct),") }
      expect outcome.stdout.lines().filter(row => row.contains("departed")).join("\n")
        == known.join("\n")
      expect outcome.stderr.contains("no `end` line") == not written.contains("end 110")
    }
  })
}

test "there's a warning if the `end` line may have lost digits" with scenarios {
  with_tool(one_pocket, () => {
    // The whole line would have been "end 200".
    outcome = run_on("start 0,5 A + 1,end 20")
    expect outcome.exit_code == 0
    expect outcome.stdout == run_on("start 0,5 A + 1,end 20,").stdout
    expect outcome.stderr
      == "visits: warning: a stops in its `end` line, so the run may have gone on past frame 20\n"
  })
}

test "an earlier log that stops in its `end` line is taken at its word" with scenarios {
  with_tool(one_pocket, () => {
    expect run_on("start 0,5 A + 1,end 100|resume 90,end 200,", "--csv")
      == listed(["P,A,unfinished,5,,196,0,(direct),,"])
  })
}

test "a log that's cut anywhere gives its whole report, or says that something's wrong" (
  seed: u64,
  quiet_frames: u16,
) with scenarios {
  // The frames have few digits and the run may end quietly, so a piece of a line can look right.
  frames = short_run(seed).first_items(3)
  var log = "start 0\n", logged: model.Snapshot = Set()
  for frame, held in frames {
    log.add(model.changes(frame, logged, held).join(""))
    logged = held
  }

  log.add("end {frames.size + quiet_frames}\n")
  with_tool(model.pockets_file, () => {
    whole = run_logs([log])
    expect whole.exit_code == 0 and whole.stderr == ""
    for size in 0..log.size {
      outcome = run_logs([log[..size]])
      expect outcome == whole or outcome.stderr != ""
    }
  })
}

test "a log that shrinks while it's read isn't taken to have crashed" with scenarios {
  with_tool(one_pocket, () => {
    // The first log has been opened, and waits until the restart's header has come.
    write_file("a", "start 0\n1 A + 1\n20 A - 1\n{"# padding\n".repeat(10_000)}end 30\n")
    command = scenarios.start_command("pockets a -")
    scenarios.wait(1s)
    write_file("a", "start 0\n")
    command.type_text("resume 10\nend 40\n")
    command.close_input()
    expect command.wait_for_exit(10s) == 2
    expect command.stdout() == ""
    expect command.stderr().starts_with("visits: \"a\": ")
  })
}

test "a gap after a crash is refused, with the reason" with scenarios {
  with_tool(one_pocket, () => {
    expect run_on("start 0,5 BEN1 + 1,|resume 50,end 200,")
      == refusal("frames 5 to 49 are missing between a and b, and a has no `end` line")

    // The user can say by hand how far the log is complete.
    expect run_on("start 0,5 BEN1 + 1,end 49,|resume 50,end 200,", "--csv")
      == listed(["P,BEN1,unfinished,5,,196,0,(direct),,"])
  })
}

test "a gap is put down to a crash just when the log before it has lost its `end`" (seed: u64)
    with scenarios {
  frames = short_run(seed).first_items(3)
  log = model.plain_log(frames, 0, frames.size)
  until = model.first_frame + frames.size
  with_tool(model.pockets_file, () => {
    for size in "start 100\n".size..=log.size {
      written = log[..size]
      outcome = run_logs(["start 0\nend 99\n", written, "resume 200\nend 300\n"])
      gap = "to 199 are missing between b and c"
      if written.contains("end {until - 1}") {
        expect outcome == refusal("frames {until} {gap}")
        continue
      }

      // The frame of its last whole line may be incomplete.
      last_line = written.cut_last('\n').0.lines().last() else panic("it has a header")
      frame = last_line.trim_prefix("start ").cut(' ').0
      expect outcome == refusal("frames {frame} {gap}, and b has no `end` line")
    }
  })
}
