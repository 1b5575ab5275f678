// Joining a run's logs at its restarts.
import server/scenarios { CommandResult, run_command, write_file }
import ../main {
  gated_trypsin, listed, one_pocket, pockets_report, refusal, run_logs, run_on, short_run,
  warning_lines, with_tool,
}
import ../model

test "a visit carries on across a restart" with scenarios {
  with_tool(one_pocket, () => {
    whole = pockets_report("start 0,2 A + 1,30 A - 1,end 40,")
    for texts in [
      "start 0,2 A + 1,end 19,|start 20,20 A + 1,30 A - 1,end 40,",
      "start 0,2 A + 1,end 20,|start 20,20 A + 1,30 A - 1,end 40,",
      "start 0,2 A + 1,end 25,|resume 20,30 A - 1,end 40,",
      "start 0,2 A + 1,20 A - 1,20 A|resume 20,30 A - 1,end 40,",
      "start 0,2 A + 1,end 25,|start 20,|resume 20,30 A - 1,end 40,",
    ] {
      expect pockets_report(texts) == whole
    }
  })
}

test "a restart can come from standard input" with scenarios {
  restart = "start 0\n7 BEN1 + 190\n12 BEN1 - 190\nend 30\n"
  with_tool(gated_trypsin, () => {
    write_file("a", "start 0\n5 BEN1 + 189\nend 20\n")
    expect run_command("pockets a - --csv", input: restart) == listed(
      ["S1,BEN1,departed,7,12,5,0,(direct),(direct),"],
      ["standard input replaces all of a, as it begins at the same frame"],
    )
  })
}

test "a contact that a restart doesn't list has broken" with scenarios {
  with_tool(one_pocket, () => {
    expect pockets_report("start 0,2 A + 1,end 19,|start 10,end 40,")
      == pockets_report("start 0,2 A + 1,10 A - 1,end 40,")
  })
}

fn check_restarts(frames: [model.Snapshot], options: Str) {
  unbroken = run_logs([model.plain_log(frames, 0, frames.size)], options)
  expect unbroken.exit_code == 0
  for at in 1..frames.size {
    for (first_until, resumes) in [(at, false), (at, true), (frames.size, at % 2 == 0)] {
      drawn = [
        model.plain_log(frames, 0, first_until),
        model.plain_log(frames, at, frames.size, resumes),
      ]

      // Every contact may really break in that frame, which looks like a slip.
      stderr = warning_lines(model.restart_warnings(drawn, [0, at], frames))
      expect run_logs(drawn, options) == CommandResult { ..unbroken, stderr }
    }
  }
}

test "a restart at any frame changes no visit" (seed: u64) with scenarios {
  with_tool(model.pockets_file, () => check_restarts(short_run(seed), "--csv"))
}

test "a restart at any frame changes no visit with a grace either" (seed: u64) with scenarios {
  with_tool(
    model.pockets_file,
    () => check_restarts(short_run(seed), "--csv --grace {1 + seed % 4}"),
  )
}

test "repeated frames count once, and the restart's copy is the one that counts" with scenarios {
  with_tool(one_pocket, () => {
    repeated = "start 0,12 A + 1,14 A - 1,end 19,|start 10,12 A + 1,14 A - 1,end 40,"
    expect pockets_report(repeated) == pockets_report("start 0,12 A + 1,14 A - 1,end 40,")
    expect run_on(repeated).stdout
      .starts_with("Frames 0 to 40\nFrames that restarts replaced: 10\n")
    expect pockets_report("start 0,2 A + 1,15 A - 1,end 19,|start 10,10 A + 1,end 12,")
      == pockets_report("start 0,2 A + 1,end 12,")
  })
}

test "the frames that several restarts replaced are added up" with scenarios {
  with_tool(one_pocket, () => {
    outcome = run_on("start 0,end 19,|start 10,end 29,|resume 27,end 40,")
    expect outcome.stdout.starts_with("Frames 0 to 40\nFrames that restarts replaced: 13\n")
  })
}

test "a contradiction in a frame that's replaced isn't refused" with scenarios {
  logs = "start 0,5 BEN1 + 189,15 BEN1 + 189,end 19,|resume 10,12 BEN1 - 189,end 20"
  with_tool(gated_trypsin, () => {
    expect run_on(logs, "--csv") == listed(
      ["S1,BEN1,departed,5,12,7,0,(direct),(direct),"],
      ["b stops in its `end` line, so the run may have gone on past frame 20"],
    )
  })
}

test "there's a warning if a whole log is replaced" with scenarios {
  with_tool(one_pocket, () => {
    expect run_on("start 0,end 9,|start 0,end 20,").stderr
      == "visits: warning: b replaces all of a, as it begins at the same frame\n"
  })
}

test "logs that don't join are refused" with scenarios {
  with_tool(one_pocket, () => {
    expect run_on("start 0,end 9,|start 11,end 20,")
      == refusal("frames 10 to 10 are missing between a and b")
    expect run_on("start 0,9 A + 1,|start 10,end 20,")
      == refusal("frames 9 to 9 are missing between a and b, and a has no `end` line")
    expect run_on("start 10,end 20,|start 0,end 9,") == refusal(
      "b begins at frame 0, before a does. Give the logs in the order that they were run"
    )
    expect run_on("resume 10,end 20,") == refusal("a:1: there's no earlier frame to resume from")
    expect run_on("start 0,15 A + 1,start 5,|start 10,end 20,")
      == refusal("a:3: each restart needs a log of its own")
  })
}

test "a missing frame is refused wherever it is" (seed: u64) with scenarios {
  frames = short_run(seed)
  with_tool(model.pockets_file, () => {
    for at in 1..frames.size - 1 {
      missing = model.first_frame + at
      restart = model.plain_log(frames, at + 1, frames.size, at % 2 == 0)
      expect run_logs([model.plain_log(frames, 0, at), restart])
        == refusal("frames {missing} to {missing} are missing between a and b")
    }
  })
}
