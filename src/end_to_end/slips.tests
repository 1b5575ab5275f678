// The warnings about restarts that look like slips.
import server/scenarios
import ../main {
  has_no_change, keeps_none, listed, one_pocket, refusal, run_logs, run_on, short_run, small_pocket,
  warning_lines, with_tool,
}
import ../model

test "there's a warning if a `start` keeps none of the contacts" with scenarios {
  with_tool(small_pocket, () => {
    expect run_on("start 0,5 BEN1 + 1,end 99,|start 100,end 200,", "--csv")
      == listed(["S1,BEN1,departed,5,100,95,0,(direct),(direct),"], [keeps_none("b", 99)])

    renamed = "start 0,2 NA1 + 50,5 WAT1 + 1,end 110,|start 100,100 NA1 + 50,100 WAT2 + 1,end 200,"
    expect run_on(renamed, "--csv") == listed(
      [
        "S1,WAT1,departed,5,100,95,0,(direct),(direct),WAT2",
        "S1,WAT2,unfinished,100,,101,0,(direct),,",
      ],
      [keeps_none("b", 99)],
    )
  })
}

test "a `start` is judged by the pockets' contacts at the end of its first frame" with scenarios {
  first = "start 0,5 A + 1,5 B + 3,5 C + 50,end 9,"
  with_tool("{one_pocket}pocket Q\ninner 3\n", () => {
    for (restarts, is_warned) in [
      ("start 10,10 B + 3,end 20,", false),  // One is enough, at any pocket and of any kind.
      ("start 10,10 A + 1,11 A - 1,end 20,", false),
      ("start 10,10 A + 1,10 A - 1,10 A + 1,end 10,", false),
      ("start 10,10 A + 1,10 A - 1,end 20,", true),
      ("start 10,10 A + 2,10 B + 1,10 C + 50,end 20,", true),
      ("start 10,11 A + 1,end 20,", true),
      ("start 10,end 10,", true),
      ("start 6,end 20,", true),
      ("start 5,6 A + 1,end 20,", false),  // Nothing was held in frame 4.
      ("start 10,end 20,|resume 11,end 20,", true),
    ] {
      outcome = run_on("{first}|{restarts}", "--only A")
      frame = restarts.cut(',').0.trim_prefix("start ").to_int() else panic("it's a number")
      expect outcome.exit_code == 0
      expect outcome.stderr
        == warning_lines(if is_warned { [keeps_none("b", frame - 1)] } else { [] })
    }

    expect run_on("start 0,5 C + 50,end 9,|start 10,end 20,").stderr == ""
  })
}

test "a `start` only gets that warning if its first frame counts" with scenarios {
  first = "start 0,5 A + 1,end 9,"
  replaced = "c replaces all of b, as it begins at the same frame"
  with_tool(one_pocket, () => {
    expect run_on("{first}|start 10,10 B + 1,11 B - 1").stderr
      == warning_lines(["b has no `end` line, so frame 10 may be incomplete and is left out"])
    expect run_on("{first}|start 10,end 20,|resume 10,end 20,").stderr == warning_lines([replaced])
    expect run_on("{first}|start 10,10 A + 1,end 20,|start 10,15 B + 1,").stderr == warning_lines([
      replaced,
      keeps_none("c", 9),
      "c has no `end` line, so frame 15 may be incomplete and is left out",
      "the run ends at frame 14, but b went on to frame 20",
    ])
    expect run_on("{first}|start 10,15 A - 1,end 20,")
      == refusal("b:2: A doesn't hold a contact with part 1")
  })
}

test "a wrong `start` or new names never change the report in silence" (seed: u64) with scenarios {
  frames = short_run(seed)
  with_tool(model.pockets_file, () => {
    unbroken = run_logs([model.plain_log(frames, 0, frames.size)], "--csv")
    for at in 1..frames.size {
      first = model.plain_log(frames, 0, at)
      for slip in [
        model.plain_log(frames, at, frames.size, resumes: true).replace("resume", "start"),
        model.plain_log(frames, at, frames.size).replace(" A", " ZA"),
      ] {
        outcome = run_logs([first, slip], "--csv")
        expect outcome.stdout.replace("ZA", "A").lines().sorted()
            == unbroken.stdout.lines().sorted()
          or outcome.stderr != ""
      }
    }
  })
}

test "there's a warning if a `resume` replaces a frame's changes with none" with scenarios {
  with_tool(small_pocket, () => {
    expect run_on("start 0,5 BEN1 + 1,80 BEN1 - 1,end 80,|resume 80,end 200,", "--csv")
      == listed(["S1,BEN1,unfinished,5,,196,0,(direct),,"], [has_no_change("b", 80, "a")])

    of_water = "start 0,5 BEN1 + 1,end 49,|resume 50,60 WAT1 + 7,80 WAT1 - 7,end 90,"
      + "|resume 80,80 WAT1 + 50,120 BEN1 - 1,end 200,"
    expect run_on(of_water, "--only BEN --csv")
      == listed(["S1,BEN1,departed,5,120,115,0,(direct),(direct),"], [has_no_change("c", 80, "b")])
  })
}

test "a `resume` is judged by the whole lines for a pocket's parts in its first frame"
    with scenarios {
  with_tool(one_pocket, () => {
    for (earlier, restart, is_warned) in [
      ("10 A - 1,", "end 20,", true),  // The earlier log needn't have completed the frame.
      ("10 B + 7,10 B - 7,end 15,", "end 20,", true),
      ("10 A - 1,end 15,", "10 A + 50,11 A - 1,end 20,", true),
      ("10 A - 1,end 10,", "end 10,", true),
      ("10 A - 1,end 15,", "10 B + 7,10 B - 7,end 20,", false),
      ("10 A + 50,10 A - 1", "end 20,", false),
      ("9 B + 7,10 A + 50,11 A - 1,end 15,", "end 20,", false),
    ] {
      outcome = run_on("start 0,5 A + 1,{earlier}|resume 10,{restart}")
      expect outcome.exit_code == 0
      expect outcome.stderr
        == warning_lines(if is_warned { [has_no_change("b", 10, "a")] } else { [] })
    }
  })
}

test "a `resume` is compared with the log just before it, if its first frame counts"
    with scenarios {
  first = "start 0,5 A + 1,10 A - 1,end 10,"
  replaced = "c replaces all of b, as it begins at the same frame"
  with_tool(one_pocket, () => {
    expect run_on("{first}|resume 10,10 B + 50,").stderr == warning_lines([
      "b has no `end` line, so frame 10 may be incomplete and is left out",
      "the run ends at frame 9, but a went on to frame 10",
    ])
    expect run_on("{first}|resume 10,end 20,|resume 10,end 20,").stderr == warning_lines([replaced])
    expect run_on("{first}|start 10,10 A + 1,|resume 10,end 20,").stderr
      == warning_lines([replaced, has_no_change("c", 10, "b")])
    expect run_on("{first}|resume 10,end 20,|start 15,end 20,").stderr
      == warning_lines([has_no_change("b", 10, "a"), keeps_none("c", 14)])
    expect run_on("{first}|resume 10,end 20,|resume 30,end 40,")
      == refusal("frames 21 to 29 are missing between b and c")
  })
}

test "a `resume` that's one frame early never changes the report in silence" (seed: u64)
    with scenarios {
  frames = short_run(seed)
  with_tool(model.pockets_file, () => {
    unbroken = run_logs([model.plain_log(frames, 0, frames.size)], "--csv")
    for at in 2..frames.size {
      frame = model.first_frame + at
      slip = model.plain_log(frames, at, frames.size, resumes: true)
        .replace("resume {frame}", "resume {frame - 1}")
      outcome = run_logs([model.plain_log(frames, 0, at), slip], "--csv")
      expect outcome == unbroken or outcome.stderr != ""
    }
  })
}

test "restarts that repeat a change or keep a contact get no warning" with scenarios {
  logs = "start 0,5 BEN1 + 1,6 WAT1 + 7,end 99,|start 100,100 WAT1 + 7,150 WAT1 + 1,end 150,"
    + "|resume 150,150 WAT1 + 1,end 200,"
  with_tool(small_pocket, () => {
    expect run_on(logs, "--csv") == listed([
      "S1,BEN1,departed,5,100,95,0,(direct),(direct),", "S1,WAT1,unfinished,150,,51,0,7,,",
    ])
  })
}
