// The warning that a run ends before one of its earlier logs did.
import server/scenarios { CommandResult }
import ../main { listed, one_pocket, refusal, run_on, trypsin, with_tool }

// The ligand leaves in frame 500.
const long_run = "start 0,3 BEN1 + 57,5 BEN1 + 189,6 BEN1 - 57,500 BEN1 - 189,end 1000,"

test "there's a warning if a restart crashes before it has caught up" with scenarios {
  with_tool(trypsin, () => {
    expect run_on("{long_run}|resume 400,410 BEN1 + 99,420 BEN1 - 99,") == CommandResult {
      stdout: """
        Frames 0 to 419
        Frames that restarts replaced: 601

        Pocket S1: 1 visit, 0 departed, 1 unfinished

          Stay, in frames  visits  shortest  median   mean  longest  rattles
          unfinished            1       415   415.0  415.0      415        0

          Route in  visits
          57             1

          Unfinished  began  frames so far
          BEN1            5            415

        """,
      stderr: """
        visits: warning: b has no `end` line, so frame 420 may be incomplete and is left out
        visits: warning: the run ends at frame 419, but a went on to frame 1000

        """,
    }
  })
}

test "there's a warning if a restart ends before it has caught up" with scenarios {
  with_tool(trypsin, () => {
    expect run_on("{long_run}|start 10,10 BEN1 + 189,end 12,", "--csv") == listed(
      ["S1,BEN1,unfinished,5,,8,0,57,,"],
      ["the run ends at frame 12, but a went on to frame 1000"],
    )
  })
}

test "a restart needn't catch up with a half-written frame" with scenarios {
  crashed = "start 0,5 BEN1 + 189,50 BEN1 - 189,60 WAT2 + 190,"
  row = "S1,BEN1,departed,5,45,40,0,(direct),(direct),"
  with_tool(trypsin, () => {
    expect run_on("{crashed}|resume 40,45 BEN1 - 189,end 58,", "--csv")
      == listed([row], ["the run ends at frame 58, but a went on to frame 59"])
    expect run_on("{crashed}|resume 40,45 BEN1 - 189,end 59,", "--csv") == listed([row])
  })
}

test "the run has to catch up with every earlier log, but only in the end" with scenarios {
  begun = "{long_run}|resume 480,490 WAT2 + 99,end 520,|resume 510,550 WAT2 + 190,"
  with_tool(trypsin, () => {
    expect run_on("{begun}end 600,", "--csv") == listed(
      ["S1,BEN1,unfinished,5,,596,0,57,,", "S1,WAT2,unfinished,550,,51,0,99,,"],
      ["the run ends at frame 600, but a went on to frame 1000"],
    )
    expect run_on("{begun}900 BEN1 - 189,end 1000,", "--csv") == listed([
      "S1,BEN1,departed,5,900,895,0,57,(direct),WAT2", "S1,WAT2,unfinished,550,,451,0,99,,",
    ])
  })
}

test "the log that got furthest is named, and a tie goes to the one given last" with scenarios {
  with_tool(trypsin, () => {
    for (ending, furthest) in [
      ("end 999", "a went on to frame 1000"),
      ("1000 WAT2 + 99", "a went on to frame 1000"),
      ("end 1000", "b went on to frame 1000"),
      ("1001 WAT2 + 99", "b went on to frame 1000"),
      ("end 1001", "b went on to frame 1001"),
    ] {
      expect run_on("{long_run}|resume 480,{ending},|resume 700,end 710,", "--csv") == listed(
        ["S1,BEN1,unfinished,5,,706,0,57,,"],
        ["the run ends at frame 710, but {furthest}"],
      )
    }
  })
}

test "a shorter run's warning comes after the others" with scenarios {
  options = each("", "--csv")
  with_tool(one_pocket, () => {
    outcome = run_on("start 0,end 9223372036854775806,|start 0,end 20", options)
    expect outcome.exit_code == 0
    expect outcome.stderr == """
      visits: warning: b replaces all of a, as it begins at the same frame
      visits: warning: b stops in its `end` line, so the run may have gone on past frame 20
      visits: warning: the run ends at frame 20, but a went on to frame 9223372036854775806

      """
  })
}

test "a refused run has no warning that it's shorter" with scenarios {
  options = each("", "--csv")
  with_tool(one_pocket, () => {
    for (restarts, message) in [
      ("start 0,", "the run has no complete frame"),
      ("resume 10,12 A - 1,end 20,", "b:2: A doesn't hold a contact with part 1"),
      ("resume 10,end 20,|resume 30,end 40,", "frames 21 to 29 are missing between b and c"),
      (
        "resume 10,end 20,|resume 5,end 40,",
        "c begins at frame 5, before b does. Give the logs in the order that they were run",
      ),
    ] {
      outcome = run_on("start 0,end 1000,|{restarts}", options)
      expect outcome.exit_code == 1 and outcome.stderr == refusal(message).stderr
    }
  })
}
