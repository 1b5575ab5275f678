// Choosing kinds of molecule, with --only.
import server/scenarios { CommandResult, run_command }
import ../main {
  gated_trypsin, keeps_none, listed, never_visited, one_pocket, refusal, run_logs, run_on,
  small_pocket, two_pockets, warning_lines, with_tool,
}
import ../model
import ../model_summary

// BEN1 displaces WAT7, and BEN2 displaces BEN1. Only water visits S2.
const among_waters = "start 0,2 WAT7 + 189,8 BEN1 + 57,10 BEN1 - 57,10 BEN1 + 190,12 WAT7 - 189,"
  + "50 BEN2 + 215,52 BEN2 - 215,52 BEN2 + 189,58 BEN1 - 190,58 BEN1 + 99,60 BEN1 - 99,"
  + "70 WAT8 + 300,73 WAT8 - 300,90 WAT9 + 190,end 100,"

test "--only leaves the other kinds out of the summary and the CSV" with scenarios {
  with_tool(two_pockets, () => {
    expect run_on(among_waters, "--only BEN") == CommandResult {
      stdout: """
        Frames 0 to 100
        Only: BEN

        Pocket S1: 2 visits, 1 departed, 1 unfinished

          Stay, in frames  visits  shortest  median  mean  longest  rattles
          whole visits          1        50    50.0  50.0       50        0
          unfinished            1        49    49.0  49.0       49        0

          Route in  visits
          57             1
          loop           1

          Route out  visits
          99              1

          Displacement         frame
          BEN2 displaced BEN1     60

          Unfinished  began  frames so far
          BEN2           52             49

        Pocket S2: no visits

        """,
    }

    expect run_on(among_waters, "--only BEN --csv")
      == listed(["S1,BEN1,departed,10,60,50,0,57,99,BEN2", "S1,BEN2,unfinished,52,,49,0,loop,,"])
  })
}

test "a molecule that isn't chosen still displaces, and is still checked" with scenarios {
  with_tool(two_pockets, () => {
    expect run_on(among_waters, "--only WAT7 --csv")
      == listed(["S1,WAT7,departed,2,12,10,0,(direct),(direct),BEN1"])
    expect run_on(among_waters, "--only WAT").stdout.contains("BEN1 displaced WAT7")
    expect run_on("start 5,6 WAT1 - 189,end 9,", "--only BEN")
      == refusal("a:2: WAT1 doesn't hold a contact with part 189")
  })
}

const similar_names = "start 0,1 NA7 + 189,3 NA7 - 189,5 NAD1 + 189,8 NAD1 - 189,10 NA + 190,"
  + "14 NA - 190,20 SO412 + 189,25 SO412 - 189,30 NA12B + 189,36 NA12B - 189,40 na3 + 190,"
  + "47 na3 - 190,50 XNA4 + 190,58 XNA4 - 190,end 60,"

test "--only tells similar names apart, and lists a molecule of two kinds once" with scenarios {
  with_tool(gated_trypsin, () => {
    expect run_on(similar_names, "--only NA --csv") == listed([
      "S1,NA7,departed,1,3,2,0,(direct),(direct),", "S1,NA,departed,10,14,4,0,(direct),(direct),",
    ])
    expect run_on(similar_names, "--only SO4 --only NAD --only NAD1 --csv") == listed([
      "S1,NAD1,departed,5,8,3,0,(direct),(direct),",
      "S1,SO412,departed,20,25,5,0,(direct),(direct),",
    ])
  })
}

test "--only CO chooses CO21 too, though that may be a CO2" with scenarios {
  log = "start 0,2 CO7 + 189,5 CO7 - 189,8 CO21 + 190,12 CO21 - 190,14 COA1 + 190,end 20,"
  with_tool(gated_trypsin, () => {
    expect run_on(log, "--only CO --csv") == listed([
      "S1,CO7,departed,2,5,3,0,(direct),(direct),", "S1,CO21,departed,8,12,4,0,(direct),(direct),",
    ])
  })
}

test "the chosen kinds share their statistics, and are named once, after the grace" with scenarios {
  logs = "start 0,1 WAT1 + 189,3 WAT1 - 189,5 BEN1 + 189,20 BEN1 - 189,21 BEN1 + 190,28 BEN1 - 190,"
    + "end 30,|resume 26,40 BEN1 - 190,40 BEN1 + 57,42 BEN1 - 57,50 NA7 + 189,53 NA7 - 189,end 60,"
  with_tool(gated_trypsin, () => {
    expect run_on(logs, "--only NA --grace 1 --only BEN --only NA") == CommandResult {
      stdout: """
        Frames 0 to 60
        Frames that restarts replaced: 5
        Grace, in frames: 1
        Only: NA BEN

        Pocket S1: 2 visits, 2 departed, 0 unfinished

          Stay, in frames  visits  shortest  median  mean  longest  rattles  absences
          whole visits          2         3    20.0  20.0       37        1         1

          Route in  visits
          (direct)       2

          Route out  visits
          (direct)        1
          57              1

        """,
    }
  })
}

test "a kind can't be empty or have a blank in it, and the help explains it" with scenarios {
  with_tool(gated_trypsin, () => {
    for wrong in ["'BEN NA'", "''", "'BEN\tNA'", "' '", "'NA '", "NA --only ''", "--csv"] {
      outcome = run_on(similar_names, "--only {wrong}")
      expect outcome.exit_code == 2 and outcome.stdout == "" and outcome.stderr.contains("--only")
    }

    help = run_command("--help").stdout.words().list().join(" ")
    expect help.contains("--only KIND") and help.contains("--only BEN1 chooses BEN10 too")
  })
}

test "a kind that matches nothing isn't an error" with scenarios {
  with_tool(two_pockets, () => {
    expect run_on(among_waters, "--only ATP") == CommandResult {
      stdout: "Frames 0 to 100\nOnly: ATP\n\nPocket S1: no visits\n\nPocket S2: no visits\n",
      stderr: warning_lines([never_visited("ATP")]),
    }

    expect run_on(among_waters, "--only ATP --csv") == listed([], [never_visited("ATP")])
  })
}

test "there's a warning for a kind that no visit is of" with scenarios {
  with_tool(small_pocket, () => {
    expect run_on("start 0,5 BEN1 + 1,10 NA7 + 1,15 NA7 - 1,end 20,", "--only BEN --only NAA --csv")
      == listed(["S1,BEN1,unfinished,5,,16,0,(direct),,"], [never_visited("NAA")])
    expect run_on("start 0,3 NA7 + 7,5 BEN1 + 1,9 NA7 - 7,end 20,", "--only NA") == CommandResult {
      stdout: "Frames 0 to 20\nOnly: NA\n\nPocket S1: no visits\n",
      stderr: warning_lines([never_visited("NA")]),
    }
  })
}

test "each such kind is named once, in the order first given and before the other warnings"
    with scenarios {
  format = each("", "--csv")
  kinds = "--only Z --only NA1 --only K --only NA --only Z --only B"

  // NA12 is of two of the kinds, and K's only visit is in a frame that's replaced.
  logs = "start 0,1 NA12 + 1,15 K + 1,end 19,|start 10,end 20,"
  with_tool(one_pocket, () => {
    expect run_on(logs, "{kinds} {format}").stderr == warning_lines([
      never_visited("Z"),
      never_visited("K"),
      never_visited("B"),
      keeps_none("b", 9),
    ])
    expect run_on("{logs}end 21,", "{kinds} {format}").stderr
      == refusal("b:3: this line comes after `end`").stderr
  })
}

test "a kind's warning is one whole line, whatever the kind" with scenarios {
  long = "K".repeat(5000)
  with_tool(one_pocket, () => {
    expect run_on("start 0,end 9,", "--only 'A\nB' --only {long}").stderr
      == warning_lines([never_visited(`A\x0aB`), never_visited(long)])
  })
}

const choices: List<List<Text>> = [
  ["A"],
  ["A1"],
  ["AB"],
  ["a", "B"],
  ["A12", "A", "A12"],
  ["AB", "A1"],
  ["A", "AB"],
  ["B", "AB", "A2", "B"],
]

test "a drawn run matches the model with --only" (seed: u64) with scenarios {
  made = model.make_run(seed)
  grace = Int(seed % 3)
  with_tool(model.pockets_file, () => {
    for only in choices {
      options = "--grace {grace} --only {only.join(" --only ")}"
      rows = model.expected_rows(made.frames, grace, only)
      warnings = model.kind_warnings(made.frames, grace, only) + made.warnings
      expect run_logs(made.logs, "--csv {options}")
        == listed(rows.lines(), warnings, has_grace: grace > 0)

      outcome = run_logs(made.logs, "--top 2 {options}")
      expect outcome.exit_code == 0 and outcome.stderr == warning_lines(warnings)
      expect model_summary.without_layout(outcome.stdout)
        == model_summary.expected_lines(made, 2, grace, only)
    }
  })
}
