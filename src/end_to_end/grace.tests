// Bridging brief absences, with --grace.
import server/scenarios { CommandResult, run_command }
import ../main {
  gated_trypsin, listed, one_pocket, run_logs, run_on, short_run, warning_lines, with_tool,
}
import ../model
import ../model_summary

// The ligand is absent in frame 20, and in frames 40 and 41.
const flickering = "start 0,3 BEN1 + 57,5 BEN1 - 57,5 BEN1 + 189,20 BEN1 - 189,21 BEN1 + 190,"
  + "40 BEN1 - 190,42 BEN1 + 189,60 BEN1 - 189,60 BEN1 + 215,62 BEN1 - 215,end 100,"

test "the summary gives the grace, and the absences that it bridged" with scenarios {
  with_tool(gated_trypsin, () => {
    expect run_on(flickering, "--grace 2") == CommandResult {
      stdout: """
        Frames 0 to 100
        Grace, in frames: 2

        Pocket S1: 1 visit, 1 departed, 0 unfinished

          Stay, in frames  visits  shortest  median  mean  longest  rattles  absences
          whole visits          1        57    57.0  57.0       57        2         2

          Route in  visits
          57             1

          Route out  visits
          loop            1

        """,
    }

    expect run_on("start 0,end 19,|start 10,end 40,", "--grace 1000000").stdout.starts_with(
      "Frames 0 to 40\nFrames that restarts replaced: 10\nGrace, in frames: 1000000\n\n"
    )
  })
}

test "a shorter grace bridges less, and a grace of 0 is none at all" with scenarios {
  with_tool(gated_trypsin, () => {
    expect run_on(flickering, "--grace 1 --csv") == listed(
      ["S1,BEN1,departed,5,40,35,1,57,(direct),,1", "S1,BEN1,departed,42,62,20,0,(direct),loop,,0"],
      has_grace: true,
    )
    expect run_on(flickering, "--grace 0 --csv") == listed([
      "S1,BEN1,departed,5,20,15,0,57,(direct),",
      "S1,BEN1,departed,21,40,19,0,(direct),(direct),",
      "S1,BEN1,departed,42,62,20,0,(direct),loop,",
    ])
    expect run_on(flickering, "--grace 0") == run_on(flickering)
  })
}

test "the ways in and out reach across bridged absences" with scenarios {
  log = "start 0,2 BEN1 + 57,3 BEN1 - 57,4 BEN1 + 189,10 BEN1 - 189,11 BEN1 + 99,12 BEN1 - 99,"
    + "13 BEN1 + 216,14 BEN1 - 216,20 WAT2 + 57,21 WAT2 - 57,23 WAT2 + 190,25 WAT2 - 190,"
    + "30 WAT3 + 57,31 WAT3 - 57,32 WAT3 + 99,33 WAT3 - 99,end 40,"
  with_tool(gated_trypsin, () => {
    expect run_on(log, "--grace 1 --csv") == listed(
      [
        "S1,BEN1,departed,4,14,10,0,57,99 > loop,,2",
        "S1,WAT2,departed,23,25,2,0,(direct),(direct),,0",
      ],
      has_grace: true,
    )
  })
}

test "a visit is unfinished if the run ends within the grace" with scenarios {
  log = "start 0,5 BEN1 + 189,5 WAT2 + 190,5 WAT3 + 190,17 WAT3 - 190,18 WAT2 - 190,end 20,"
  with_tool(gated_trypsin, () => {
    expect run_on(log, "--grace 3 --csv") == listed(
      [
        "S1,WAT3,departed,5,17,12,0,(direct),(direct),,0",
        "S1,BEN1,unfinished,5,,16,0,(direct),,,0",
        "S1,WAT2,unfinished,5,,13,0,(direct),,,0",
      ],
      has_grace: true,
    )
  })
}

test "a displacement is judged in the frame that the departure is dated to" with scenarios {
  log = "start 0,2 WAT1 + 189,8 BEN1 + 190,10 WAT1 - 189,11 BEN1 - 190,30 WAT2 + 189,32 BEN2 + 190,"
    + "35 WAT2 - 189,37 WAT2 + 57,40 WAT2 - 57,40 BEN2 - 190,41 BEN2 + 190,50 BEN2 - 190,"
    + "55 WAT3 + 189,60 WAT3 - 189,61 BEN3 + 190,62 WAT4 + 189,64 BEN3 - 190,65 BEN3 + 190,"
    + "68 WAT4 - 189,end 80,"
  with_tool(gated_trypsin, () => {
    expect run_on(log, "--grace 3 --csv") == listed(
      [
        "S1,WAT1,departed,2,10,8,0,(direct),(direct),BEN1,0",
        "S1,BEN1,departed,8,11,3,0,(direct),(direct),,0",
        "S1,WAT2,departed,30,40,10,0,(direct),57,,1",
        "S1,BEN2,departed,32,50,18,1,(direct),(direct),,1",
        "S1,WAT3,departed,55,60,5,0,(direct),(direct),,0",
        "S1,WAT4,departed,62,68,6,0,(direct),(direct),,0",
        "S1,BEN3,unfinished,61,,20,1,(direct),,,1",
      ],
      has_grace: true,
    )
  })
}

test "an absence carries across a restart, and only frames that count lengthen it" with scenarios {
  logs = "start 0,10 BEN1 + 189,48 BEN1 - 189,end 60,"
    + "|start 50,50 BEN1 + 190,70 BEN1 - 190,72 WAT2 + 57,"
  with_tool(gated_trypsin, () => {
    expect run_on(logs, "--grace 2 --csv") == listed(
      ["S1,BEN1,unfinished,10,,60,1,(direct),,,1"],
      ["b has no `end` line, so frame 72 may be incomplete and is left out"],
      has_grace: true,
    )
  })
}

test "only a contact that counts ends an absence" with scenarios {
  texts = each(
    "start 0,1 A + 1,5 A - 1,6 A + 1,6 A - 1,8 A + 7,end 9,",  // It's gone by the frame's end.
    "start 0,1 A + 1,5 A - 1,7 A + 1,end 9,|resume 6,end 9,",  // A restart replaces it.
    "start 0,1 A + 1,5 A - 1,7 A + 1,|start 7,end 9,",         // Its frame is half written.
    "start 0,1 A + 1,5 A - 1,6 A + 99,end 9,",                 // Its part isn't the pocket's.
  )
  with_tool(one_pocket, () => {
    expect run_on(texts, "--grace 2 --csv")
      == listed(["P,A,departed,1,5,4,0,(direct),(direct),,0"], has_grace: true)
  })
}

test "the longest grace works at the last frames that can be numbered" with scenarios {
  log = "start 0,1 A + 1,1 B + 1,9223372036853775806 A - 1,9223372036853775807 B - 1,"
    + "end 9223372036854775806,"
  with_tool(one_pocket, () => {
    expect run_on(log, "--grace 1000000 --csv") == listed(
      [
        "P,A,departed,1,9223372036853775806,9223372036853775805,0,(direct),(direct),,0",
        "P,B,unfinished,1,,9223372036853775806,0,(direct),,,0",
      ],
      has_grace: true,
    )
  })
}

test "a grace has to be a whole number up to a million, and the help explains it" with scenarios {
  with_tool(one_pocket, () => {
    for wrong in ["1000001", "-1", "1.5", "1e3", "1,000", "two", "99999999999999999999"] {
      outcome = run_on(flickering, "--grace {wrong}")
      expect outcome.exit_code == 2 and outcome.stdout == "" and outcome.stderr.contains("--grace")
    }

    expect run_command("pockets - --grace").exit_code == 2
    help = run_command("--help").stdout.words().list().join(" ")
    expect help.contains("--grace N") and help.contains("really separate, so try several values")
  })
}

test "stopping a run early changes no departure, and lengthens no stay" (seed: u64) with scenarios {
  frames = short_run(seed)
  options = "--csv --grace {1 + seed % 4}"
  with_tool(model.pockets_file, () => {
    whole = run_logs([model.plain_log(frames, 0, frames.size)], options).stdout
      .lines()
      .map(row => "{row}")
    for until in 1..frames.size {
      outcome = run_logs([model.plain_log(frames, 0, until)], options)
      expect outcome.exit_code == 0
      for at, row in outcome.stdout.lines() {
        [pocket, molecule, "unfinished", began, _, so_far, ..] = row.split(',').list() else {
          expect row == whole[at]
          continue
        }

        expect whole.count(later => {
          cells = later.split(',').list()
          (cells[0], cells[1], cells[3]) == (pocket, molecule, began)
            and (cells[5].to_int() else panic("it's a number"))
              >= (so_far.to_int() else panic("it's a number"))
        }) == 1
      }
    }
  })
}

// The last is longer than any of the model's runs.
const graces = [1, 2, 3, 7, 1_000_000]

test "a drawn run matches the model with a grace" (seed: u64) with scenarios {
  made = model.make_run(seed)
  with_tool(model.pockets_file, () => {
    for grace in graces {
      expect run_logs(made.logs, "--csv --grace {grace}")
        == listed(model.expected_rows(made.frames, grace).lines(), made.warnings, has_grace: true)

      outcome = run_logs(made.logs, "--top 3 --grace {grace}")
      expect outcome.exit_code == 0 and outcome.stderr == warning_lines(made.warnings)
      expect model_summary.without_layout(outcome.stdout)
        == model_summary.expected_lines(made, 3, grace)
    }
  })
}
