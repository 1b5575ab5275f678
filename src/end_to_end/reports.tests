// What the summary and the CSV say of a run's visits.
import server/scenarios { CommandResult, run_command, write_file }
import ../main {
  gated_trypsin, listed, never_visited, one_pocket, pockets_report, run_logs, run_on, trypsin,
  warning_lines, with_tool,
}
import ../model
import ../model_summary

const example: [(Str, [u8])] = embed "../../examples/"

test "the README's example" with scenarios {
  with_tool(one_pocket, () => {
    for (name, contents) in example { write_file(name, contents) }
    expect run_command("pockets.txt run1.log run2.log") == CommandResult {
      stdout: """
        Frames 0 to 200
        Frames that restarts replaced: 21

        Pocket S1: 3 visits, 2 departed, 1 unfinished

          Stay, in frames        visits  shortest  median   mean  longest  rattles
          whole visits                1       103   103.0  103.0      103        1
          inside from the start       1        35    35.0   35.0       35        0
          unfinished                  1        48    48.0   48.0       48        0

          Route in   visits
          (unknown)       1
          57 > loop       1
          loop            1

          Route out  visits
          99              1
          loop            1

          Displacement         frame
          BEN1 displaced WAT7     35

          Unfinished  began  frames so far
          WAT9          153             48

        """,
    }

    expect run_command("pockets.txt run1.log run2.log --only BEN --only NA --csv")
      == listed(["S1,BEN1,departed,31,134,103,1,57 > loop,loop,"], [never_visited("NA")])
    expect run_command("pockets.txt run1.log run2.log --csv") == CommandResult {
      stdout: """
        pocket,molecule,status,began,left,frames,rattles,route_in,route_out,displaced_by
        S1,WAT7,departed,0,35,35,0,(unknown),99,BEN1
        S1,BEN1,departed,31,134,103,1,57 > loop,loop,
        S1,WAT9,unfinished,153,,48,0,loop,,

        """,
    }
  })
}

test "a visit with a rattle, from standard input" with scenarios {
  log = "start 0\n2 A + 7\n3 A + 1\n4 A - 1\n5 A + 2\n5 A - 7\n7 A + 8\n7 A - 2\n9 A - 8\nend 20\n"
  with_tool(one_pocket, () => {
    expect run_command("pockets -", input: log) == CommandResult {
      stdout: """
        Frames 0 to 20

        Pocket P: 1 visit, 1 departed, 0 unfinished

          Stay, in frames  visits  shortest  median  mean  longest  rattles
          whole visits          1         6     6.0   6.0        6        1

          Route in  visits
          7              1

          Route out  visits
          8               1

        """,
    }
  })
}

test "a visit from the surrounding parts is whole, and displacement has no time limit"
    with scenarios {
  log = "start 0,0 BEN1 + 57,5 BEN1 + 189,10 BEN1 - 189,5000 WAT2 + 190,9000 BEN1 - 57,end 9999,"
  with_tool(trypsin, () => {
    expect run_on(log, "--csv") == listed([
      "S1,BEN1,departed,5,9000,8995,0,57,57,WAT2", "S1,WAT2,unfinished,5000,,5000,0,(direct),,",
    ])
    expect model_summary.without_layout(run_on(log).stdout)
      .has("whole visits 1 8995 8995.0 8995.0 8995 0")
    expect pockets_report("start 0,0 BEN1 + 57,9 BEN1 - 57,end 20,") == "Pocket S1: no visits\n"
  })
}

test "each pocket has its own part of the summary, in the order of the definitions" with scenarios {
  with_tool("pocket Z\ninner 1\npocket P\ninner 2\n", () => {
    report = pockets_report("start 0,1 A + 2,3 A - 2,end 5,")
    expect report.starts_with(
      "Pocket Z: no visits\n\nPocket P: 1 visit, 1 departed, 0 unfinished\n"
    )
  })
}

test "ten displacements are listed, unless --top says otherwise" with scenarios {
  // In each frame, a new molecule takes the place of the one before.
  swaps = List.filled_by(12, at => "{at + 1} M{at} - 1,{at + 1} M{at + 1} + 1,").join("")
  log = "start 0,0 M0 + 1,{swaps}end 20,"
  with_tool(one_pocket, () => {
    expect run_on(log).stdout.contains("M10 displaced M9     10\n  and 2 more\n")
    expect run_on(log, "--top 11").stdout.contains("M11 displaced M10     11\n  and 1 more\n")
  })
}

test "--top shortens the routes and the displacements" with scenarios {
  log = "start 0,0 WAT1 + 189,3 BEN1 + 57,5 BEN1 + 190,6 BEN1 - 57,8 WAT1 - 189,10 WAT2 + 215,"
    + "12 WAT2 + 189,13 WAT2 - 215,14 BEN1 - 190,14 BEN1 + 99,16 BEN1 - 99,20 WAT2 - 189,"
    + "22 WAT3 + 57,24 WAT3 + 190,24 WAT3 - 57,end 30,"
  with_tool(gated_trypsin, () => {
    expect run_on(log, "--top 1") == CommandResult {
      stdout: """
        Frames 0 to 30

        Pocket S1: 4 visits, 3 departed, 1 unfinished

          Stay, in frames        visits  shortest  median  mean  longest  rattles
          whole visits                2         8     9.5   9.5       11        0
          inside from the start       1         8     8.0   8.0        8        0
          unfinished                  1         7     7.0   7.0        7        0

          Route in        visits
          57                   2
          2 other routes       2

          Route out      visits
          (direct)            2
          1 other route       1

          Displacement         frame
          BEN1 displaced WAT1      8
          and 1 more

          Unfinished  began  frames so far
          WAT3           24              7

        """,
    }
  })
}

test "--csv lists every visit" with scenarios {
  log = """
    start 0
    0 A + 1
    2 B,1 + 7
    3 B,1 + 8
    4 B,1 + 2
    4 A - 1
    4 A + 8
    6 A - 8
    end 9

    """

  with_tool(one_pocket, () => {
    expect run_command("pockets - --csv", input: log) == CommandResult {
      stdout: """
        pocket,molecule,status,began,left,frames,rattles,route_in,route_out,displaced_by
        P,A,departed,0,6,6,0,(unknown),8,"B,1"
        P,"B,1",unfinished,4,,6,0,7 > 7+8,,

        """,
    }

    expect run_command("pockets - --csv", input: "{log}x\n").exit_code == 1
  })
}

test "ties go by the pockets' order, and then by the molecules' names" with scenarios {
  log = "start 0,1 WAT9 + 5,1 WAT10 + 5,4 NA2 + -3,4 NA1 + -3,6 WAT9 - 5,6 WAT10 - 5,end 9,"
  with_tool("pocket S2\n  inner 5\npocket S1\n  inner 5 -3\n", () => {
    expect run_on(log, "--csv") == listed([
      "S2,WAT10,departed,1,6,5,0,(direct),(direct),",
      "S2,WAT9,departed,1,6,5,0,(direct),(direct),",
      "S1,WAT10,departed,1,6,5,0,(direct),(direct),NA1",
      "S1,WAT9,departed,1,6,5,0,(direct),(direct),NA1",
      "S1,NA1,unfinished,4,,6,0,(direct),,",
      "S1,NA2,unfinished,4,,6,0,(direct),,",
    ])
  })
}

test "the summary and --csv both give every warning" with scenarios {
  options = each("", "--csv")
  with_tool(one_pocket, () => {
    outcome = run_on("start 0,end 9,|start 0,1 A + 1,15 A - 1,", options)
    expect outcome.exit_code == 0
    expect outcome.stderr == """
      visits: warning: b replaces all of a, as it begins at the same frame
      visits: warning: b has no `end` line, so frame 15 may be incomplete and is left out

      """
  })
}

test "a run with restarts and crashes matches the model" (seed: u64) with scenarios {
  made = model.make_run(seed)
  with_tool(model.pockets_file, () => {
    expect run_logs(made.logs, "--csv")
      == listed(model.expected_rows(made.frames).lines(), made.warnings)
  })
}

test "the summary of such a run matches the model" (seed: u64) with scenarios {
  made = model.make_run(seed)
  with_tool(model.pockets_file, () => {
    for (options, top) in [("", 10), ("--top 1", 1), ("--top 3", 3)] {
      outcome = run_logs(made.logs, options)
      expect outcome.exit_code == 0
      expect model_summary.without_layout(outcome.stdout) == model_summary.expected_lines(made, top)
      expect outcome.stderr == warning_lines(made.warnings)
    }
  })
}
