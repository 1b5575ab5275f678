// What's accepted and refused on the command line, in the pockets and in a log.
import server/scenarios { CommandResult, run_command, write_file }
import ../main { gated_trypsin, one_pocket, refusal, run_logs, run_on, short_run, with_tool }
import ../model

test "mistakes in the pockets and on the command line" with scenarios {
  with_tool(one_pocket, () => {
    write_file("bad", "pocket P\ninner x\n")
    expect run_command("bad -") == refusal("bad:2: x isn't the number of a part")
    write_file("empty", "")
    expect run_command("empty -") == refusal("empty: it defines no pocket")
    expect run_command("pockets x")
      == CommandResult { exit_code: 2, stderr: "visits: \"x\": no such file or folder\n" }
    expect run_command("pockets").exit_code == 2
    expect run_command("pockets - -").exit_code == 2
    expect run_command("pockets - --top 0").exit_code == 2
    expect run_command("--help").stdout.contains("usage")
  })
}

test "a gate's name has to begin with an ASCII letter, and have no other punctuation than - or _"
    with scenarios {
  with_tool(one_pocket, () => {
    for name in ["2a", "Ω-loop", "loopΩ", "F/G"] {
      write_file("pockets", "pocket S1\n  inner 189 190\n  gate {name} 215 216\n")
      expect run_on("start 0,5 BEN1 + 189,end 20,")
        == refusal("pockets:3: a gate's name is a letter and then letters, digits, - or _")
    }
  })
}

test "a byte-order mark, comments and CR LF are accepted" with scenarios {
  with_tool(one_pocket, () => {
    expect run_on("\u{feff}# run 1\r,\r,start 0\r,1 A + 1\r,end 5\r,# done")
      == run_on("start 0,1 A + 1,end 5,")
  })
}

test "a damaged log is refused" with scenarios {
  with_tool(one_pocket, () => {
    no_start = refusal("a:1: a log has to begin with a whole line `start FRAME` or `resume FRAME`")
    expect run_on("") == refusal("a: the log is empty")
    expect run_on("1 A + 1,") == no_start
    expect run_on("start five,") == no_start
    expect run_on("start 5") == no_start
    expect run_on("start 5,5 A + 1,") == refusal("the run has no complete frame")
    expect run_on("start 5,4 A + 1,") == refusal("a:2: frame 4 comes after frame 5")
    expect run_on("start 5,8 A + 99,end 7,") == refusal("a:3: frame 7 comes after frame 8")
    expect run_on("start 5,6 A + x,") == refusal("a:2: a part has to be a whole number")
    expect run_on("start 5,6 A - 1,") == refusal("a:2: A doesn't hold a contact with part 1")
    expect run_on("start 5,6 A + 1,7 A + 1,")
      == refusal("a:3: A already holds a contact with part 1")
    expect run_on("start 5,end 6,7 A + 1") == refusal("a:3: this line comes after `end`")
    expect run_on("start 5,start 6,") == refusal("a:2: each restart needs a log of its own")
  })
}

test "a part has to be a whole number, even if it's in no pocket" with scenarios {
  with_tool(gated_trypsin, () => {
    expect run_on("start 0,5 BEN1 + 189,6 BEN1 + 184A,end 20,")
      == refusal("a:3: a part has to be a whole number")
  })
}

test "a line after `end` is refused even with no line ending, unless it's blank or a comment"
    with scenarios {
  log = "start 0,5 BEN1 + 189,end 20,"
  with_tool(gated_trypsin, () => {
    expect run_on("{log}21 BEN1 - 189") == refusal("a:4: this line comes after `end`")
    for rest in [" ", "# done"] { expect run_on("{log}{rest}") == run_on(log) }
  })
}

test "a change that's logged twice is refused, if its part is in a pocket" (seed: u64)
    with scenarios {
  frames = short_run(seed)
  log = model.plain_log(frames, 0, frames.size)
  lines = log.lines()
  with_tool(model.pockets_file, () => {
    undamaged = run_logs([log])
    for at, line in lines {
      [_, molecule, sign, part] = line.words().list() else continue
      outcome = run_logs([(copy lines[..at + 1] + lines[at..]).join("\n") + "\n"])
      state = if sign == "+" { "already holds" } else { "doesn't hold" }
      expect outcome
        == if part == "7" {
          undamaged
        } else {
          refusal("a:{at + 2}: {molecule} {state} a contact with part {part}")
        }
    }
  })
}
