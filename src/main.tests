// Helpers for the tests in end_to_end/, which run the real main on a simulated machine. Each file
// there has one subject: its examples, and its checks on runs that model.tests draws.
import server/scenarios { CommandResult, run_command, write_file }
import ./model

pub const one_pocket = "pocket P\ninner 1 2\nsurrounding 7 8\n"

pub const small_pocket = "pocket S1\n  inner 1\n  surrounding 7 8\n"

pub const trypsin = "pocket S1\n  inner 189 190\n  surrounding 57 99\n"

pub const gated_trypsin = "{trypsin}  gate loop 215 216\n"

pub const two_pockets = "{gated_trypsin}pocket S2\n  inner 300\n  surrounding 301\n"

// Runs the scene on a machine whose file `pockets` has those definitions.
pub fn with_tool(pockets: Str, scene: fn()) {
  scenarios.run(main, autostart: false, files: [("pockets", pockets)], scene)
}

// Writes the logs to the files a, b and so on, and runs the program on them.
pub fn run_logs(texts: [Text], options: Str = "") -> CommandResult {
  var command = "pockets {options}"
  for position, log in texts {
    name = model.log_names[position]
    write_file(name, log)
    command.add(" {name}")
  }

  run_command(command)
}

// Takes the logs in short, with a comma for the end of a line, and a bar for the end of a log.
pub fn run_on(texts: Str, options: Str = "") -> CommandResult {
  run_logs(texts.split('|').map(log => log.replace(",", "\n")), options)
}

pub fn pockets_report(texts: Str) -> Text {
  outcome = run_on(texts)
  expect outcome.exit_code == 0
  outcome.stdout.cut_text("\n\n").1 else panic("a report has a heading")
}

// The frames of a drawn run, for a test that runs the program many times on each.
pub fn short_run(seed: u64) -> List<model.Snapshot> {
  copy model.make_run(seed).frames.first_items(12)
}

// What --csv gives for a run that's accepted. With a grace, it has a column of absences.
pub fn listed(rows: [Str], warnings: [Text] = [], has_grace: Bool = false) -> CommandResult {
  heading = "pocket,molecule,status,began,left,frames,rattles,route_in,route_out,displaced_by"
    + if has_grace { ",absences\n" } else { "\n" }
  CommandResult {
    stdout: heading + rows.map(row => "{row}\n").join(""),
    stderr: warning_lines(warnings),
  }
}

pub fn refusal(message: Str) -> CommandResult {
  CommandResult { exit_code: 1, stderr: "visits: {message}\n" }
}

pub fn warning_lines(warnings: [Text]) -> Text {
  warnings.map(warning => "visits: warning: {warning}\n").join("")
}

pub fn keeps_none(log: Str, frame: Int) -> Text {
  "{log} keeps none of frame {frame}'s contacts, "
    + "so check its names and whether it should begin with `resume`"
}

pub fn has_no_change(log: Str, frame: Int, earlier: Str) -> Text {
  "{log} has no change in frame {frame}, though {earlier} has, so check its `resume` line"
}

pub fn never_visited(kind: Str) -> Text { "no molecule of kind {kind} visited a pocket" }
