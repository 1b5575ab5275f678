import cli
import io
import system
import ./coverage { Coverage }
import ./definitions
import ./listing
import ./logs { BadInput }
import ./pocket { Pocket }
import ./selection { Kind, Selection }
import ./summary { Summary, Top }
import ./track { Grace }

// Rebuilds the visits of small molecules to a protein's pockets from logs of their contacts.
//
// Contacts flicker at the cutoff distance. With --grace N, a visit goes on through an absence of up
// to N frames, in which the molecule holds none of the pocket's parts. Too long a grace joins
// visits that were really separate, so try several values.
//
// With --only KIND, the report has just the visits of molecules whose name is KIND followed by
// nothing but digits, or by nothing at all. Capitals matter. It chooses kinds and not single
// molecules, so --only BEN1 chooses BEN10 too.
data Options {
  pockets: cli.File,  // the pockets' definitions
  logs: logs.Files,   // a log for each restart, in order, or - for standard input
  csv: Bool,          // list every visit as CSV, in place of the summary
  top: Top = 10,      // how many routes and displacements to list
  grace: Grace = 0,   // bridge absences of up to N frames, from 0 to 1000000
  only: List<Kind>,   // report on this kind of molecule
}

Options is cli.Cli {
  pockets as "POCKETS", logs as "LOG", top as "--top N", grace as "--grace N", only as "--only KIND"
}

fn read_pockets(file: cli.File) -> List<Pocket> {
  text = io.read_text(file.path())
  definitions.parse(text) catch e {
    line = if e.line is some(number) { ":{number}" } else { "" }
    fail BadInput { message: "{file.text()}{line}: {e.message}" }
  }
}

fn report_text(
  coverage: Coverage,
  grace: Grace,
  chosen: Selection,
  summaries: Map<Text, Summary>,
) -> Text {
  var text = "Frames {coverage.first} to {coverage.until - 1}\n"
  if coverage.replaced_frames > 0 {
    text.add("Frames that restarts replaced: {coverage.replaced_frames}\n")
  }

  if grace > 0 { text.add("Grace, in frames: {grace}\n") }
  if not chosen.kinds.is_empty() { text.add("Only: {chosen.kinds.join(" ")}\n") }
  for name, of_pocket in summaries { text.add("\nPocket {name}: {of_pocket.text()}") }
  text
}

// `unseen` has the chosen kinds that no reported visit was of.
fn warn(unseen: [Kind], coverage: Coverage) {
  warnings = unseen.map(kind => "no molecule of kind {kind} visited a pocket") + coverage.warnings
  for warning in warnings { Log.line("visits: warning: {system.unquoted_line(warning)}") }
}

fn print_summary(pockets: [Pocket], options: Options, chosen: Selection) {
  var summaries = Map.of(pockets, each => (each.name, Summary(options.top, options.grace)))
  var unseen = copy chosen.kinds
  coverage = logs.read_run(pockets, options.logs, options.grace, visit => {
    claim Summary.add.calls.size == Int(selection.is_wanted(visit.molecule, chosen.kinds))
    claim chosen.has_tallied(visit.molecule, old unseen, unseen)

    if chosen.chooses(visit.molecule) {
      summaries[visit.pocket].add(visit)
      selection.cross_off(edit unseen, visit.molecule)
    }
  })

  io.write_stdout(report_text(coverage, options.grace, chosen, summaries))
  warn(unseen, coverage)
}

fn print_listing(pockets: [Pocket], options: Options, chosen: Selection) {
  io.with_stdout(add => {
    add(listing.heading(options.grace))
    var unseen = copy chosen.kinds
    coverage = logs.read_run(pockets, options.logs, options.grace, visit => {
      claim listing.row.calls.size == Int(selection.is_wanted(visit.molecule, chosen.kinds))
      claim if succeeds { chosen.has_tallied(visit.molecule, old unseen, unseen) }

      if chosen.chooses(visit.molecule) {
        add(listing.row(visit, options.grace))
        selection.cross_off(edit unseen, visit.molecule)
      }
    })

    warn(unseen, coverage)
  })
}

// The molecules that aren't chosen are followed too, since they can displace those that are.
fn run(options: Options) {
  // No other molecule's visit reaches the summary or the CSV.
  claim before Summary.add(_, visit) { selection.is_wanted(visit.molecule, options.only) }
  claim before listing.row(visit, _) { selection.is_wanted(visit.molecule, options.only) }

  pockets = read_pockets(options.pockets)
  chosen = Selection(options.only)
  if options.csv {
    print_listing(pockets, options, chosen)
  } else {
    print_summary(pockets, options, chosen)
  }
}

fn main() -> u8 {
  options = cli.read<Options>("visits") catch e { return cli.report(e) }
  run(options) catch e {
    return match e {
      BadInput(bad) => io.report(1, "visits: {system.unquoted_line(bad.message)}")
      io.Error(failure) => io.report(2, "visits: {failure}")
    }
  }

  0
}
