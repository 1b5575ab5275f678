import cli
import io
import system
import ./definitions
import ./listing
import ./logs { BadInput }
import ./pocket { Pocket }
import ./report { Report }
import ./selection { Kind, Selection }
import ./summary { Summary, Top }
import ./track { Grace }

// Rebuilds the visits of small molecules to a protein's pockets from logs of their contacts.
//
// Contacts flicker at the cutoff distance. With --grace N, a visit goes on through an absence of up
// to N frames, in which the molecule holds none of the pocket's parts. Too long a grace joins
// visits that were really separate, so try several values.
//
// With --only KIND, the report has just the visits of molecules whose name is KIND followed by
// nothing but digits, or by nothing at all. Capitals matter. It chooses kinds and not single
// molecules, so --only BEN1 chooses BEN10 too.
data Options {
  pockets: cli.File,  // the pockets' definitions
  logs: logs.Files,   // a log for each restart, in order, or - for standard input
  csv: Bool,          // list every visit as CSV, in place of the summary
  top: Top = 10,      // how many routes and displacements to list
  grace: Grace = 0,   // bridge absences of up to N frames, from 0 to 1000000
  only: List<Kind>,   // report on this kind of molecule
}

Options is cli.Cli {
  pockets as "POCKETS", logs as "LOG", top as "--top N", grace as "--grace N", only as "--only KIND"
}

fn read_pockets(file: cli.File) -> List<Pocket> {
  text = io.read_text(file.path())
  definitions.parse(text) catch e {
    line = if e.line is some(number) { ":{number}" } else { "" }
    fail BadInput { message: "{file.text()}{line}: {e.message}" }
  }
}

// The molecules that aren't chosen are followed too, since they can displace those that are.
fn run(options: Options) {
  // No other molecule's visit reaches the summary or the CSV.
  claim before Summary.add(_, visit) { selection.is_wanted(visit.molecule, options.only) }
  claim before listing.row(visit, _) { selection.is_wanted(visit.molecule, options.only) }

  pockets = read_pockets(options.pockets)
  var chosen = Selection(options.only)
  var report: Report = if options.csv {
    :listing
  } else {
    Report.of_summaries(pockets, options.top, options.grace)
  }

  io.with_stdout(print => {
    report.begin(options.grace, print)
    coverage = logs.read_run(pockets, options.logs, options.grace, visit => {
      // A chosen molecule's visit is taken once, and marks just its own kinds as seen.
      claim Summary.add.calls.size
        == Int(report is :summaries(_) and selection.is_wanted(visit.molecule, chosen.kinds))
      claim listing.row.calls.size
        == Int(report is :listing and selection.is_wanted(visit.molecule, chosen.kinds))
      claim if succeeds { chosen.has_marked_seen(old chosen, visit.molecule) }

      if chosen.chooses(visit.molecule) {
        report.add(visit, options.grace, print)
        chosen.mark_seen(visit.molecule)
      }
    })

    report.finish(coverage, options.grace, chosen.kinds)
    for warning in chosen.warnings() + coverage.warnings {
      Log.line("visits: warning: {system.unquoted_line(warning)}")
    }
  })
}

fn main() -> u8 {
  options = cli.read<Options>("visits") catch e { return cli.report(e) }
  run(options) catch e {
    return match e {
      BadInput(bad) => io.report(1, "visits: {system.unquoted_line(bad.message)}")
      io.Error(failure) => io.report(2, "visits: {failure}")
    }
  }

  0
}
