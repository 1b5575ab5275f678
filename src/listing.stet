// Writes each visit as a row of CSV.
import csv
import ./track { Grace }
import ./visit { Visit }

pub fn heading(grace: Grace) -> Text {
  columns = "pocket,molecule,status,began,left,frames,rattles,route_in,route_out,displaced_by"
  if grace > 0 { "{columns},absences\n" } else { "{columns}\n" }
}

data Outcome { status: Text, left: Text = "", route_out: Text = "", displaced_by: Text = "" }

fn outcome_of(visit: Visit) -> Outcome {
  // An unfinished visit's row has nothing that belongs to a departure.
  claim (result == Outcome { status: "unfinished" }) == (visit.ending is :unfinished)

  match visit.ending {
    :unfinished => Outcome { status: "unfinished" }
    :departed(exit, newcomer) => Outcome {
      status: "departed",
      left: "{visit.until}",
      route_out: exit.label(),
      displaced_by: newcomer else "",
    }
  }
}

pub fn row(visit: Visit, grace: Grace) -> Text {
  outcome = outcome_of(visit)
  var cells: List<Text> = [
    visit.pocket,
    visit.molecule,
    outcome.status,
    "{visit.stay.began}",
    outcome.left,
    "{visit.frames()}",
    "{visit.stay.rattles}",
    visit.stay.entry.label(),
    outcome.route_out,
    outcome.displaced_by,
  ]

  if grace > 0 { cells.push("{visit.stay.absences}") }
  var text = ""
  csv.add_exact_row(edit text, cells, ',', :lf)
  text
}
