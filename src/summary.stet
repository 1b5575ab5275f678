// Adds up one pocket's visits, and writes its part of the report.
import unicode
import ./lengths { Lengths }
import ./track { Frame, Grace }
import ./visit { Visit }

// How many rows to show of a list that may be long.
pub type Top = Int where it >= 1, "has to be at least 1"

// Only a whole visit's length is known. The others were at least as long as what was seen of them,
// so they're kept apart.
table StayRow | title: Str {
  whole       | "whole visits"
  from_start  | "inside from the start"
  unfinished  | "unfinished"
}

fn row_of(visit: Visit) -> StayRow {
  // Nothing that's unfinished is counted among the departures.
  claim (result is :unfinished) == (visit.ending is :unfinished)

  if visit.ending is :unfinished { return :unfinished }
  if visit.stay.entry is :unknown { :from_start } else { :whole }
}

data Stays { lengths: Lengths = Lengths(), rattles: Int = 0, absences: Int = 0 }

data Displacement { frame: Frame, newcomer: Text, displaced: Text }

pub type Summary {
  top: Top,
  grace: Grace,
  stays: Map<StayRow, Stays> = Map(),
  routes_in: Map<Text, Int> = Map(),
  routes_out: Map<Text, Int> = Map(),
  displacements: Int = 0,
  first_displacements: List<Displacement> = [],  // At most `top` of them.
  unfinished: List<Visit> = [],
}

pub fn Summary.new(top: Top, grace: Grace) -> Summary { Summary { top, grace } }

spec fn Summary.count_of(self, row: StayRow) -> Int {
  if @stays.get(row) is some(stays) { stays.lengths.counted() } else { 0 }
}

pub fn Summary.add(edit self, visit: Visit) {
  // An unfinished visit adds nothing to the departures, their routes or the displacements.
  claim if visit.ending is :unfinished {
    @unfinished == old @unfinished + [visit]
      and identical(@routes_out, old @routes_out)
      and @displacements == old @displacements
      and @first_displacements == old @first_displacements
  } else {
    @unfinished == old @unfinished
      and @routes_out.values().sum() == (old @routes_out).values().sum() + 1
  }

  // Its length is counted once, in one row.
  claim every row: StayRow {
    @count_of(row) == (old self).count_of(row) + Int(row == row_of(visit))
  }

  edit stays = @stays.get_or_insert(row_of(visit), Stays {})
  stays.lengths.add(visit.frames())
  stays.rattles += visit.stay.rattles
  stays.absences += visit.stay.absences
  @routes_in.get_or_insert(visit.stay.entry.label(), 0) += 1
  match visit.ending {
    :departed(exit, displaced_by) => {
      @routes_out.get_or_insert(exit.label(), 0) += 1
      if displaced_by is some(newcomer) {
        @add_displacement(Displacement { frame: visit.until, newcomer, displaced: visit.molecule })
      }
    }
    :unfinished => @unfinished.push(visit)
  }
}

fn Summary.add_displacement(edit self, take displacement: Displacement) {
  @displacements += 1
  if @first_displacements.size < @top { @first_displacements.push(displacement) }
}

pub fn Summary.text(self) -> Text {
  departures = @routes_out.values().sum()
  visits = departures + @unfinished.size
  if visits == 0 { return "no visits\n" }

  noun = if visits == 1 { "visit" } else { "visits" }
  sections = [
    "{visits} {noun}, {departures} departed, {@unfinished.size} unfinished\n",
    @stays_section(),
    routes_section("Route in", @routes_in, @top),
    routes_section("Route out", @routes_out, @top),
    @displacements_section(),
    @unfinished_section(),
  ]

  sections.filter(section => not section.is_empty()).join("\n")
}

fn Summary.stays_section(self) -> Text {
  rows = StayRow.all.filter_map(row => {
    stays = try @stays.get(row)
    found = try stays.lengths.statistics()
    var cells: List<Text> = [
      row.title,
      "{stays.lengths.count()}",
      "{found.shortest}",
      found.median,
      found.mean,
      "{found.longest}",
      "{stays.rattles}",
    ]

    if @grace > 0 { cells.push("{stays.absences}") }
    cells
  })

  var heading: List<Text> = [
    "Stay, in frames", "visits", "shortest", "median", "mean", "longest", "rattles",
  ]
  if @grace > 0 { heading.push("absences") }
  section(heading, rows)
}

fn routes_section(title: Str, counts: Map<Text, Int>, top: Top) -> Text {
  var routes = counts.entry_list()
  routes.sort_by(route => (-route.value, route.key[..]))
  var rows: List<List<Text>> = routes.first_items(top).map(route => [route.key, "{route.value}"])
  if routes.size > top {
    others = routes[top..]
    label = others.size.with_noun("other route", "other routes")
    rows.push([label, "{others.sum(route => route.value)}"])
  }

  section([title, "visits"], rows)
}

fn Summary.displacements_section(self) -> Text {
  var rows: List<List<Text>> =
    @first_displacements.map(each => ["{each.newcomer} displaced {each.displaced}", "{each.frame}"])
  if @displacements > rows.size { rows.push(["and {@displacements - rows.size} more"]) }
  section(["Displacement", "frame"], rows)
}

fn Summary.unfinished_section(self) -> Text {
  rows: List<List<Text>> =
    @unfinished.map(visit => [visit.molecule, "{visit.stay.began}", "{visit.frames()}"])
  section(["Unfinished", "began", "frames so far"], rows)
}

// Returns an indented table whose first column is a label, or nothing if it has no rows.
fn section(take heading: List<Text>, take rows: List<List<Text>>) -> Text {
  if rows.is_empty() { return "" }
  alignments =
    List.filled_by(heading.size, column => if column == 0 { unicode.Align.left } else { :right })
  rows.insert(0, heading)
  unicode.format_table(rows, alignments).lines().map(line => "  {line}\n").join("")
}
