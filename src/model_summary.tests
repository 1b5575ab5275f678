// The summary that the model expects of a run, worked out from the whole list of its visits. It has
// the words of each line, and leaves the layout to the examples in summary.tests.
import ./model { Run, Visit }

// Returns the lines that aren't blank, with one space between their words.
pub fn without_layout(report: Str) -> List<Text> {
  report.lines().filter(line => not line.is_blank()).map(line => line.words().list().join(" "))
}

pub fn expected_lines(run: Run, top: Int, grace: Int = 0, only: [Text] = []) -> List<Text> {
  var lines: List<Text> = [
    "Frames {model.first_frame} to {model.first_frame + run.frames.size - 1}",
  ]
  if run.replaced_frames > 0 {
    lines.push("Frames that restarts replaced: {run.replaced_frames}")
  }

  if grace > 0 { lines.push("Grace, in frames: {grace}") }
  var named = List<Text>()
  for kind in only { named.push_unique(kind) }
  if not named.is_empty() { lines.push("Only: {named.join(" ")}") }

  all = model.chosen_visits(run.frames, grace, only)
  for site in model.sites {
    lines += pocket_lines(site.name, all.filter(visit => visit.pocket == site.name), top, grace)
  }

  lines
}

fn pocket_lines(name: Str, visits: [Visit], top: Int, grace: Int) -> List<Text> {
  if visits.is_empty() { return ["Pocket {name}: no visits"] }

  departed = visits.filter(visit => visit.route_out is not none)
  unfinished = visits.filter(visit => visit.route_out is none)
  total = if visits.size == 1 { "1 visit" } else { "{visits.size} visits" }
  stays = [
    stay_row("whole visits", departed.filter(visit => visit.began > model.first_frame), grace),
    stay_row(
      "inside from the start",
      departed.filter(visit => visit.began == model.first_frame),
      grace,
    ),
    stay_row("unfinished", unfinished, grace),
  ]

  var lines: List<Text> = [
    "Pocket {name}: {total}, {departed.size} departed, {unfinished.size} unfinished",
  ]
  lines += section(
    "Stay, in frames visits shortest median mean longest rattles"
      + if grace > 0 { " absences" } else { "" },
    stays.filter_map(row => row),
  )
  lines += section("Route in visits", route_rows(visits.map(visit => visit.route_in), top))
  lines += section("Route out visits", route_rows(visits.filter_map(visit => visit.route_out), top))
  lines += section("Displacement frame", displacement_rows(visits, top))
  lines += section(
    "Unfinished began frames so far",
    unfinished.map(visit => "{visit.molecule} {visit.began} {visit.until - visit.began}"),
  )
  lines
}

fn section(take heading: Text, take rows: List<Text>) -> List<Text> {
  if not rows.is_empty() { rows.insert(0, heading) }
  rows
}

fn stay_row(title: Str, visits: [Visit], grace: Int) -> Text? {
  if visits.is_empty() { return none }

  lengths = visits.map(visit => visit.until - visit.began).sorted()
  half = lengths.size / 2
  middle = if lengths.size % 2 == 1 { lengths[half..half + 1] } else { lengths[half - 1..half + 1] }
  "{title} {visits.size} {lengths[0]} {mean(middle)} {mean(lengths)} {lengths[lengths.size - 1]} "
    + "{visits.sum(visit => visit.rattles)}"
    + if grace > 0 { " {visits.sum(visit => visit.absences)}" } else { "" }
}

// The digit for the hundredths decides whether to round up.
fn mean(lengths: [Int]) -> Text {
  hundredths = lengths.sum() * 100 / lengths.size
  tenths = hundredths / 10 + Int(hundredths % 10 >= 5)
  "{tenths / 10}.{tenths % 10}"
}

fn route_rows(taken: [Text], top: Int) -> List<Text> {
  routes = Set.of(taken).keys().sorted().sorted_by(route => -taken.count(each => each == route))
  shown = routes.first_items(top)
  var rows = shown.map(route => "{route} {taken.count(each => each == route)}")
  others = routes.size - shown.size
  rest = taken.count(route => not shown.has(route))
  if others == 1 { rows.push("1 other route {rest}") }
  if others > 1 { rows.push("{others} other routes {rest}") }
  rows
}

fn displacement_rows(visits: [Visit], top: Int) -> List<Text> {
  var rows =
    visits.filter_map(visit => "{try visit.displaced_by} displaced {visit.molecule} {visit.until}")
  more = rows.size - top
  rows.truncate(top)
  if more > 0 { rows.push("and {more} more") }
  rows
}

test "the model's summaries have every kind of line" {
  lines = List
    .filled_by(50, seed => model.make_run(u64(seed)))
    .flat_map(made => expected_lines(made, 3) + made.warnings)
  marks = [
    "restarts replaced",
    "whole visits",
    "inside from the start",
    "other routes",
    " more",
    "frames so far",
    "replaces all of",
    "keeps none of",
    "has no change in",
    "no `end` line",
    "went on to frame",
  ]

  expect marks.filter(mark => not lines.any(line => line.contains(mark))) == []
}
