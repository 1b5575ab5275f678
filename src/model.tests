// A slow, plain model of the rules. It makes up a run, writes the logs of that run with restarts
// and crashes, and works out the visits by looking at whole histories. It uses none of the program.
import random

pub data Site { name: Text, inner: List<Int>, gates: List<(Text, List<Int>)> }

pub const pockets_file = """
  pocket P
  inner 1 2
  surrounding 3
  gate north 4 5
  pocket Q
  inner 3
  surrounding 2 6
  """

pub const sites: List<Site> = [
  Site { name: "P", inner: [1, 2], gates: [("3", [3]), ("north", [4, 5])] },
  Site { name: "Q", inner: [3], gates: [("2", [2]), ("6", [6])] },
]

// They're in order of their names. The first two are of one kind.
const molecules: List<Text> = ["A", "A12", "AB"]
pub const log_names: List<Text> = ["a", "b", "c", "d"]
pub const first_frame = 100

// The contacts that are held in one frame.
pub type Snapshot = Set<(Text, Int)>

pub data Run {
  logs: List<Text> = [],  // They're saved under `log_names`.
  frames: List<Snapshot> = [],
  replaced_frames: Int = 0,
  warnings: List<Text> = [],
}

pub fn make_run(seed: u64) -> Run {
  var rng = random.new(seed), run = Run {}, start = 0
  var completed = List<(Int, Int)>()  // Each complete frame of each log, and that log's number.
  var starts = List<Int>()
  for number in 0..=rng.below(4) {
    start = max(start, run.frames.size - rng.below(6))
    starts.push(start)
    run.replaced_frames += run.frames.size - start
    run.frames.truncate(start)
    log = simulate_log(edit run.frames, edit rng)
    run.logs.push(log)
    for at in start..run.frames.size { completed.push((first_frame + at, number)) }
  }

  run.warnings = restart_warnings(run.logs, starts, run.frames)
  last = run.logs.size - 1
  if not run.logs[last].contains("end") {
    run.warnings.push(
      "{log_names[last]} has no `end` line, "
        + "so frame {first_frame + run.frames.size} may be incomplete and is left out"
    )
  }

  last_frame = first_frame + run.frames.size - 1
  if completed.max() is some((frame, number)) and frame > last_frame {
    run.warnings.push(
      "the run ends at frame {last_frame}, but {log_names[number]} went on to frame {frame}"
    )
  }

  run
}

// `starts` has the position in `frames` of each log's first frame.
pub fn restart_warnings(logs: [Text], starts: [Int], frames: [Snapshot]) -> List<Text> {
  var warnings = List<Text>()
  for number in 1..logs.size {
    (name, earlier, at) = (log_names[number], log_names[number - 1], starts[number])
    if at == starts[number - 1] {
      warnings.push("{name} replaces all of {earlier}, as it begins at the same frame")
    }

    counted_until = starts.get(number + 1) else frames.size
    if counted_until == at { continue }
    if logs[number].starts_with("start") and at > 0 {
      held = frames[at - 1].filter(((_, part)) => is_in_a_pocket(part))
      if not held.is_empty() and not held.any(contact => frames[at].has(contact)) {
        warnings.push(
          "{name} keeps none of frame {first_frame + at - 1}'s contacts, "
            + "so check its names and whether it should begin with `resume`"
        )
      }
    }

    frame = first_frame + at
    if logs[number].starts_with("resume")
        and not has_change(logs[number], frame)
        and has_change(logs[number - 1], frame) {
      warnings.push(
        "{name} has no change in frame {frame}, though {earlier} has, so check its `resume` line"
      )
    }
  }

  warnings
}

// Says whether the log has a whole line for a pocket's part in that frame.
fn has_change(log: Str, frame: Int) -> Bool {
  log.cut_last('\n').0.lines().any(line => {
    line.words().list() is [number, _, _, part]
      and number == "{frame}"
      and is_in_a_pocket(part.to_int() else panic("it's a number"))
  })
}

fn is_in_a_pocket(part: Int) -> Bool {
  sites.any(site => site.inner.has(part) or site.gates.any(((_, parts)) => parts.has(part)))
}

// Adds some frames to the run, and returns their log.
fn simulate_log(edit frames: List<Snapshot>, edit rng: random.Rng) -> Text {
  resumes = not frames.is_empty() and rng.below(2) == 0
  var held: Snapshot = frames.last() else Set()
  var logged: Snapshot = if resumes { held } else { Set() }
  var log = "{if resumes { "resume" } else { "start" }} {first_frame + frames.size}\n"

  // Some restarts lose their contacts, though the first frame may happen to bring one back.
  if not resumes and rng.below(3) == 0 { held.clear() }

  // A restart may crash before it has finished a frame.
  length = if not frames.is_empty() and rng.below(6) == 0 { 0 } else { 1 + rng.below(40) }
  is_quiet = rng.below(4) == 0
  for _ in 0..length {
    if not is_quiet or rng.below(4) == 0 { stir(edit held, edit rng) }
    log.add(shuffled_changes(first_frame + frames.size, logged, held, edit rng))
    logged = held
    frames.push(held)
  }

  next = first_frame + frames.size
  if length > 0 and rng.below(3) > 0 { return "{log}end {next - 1}\n" }

  // It crashes in a frame where every contact has broken, and none has formed yet.
  "{log}{changes(next, logged, Set()).join("")}{next} Z + 99\n{next} A +"
}

// A contact is likelier to break than to form, or no molecule would ever be outside.
fn stir(edit held: Snapshot, edit rng: random.Rng) {
  held.retain(_ => rng.below(4) > 0)
  for _ in 0..rng.below(4) { held.add(draw_contact(edit rng)) }
}

fn draw_contact(edit rng: random.Rng) -> (Text, Int) { (molecules[rng.below(3)], 1 + rng.below(7)) }

// The lines come in any order, and now and then a contact changes and changes back.
fn shuffled_changes(frame: Int, before: Snapshot, after: Snapshot, edit rng: random.Rng) -> Text {
  var midway = before
  if rng.below(5) == 0 {
    contact = draw_contact(edit rng)
    if before.has(contact) { _ = midway.swap_remove(contact) } else { midway.add(contact) }
  }

  var lines = changes(frame, midway, after)
  rng.shuffle(edit lines)
  (changes(frame, before, midway) + lines).join("")
}

pub fn changes(frame: Int, before: Snapshot, after: Snapshot) -> List<Text> {
  broken = before.difference(after).map(((molecule, part)) => "{frame} {molecule} - {part}\n")
  formed = after.difference(before).map(((molecule, part)) => "{frame} {molecule} + {part}\n")
  broken + formed
}

// Returns a whole log of the frames in `from..until`, with no crash.
pub fn plain_log(frames: [Snapshot], from: Int, until: Int, resumes: Bool = false) -> Text {
  var log = "{if resumes { "resume" } else { "start" }} {first_frame + from}\n"
  var logged: Snapshot = if resumes { frames[from - 1] } else { Set() }
  for at in from..until {
    log.add(changes(first_frame + at, logged, frames[at]).join(""))
    logged = frames[at]
  }

  "{log}end {first_frame + until - 1}\n"
}

// For each frame: "in", "" for outside, or the gates that the molecule holds.
fn history(frames: [Snapshot], site: Site, molecule: Str) -> List<Text> {
  frames.map(held => {
    if site.inner.any(part => held.has((molecule, part))) { return "in" }
    site.gates
      .filter(((_, parts)) => parts.any(part => held.has((molecule, part))))
      .map(((name, _)) => name)
      .join("+")
  })
}

// Says whether the frame is in an absence of at most `grace` frames that a contact follows.
fn is_bridged(places: [Text], at: Int, grace: Int) -> Bool {
  if places[at] != "" { return false }
  from = (places[..at].find_last_where(place => place != "") else -1) + 1
  until = at + (places[at..].find_where(place => place != "") else return false)
  until - from <= grace
}

// A stretch of frames that each have some contact or are bridged, with an inner one in at least
// one.
data Stretch { molecule: Text, places: List<Text>, from: Int, began: Int, until: Int }

fn stretches(frames: [Snapshot], site: Site, molecule: Str, grace: Int) -> List<Stretch> {
  places = history(frames, site, molecule)
  is_away =
    List.filled_by(places.size, at => places[at] == "" and not is_bridged(places, at, grace))
  var found = List<Stretch>()
  for from in 0..places.size {
    if is_away[from] or (from > 0 and not is_away[from - 1]) { continue }
    until = from + (is_away[from..].find(true) else places.size - from)
    if places[from..until].find("in") is some(offset) {
      found.push(Stretch { molecule, places, from, began: from + offset, until })
    }
  }

  found
}

fn Stretch.absences(self) -> Int {
  @places[@began..@until].chunks_by(place => place == "").filter(same => same[0] == "").size
}

// The frames in which it came to the inner contacts.
fn Stretch.arrivals(self) -> List<Int> {
  var found: List<Int> = [@began]
  for at in @began + 1..@until {
    if @places[at] == "in" and @places[at - 1] != "in" { found.push(at) }
  }

  found
}

fn route_name(way: [Text]) -> Text {
  places = way.filter(place => place != "")
  first = places.first() else return "(direct)"
  last = places[places.size - 1]
  if first == last { first } else { "{first} > {last}" }
}

pub data Visit {
  pocket: Text,
  molecule: Text,
  began: Int,
  until: Int,
  rattles: Int,
  absences: Int,
  route_in: Text,
  route_out: Text? = none,  // An unfinished visit has none.
  displaced_by: Text? = none,
}

fn Stretch.visit(self, site: Site, all: [Stretch], grace: Int) -> Visit {
  arrivals = @arrivals()
  unfinished = Visit {
    pocket: site.name,
    molecule: @molecule,
    began: first_frame + @began,
    until: first_frame + @until,
    rattles: arrivals.size - 1,
    absences: @absences(),
    route_in: if @began == 0 { "(unknown)" } else { route_name(@places[@from..@began]) },
  }

  if @places.size - @until <= grace { return unfinished }

  last_inside = @places[..@until].find_last_where(place => place == "in") else panic("it's a visit")
  newcomers = all.filter(other => {
    arrivals.all(at => at < other.began)
      and other.began <= @until
      and other.places[@until] == "in"
      and @until < other.until
  })

  Visit {
    ..unfinished,
    route_out: route_name(@places[last_inside + 1..@until]),
    displaced_by: newcomers.min_by(other => (-other.began, other.molecule[..]))?.molecule,
  }
}

// Returns the visits in order of their ends, then of the pockets, and then of the molecules. The
// unfinished ones come last, wherever they stop.
pub fn visits(frames: [Snapshot], grace: Int) -> List<Visit> {
  var found = List<Visit>()
  for site in sites {
    all = molecules.flat_map(molecule => stretches(frames, site, molecule, grace))
    for stretch in all { found.push(stretch.visit(site, all, grace)) }
  }

  found.sorted_by(visit => if visit.route_out is none { Int.max_value() } else { visit.until })
}

fn Visit.row(self, grace: Int) -> Text {
  (status, left) = if @route_out is none { ("unfinished", "") } else { ("departed", "{@until}") }
  "{@pocket},{@molecule},{status},{@began},{left},{@until - @began},{@rattles},{@route_in},"
    + "{@route_out else ""},{@displaced_by else ""}"
    + if grace > 0 { ",{@absences}\n" } else { "\n" }
}

// A molecule's kinds are its name, and what's left as each digit is taken off the end.
fn kinds_of(molecule: Str) -> List<Text> {
  var name: Text = molecule, kinds: List<Text> = [molecule]
  while name.pop() is some('0'..='9') { kinds.push(name) }
  kinds
}

pub fn chosen_visits(frames: [Snapshot], grace: Int, only: [Text]) -> List<Visit> {
  all = visits(frames, grace)
  if only.is_empty() { return all }
  all.filter(visit => kinds_of(visit.molecule).any(kind => only.has(kind)))
}

pub fn kind_warnings(frames: [Snapshot], grace: Int, only: [Text]) -> List<Text> {
  seen = chosen_visits(frames, grace, only).flat_map(visit => kinds_of(visit.molecule))
  var warnings = List<Text>()
  for kind in only {
    if not seen.has(kind) {
      warnings.push_unique("no molecule of kind {kind} visited a pocket")
    }
  }

  warnings
}

pub fn expected_rows(frames: [Snapshot], grace: Int = 0, only: [Text] = []) -> Text {
  chosen_visits(frames, grace, only).map(visit => visit.row(grace)).join("")
}

test "the model's runs have every kind of visit" {
  var rows = ""
  for seed in 0..20 { rows.add(expected_rows(make_run(u64(seed)).frames)) }

  for mark in ["unfinished", "(unknown)", "(direct)", " > ", "3+north", ",A\n", ",\n"] {
    expect rows.contains(mark)
  }
}

test "the model's runs with a grace have every kind of absence" {
  var marks = Set<Text>()
  for seed in 0..20 {
    frames = make_run(u64(seed)).frames
    for visit in visits(frames, grace: 2) {
      if visit.absences > 1 { marks.add("several") }
      if visit.absences > visit.rattles { marks.add("no rattle") }
      if visit.absences > 0 and visit.displaced_by is not none { marks.add("displaced later") }
      if visit.route_out is none and visit.until < first_frame + frames.size {
        marks.add("open at the end")
      }
    }
  }

  expect marks.keys().sorted() == ["displaced later", "no rattle", "open at the end", "several"]
}
