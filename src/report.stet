// Prints the visits that it's given, as a summary of each pocket or as a listing.
import io
import ./coverage { Coverage }
import ./listing
import ./pocket { Pocket }
import ./selection { Kind }
import ./summary { Summary, Top }
import ./track { Grace }
import ./visit { Visit }

pub type Report =
  | summaries(Map<Text, Summary>)  // By the pocket's name. They're printed once the run is read.
  | listing                        // Each row is printed as its visit comes.

pub fn Report.of_summaries(pockets: [Pocket], top: Top, grace: Grace) -> Report {
  :summaries(Map.of(pockets, each => (each.name, Summary(top, grace))))
}

pub fn Report.begin(self, grace: Grace, print: fn([u8]) fails io.Error) {
  if self is :listing { print(listing.heading(grace)) }
}

pub fn Report.add(edit self, visit: Visit, grace: Grace, print: fn([u8]) fails io.Error) {
  match edit self {
    :summaries(summaries) => summaries[visit.pocket].add(visit)
    :listing => print(listing.row(visit, grace))
  }
}

// `only` has the kinds that were chosen.
pub fn Report.finish(self, coverage: Coverage, grace: Grace, only: [Kind]) {
  :summaries(summaries) = self else return
  var text = "Frames {coverage.first} to {coverage.until - 1}\n"
  if coverage.replaced_frames > 0 {
    text.add("Frames that restarts replaced: {coverage.replaced_frames}\n")
  }

  if grace > 0 { text.add("Grace, in frames: {grace}\n") }
  if not only.is_empty() { text.add("Only: {only.join(" ")}\n") }
  for name, of_pocket in summaries { text.add("\nPocket {name}: {of_pocket.text()}") }

  // This isn't buffered, so it's out before any warning.
  io.write_stdout(text)
}
