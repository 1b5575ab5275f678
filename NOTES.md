# Notes

## Open questions
SPEC.md leaves these open. Each says what the program does until the owner decides.

- **What do the logs look like?** No format is given, so README.md defines one, with a file for each restart.
- **Which copy of a repeated frame counts?** The restart's. A restarted simulation can take another course, and only its own frames lead on to the rest of the run.
- **What if the last restart stops before the log that it replaced did?** The run ends where the restart does, and the older log's later frames are dropped, with any departures in them. The summary counts those frames as replaced, but there's no warning of it, so `--csv` shows no sign of them.
- **Can a restart go back to before the previous one began?** No. It's refused, since that looks the same as logs given in the wrong order. Leave out the log that was abandoned.
- **Is a molecule that's among the surrounding parts in the run's first frame visiting?** Not yet. If it goes in, that's a whole visit, whose route in begins with the parts that it held then. But it may have been in the middle of a rattle, and then the stay was really longer.
- **How many inner contacts have to be reached?** Any one.
- **How brief is a rattle?** Contacts decide, and not time. A return from the surrounding parts is a rattle however long it took, and a single frame with no contact at all is a departure.
- **What is a displacement?** A departure while a newcomer holds an inner contact. Contacts can't show cause, so a molecule that shared a roomy pocket with the newcomer for a long time counts too, and so does one that had gone to the surrounding parts long before the newcomer came. One that touches an inner part again after the newcomer came doesn't.
- **What is a route?** The surrounding parts that were held at the two ends of the way in or out. What was touched in between is left out, so that similar routes fall into one group.

## Rules that must always hold
1. A visit begins only when the molecule reaches an inner contact.
2. A visit ends when the molecule has left both the inner and the surrounding contacts, and never before. A rattle doesn't split a visit.
3. A frame that's repeated after a restart counts once, and a restart by itself neither ends a visit nor begins one.
4. An unfinished visit is never reported as a departure, even if a crash cut the log short. A cut that may have shortened the run is never passed over in silence.
5. Every visit is reported exactly once.
6. A molecule is only said to be displaced if it really left, and by another that came later and was at the inner contacts then.
7. A run with frames missing between its logs is refused, and so is a log that contradicts itself about a pocket's contacts.

## Other rules
- Only the contacts at the end of a frame count. The order of a frame's lines matters only if one contact changes twice in it.
- Forming a contact that's held, or breaking one that isn't, is refused. That isn't checked for parts that are in no pocket, or in frames that a restart replaces, though those lines still have to be well formed and in order.
- A last line with no line ending is dropped as cut short, unless it's an `end` line that fits the lines above it.
- There's a warning if the last log has no `end` line, or one with no line ending, which may have lost digits. There's also one if a log begins at the same frame as the one before it, and so replaces all of it.
- A second `start` in one file is refused, as is an empty log, and a run with no complete frame.
- A pocket needs an inner part, but no surrounding ones. It can't list a part twice.
- If several molecules could have displaced one, the one whose visit began last is named, and a tie goes to the first by name. One newcomer can displace several.
- All the molecules at a pocket share one set of statistics, whatever their kind.
- A route lists parts and gates in the order of the pocket's definition. Routes that are equally common are in order of their names.
- CSV rows are in order of the frame of departure, then of the pockets, then of the molecules' names. Unfinished visits come last.
- Means are rounded half up, to one decimal place.
