# Notes

## Open questions
None.

## Rules that must always hold
1. A visit begins only when the molecule reaches an inner contact.
2. A visit ends exactly when the run shows its molecule absent, from both the inner and the surrounding contacts, for more frames in a row than the grace (`--grace`, 0 by default). The departure is dated to the first of them, so waiting never lengthens a stay. A rattle doesn't split a visit.
3. A frame that's repeated after a restart counts once, and the restart's copy is the one that counts. A restart by itself changes no visit, and an absence carries across it. Only frames that count can lengthen or end an absence.
4. An unfinished visit is never reported as a departure, even if a crash cut the log short, or the run ended in an absence that was still within the grace.
5. Each visit of a chosen molecule is reported exactly once, whatever the grace, and no other visit is. With no `--only`, every molecule is chosen.
6. A molecule is only said to be displaced if it really left, and by another that came later and held an inner contact in the frame that the departure is dated to. A bridged or still open absence is never a displacement.
7. A run with frames missing between its logs is refused, and so is a log that contradicts itself about a pocket's contacts.
8. A run is never shortened in silence. There's a warning if a crash may have cut it short, and one if a log completed a frame later than the last that's reported.
9. A warning of a likely slip is given exactly when README.md's rule for it says, and changes no report or exit code.

## Other rules

### Pockets and logs
- A pocket needs an inner part, but no surrounding ones. It can't list a part twice.
- Only the contacts at the end of a frame count. The order of a frame's lines matters only if one contact changes twice in it.
- A log contradicts itself if it forms a contact that's held, or breaks one that isn't, whatever `--only` says. That isn't checked for parts that are in no pocket, or in frames that a restart replaces, though those lines still have to be well formed and in order.
- Below the header, a last line with no line ending is dropped as cut short, unless it's an `end` line that fits the lines above it. But any line after `end` is refused, with or without its line ending, unless it's blank or a comment.
- A second `start` in one file is refused, as is an empty log, and a run with no complete frame.
- A restart from before the previous restart is refused, since that looks the same as logs given in the wrong order. Leave out the log that was abandoned.
- An earlier log that stops in its `end` line is taken at its word, with no warning, since the visits are the same either way. A gap after it isn't put down to a missing `end` line, unless what's left of that line doesn't fit the lines above it.

### The report
- If a molecule isn't inside in the run's first frame, its way in is just what the run shows. That begins with any surrounding parts that it held then. If it held none and goes straight in, the route is `(direct)`, even if the run is still younger than the grace.
- A route lists parts and gates in the order of the pocket's definition. Routes that are equally common are in order of their names.
- If several molecules could have displaced one, and their visits began in the same frame, the first by name is given. One newcomer can displace several.
- CSV rows are in order of the frame that the departure is dated to, then of the pockets, then of the molecules' names. Unfinished visits come last.
- Means are rounded half up, to one decimal place.
- A KIND that README.md allows is taken and printed as it's given, even one that no name in a log could match, such as one with a `#` or a line break. Only a warning escapes its control characters, so as to stay on one line.

### Warnings
- There's a warning if a log begins at the same frame as the one before it, and so replaces all of it.
- A shorter run gets one warning, which names the log that got furthest. A tie goes to the log that was given last.
- Warnings about kinds come first, one for each, in the order first given. The restarts' follow in the logs' order, and a log's slip comes after any warning that it replaces all of another. Then comes the warning of a last log that was cut short, and last that of a shorter run. A refused run prints no warning.
