# Notes

## Open questions
None.

## Rules that must always hold
1. A visit begins only when the molecule reaches an inner contact.
2. A visit ends exactly when the run shows its molecule absent, from both the inner and the surrounding contacts, for more frames in a row than the grace (`--grace`, 0 by default). The departure is dated to the first of them, so waiting never lengthens a stay. A rattle doesn't split a visit.
3. A frame that's repeated after a restart counts once, and the restart's copy is the one that counts. A restart by itself changes no visit, and an absence carries across it. Only frames that count can lengthen or end an absence.
4. An unfinished visit is never reported as a departure, even if a crash cut the log short, or the run ended in an absence that was still within the grace. A cut that may have shortened the run is never passed over in silence.
5. Each visit of a chosen molecule is reported exactly once, whatever the grace, and no other visit is. With no `--only`, every molecule is chosen.
6. A molecule is only said to be displaced if it really left, and by another that came later and held an inner contact in the frame that the departure is dated to. A bridged or still open absence is never a displacement.
7. A run with frames missing between its logs is refused, and so is a log that contradicts itself about a pocket's contacts.
8. If a log completed a frame later than the last one that's reported, there's a warning that says so.
9. A warning of a likely slip is given exactly when README.md's rule for it says, and changes no report or exit code.

## Other rules
- Logs have the format that README.md defines, with a file for each restart.
- A restart from before the previous restart is refused, since that looks the same as logs given in the wrong order. Leave out the log that was abandoned.
- The run ends where its last log does. If that's before an earlier log's last complete frame, one warning names the log that got furthest, and that frame. A tie goes to the log that was given last. It comes after the other warnings, and a refused run doesn't print it.
- Warnings about kinds come first, one for each, in the order first given. The restarts' follow in the logs' order, and a log's slip comes after any warning that it replaces all of another. Then comes the warning of a cut last log. A refused run prints no warning.
- An earlier log that stops in its `end` line is taken at its word, with no warning, since the visits are the same either way. A gap after it isn't put down to a missing `end` line, unless what's left of that line doesn't fit the lines above it.
- Reaching any one inner contact begins a visit, unless one is going on.
- A molecule that starts among the surrounding parts isn't visiting. If it goes in and leaves, that's a whole visit, whose route in begins with the parts that it held at the start.
- A molecule that holds nothing in the first frame isn't visiting either. If it goes straight in, that's a whole visit by the route `(direct)`, even if the run is still younger than the grace.
- Each return to the inner contacts during a visit is one rattle, from the surrounding parts however long it took, or straight from a bridged absence. With no grace, a single frame with no contact at all is a departure.
- An absence is bridged by any contact with the same pocket. One that's bridged before the visit began is part of the way in, but isn't counted in `absences`.
- If the run ends in an absence that's within the grace, the visit's frames stop at its last contact, and that absence isn't counted in `absences`.
- A displacement has no time limit, since a newcomer can take the place of a molecule that's in mid-rattle. One that touches an inner part again after the newcomer came, even from a bridged absence, isn't displaced by it.
- A displacer is as new as its visit, so a return from a bridged absence doesn't make it a newcomer. What it does after the departure's frame doesn't matter.
- A route leaves out what was touched between the two ends of the way in or out, so that similar routes fall into one group. It reaches across bridged absences, and skips their frames.
- Only the contacts at the end of a frame count. The order of a frame's lines matters only if one contact changes twice in it.
- Forming a contact that's held, or breaking one that isn't, is refused. That isn't checked for parts that are in no pocket, or in frames that a restart replaces, though those lines still have to be well formed and in order.
- A last line with no line ending is dropped as cut short, unless it's an `end` line that fits the lines above it.
- There's a warning if the last log has no `end` line, or one with no line ending, which may have lost digits. There's also one if a log begins at the same frame as the one before it, and so replaces all of it.
- A second `start` in one file is refused, as is an empty log, and a run with no complete frame.
- A pocket needs an inner part, but no surrounding ones. It can't list a part twice.
- If several molecules could have displaced one, the one whose visit began last is named, and a tie goes to the first by name. One newcomer can displace several.
- All the chosen molecules at a pocket share one set of statistics, whatever their kind.
- `--only` chooses among the rows, and changes none. So a molecule that isn't chosen is still named as a chosen one's displacer, and a contradiction in its contacts is still refused.
- A displacement belongs to the visit that ended. If that molecule isn't chosen, it isn't listed, even if the displacer is chosen.
- A KIND is only refused if it's empty, or has a space or a tab. Any other is taken and printed as it's given, even one that no name in a log could match, such as one with a `#` or a line break. Only a warning escapes its control characters, so as to stay on one line.
- A route lists parts and gates in the order of the pocket's definition. Routes that are equally common are in order of their names.
- CSV rows are in order of the frame that the departure is dated to, then of the pockets, then of the molecules' names. Unfinished visits come last.
- Means are rounded half up, to one decimal place.
