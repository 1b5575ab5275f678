# Notes

## Open questions
- **Should there be a warning if an earlier log stops in its `end` line?** Today that log is taken at its word. If its `end 1000` was cut to `end 100`, and the restart ends at frame 200, nothing says that the run once got further. The visits are the same either way.

## Rules that must always hold
1. A visit begins only when the molecule reaches an inner contact.
2. A visit ends when the molecule has left both the inner and the surrounding contacts, and never before. A rattle doesn't split a visit.
3. A frame that's repeated after a restart counts once, and the restart's copy is the one that counts. A restart by itself neither ends a visit nor begins one.
4. An unfinished visit is never reported as a departure, even if a crash cut the log short. A cut that may have shortened the run is never passed over in silence.
5. Every visit is reported exactly once.
6. A molecule is only said to be displaced if it really left, and by another that came later and was at the inner contacts then.
7. A run with frames missing between its logs is refused, and so is a log that contradicts itself about a pocket's contacts.
8. If a log completed a frame later than the last one that's reported, there's a warning that says so.

## Other rules
- Logs have the format that README.md defines, with a file for each restart.
- A restart from before the previous restart is refused, since that looks the same as logs given in the wrong order. Leave out the log that was abandoned.
- The run ends where its last log does. If that's before an earlier log's last complete frame, one warning names the log that got furthest, and that frame. A tie goes to the log that was given last. It comes after the other warnings, and a refused run doesn't print it.
- Reaching any one inner contact begins a visit.
- A molecule that starts among the surrounding parts isn't visiting. If it goes in and leaves, that's a whole visit, whose route in begins with the parts that it held at the start.
- Contacts decide what's a rattle, and not time. A return from the surrounding parts is a rattle however long it took, and a single frame with no contact at all is a departure.
- A displacement has no time limit, since a newcomer can take the place of a molecule that's in mid-rattle. One that touches an inner part again after the newcomer came isn't displaced by it.
- A route leaves out what was touched between the two ends of the way in or out, so that similar routes fall into one group.
- Only the contacts at the end of a frame count. The order of a frame's lines matters only if one contact changes twice in it.
- Forming a contact that's held, or breaking one that isn't, is refused. That isn't checked for parts that are in no pocket, or in frames that a restart replaces, though those lines still have to be well formed and in order.
- A last line with no line ending is dropped as cut short, unless it's an `end` line that fits the lines above it.
- There's a warning if the last log has no `end` line, or one with no line ending, which may have lost digits. There's also one if a log begins at the same frame as the one before it, and so replaces all of it.
- A second `start` in one file is refused, as is an empty log, and a run with no complete frame.
- A pocket needs an inner part, but no surrounding ones. It can't list a part twice.
- If several molecules could have displaced one, the one whose visit began last is named, and a tie goes to the first by name. One newcomer can displace several.
- All the molecules at a pocket share one set of statistics, whatever their kind.
- A route lists parts and gates in the order of the pocket's definition. Routes that are equally common are in order of their names.
- CSV rows are in order of the frame of departure, then of the pockets, then of the molecules' names. Unfinished visits come last.
- Means are rounded half up, to one decimal place.
