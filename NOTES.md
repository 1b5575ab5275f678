# Notes

## Open questions
SPEC.md leaves these open. Each says what the program does until the owner decides.

- **What do the logs look like?** No format is given, so README.md defines one, with a file for each restart.
- **Which copy of a repeated frame counts?** The restart's. A restarted simulation can take another course, and only its own frames lead on to the rest of the run.
- **How many inner contacts have to be reached?** Any one.
- **How brief is a rattle?** Contacts decide, and not time. A return from the surrounding parts is a rattle however long it took, and a single frame with no contact at all is a departure.
- **What is a displacement?** A departure while a newcomer holds an inner contact. Contacts can't show cause, so a molecule that shared a roomy pocket with the newcomer for a long time counts too.
- **What is a route?** The surrounding parts that were held at the two ends of the way in or out. What was touched in between is left out, so that similar routes fall into one group.

## Rules that must always hold
1. A visit begins only when the molecule reaches an inner contact.
2. A visit ends when the molecule has left both the inner and the surrounding contacts, and never before. A rattle doesn't split a visit.
3. A frame that's repeated after a restart counts once, and a restart by itself neither ends a visit nor begins one.
4. An unfinished visit is never reported as a departure, even if a crash cut the log short.
5. Every visit is reported exactly once.
6. A molecule is only said to be displaced if it really left, and by another that came later and was at the inner contacts then.
7. A log that's damaged or has frames missing never passes for a whole one.
