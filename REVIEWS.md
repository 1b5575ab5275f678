# Reviews

## 2027-01-08, at 30e0743
**No bug was found.**

### What was tried
- 20,000 random runs, against a model written for this review. They had shared parts, gates, restarts, crashes, many ties, odd names and frames near the largest number, with and without `--grace`, `--only` and `--top`. Every CSV row and summary line agreed, as did the warnings of a crash and of a shorter run.
- Odd text: a byte-order mark, CR LF, bare CR, NULs, control characters, and molecules named `end` or `W,1`. Wrong and repeated options.
- Logs that were empty, cut short, given twice, reached through a link, or growing, truncated, renamed over or overwritten while they were read. The program piped into itself, and a full disk.
- Size: 5,000 logs with 64 file descriptors, 10,000 pockets that all change in every frame, 500,000 unfinished visits, and a last line of 500 MB. Each took under 4 s.

### For the owner to decide
These could hurt a user, but each is documented or could fairly be wanted. The likeliest harm comes first. The pocket has `inner 1` and `surrounding 7 8`, and `/` is a line break.

1. **A restart that says `start` where it meant `resume` can make up a departure.** With `start 0 / 5 BEN1 + 1 / end 99` and then `start 100 / end 200`, BEN1 has `departed` at frame 100, with no warning. The second log breaks README.md's rule, but that's only caught if the contact breaks later, so the ligand that stays to the end is the one that's misreported. Should there be a warning when a `start` drops every contact that was held?
2. **A kind also chooses other kinds that end in a digit.** `--only CO` chooses CO7 and also CO21, which may be CO2 number 1, and the summary pools them with no sign. FE and FE2, or NO and NO3, are the same. It's the ticket's rule, but README.md only warns of BEN1 and BEN10. Should it warn of this too?
3. **A stay that may have begun before the run can count as whole.** `start 0 / 0 A + 7 / 3 A + 1 / 9 A - 1 / 9 A - 7 / end 20` gives a whole visit of 6 frames, though A may have been in mid-rattle. So does a molecule that goes in at frame 1 under `--grace 5`. README.md gives both limits, but the report doesn't mark such visits. Should it?
4. **`--only` can hide what a ligand displaced, and a mistyped kind looks like a result.** A displacement is only listed if the molecule that left is chosen. `--only A,B` says `no visits` and exits with 0. Both follow from the ticket. Should a kind that matches no molecule get a warning?
5. **A log that's overwritten in place while it's read gives a mixture.** A log of 100,000 visits by A was overwritten, after its header was read, by one with the same lines for B. The CSV had 210 visits by A and 99,790 by B, with no warning. A log that's left shorter is refused, and one that's renamed over is read as it was. Should a rewrite be refused too?
6. **A crash in a quiet stretch stops the logs from joining.** `start 0 / 5 BEN1 + 1` and then `resume 50 / end 200` is refused, as frames 5 to 49 are missing. That's safe, but the message doesn't say that the first log has no `end` line. Should it?

Smaller things:
- NOTES.md says that a last line with no line ending is dropped. After an `end` line it's refused, unless it's blank or a comment. A test asks for that, so the note is what's off.
- A pockets file with a Latin-1 `Å` in a comment is refused with exit code 2, though a log may have one.
- A molecule named `=1+1` goes into the CSV as it is, where a spreadsheet may take it for a formula.
- One writer that fills two named pipes in turn leaves the command waiting, as README.md says.
- With 10,000 motionless molecules at one pocket, a million lines took 6.8 s in place of 0.14 s. With 1,000, they took 0.5 s.

### What README.md calls proved
- It said that an accepted run is proved to have read every log. The claim only counts the logs that were read. In a scratch copy that opened the second log in place of each later one, when given ten or more, `read_run`'s claims were all still proved. The program has no such slip, and README.md now lists that job as only tested.
- It said that a restart takes over the contacts of the frame before. Only one that begins with `resume` does, and README.md now says so.

## 2027-01-09, at abd4edc
**No bug was found.** This review looked where the one above didn't. That one's questions are still open.

### What was tried
- 400 crowded runs, built from known contacts, with up to 1,200 molecules or 40 pockets, restarts, graces and `--only`. They had long and non-ASCII names, negative and zero-padded parts, and frames that cross 10^8, 2^32, 2^53 and 10^16. The last log came through a pipe, in writes as small as a byte. All 331,157 CSV rows agreed with a new model, in order, as did the summaries' stays and commonest routes.
- Pipes that stall for 330 s, on the pockets, a log or the output. A named pipe whose writer comes that late, and non-blocking pipes. Each gave the whole answer.
- Signals in mid-log. An interrupt, a termination or a hang-up is never passed off as a crashed log, and a stop and continue does no harm.
- A path with `..` after a link, a name that isn't UTF-8, a path of 1,400 bytes, folders, swapped arguments, gzip and UTF-16 logs, closed standard streams, and output appended to the log being read.
- Size: 120 million lines, or 5.4 GB, with 30 million different molecules, took under 30 s and 13 MB. A crowd of 500,000 in the first frame doesn't slow the later ones. 100,000 pockets took 7 s, and a molecule that holds 1,000 parts took 8 s for 200,000 frames.

### For the owner to decide
Each follows the documented rules, but could mislead a user. The likeliest harm comes first. The pocket has `inner 1` and `surrounding 7 8`, and `/` is a line break.

1. **A `resume` that's one frame early can erase a departure.** With `start 0 / 5 A + 1 / 80 A - 1 / end 80` and then `resume 80 / end 200`, A is unfinished after 196 frames. With `resume 81`, it departed after 75. It's an easy slip for a restart from frame 80's checkpoint, and the only sign is the summary's count of replaced frames. Should there be a warning when a restart's first frame differs from the copy that it replaces?
2. **A restart that renames its molecules makes up a displacement.** With `start 0 / 5 W1 + 1 / end 100` and then `start 100 / 100 W2 + 1 / end 200`, W1 departs at frame 100, displaced by W2, with no warning. A log from another simulation would join in the same way. The same warning would catch this.
3. **A molecule that takes its place back isn't a displacer.** In `start 0 / 1 B + 1 / 1 B + 7 / 5 B - 1 / 10 A + 1 / 20 B + 1 / 20 A - 1 / end 50`, B takes the inner part in the very frame that A loses it, but isn't named, since its visit is older. Yet in `start 0 / 1 BEN1 + 1 / 2 W1 + 1 / 1000000 BEN1 - 1 / end 1000001`, the summary says `W1 displaced BEN1`, after they shared the pocket for nearly a million frames. Should a return to the inner parts count as coming?
4. **A grace doesn't cover a displacer's flicker.** Under `--grace 5`, in `start 0 / 1 A + 1 / 1 A + 7 / 10 B + 1 / 10 B + 8 / 10 A - 1 / 12 B - 1 / 12 A - 7 / 13 B + 1 / end 50`, B takes A's place but isn't named, as it's off the inner part for just frame 12. README.md says so. Should the grace apply here too?
5. **A pockets file that's cut short is taken as whole.** If `surrounding 7 215` is cut to `surrounding 7 21`, with no line ending, a rattle through part 215 becomes a departure and a new visit, with no warning. A mistyped part would do the same. Should a pocket's part that no log mentions get a warning?

Smaller things:
- A contradiction is refused even in a crashed log's last frame, which is left out anyway. So a last line cut from `12 A - 215` to `12 A - 21` can refuse the run, if a filter has added a line ending.
- Gates named `2a`, `F/G` or `Ω-loop` are refused. Neither README.md nor NOTES.md gives the rule, and the message asks for "a letter" without saying that it has to be ASCII.
- A residue with an insertion code, such as `184A`, makes a log refused, even though it's in no pocket.
