# A Molecule's Visits

`visits` reads logs of contacts between small molecules and a protein, and rebuilds the molecules' visits to its pockets. It tells rattles from departures, joins restarts, and reports the lengths of stay, the common routes in and out, displacements and unfinished visits.

    stet build -o tmp/visits
    tmp/visits examples/pockets.txt examples/run1.log examples/run2.log
    tmp/visits examples/pockets.txt examples/run1.log examples/run2.log --csv

The first run prints a summary of each pocket, with its ten commonest routes and first ten displacements, or as many as `--top N` says. The second lists every visit:

    pocket,molecule,status,began,left,frames,rattles,route_in,route_out,displaced_by
    S1,WAT7,departed,0,35,35,0,(unknown),99,BEN1
    S1,BEN1,departed,31,134,103,1,57 > loop,loop,
    S1,WAT9,unfinished,153,,48,0,loop,,

Logs are read once and aren't held in memory, at some millions of lines a second. A log can be `-` for standard input, or a pipe such as `<(zcat run1.log.gz)`. The next log's header is read before a log's frames are, so each pipe needs a writer of its own: the command waits forever if one writer fills them in turn.

The exit code is 1 for a mistake in the input, and 2 for a wrong command line, a file that can't be read or output that can't be written. `--csv` prints as it reads, so its output is only complete if the code is 0.

## Pockets

    pocket S1
      inner 189 190
      surrounding 57 99
      gate loop 215 216 217    # surrounding parts that routes call by one name

Parts are numbered, as residues are. A file can define several pockets, and they can share parts. Here and in logs, `#` begins a comment.

## Logs

    start 80          # the first frame
    80 BEN1 + 190     # in frame 80, the molecule BEN1 forms a contact with part 190
    130 BEN1 - 190    # in frame 130, it no longer holds it
    end 200           # the last frame

Frames are numbered one by one through the whole run, and lines are in order of their frames. Give a log for each restart, in the order that they were run.

- A log that begins with `start` has to list, in its first frame, every contact that's held then. If a restart's log only has the changes since the frame before, begin it with `resume 80` instead.
- A restart replaces all the earlier frames from its first one on. If frames are missing between two logs, they're refused.
- A log with no `end` line is taken to have crashed. Its last frame may be only half written, so it's left out. If that leaves frames missing before the next log, the refusal says that the log has no `end` line.
- You can give a crashed log an `end` line by hand, for a frame that's known to be complete: the log has to have every change up to and in that frame. First remove any line that was cut short, and any of a later frame.
- There's a warning unless the last log has an `end` line with a line ending, since `end 20` could be what's left of `end 200`.
- The run ends where the last log does, even if an earlier one got further. That one's later frames are dropped, with any departures in them, and there's a warning: `the run ends at frame 419, but run1.log went on to frame 1000`.

### Restarts that look like slips
The logs can't show what was meant, so these warnings change neither the report nor the exit code. **A sound restart can get one, and a slip that doesn't fit these rules gets none.** They ignore parts that are in no pocket, and there's none for a restart whose first frame is incomplete, or is replaced by a later restart.

- A `start` that should have been `resume`, or that renames its molecules, makes up departures. There's a warning if some contact was held in the frame before, and the restart's first frame holds none of those: `run2.log keeps none of frame 99's contacts`. A contact is one molecule with one part, and all pockets and molecules are judged together, whatever `--only` says. So it's also given if they all really broke in that frame, and it isn't given if even one is kept.
- A `resume` that's one frame early erases that frame's changes, and any departure with them. There's a warning if the restart has no line for a pocket's part in its first frame, but the log just before it has a whole one in that frame, for any molecule: `run2.log has no change in frame 80, though run1.log has`. So it's also given if the frame really went differently the second time, and it isn't given if the restart has any such line there.

## What the report means
- An **absence** is an unbroken series of frames in which a molecule holds none of a pocket's parts, inner or surrounding.
- A **visit** begins in the first frame in which the molecule holds an inner contact, and ends in the first frame of an absence that's longer than the grace. With no `--grace`, that's any absence. The stay is the difference, in frames.
- A **rattle** is a return to the inner contacts during a visit, from the surrounding ones or from a bridged absence.
- A visit is **unfinished** if it's still going on in the last frame, and **inside from the start** if it was going on in the first and then ended. Those stays were at least as long as they're shown, so they're kept apart from the **whole** ones. If there are many, the whole ones' mean is too low.
- A molecule that's among the surrounding parts in the first frame isn't visiting. If it goes in and leaves, that's a whole visit. But the run may have begun in the middle of a rattle, so such a first stay may really have been longer.
- A **route** names the surrounding parts that were held in the first and the last frame of the way in or out. In `57 > 99+loop`, the molecule began at part 57, and ended at both 99 and the loop. A `(direct)` route had no frame on the way, and an `(unknown)` one was before the run.
- B **displaces** A if B holds an inner contact in the frame when A's visit ends, and B's visit began after A last came to the inner contacts. There's no time limit, since a newcomer can take the place of a molecule that's in mid-rattle. Contacts can't show cause, so B may have had nothing to do with A's leaving: the two may have shared a roomy pocket, or A may have gone to the surrounding parts long before B came.

## Bridging brief absences
Contacts flicker at the cutoff distance, which can split one stay into many. `--grace N` lets a visit outlast an absence of up to N frames. N is a whole number from 0 to 1000000, and the default, 0, bridges nothing.

    tmp/visits examples/pockets.txt examples/run1.log examples/run2.log --grace 2

**Too long a grace joins visits that were really separate, so try several values.**

- An absence of N frames or fewer is **bridged** if any contact with that pocket follows it. The visit goes on, and those frames count in its stay. Each pocket judges its own absences.
- A longer one is a departure, dated to its first frame, so the wait doesn't lengthen the stay.
- Routes reach across bridged absences, even before the visit began, and skip their frames. Part 57, a bridged absence and then an inner part is the route `57`.
- If the run ends N frames or fewer into an absence, the molecule might still return. Its visit is unfinished, and its frames so far stop at its last contact. That absence isn't bridged.
- Nothing is bridged back to before the run. A molecule that's absent in the run's first few frames and then goes in begins a new visit, though it may really have been coming back.
- A displacement is judged in the frame that the departure is dated to. The displacer has to hold an inner contact in that very frame, whatever it does afterwards, and a return from a bridged absence doesn't make it a newcomer.
- An absence carries across restarts. Replaced and half-written frames neither lengthen it nor end it.

When N is above 0, the summary has a line such as `Grace, in frames: 2`. Its table of stays and the CSV get a last column, `absences`, which counts those that were bridged after a visit began.

A molecule is remembered until its absence is bridged or too long, so memory grows with the number that are absent at once, by up to a kilobyte each. With half a million absent at once, a run takes about twice as long.

## Choosing kinds of molecule
Waters can swamp a ligand's stays and routes. `--only KIND` reports the visits of one kind of molecule. Give it several times for several kinds, which then share one set of statistics.

    tmp/visits examples/pockets.txt examples/run1.log examples/run2.log --only BEN --only NA

A molecule is of a kind if its name is KIND followed by nothing but digits, 0 to 9, or by nothing at all. Capitals matter. So `NA` chooses NA7 and NA, but not NAD1, NA12B or na3, and `SO4` chooses SO412.

**It chooses kinds and not single molecules, so `--only BEN1` chooses BEN10 too.**

- The CSV has just the chosen molecules' rows, unchanged and in the same order. Each pocket's summary is made from those rows, and `--top` applies to what's left.
- The other molecules are still followed, so a water can be named as the ligand's displacer. But a water that the ligand displaced isn't listed, since that was the water's visit.
- The summary's opening lines end with one such as `Only: BEN NA`.
- A pocket that no chosen molecule visited says `no visits`.
- A kind that no reported visit's molecule is of isn't an error, but there's a warning: `no molecule of kind NAA visited a pocket`. An unfinished visit counts, and one visit can count for several kinds. A kind that's spelled right gets it too if it never went in, and one that's mistyped as another kind that did gets none.
- A KIND that's empty, or has a space or a tab in it, is a wrong command line.

## What's proved, and what's tested
The rules for turning a log's lines into visits are proved. Reading the files before that, and passing the visits on and printing them after it, are mostly only tested. So the proofs alone don't show that each visit is printed once, or with the right numbers.

These are proved for every input and every grace. A frame **counts** if it's complete and no restart replaces it.
- **Contacts.** A change forms or breaks just its own contact, at every pocket that has the part. A well-formed change with its line ending is refused exactly when it's out of order, or contradicts a pocket's contacts in a frame that no restart replaces.
- **Visits.** A visit begins exactly when a molecule that isn't visiting holds an inner contact. It ends exactly when the molecule has been absent for more frames in a row than the grace. Only frames that count can begin or end one.
- **Rattles and absences.** During a visit, each return to the inner contacts adds one rattle, and each return from an absence adds one to its absences.
- **Departures.** Each visit that ends gives one departure, dated to the first frame of its last absence. Nothing else gives one. Every stay is at least one frame.
- **Unfinished visits.** Each visit that's still going on at the end gives one unfinished visit, which stops at its last frame with a contact. In the summary, it adds nothing to the departures, the finished stays, the routes out or the displacements. In the CSV, it's given no frame of leaving, route out or displacer.
- **Displacements.** A departure names a displacer exactly when a molecule meets the rule under "What the report means". If several do, it names one whose visit began last.
- **Crashes.** A frame only counts once `end`, or a whole line of a later frame, has shown that it's complete. A change with no line ending has no effect. A run fails if reading a log fails, or if a change is refused.
- **Restarts.** No frame counts twice or out of order, and the restart's copy is the one that counts. A run with frames missing between its logs fails. A log that begins with `resume` keeps the contacts of the frame before, and one that begins with `start` has just those that it lists.
- **A restart by itself changes no visit.** If its first frame has the same contacts as the frame before, no visit begins there, and a visitor's absence keeps its date. A visit only ends there if that frame makes its absence too long, as it would with no restart.
- **Shorter runs.** A run that's accepted ends at the last log's last complete frame, or just before that log if it has none. It gets a warning that it's shorter exactly when an earlier log got further. That's the last warning, and is about a log that got furthest.
- **Restarts that look like slips.** A `start` or a `resume` gets its warning exactly when its rule under "Logs" says, and an accepted run passes each one on to be printed. But if several logs begin at one frame, it's only tested that a `resume` is compared with the one just before it.
- **Chosen kinds.** A molecule is chosen exactly when no kind was given, or its name is one of the kinds followed by nothing but digits. A visit that's passed on to the report is taken once if its molecule is chosen, and otherwise never. The summary counts each visit that it takes in one row of stays. Each visit that's taken marks just its own molecule's kinds as seen, and no other visit marks any.

The rest is only tested:
- Opening each log that was named, in the order given, and handing each of its lines to the proved code.
- Parsing the pockets, the lines and the options, refusing malformed ones, and handing the rest to the proved code.
- That a good header, a good join between two logs and a last line that was cut short aren't refused.
- Passing each visit on just once, to the CSV or to its own pocket's summary.
- Routes, including their reach across absences and restarts, and whether a visit was inside from the start.
- Working out a stay's length from its dates, the statistics, and the count of replaced frames.
- The order of the rows, and which displacer or log is named in a tie.
- That just the chosen kinds that weren't marked as seen get a warning.
- The other warnings, the order that warnings come in, that none is given twice, and that a refused run has none.
- The reason that's given for frames that are missing after a crash.
- All the printing, including the warnings' wording and the `Only` line, and the exit code.

Besides examples, the CSV, the summary and the warnings of random runs with restarts and crashes are compared with a plain model's, with no grace and with several, and with several choices of kinds. Short runs are also restarted at every frame, with and without a grace, are stopped at every frame, and have each frame left out and each change doubled in turn. At every frame they're also given a wrong `start`, new names and a `resume` that's one frame early, none of which may change the report in silence. Short logs are cut off at every byte, and the built program is run on six million lines, on ten thousand pockets, on restarts with half a million contacts, and with the longest grace and a quarter of a million absences open.

It isn't proved that the program never panics. Indexes and sums that the compiler can't prove safe are checked as it runs.
