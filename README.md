# A Molecule's Visits

`visits` is a command for computational chemists. It reads a simulation's logs of contacts between small molecules and a protein, and works out when each molecule went into a pocket and when it left. It tells brief rattles from real departures, joins restarts, and reports the lengths of stay, the common routes in and out, displacements and unfinished visits.

- A **frame** is one snapshot of the simulation. Frames are numbered one by one through the whole run.
- A **contact** is one molecule touching one **part** of the protein, such as a residue. Parts are numbered, and the logs say in which frame each contact forms and breaks.
- A **pocket** is a set of parts that you define. A visit begins when a molecule reaches one of its **inner** parts, and only ends when the molecule has left the **surrounding** ones too.

## An example

The file examples/pockets.txt defines one pocket of trypsin:

    pocket S1
      inner 189 190
      surrounding 57 99
      gate loop 215 216 217

The simulation was restarted once, so it has two logs. The second, examples/run2.log, is shown here with comments added:

    start 80          # the first frame
    80 BEN1 + 190     # in frame 80, the molecule BEN1 holds part 190
    80 BEN1 + 215
    130 BEN1 - 190    # in frame 130, it no longer does
    134 BEN1 - 215
    150 WAT9 + 216
    153 WAT9 + 189
    end 200           # the last frame

Build the program in this folder, and give it the pockets and then the logs, in the order that they were run:

    stet build -o tmp/visits
    tmp/visits examples/pockets.txt examples/run1.log examples/run2.log

It prints this summary:

    Frames 0 to 200
    Frames that restarts replaced: 21

    Pocket S1: 3 visits, 2 departed, 1 unfinished

      Stay, in frames        visits  shortest  median   mean  longest  rattles
      whole visits                1       103   103.0  103.0      103        1
      inside from the start       1        35    35.0   35.0       35        0
      unfinished                  1        48    48.0   48.0       48        0

      Route in   visits
      (unknown)       1
      57 > loop       1
      loop            1

      Route out  visits
      99              1
      loop            1

      Displacement         frame
      BEN1 displaced WAT7     35

      Unfinished  began  frames so far
      WAT9          153             48

The water WAT7 was inside from the start. The ligand BEN1 came in by part 57 and the loop, displaced it, and stayed for 103 frames. WAT9 was still inside when the run ended.

The summary has each pocket's ten commonest routes and first ten displacements, or as many as `--top N` says. Add `--csv` to list every visit in its place:

    pocket,molecule,status,began,left,frames,rattles,route_in,route_out,displaced_by
    S1,WAT7,departed,0,35,35,0,(unknown),99,BEN1
    S1,BEN1,departed,31,134,103,1,57 > loop,loop,
    S1,WAT9,unfinished,153,,48,0,loop,,

The exit code is 1 for a mistake in the input, and 2 for a wrong command line, a file that can't be read or output that can't be written. The CSV is printed as the logs are read, so it's only complete if the code is 0.

## What the report means
- An **absence** is an unbroken series of frames in which a molecule holds none of a pocket's parts.
- A **stay** runs from a visit's first frame with an inner contact to the first frame of the absence that ends it. That's any absence, unless you give a grace.
- A **rattle** is a return to the inner parts during a visit, from the surrounding ones or from a bridged absence.
- A visit is **unfinished** if it's still going on in the last frame, and **inside from the start** if it was going on in the first and then ended. Those stays may have been longer than they're shown, so they're kept apart from the **whole** ones. If there are many, the whole ones' mean is too low.
- A molecule that's outside the inner parts in the first frame isn't visiting, so its first visit can count as whole. But the run may have begun in the middle of a rattle or a brief absence, so that stay may really have been longer.
- A **route** names the surrounding parts that were held in the first and the last frame of the way in or out. In `57 > 99+loop`, the molecule began at part 57, and ended at both 99 and the loop. A `(direct)` route had no frame on the way, and an `(unknown)` one was before the run.
- B **displaces** A if B holds an inner contact in the frame when A's stay ends, and B's visit began after A last came to the inner parts, however long ago that was. If several molecules fit, the one whose visit began last is named. Contacts can't show cause, so the two may only have shared a roomy pocket, or A may have gone to the surrounding parts long before B came.

## Pockets and logs
- A file can define several pockets, and they can share parts. There and in the logs, `#` begins a comment.
- A `gate` is a group of surrounding parts that routes call by one name. That name is an ASCII letter, and then ASCII letters, digits, `-` or `_`.
- A part is a whole number, so `184A` is refused, even if it's in no pocket.
- A log's lines have to be in order of their frames.
- Logs are read once and aren't held in memory, at some millions of lines a second. One that's overwritten while it's read can give a mixture of both versions.
- A log can be `-` for standard input, or a pipe such as `<(zcat run1.log.gz)`. The next log's header is read before a log's frames are, so each pipe needs a writer of its own, or the command may wait forever.

### Restarts and crashes
- A log that begins with `start` has to list, in its first frame, every contact that's held then. If a restart's log only has the changes since the frame before, begin it with `resume 80` instead.
- A restart replaces all the earlier frames from its first one on. If frames are missing between two logs, they're refused.
- The run ends where the last log does. If an earlier one got further, its later frames are dropped, with any departures in them, and there's a warning: `the run ends at frame 419, but run1.log went on to frame 1000`.
- A log with no `end` line is taken to have crashed. Its last frame may be only half written, so it's left out. If that leaves a gap before the next log, the refusal says that the log has no `end` line.
- You can give a crashed log an `end` line by hand, if it has every change up to and in that frame. First remove any line that was cut short, and any of a later frame.
- There's a warning unless the last log has an `end` line with a line ending, since `end 20` could be what's left of `end 200`.

### Restarts that look like slips
Two slips get a warning, which changes neither the report nor the exit code. The logs can't show what was meant, so **a sound restart can get one, and a slip that doesn't fit these rules gets none.** The rules ignore `--only`, parts that are in no pocket, and a restart whose first frame is incomplete or is itself replaced.

- A `start` that should have been `resume`, or that renames its molecules, makes up departures. There's a warning if some contact was held in the frame before, and the restart's first frame holds none of those, at any pocket: `run2.log keeps none of frame 99's contacts`.
- A `resume` that's one frame early erases that frame's changes, and any departure with them. There's a warning if the restart has no line for a pocket's part in its first frame, but the log just before it has a whole one in that frame: `run2.log has no change in frame 80, though run1.log has`.

## Bridging brief absences
Contacts flicker at the cutoff distance, which can split one stay into many. `--grace N` lets a visit outlast an absence of up to N frames. N is a whole number from 0 to 1000000, and is 0 by default. **Too long a grace joins visits that were really separate, so try several values.**

- An absence of N frames or fewer is **bridged** if any contact with the same pocket follows it. The visit goes on, and those frames count in its stay. A longer absence is a departure, dated to its first frame.
- Routes reach across bridged absences, even before the visit began, and skip their frames. Part 57, a bridged absence and then an inner part is the route `57`.
- If the run ends N frames or fewer into an absence, that isn't bridged, but the molecule might still return. Its visit is unfinished, and its frames so far stop at its last contact.
- The grace doesn't cover a displacer. That has to hold an inner contact in the very frame that the departure is dated to, whatever it does afterwards, and a return from a bridged absence doesn't make it a newcomer.
- An absence carries across restarts. Replaced and half-written frames neither lengthen it nor end it.
- When N is above 0, the summary has a line such as `Grace, in frames: 2`. Its table of stays and the CSV get a last column, `absences`, which counts those that were bridged after a visit began.
- Each molecule that's absent takes up to a kilobyte of memory, until it returns or its time is up. With half a million absent at once, a run takes about twice as long.

## Choosing kinds of molecule
Waters can swamp a ligand's stays and routes. `--only KIND` reports the visits of one kind of molecule. Give it several times for several kinds, which then share one set of statistics.

    tmp/visits examples/pockets.txt examples/run1.log examples/run2.log --only BEN --only NA --csv

The example has no sodium, so this prints the ligand's row, and a warning on standard error:

    pocket,molecule,status,began,left,frames,rattles,route_in,route_out,displaced_by
    S1,BEN1,departed,31,134,103,1,57 > loop,loop,
    visits: warning: no molecule of kind NA visited a pocket

- A molecule is of a kind if its name is KIND followed by nothing but digits, 0 to 9, or by nothing at all. Capitals matter. So `NA` chooses NA7 and NA, but not NAD1, NA12B or na3, and `SO4` chooses SO412.
- **So `--only BEN1` chooses BEN10 too, and `--only CO` chooses CO21, though that may be a CO2.**
- The CSV has just the chosen molecules' rows, unchanged and in the same order. Each pocket's summary is made from those rows, and says `no visits` if there are none. Its opening lines end with one such as `Only: BEN NA`.
- The other molecules are still followed, so a water can be named as the ligand's displacer. But a water that the ligand displaced isn't listed, since that was the water's visit.
- A kind gets the warning above if no reported visit is of it. An unfinished visit counts, and one visit can count for several kinds. So a kind that's mistyped as another that did visit gets none.
- A KIND that's empty, or has a space or a tab in it, is a wrong command line.

NOTES.md has the remaining rules, such as how ties are settled.

## What's proved, and what's tested
The rules for turning a log's lines into visits are proved. Reading the files before that, and passing the visits on and printing them after it, are mostly only tested. So the proofs alone don't show that each visit is printed once, or with the right numbers. Nor is it proved that the program never panics.

These are proved for every input and every grace. A frame **counts** if it's complete and no restart replaces it.
- **Contacts.** A change forms or breaks just its own contact, at every pocket that has the part. A whole, well-formed change is refused exactly when it's out of order, or contradicts a pocket's contacts in a frame that no restart replaces.
- **Visits.** They begin and end, and their rattles and absences are counted, exactly as the rules above say, and only by frames that count. Every stay is at least one frame.
- **Departures.** Each visit that ends gives one departure, with the date and the displacer that the rules above give. Nothing else gives one.
- **Unfinished visits.** Each visit that's still going on at the end gives one unfinished visit, which stops at its last frame with a contact. Neither report gives it a departure, a route out or a displacer, or counts it among the finished stays.
- **Crashes.** A frame only counts once `end`, or a whole line of a later frame, has shown that it's complete. A change with no line ending has no effect. A run fails if reading a log fails, or if a change is refused.
- **Restarts.** No frame counts twice or out of order, and the restart's copy is the one that counts. A run with frames missing between its logs fails. A `resume` keeps the contacts of the frame before, and a `start` has just those that it lists. If a restart's first frame has the same contacts as the frame before, the restart by itself begins and ends no visit, and a visitor's absence keeps its date.
- **Shorter runs.** A run that's accepted ends at the last log's last complete frame, or just before that log if it has none. It's said to be shorter exactly when an earlier log got further. That's its last warning, and is about a log that got furthest.
- **Slips.** A restart gets its warning exactly when its rule says, and an accepted run passes each one on to be printed.
- **Chosen kinds.** A molecule is chosen exactly when the rule above says. A visit that's passed on to the report is taken once if its molecule is chosen, and otherwise never. Each that's taken marks just its own kinds as seen, and the summary counts it in one row of stays.

The rest is only tested:
- The program opens the logs in the order given, parses the pockets, the lines and the options, and refuses malformed ones. It doesn't refuse a good header, a good join or a last line that was cut short.
- It hands each line to the proved code, and each visit just once to the CSV or to its own pocket's summary.
- It works out the routes, whether a visit was inside from the start, the lengths of stay, the statistics and the count of replaced frames.
- It puts the rows in order, and settles ties between displacers or logs.
- It warns of just the kinds that weren't seen, and gives the other warnings. They come once each and in order, and not at all in a refused run.
- It prints the reports and the messages, such as the reason for a gap after a crash, and chooses the exit code.

The tests in src/end_to_end/ run the whole program on examples, and compare its reports and warnings on random runs with a slow, plain model's. They also restart, stop and damage short runs at every frame, and cut short logs off at every byte. The scripts in test/ run the built program on millions of lines, ten thousand pockets and half a million molecules. To check it all, run `stet prove`, and then `stet test --scripts`.
