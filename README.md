# Dance floor step extractor

`steps` reads a pressure mat's recording, finds each strike and the foot that made it, and lists the
strikes that are missing, late or weak when a step is repeated on the other foot.
[FORMAT.md](FORMAT.md) describes the recordings.

Build it with `stet release -o out/steps`.

## A lesson
samples/reel.mat is a simulated dancer, with a step from 1 s to 4 s and then its repeat. Times are
in seconds, and a cell is `COLUMN,ROW`.

    cp samples/reel.mat reel.mat
    out/steps info reel.mat
    out/steps frame reel.mat --at 0.7        # the pressures and contacts, to see where the feet are
    out/steps mark reel.mat --at 0 --left 28,36 --right 35,36 --span-mm 80
    out/steps index reel.mat                 # adds the strikes to the file
    out/steps strikes reel.mat
    out/steps extract reel.mat --from 0.9 --to 4 --out step.mat
    out/steps compare reel.mat --from 1 --to 4

The last prints:

     step  foot     due  foot   in the repeat
    1.220  right  4.220  left   missing
    2.220  left   5.220  right  late by 60 ms
    3.400  left   6.400  right  weak, at 54% of the force
    12 strikes in the step: 1 missing, 1 late, 1 weak, 0 uncertain

- **Mark the start** at or before the first strike. `--span-mm` is how far apart one foot's contacts
  can be. The default, 250, allows for heel and toe. Use 80 if the heels stay up, or a step beside
  the standing foot could be its heel, and will be uncertain.
- **If the feet become uncertain** and stay so, add another mark there. `unmark` removes one.
- **Feet that touch are easily lost.** If their contact presses a new cell more than 80 mm from
  everywhere that either was last seen or marked, the feet are lost, and every strike is uncertain
  until the next mark. That's measured from the centers of their contacts, so a flat sole of 80 by
  240 mm that's put down against the other loses them without moving on. The same goes for a foot
  that touches something lying on the mat. Add a mark where the feet have parted.
- **An old index stays until it's renewed,** and one from an earlier version may name the wrong foot
  after a touch. Run `steps index` again. Extract an old passage again too, since its opening mark
  may be wrong.
- **Put `--from` in the pause before the step's first strike.** The repeat is timed from `--to`, or
  from `--repeat` if it begins at another moment.
- A strike is late if it's more than 30 ms behind, weak if it has under 70% of the force, and missing
  if it isn't within 150 ms. `steps compare --help` has the options that change these.

A mat can't see a foot in the air, so two moves can fool it. If both feet are up and one lands where
the other was, it's taken for the other, until the next mark. And a foot that lands touching the
other, within the span and away from its own last place, is taken for part of it. Nor is it
noticed when touching feet change places within the 80 mm, or when a foot lands straight against
something lying on the mat.

## What's proved
- Rebuilding a frame gives each cell its last recorded pressure.
- In each frame, every pressed cell is in exactly one contact. Cells that touch are in the same one, each
  is in one piece, and its force is the sum of its pressures. It continues just the contacts in the
  frame before that it overlaps or touches, and its new cells are just those that weren't pressed then.
- Each continuous contact is one strike. Every contact in every frame belongs to a strike, and two
  belong to the same one exactly when a chain of contacts that continue each other joins them. A
  strike's start, end, cell and peak are those of its contacts.
- A strike names a foot exactly when, in every frame, all the explanations give its contacts to that
  foot. So it's uncertain if it holds an uncertain contact, or contacts of both feet.
- Any passage within a recording can be extracted. It begins with a full frame, and has the same
  pressure as the recording in every cell at every millisecond.
- What's written reads back exactly. Marking and indexing keep the mat, every frame and every mark
  but the one that's named. The index that they save has just the strikes that would be worked out
  from the saved marks, and only `index` adds one to a file that has none. A file that can be
  read can always be indexed, take any mark that fits it, and give up any that it has.
- No file can crash or hang the reader, short of filling memory, and one whose checksum is wrong is
  refused.
- Each strike of the step gets one finding. A repeat that's found is on the other foot, and stands in
  for no other. It's called late or weak exactly when it's past the limit.
- A strike is *doubtful* if it's uncertain, or if the recording's start or end cut it short. A doubtful
  strike is never given a fault, or used as a repeat.
- A strike isn't called missing if part of its window wasn't recorded, if an uncertain contact is on
  the mat then, or if a doubtful strike on the other foot lands then. Nor is it called late or weak if
  any of those is as near to the due time as its repeat. The exception is an uncertain contact that's
  down as both the strike and its repeat land, which is taken for something lying on the mat.
- A strike is only called missing, or given a repeat when a nearer one would do, if each one that's
  passed over stands in for another strike, or is within reach of one whose finding is uncertain.
- Of all the ways to pair one foot's due times with the other's strikes, the one that's used has the
  most pairs, and then the least total offset.
- A finding isn't uncertain if its window was recorded, no uncertain contact is on the mat then, and
  no doubtful strike lands in the step or within a window of the repeat.
- If any one explanation has a shared contact, which may hold both feet, press a new cell past the
  80 mm, the feet are lost in that frame. From then until a frame that's marked, and likewise before
  the first mark, every contact is uncertain, and so is every strike that lands.

## What's only tested
- That a fault stands whichever feet made the uncertain strikes, and that one outside a strike's
  window leaves its finding alone unless it could change it. Every foot is tried for each of them.
- Which foot made a strike, on worked cases and simulated dancers. No real mat has been tried.
- Which contacts are shared, and where each foot was last seen. That a touch loses
  nothing while its new cells stay within the 80 mm, and that lost feet give no opening mark.
- That a crash, a full disk or a second run leaves the old file or the new one.
- That the bytes are those of FORMAT.md, against a separate reader and writer in test/.
- The command line, and all that's printed.

A recording is held in memory. An hour at 100 frames a second is about 40 MB, and indexing it takes
half a second and 160 MB.
