# Dance floor step extractor

An Irish dancer often performs a step on the right foot and then repeats it on the left. `steps` reads
a pressure mat's recording of that, finds each strike and the foot that made it, and lists the strikes
that are missing, late or weak in the repeat. It has only been tried on simulated dancers.

## Compare a step with its repeat
samples/reel.mat has a step from 1 s to 4 s, and then its repeat. Run these from the project's folder.
Times are in seconds, and a cell of the mat is `COLUMN,ROW`.

    stet release -o out/steps
    cp samples/reel.mat out/reel.mat
    out/steps mark out/reel.mat --at 0 --left 28,36 --right 35,36 --span-mm 80
    out/steps compare out/reel.mat --from 1 --to 3.9 --find

The last command prints this:

    repeat at 4.000, pace 100.0%, 10 of 12 on time
     step  foot     due  foot   in the repeat
    1.220  right  4.220  left   missing
    2.220  left   5.220  right  late by 60 ms
    3.400  left   6.400  right  weak, at 54% of the force
    12 strikes in the step: 1 missing, 1 late, 1 weak, 0 uncertain

`mark` says where the feet are, at or before the first strike, and they're followed from there. The
*span* is how far apart one foot's contacts can be. The default of 250 mm allows for heel and toe, and
80 suits a dancer whose heels stay up.

Put `--from` in the pause before the step, and `--to` in the pause after it. `--find` looks for the
repeat around `--to`, or around `--repeat` if you give that, and the time may be off by half of the
step's length. It allows for one steady pace, between 90% and 110% of the step's time, so add
`--pace 100` to hold a dancer to the music. Without `--find`, `--repeat` and `--pace` have to be exact.

A strike is late if it's more than 30 ms behind, weak if it has under 70% of the force, and missing if
it isn't within 150 ms of when it's due. `steps compare --help` has the options that change these.

| Other commands | What they do |
|-|-|
| `info FILE` | Describes a recording and its marks. |
| `frame FILE --at 0.7` | Shows the pressures at one time, so that you can see where to mark the feet. |
| `strikes FILE` | Lists each strike, with its foot and its peak force. |
| `index FILE` | Saves the strikes in the file, which makes later commands quicker. |
| `unmark FILE --at 0` | Removes a mark. |
| `extract FILE --from 0.9 --to 4 --out step.mat` | Saves a passage as a new recording. |

## What to do if you see this
### Strikes are "uncertain"
A strike is *sure* if its foot is known and neither end of the recording cut it short. Any other is
*doubtful*. The program says "uncertain" when it can't tell the feet apart, and in place of any fault
that a doubtful or hidden strike might explain.

- **If they stay uncertain from some time on,** the feet were lost, so add a mark there. That happens
  easily when flat feet touch each other or something on the mat, so mark them where they've parted.
- **If steps beside the standing foot are uncertain,** they could be its heel. Mark with
  `--span-mm 80` if the heels stay up.
- **If every fault is uncertain,** look in `frame` for a cell that's always pressed. One that flickers
  or is trodden on, even once, may hide a strike at any time. Extract a passage that leaves that out.
- **If the last strikes are uncertain,** let the recording run on for longer after the repeat.

### There are faint strikes that nobody danced
`--min-peak 100` makes `compare` leave out *specks*, which are the strikes whose peak is under 100. Keep
the number below the lightest real tap, and over twice the specks' peaks.

A speck that has lifted and is under half of `--min-peak` is *dust*, and `compare` follows the feet as if
it had never been pressed. Any other speck may be a soft tap, or one that the recording's end cut short.
So it can make a fault uncertain, and can still lose or swap the feet, which a mark after it mends.
A faint cell that touches a foot is part of that foot's strike, so a very noisy mat can lose them too.

### `--find` refuses
- **"No repeat"** means that half of the step or more isn't on time in the best fit, or that the fit is
  too far off or at the limit of the paces. If the message names an uncertain strike, add a mark there.
- **"More than one"** means that another fit is nearly as good. Give the right one's time as `--repeat`,
  with a small `--search-ms`.
- **"Before the recording"** means that the repeat fits best before the first frame. Move `--from` later,
  to just before the step's first strike.
- **"Inside the step"** means that a strike between `--from` and `--to` may be the repeat's, so move the
  one that it names. If the step really ends there, give `--repeat` and `--pace` in place of `--find`. If
  those are said to overlap, put `--from` at the first strike, and `--repeat` at when that one is due.

### A fault surprises you
Check the feet in `strikes`, and read the limits below. If the index or the passage came from an earlier
version of this program, make it again, since it may name the wrong foot or have too low a peak.

## Limits
Each of these can tell a dancer of a fault that she didn't make, or miss one that she did.

**A strike can get the wrong foot, with no warning,** because a mat can't see a foot in the air. That
happens to a tap within 80 mm of the standing foot, a heel that drops where the lifted foot was, and
crossed feet that change places in the air. It can also happen when one foot lands where the other was
while both are up, when a foot lands against the other or against something on the mat, and when
touching feet change places. A mark takes even a stuck cell within the span for a foot.

**A tap can be swallowed** and called missing, if it lands on a stuck cell within the span, or on a cell
that's slow to recover. A real tap under half of `--min-peak` isn't seen either.

**A strike can be falsely called weak** if a faint cell under the arch joins heel and toe in only one of
the two stamps, if it's partly off the mat's edge, or if the dancer pushed off from it in the step.

**The timing can mislead.**
- A slow `--pace` can make a repeat that comes first reach into the step, where its strikes look missing.
- With under six sure strikes, `--find` prints "pace 100.0%" without having measured it.
- In an even rhythm, `--find` can slide past a missing strike and report no fault.
- A dancer who changes speed within the repeat can be told of faults for that. With `--find`, one who
  is steadily slow, or behind throughout, isn't called late.
- A strike of the repeat that lands before `--to` can be taken for part of the step. Only `--find` checks
  for that, and it can miss a rushed treble.
- If a treble's first tap is left out, and another tap follows its last, all three can be called late.

**A passage that starts on heels and toes has no opening mark,** and its strikes are uncertain until you
add one. Dust before a passage can also remove that mark or swap its feet, so check it with `info`.

**A recording is held in memory.** An hour takes about half a second and 170 MB to index, with 8 MB more
for each stuck cell, and two seconds to compare if it has dust. `--find` takes half a second for a step
of 400 strikes, and that grows with their square. On a very noisy mat, a minute's step can take 10 s, or
40 s and 760 MB with `--window-ms 1500`. A `--min-peak` that makes dust of the noise avoids that.

## What's proved
These hold for every input, whenever a command gives an answer. [NOTES.md](NOTES.md) has the exact rules
and their terms. **It isn't proved that a strike gets the right foot,** or any foot, and the proofs about
comparing take the feet as given.

**Recordings**
- A rebuilt frame has each cell's last recorded pressure.
- Any passage of a recording can be extracted. It begins with a full frame, and has the recording's
  pressure in every cell at every millisecond.
- What's written reads back exactly, and a file with a wrong checksum is refused. No file can crash or
  hang the reader, short of filling memory. Nothing else is proved never to crash.
- Marking and indexing keep every pressure and every other mark, and the index that they save has just
  the strikes that the frames and marks give. They accept any readable file, if the mark fits it or is
  there to remove.

**Strikes and feet**
- Pressed cells that touch are one contact, and each continuous contact is exactly one strike, with that
  contact's start, end and peak force.
- A strike names a foot exactly when every explanation that was kept gives all of it to that foot.
- Between marks, a landing is taken for both feet exactly when the rule says so.
- If a contact that may hold both feet presses a new cell over 80 mm from where either was last seen, no
  strike that lands from then on names a foot, until the next mark.
- A contact is found to be stuck exactly when it's in the first frame, its pressures never change and
  nothing is ever pressed beside it.

**Comparing**
- Specks, and only specks, are left out of the comparison and the search, and those in the step are
  counted correctly. Ignoring dust changes nothing about a strike but its foot.
- Each other strike of the step gets one finding. A repeat that's found is on the other foot, stands in for
  no other strike, and is called late or weak exactly when it's past the limit.
- A doubtful strike's finding is uncertain, and it's never given as a repeat.
- A strike isn't called missing if a repeat could have gone unseen in its window: as a doubtful strike, in an
  uncertain contact that isn't stuck, as a speck that may be a tap, or outside the recording. Nor is it called
  late or weak if such a repeat could be as near to its time, or weak while it's still down at the end.
- A strike isn't called missing while a possible repeat is left over, or given a repeat while a nearer one
  is. One that an uncertain finding may have used isn't left over.
- A sure strike's finding is only uncertain if a strike could have gone unseen within reach of its run, or
  if what may be its repeat is weak so far and still down at the end.
- The pairing of due times with landings has as many pairs as there can be, and then the least total offset.

**Finding the repeat**
- With `--find`, findings are only listed against the best of all the timings that are to be tried, and
  never when the rules say to refuse it. The search changes nothing else about the comparison.
- The reason for each refusal is true, and the number "on time" is right. That number ignores the pairing,
  so it can disagree with the findings.
- A doubtful strike changes no score.

## What's only tested
Tests on worked cases and simulated dances check the rest.

- They check which explanations are kept and which foot each gives a contact, where a contact's center is,
  where each foot was last seen, and that something lying far from both feet changes no strike's foot.
- They check that a fault stands whichever feet made the uncertain strikes, whatever was hidden in them or
  wasn't recorded, and whichever specks other than dust were real taps. They also check that a nearby doubt
  leaves alone a finding that it couldn't change, and that the findings follow the best pairing.
- They check that dust changes no finding and no found timing, and which strike is a stuck contact's.
- They check that `--find` invents no fault in a repeat that's on time, that it prints the same findings as
  that timing does by hand, and which rival or uncertain strike a refusal names.
- They check a passage's marks, and that a crash, a full disk or a second run leaves the old file or the new.
- They check the bytes against [FORMAT.md](FORMAT.md), the command line, and all that's printed.

An index from another program is taken on trust, unless `compare` finds dust in it.

## Changing the program
`stet prove` checks the proofs, and `stet test --scripts` runs the tests. A module's own tests are beside it
in src/, those that run `compare` on a simulated machine are in src/scenes/, and the scripts in test/ run
the built program. fairness.stet, merit.stet, choice.stet, continuity.stet and plain_search.tests state the
rules a second time, to check the code, so never merge them with it.
