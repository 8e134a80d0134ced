# Dance floor step extractor

`steps` reads a pressure mat's recording, finds each strike and the foot that made it, and lists the
strikes that are missing, late or weak when a step is repeated on the other foot.
[FORMAT.md](FORMAT.md) describes the recordings.

Build it with `stet release -o out/steps`.

## A lesson
samples/reel.mat is a simulated dancer, with a step from 1 s to 4 s and then its repeat. Times are
in seconds, and a cell is `COLUMN,ROW`.

    cp samples/reel.mat reel.mat
    out/steps info reel.mat
    out/steps frame reel.mat --at 0.7        # the pressures and contacts, to see where the feet are
    out/steps mark reel.mat --at 0 --left 28,36 --right 35,36 --span-mm 80
    out/steps index reel.mat                 # adds the strikes to the file
    out/steps strikes reel.mat
    out/steps extract reel.mat --from 0.9 --to 4 --out step.mat
    out/steps compare reel.mat --from 1 --to 3.9 --find

The last prints:

    repeat at 4.000, pace 100.0%, 10 of 12 on time
     step  foot     due  foot   in the repeat
    1.220  right  4.220  left   missing
    2.220  left   5.220  right  late by 60 ms
    3.400  left   6.400  right  weak, at 54% of the force
    12 strikes in the step: 1 missing, 1 late, 1 weak, 0 uncertain

- **Mark the start** at or before the first strike. `--span-mm` is how far apart one foot's contacts
  can be. The default, 250, allows for heel and toe. Use 80 if the heels stay up, or a step beside
  the standing foot could be its heel, and will be uncertain.
- **If the feet become uncertain** and stay so, add another mark there. `unmark` removes one.
- **Feet that touch are easily lost.** If their contact presses a new cell more than 80 mm from
  everywhere that either was last seen or marked, the feet are lost, and every strike is uncertain
  until the next mark. That's measured from the centers of their contacts, so a flat sole of 80 by
  240 mm that's put down against the other loses them without moving on. The same goes for a foot
  that touches something lying on the mat. Add a mark where the feet have parted. The frame that a
  mark describes never loses them, however wide its contacts are, so a wrong mark isn't noticed there.
- **An old index stays until it's renewed,** and one from an earlier version may name the wrong foot
  when the feet touch, have too low a peak, or be uncertain because of a far stuck cell. Run `steps index`
  again. Extract an old passage again too, since its opening mark may be wrong.
- **Put `--from` in the pause before the step's first strike,** and `--to` in the pause after its last.
  Without `--find`, a strike of the repeat that lands before `--to` is taken for part of the step.
- **`--find` only needs a rough time for the repeat.** That's `--to`, or `--repeat` if it begins at
  another moment. It may be off by half of the step's length, or by `--search-ms`, and may overlap the
  step. The step can be up to 60 s long. Without `--find`, the time has to be exact, and so does any
  change of pace: `--pace 105` says that the repeat takes 5% longer than the step.
- **It allows for one steady pace only,** between 90% and 110% of the step's time, and only if six of
  the step's strikes were clearly seen. So a dancer who speeds up or slows down within the repeat can
  be told of faults for that, and one who is steadily slow, or behind throughout, isn't called late.
  `--pace 100` holds a dancer to the music.
- **It refuses to guess.** It says "no repeat" if half of the step or more isn't on time in the best
  fit, or if that fit is too far off or at 90% or 110%. If it names an uncertain strike too, add a mark
  there. It says "more than one" if another fit is nearly as good, as in an even rhythm. Then give the
  right one's time as `--repeat`, with a small `--search-ms`.
- **It says "before the recording" if the repeat fits best there,** which can happen when the repeat comes
  first. The moment that matches `--from` wasn't recorded, so move `--from` later, to just before the
  step's first strike.
- **It says "inside the step" if a strike of the step may be the repeat's,** as it does for 4.100 with
  `--to 4.3` above. Move `--to` back to that strike, or `--from` past it if the repeat comes first. A
  step that really ends that near to a missing first strike of the repeat is refused too, and has to be
  compared by hand, with `--repeat` and `--pace` in place of `--find`. If that's said to overlap, put
  `--from` at the step's first strike, and `--repeat` at when that one is due. A repeat's first strike
  can still pass for the step's if it's so early that the next on that foot is nearer to its due time.
- A strike is late if it's more than 30 ms behind, weak if it has under 70% of the force, and missing
  if it isn't within 150 ms. `steps compare --help` has the options that change these. The
  finding is "uncertain" in place of any of those if a strike that wasn't clearly seen could be the
  real repeat, or could move a treble's strikes along by a place. Such a strike can also hide a
  fault, so let the recording run on after the repeat.
- **`--min-peak 100` leaves out specks,** which are the strikes whose peak in `strikes` is under 100,
  such as a cell that reads just above the noise for a frame. They're left out of the step, the repeat
  and `--find`, and a line after the totals counts those in the step. `strikes` and the index still have
  every speck.
- **A speck of half of `--min-peak` or more may be a soft tap,** so a fault that it could explain by landing
  is "uncertain". A real tap under half of `--min-peak` isn't seen, and can be called missing. So keep
  `--min-peak` below the lightest tap, and over twice the specks.
- **A speck that's still down at the end** may be a tap that hadn't reached its peak, so a fault that it
  could explain is "uncertain". Let the recording run on after the repeat.
- **`compare` follows the feet as if there were no *dust*,** which is any speck that has lifted and whose
  peak is under half of `--min-peak`. `strikes`, the index and passages keep it, so their feet can differ
  from `compare`'s. That goes for a passage's opening mark too: if dust came before it, check it with `info`.
- **Any other speck can still lose or swap the feet,** since they're followed as if it were a tap. If the
  strikes after one are uncertain, or on the wrong foot, add a mark after it. A faint cell that touches a
  foot is part of that foot's strike, and isn't dust, so a very noisy mat can still lose the feet.
- **One cell that's trodden on or flickers can make every fault uncertain.** A contact is *stuck* if it
  has exactly the same cells and pressures from the first frame to the last, and then it hides no
  strike. Any other uncertain contact may hide one whenever it's down, and one change of pressure is
  enough, at any time. A passage is judged by its own frames, so extract one that leaves the change out.

A mat can't see a foot in the air, so two moves can fool it. If both feet are up and one lands where
the other was, it's taken for the other, until the next mark. And a foot that lands touching the
other, more than 40 mm clear of its own last place, can be taken for part of it: within the span if
the other is standing, and at any distance if they land together. So a wide landing at one foot's
place is that foot's, even if it's both. Nor is it noticed when touching feet change places within
the 80 mm, or when a foot lands straight against something lying on the mat. A mark takes everything
within the span for a foot, so a stuck cell there is a foot that never lifts, and can give that
foot's steps to the other. Look for one with `frame`.

## What's proved
These hold whenever a command gives an answer. Only the reader is proved never to crash.

**It isn't proved that a strike gets the right foot,** or that it gets one at all. The rules about
comparing take the feet as given, and a wrong foot can give a false fault with no warning. One speck that
isn't dust can cause that, so check the feet in `strikes` if a fault surprises you. An index from
another program or an earlier version is taken on trust too, unless it lists dust.

**Recordings**
- Rebuilding a frame gives each cell its last recorded pressure.
- Any passage within a recording can be extracted. It begins with a full frame, and has the same
  pressure as the recording in every cell at every millisecond. Its marks are only tested.
- What's written reads back exactly. No file can crash or hang the reader, short of filling memory,
  and one whose checksum is wrong is refused.
- Marking and indexing keep the mat, every frame and every mark but the one that's named. The index
  that they save has just the strikes that would be worked out from the saved marks. They never drop
  an index, and only `index` adds one.
- If a file can be read, nothing in it makes them refuse an index, a mark that fits it, or the
  removal of a mark that it has.

**Strikes and feet.** An *explanation* is one way to give a frame's contacts to the feet, and several are
kept when either foot would fit. A contact is *shared* if it may hold both feet. A cell is *clearly nearer*
to a foot if the other was last seen at least twice as far away. It's in that foot's *place* if it's also
within 40 mm of where that foot was last seen.
- In each frame, every pressed cell is in exactly one contact, with all the pressed cells that touch
  it. A contact is in one piece, and its force is the sum of its pressures. It continues just the
  contacts in the frame before that it overlaps or touches, and its new cells are just those that
  weren't pressed then.
- Each continuous contact is one strike. Every contact in every frame belongs to a strike, and two
  belong to the same one exactly when a chain of contacts that continue each other joins them. A
  strike's start, end and cell are those of its contacts, and its peak is the greatest force that they
  add up to in one frame.
- A strike names a foot exactly when all the explanations give each of its contacts to that foot. So
  it's uncertain if it holds an uncertain contact, or contacts of both feet.
- In a frame that isn't marked, an explanation takes a landing for shared exactly when all of these hold:
  - Neither foot had a contact of its own in the frame before.
  - One of its cells is in a foot's place, but its center isn't clearly nearer to that foot.
  - Another of its cells is over 80 mm from that one.
- The feet are lost if, in any one explanation, a shared contact presses a new cell over 80 mm from
  everywhere that either foot was last seen or marked. From that frame until one that's marked, every
  contact is uncertain, and so is every strike that lands.
- A contact in the first frame is found to be stuck exactly when its cells keep their pressures in
  every frame, and no other cell is ever pressed beside them.

**Specks**
- Following the feet without dust changes nothing about a strike but its foot, and nothing at all if
  there's no dust. If an index lists dust, the strikes are those that the frames give.
- The findings and the search are given every strike but the specks. So a speck is never itself a fault
  or a repeat, and is never scored or counted by the search. The number of specks in the step is right.
- Leaving out specks doesn't change which of the other strikes are stuck, or any of the times and
  limits. With a `--min-peak` of 0, it changes nothing.

**Comparing.** From here on, "strike" leaves out the specks. A strike is *due* at the repeat's time plus
(its start − `--from`) × pace, to the nearest millisecond, halves up. Its *window* is `--window-ms` on each
side of that, and gaps in the step are measured between due times. A strike is *doubtful* if it's
uncertain, was down in the first frame, or is still down at the end and landed less than `--window-ms`
before it. An uncertain strike is *hiding* whenever it's down, unless it's a stuck contact.
- Each strike of the step gets one finding. A repeat that's found is on the other foot, and stands in
  for no other. It's called late or weak exactly when it's past the limit, and it's never called weak
  while it's still down at the end.
- A doubtful strike's finding is uncertain, and it's never given as a repeat.
- A strike isn't called missing if part of its window wasn't recorded, if an uncertain strike lands or
  is hiding then, or if a doubtful strike on the other foot lands then. Nor is it called late or weak if
  any of those is as near to the due time as its repeat.
- A strike isn't called missing while a possible repeat is left over, nor given a repeat while a
  nearer one is. One that's in the window of a strike whose finding is uncertain may be that strike's,
  and doesn't count as left over.
- A finding is never uncertain for no reason. A strike's *run* is itself and the others on its foot in the
  step that are linked to it by gaps of twice `--window-ms` or less, leaving out doubtful ones. If it isn't
  doubtful itself, its finding is only uncertain for one of these reasons:
  - In the step, within twice `--window-ms` of the run, an uncertain strike is hiding, or a doubtful one
    lands that may be on its foot.
  - In the run's windows, an uncertain strike is hiding, a doubtful one lands that may be on the other
    foot, or a time wasn't recorded.
  - What may be its repeat is weak so far, and still down at the end.
- A speck that's neither dust nor stuck can cause those doubts too, and rules out the same faults. It
  counts as a doubtful strike's landing, unless it was down in the first frame. If it's uncertain and
  still down at the end, it's also hiding while it's down in the last `--window-ms` of the recording.
- Pairing a list of due times with a list of landings makes as many pairs as there can be, and then
  has the least total offset. That may not be what was danced: if a treble's first tap is left out, and
  another tap follows its last, all three can be called late.

**Finding the repeat.** A *timing* is a repeat's time and a pace. [NOTES.md](NOTES.md) says which are
tried, how they're scored and when they're refused.
- With `--find`, findings are only listed if the search succeeded, and are against the timing that it
  found. The search changes nothing else about the comparison.
- That timing is the best of all that are to be tried, with ties broken as the rules say, and it's never
  one that should be refused.
- It says "before the recording" exactly when a time before the first frame, within twice the reach,
  scores higher than every timing in the recording.
- The number "on time" is how many of the step's strikes have one on the other foot, outside the step,
  within `--late-ms` of when they're due. It ignores the pairing, so it can disagree with the findings.
- Any other refusal names the best timing, and its reason is true. "More than one" names a real rival,
  and is only said when "no repeat" doesn't apply.
- The search never succeeds while a strike of the step may be the repeat's, as NOTES.md defines that.
  It only says "inside the step" if there's such a strike, and no other refusal applies. That
  names the first of them and `--to`, or the last and `--from` if the best time is before `--from`.
- A doubtful strike, in the step or anywhere else, changes no score and is never on time.

## What's only tested
- That a fault stands whichever feet made the uncertain strikes, and whatever was hidden in them or
  left out of the recording. That a doubt within reach of a strike's run leaves its finding alone
  unless it could change it. Both are tried on small dances, of which every strike is known.
- That a found timing prints the same findings as that `--repeat` and `--pace` by hand. Which uncertain
  strike a refusal names, and that the rival that it names is the best of them.
- That `--find` finds no fault in a repeat that's danced on time, when the step takes in a few of its
  strikes.
- That dust changes no finding and no found timing, and which feet the other strikes get without it.
- That a fault stands whichever specks of half of `--min-peak` or more were real taps, and that they leave
  alone a strike that looks right. That no fault is invented when the end makes specks of the last taps.
- Which strike is a stuck contact's, which the proofs about comparing take as given.
- That the findings are that best pairing, beyond what's said above.
- Which explanations are kept, and which foot they give a contact, on worked cases and simulated
  dancers. No real mat has been tried.
- That something lying beyond the span of both marked feet changes no strike's foot, until one joins it.
- Where a contact's center is, which other contacts are shared, and where each foot was last seen.
  That a touch loses nothing while its new cells stay within the 80 mm, and that strikes before the
  first mark are uncertain.
- That a passage keeps the marks inside it, that its opening mark is right, and that lost feet give none.
- That a crash, a full disk or a second run leaves the old file or the new one.
- That the bytes and the cells' numbers are those of FORMAT.md, against a separate reader and writer
  in test/.
- The command line, what it passes to the proved code, and all that's printed.

A recording is held in memory. An hour at 100 frames a second is about 40 MB, and indexing it takes
half a second and 170 MB, with 8 MB more for each stuck cell. If there's dust, `compare` plays the
frames four times, even with an index. Finding the repeat of a 60 s step of 400 strikes takes half a
second, and that grows with the square of the strikes.

A noisy mat makes many strikes. With 50 cells a frame just above the noise, a 59 s step has 250,000, and
comparing takes half a second and 120 MB if they're all uncertain. **The worst cases** are where some of
them have a foot, as they do beside a mark. A `--min-peak` that makes dust of the noise avoids both.
- The time grows with the step's strikes times the strikes in one window, and the memory with the square
  of the window. That step takes 5 s and 140 MB, or 40 s and 760 MB with `--window-ms 1500`.
- Each fault is checked against every uncertain strike, and every speck that isn't dust. That step takes
  10 s with 3,000 faults. It's slowest when there's no pause as long as two windows, since the whole
  run is then paired again for each fault.
