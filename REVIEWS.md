# Reviews

## 2027-01-09, at 0bddb5d
Two bugs, which both give "uncertain" in place of an answer. I found no lost data and no panic.

**Tried, with nothing wrong:** the edges of `--min-peak`, the widest window, and a repeat that comes
first. Files that are cut short, doubled, linked or piped, and 30 marks at once. A 20-minute recording
with a flickering cell, on which the slowest command took 3 s. And 60,000 random dances, given as
indexes, with strikes made uncertain, hidden or cut off and with specks added: every fault that was
reported was also reported for the clean dance.

The inputs below are on a mat of 64 by 64 cells of 20 mm, with noise up to 12, recorded from 0 to 3.5 s
unless it says otherwise. A tap such as `1.0–1.05 at 38,30` presses the 3 by 3 cells around that one
with 500 each. Marks are at 0, with the default span. Dance W is `1.0–1.3 at 35,36`, `1.4–1.7 at 28,36`,
`2.0–2.3 at 28,36` and `2.4–2.7 at 35,36`, marked `--left 28,36 --right 35,36`. It has no fault.

### Bugs
1. **A stuck cell in a far corner makes clear landings uncertain, and hides real faults.**
   - Input: cell 63,0 reads 20 in every frame. The taps are `1.0–1.05 at 38,30`, `1.4–1.45 at 25,30` and
     `2.0–2.05 at 25,30`. Mark `--left 25,36 --right 38,36`, and run `strikes` and
     `compare --from 0.9 --to 1.9 --min-peak 100`.
   - Right: the taps are right, left and left, and 1.400 is missing, as the program says without that
     cell. NOTES.md says that a landing belongs to the nearer foot if the other was twice as far away
     (the first is 120 mm from one, and 286 mm from the other), and that something lying beyond the span
     "loses nothing". README.md says that a stuck contact hides no strike. This one is over 750 mm from
     every tap.
   - Seen: all three taps are uncertain, and it prints `0 missing, 0 late, 0 weak, 2 uncertain`. In a
     like dance of eight hops, all eight were uncertain with either span, a late and a weak strike went
     unreported, and `--find` said "no repeat". The sample's dancer, who lands where she took off
     whenever both feet are up, isn't affected.
2. **A passage loses its opening mark if it starts while she stands on her heels and toes.**
   - Input: toes `0–0.8` at 28,32 and 36,32, and heels `0–0.7` at 28,40 and 36,40. Then `1.0–1.05 at 36,32`,
     `1.4–1.45 at 28,32` and `2.0–2.05 at 28,32`. Mark `--left 28,36 --right 36,36`, which gives all seven
     strikes their feet. Run `extract --from 0.5 --to 3.5 -o p.mat`, and `compare p.mat --from 0.9 --to 1.9`.
   - Right: p.mat opens with a mark, and 1.400 is missing, as it is in the whole recording. NOTES.md
     promises a mark "if a mark can say that exactly", and one can: no pressure has changed since 0, and
     adding the same mark to p.mat at 0.5 gives all seven strikes their feet again.
   - Seen: p.mat has no mark, all seven strikes are uncertain, and `compare` gives `2 uncertain` and asks
     for a mark.

### For the owner to decide
README.md or NOTES.md allows each of these. But the first six tell a dancer of a fault that she didn't
make, with no warning, against rule 5. The worst is first.

1. **One speck can swap the feet, even with `--min-peak`.** Add to dance W cell 5,5 reading 13 from 1.1 to
   1.11. The speck is taken for the left foot, and both of her left taps are then called right.
   `compare --from 0.9 --to 1.9 --min-peak 100` gives `2 missing, 0 late, 0 weak, 0 uncertain`. Of 1,000
   specks at random places and times in W, 360 gave a false fault and 361 gave "uncertain". In the sample's
   dance, with a span of 80, none of 1,500 gave a false fault. The ticket accepts that a speck can *lose*
   the feet. Is a wrong foot acceptable too?
2. **The next step's first tap can make on-time taps late.** The mark is W's, with a span of 80, and the
   recording ends at 4 s. The step has 50 ms taps at 35,36 at 1.0, 1.64, 1.76 and 1.88, and at 28,36 at 1.4.
   Its mirror image is exactly 1 s later, but lacks 2.64. `compare --from 0.95 --to 1.95` rightly gives
   1 missing. Let her dance on, with a tap at 28,36 at 3.0, and it gives three strikes `late by 120 ms`
   and none missing, since the most pairs win. `--find` prints that under `4 of 5 on time`.
3. **A stuck cell within the span swallows a tap that lands on it.** In W, move the last tap to 35,38, and
   let cell 35,39 read 20 otherwise. 1.400 is called missing, and `strikes` has no tap at 2.4. README.md
   leads one to expect "uncertain" for a cell that's trodden on, but the mark gave this one to a foot.
4. **Crossed feet that change places in the air are swapped.** Mark `--left 30,39 --right 30,30 --span-mm 80`,
   and put W's taps at 30,30, 30,39, 30,30 and 30,39, as when the front foot leads both times. Both
   strikes are called missing. That's a usual way to begin the other side of an Irish step.
5. **`--min-peak` can make a soft tap missing.** With 100, a peak of 110 that's repeated with 95 is
   missing, though 86% isn't even weak. So is the repeat in NOTES.md's open question, which rests to the
   end against an uncertain speck.
6. **A slow `--pace` can put the repeat inside the step.** `--from 1.95 --to 2.95 --repeat 0.9 --pace 200` is
   accepted, and a strike that's due at 2.6 is missing, though the other foot taps at 2.6.
7. **A heel that drops where the lifted foot last was is given to that foot.** Mark `--left 30,39 --right 30,30`,
   stand `1.2–1.8 at 30,30`, and drop that heel `1.5–1.6 at 30,39`. It's called left, and not uncertain.
   That isn't one of the "two moves" that README.md says can fool it.

## 2027-01-09, a second review, at 4b94949
Two more bugs: a false fault from `--find`, and minutes of work on a noisy mat. I found no lost data and
no panic. The code hasn't changed since the review above, so its findings stand and aren't repeated.

**Tried, with nothing wrong:** 150 runs of `index` that were killed at random, a limit on file size, a full
standard output, odd and very long file names, oddly written times, padded numbers in a file, and the
clock's last millisecond. 400 passages of passages, each byte for byte the one cut from the whole.
4,000 random dances, given as frames, with three passages of each: none had a wrong foot or a false
fault. And `--find` on 12,000 faultless repeats, before or after the step, which found bug 1 and gap 7.

The mat, the taps and dance W are as above, and so is the mark unless another is given.

### Bugs
1. **`--find` invents a pace and a late strike if the repeat comes first, near the recording's start.**
   - Input: 50 ms taps at 35,36 at 1.0, 1.2, 1.8 and 2.6, and at 28,36 at 1.6, 1.9 and 2.0. Their exact
     mirror image comes 3 s later, and the recording ends at 7 s. Run `extract --from 0.9 --to 7 -o p.mat`, and
     `compare p.mat --from 3.8 --to 6 --repeat 0.9 --find`.
   - Right: no fault, or else a refusal. The passage has every tap, `--from` is in the pause as README.md
     asks, and the given time is only 100 ms off. The whole recording gives `pace 100.0%, 7 of 7 on time`,
     and so does the passage with `--from 3.95`. NOTES.md does say that only times in the recording are
     tried, but this breaks rule 5, and README.md's "only needs a rough time".
   - Seen: `repeat at 0.900, pace 91.1%, 4 of 7 on time`, and 5.600 is `late by 60 ms`, with no warning.
     With `--from 3.5` it says "no repeat". In 2,312 random dances where the moment that matches `--from`
     fell before the recording, 48 got a false fault, and 1,722 were refused.
2. **`compare` takes minutes and gigabytes if the mat's noise level is a little too low.**
   - Input: `dance(122)` of test/dancer.py, recorded to 124 s, with its `MARK`. In each frame, 50 random cells
     of the 4,096 also read 13, unless they already have a reading. The file is 4.9 MB. Run
     `compare --from 1 --to 60`.
   - Right: an answer in seconds. README.md's worst case for comparing is "a few seconds more". `strikes`
     takes 0.5 s on this file, and the same comparison with `--min-peak 100` takes 0.1 s.
   - Seen: 225 s and 7.8 GB, to say that all 247,139 strikes are uncertain. A 15 s step took 18 s and 2 GB,
     or 2 s and 440 MB with 20 such cells a frame.

### For the owner to decide
README.md or NOTES.md allows each of these, or is silent. All but the last tell a dancer of a fault that
she may not have made, with no warning. The worst is first.

1. **A tap close behind the standing foot is missing.** The step is `1.0–1.3 at 28,36` and `1.1–1.15 at 35,36`.
   In the repeat she stands `2.0–2.3 at 35,36`, and taps the left `2.1–2.15 at 35,40`, which is 80 mm away and
   doesn't touch. With either span that tap is called right, and `compare --from 0.9 --to 1.9` says that 1.100
   is missing. That isn't one of README.md's "two moves". At 35,39 it touches, as README.md warns, and is
   missing too. Irish dancers keep their feet this close. Should these be uncertain?
2. **One faint cell under the arch halves a stamp's force.** Mark `--left 25,35 --right 38,35`. Stamp
   `1.0–1.1` at both 38,33 and 38,37, and `2.0–2.1` at both 25,33 and 25,37. If 38,35 reads 13 during the first and
   25,35 reads 12 during the second, the repeat is `weak, at 49% of the force`. The other way round, one
   strike is missing. The two stamps have the same force.
3. **A cell that's slow to recover swallows the next tap, even with `--min-peak 100`.** With 50 ms taps at
   35,36 at 1.0 and 1.12, and at 28,36 at 2.0 and 2.12, let 28,36 read 13 from 2.05 to 2.12. Then 1.120 is
   missing. So is W's 1.400 if 35,37 sticks at 13 from 1.3 on, which `frame` at the mark wouldn't show.
4. **A tap on the mat's edge is weak.** Mark `--left 2,36 --right 12,36`, and tap `1.0–1.05 at 12,36` and
   `2.0–2.05 at 0,36`, so that a third of it is off the mat. It's `weak, at 66% of the force`. The ends of the
   recording give "uncertain". Should the edges of the mat?
5. **Pushing off counts as the strike's force.** In W, let the tap at 1.4 read 800 from 1.65 to 1.7, as she
   springs into the repeat. Its repeat lands just as hard, but is `weak, at 62% of the force`.
6. **Without `--find`, a first tap that's 10 ms early makes two strikes missing.** In W, move 2.0 to 1.99,
   and run `compare --from 1 --to 2`. README.md warns of it, but only `--find` refuses.
7. **With under six strikes, `--find` calls a steadily slow repeat late.** The step has 50 ms taps at 35,36 at
   1.0, 1.1 and 2.0, and at 28,36 at 1.3. Its mirror image starts at 2.5, and takes 5% longer.
   `compare --from 0.9 --to 2.4 --find` prints `pace 100.0%` and `late by 45 ms`, as if it had measured that pace.
8. **`--find` can slide past a missing strike.** Six taps alternate every 250 ms from 1.0, right first. Their
   repeat is due at 2.5 and lacks its first, and she goes on for two more. `compare --from 0.9 --to 2.4` gives
   1 missing. With `--find` it gives `repeat at 2.900, pace 100.0%, 6 of 6 on time` and no fault, though
   README.md says that an even rhythm gives "more than one".
