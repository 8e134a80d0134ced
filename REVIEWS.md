# Reviews

## 2027-01-09, at 0bddb5d
Two bugs, which both give "uncertain" in place of an answer. I found no lost data and no panic.

**Tried, with nothing wrong:** the edges of `--min-peak`, the widest window, and a repeat that comes
first. Files that are cut short, doubled, linked or piped, and 30 marks at once. A 20-minute recording
with a flickering cell, on which the slowest command took 3 s. And 60,000 random dances, given as
indexes, with strikes made uncertain, hidden or cut off and with specks added: every fault that was
reported was also reported for the clean dance.

The inputs below are on a mat of 64 by 64 cells of 20 mm, with noise up to 12, recorded from 0 to 3.5 s
unless it says otherwise. A tap such as `1.0–1.05 at 38,30` presses the 3 by 3 cells around that one
with 500 each. Marks are at 0, with the default span. Dance W is `1.0–1.3 at 35,36`, `1.4–1.7 at 28,36`,
`2.0–2.3 at 28,36` and `2.4–2.7 at 35,36`, marked `--left 28,36 --right 35,36`. It has no fault.

### Bugs
1. **A stuck cell in a far corner makes clear landings uncertain, and hides real faults.**
   - Input: cell 63,0 reads 20 in every frame. The taps are `1.0–1.05 at 38,30`, `1.4–1.45 at 25,30` and
     `2.0–2.05 at 25,30`. Mark `--left 25,36 --right 38,36`, and run `strikes` and
     `compare --from 0.9 --to 1.9 --min-peak 100`.
   - Right: the taps are right, left and left, and 1.400 is missing, as the program says without that
     cell. NOTES.md says that a landing belongs to the nearer foot if the other was twice as far away
     (the first is 120 mm from one, and 286 mm from the other), and that something lying beyond the span
     "loses nothing". README.md says that a stuck contact hides no strike. This one is over 750 mm from
     every tap.
   - Seen: all three taps are uncertain, and it prints `0 missing, 0 late, 0 weak, 2 uncertain`. In a
     like dance of eight hops, all eight were uncertain with either span, a late and a weak strike went
     unreported, and `--find` said "no repeat". The sample's dancer, who lands where she took off
     whenever both feet are up, isn't affected.
2. **A passage loses its opening mark if it starts while she stands on her heels and toes.**
   - Input: toes `0–0.8` at 28,32 and 36,32, and heels `0–0.7` at 28,40 and 36,40. Then `1.0–1.05 at 36,32`,
     `1.4–1.45 at 28,32` and `2.0–2.05 at 28,32`. Mark `--left 28,36 --right 36,36`, which gives all seven
     strikes their feet. Run `extract --from 0.5 --to 3.5 -o p.mat`, and `compare p.mat --from 0.9 --to 1.9`.
   - Right: p.mat opens with a mark, and 1.400 is missing, as it is in the whole recording. NOTES.md
     promises a mark "if a mark can say that exactly", and one can: no pressure has changed since 0, and
     adding the same mark to p.mat at 0.5 gives all seven strikes their feet again.
   - Seen: p.mat has no mark, all seven strikes are uncertain, and `compare` gives `2 uncertain` and asks
     for a mark.

### For the owner to decide
README.md or NOTES.md allows each of these. But the first six tell a dancer of a fault that she didn't
make, with no warning, against rule 5. The worst is first.

1. **One speck can swap the feet, even with `--min-peak`.** Add to dance W cell 5,5 reading 13 from 1.1 to
   1.11. The speck is taken for the left foot, and both of her left taps are then called right.
   `compare --from 0.9 --to 1.9 --min-peak 100` gives `2 missing, 0 late, 0 weak, 0 uncertain`. Of 1,000
   specks at random places and times in W, 360 gave a false fault and 361 gave "uncertain". In the sample's
   dance, with a span of 80, none of 1,500 gave a false fault. The ticket accepts that a speck can *lose*
   the feet. Is a wrong foot acceptable too?
2. **The next step's first tap can make on-time taps late.** The mark is W's, with a span of 80, and the
   recording ends at 4 s. The step has 50 ms taps at 35,36 at 1.0, 1.64, 1.76 and 1.88, and at 28,36 at 1.4.
   Its mirror image is exactly 1 s later, but lacks 2.64. `compare --from 0.95 --to 1.95` rightly gives
   1 missing. Let her dance on, with a tap at 28,36 at 3.0, and it gives three strikes `late by 120 ms`
   and none missing, since the most pairs win. `--find` prints that under `4 of 5 on time`.
3. **A stuck cell within the span swallows a tap that lands on it.** In W, move the last tap to 35,38, and
   let cell 35,39 read 20 otherwise. 1.400 is called missing, and `strikes` has no tap at 2.4. README.md
   leads one to expect "uncertain" for a cell that's trodden on, but the mark gave this one to a foot.
4. **Crossed feet that change places in the air are swapped.** Mark `--left 30,39 --right 30,30 --span-mm 80`,
   and put W's taps at 30,30, 30,39, 30,30 and 30,39, as when the front foot leads both times. Both
   strikes are called missing. That's a usual way to begin the other side of an Irish step.
5. **`--min-peak` can make a soft tap missing.** With 100, a peak of 110 that's repeated with 95 is
   missing, though 86% isn't even weak. So is the repeat in NOTES.md's open question, which rests to the
   end against an uncertain speck.
6. **A slow `--pace` can put the repeat inside the step.** `--from 1.95 --to 2.95 --repeat 0.9 --pace 200` is
   accepted, and a strike that's due at 2.6 is missing, though the other foot taps at 2.6.
7. **A heel that drops where the lifted foot last was is given to that foot.** Mark `--left 30,39 --right 30,30`,
   stand `1.2–1.8 at 30,30`, and drop that heel `1.5–1.6 at 30,39`. It's called left, and not uncertain.
   That isn't one of the "two moves" that README.md says can fool it.
