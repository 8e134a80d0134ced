#!/usr/bin/env python3
"""Finds the repeat of the longest step, with the widest reach."""
import random
import sys
import time

sys.dont_write_bytecode = True
import matfile
from program import steps

LEFT, RIGHT = 0, 8
COUNT = 400
rng = random.Random(1)


def minute():
    """An uneven rhythm, as each tap's time and column."""
    beat = 60_000 // COUNT
    return [(beat * i + rng.randrange(beat - 4), rng.choice([LEFT, RIGHT])) for i in range(COUNT)]


# The step is from 10 s to 70 s, and she dances on before and after its repeat. That's 3.7% slower,
# and has one strike left out.
step = minute()
repeat = [(150_000 + (ms * 1037 + 500) // 1000, RIGHT - column) for ms, column in step]
taps = [(10_000 + ms, column) for ms, column in step] + repeat[1:]
taps += [(start + ms, column) for start in (80_000, 215_000) for ms, column in minute()]
moments = {0: {}, 300_000: {}}
for start, column in taps:
    moments[start], moments[start + 2] = {column: 50}, {}
matfile.write("steps.mat", (9, 1, 50, 0), sorted(moments.items()))
steps("mark", "steps.mat", "--at", "0", "--left", "0,0", "--right", "8,0", "--span-mm", "80")

compare = ["compare", "steps.mat", "--from", "10", "--to", "70"]
began = time.monotonic()
heading, *findings = steps(*compare, "--repeat", "140", "--find", "--search-ms", "30000")
took = time.monotonic() - began

assert heading == "repeat at 150.000, pace 103.7%, 399 of 400 on time", heading
assert findings[-1] == "400 strikes in the step: 1 missing, 0 late, 0 weak, 0 uncertain"
assert findings == steps(*compare, "--repeat", "150", "--pace", "103.7")
assert took < 5, f"the search took {took:.1f} s"
