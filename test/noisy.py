#!/usr/bin/env python3
"""Compares steps on a mat whose noise level is a little too low, in seconds and in under 1 GB."""
import random
import resource
import sys

sys.dont_write_bytecode = True
import dancer
import matfile
from program import steps

rng = random.Random(1)


def noisy(moments):
    """In each frame, 50 cells that have no other reading are just above the noise."""
    for time, pressures in moments:
        yield time, {**dict.fromkeys(rng.sample(range(dancer.SIDE**2), 50), 13), **pressures}


def compare(*options):
    # This allows for a slow and busy machine.
    lines = steps("compare", "noisy.mat", "--from", "1", *options, timeout=60)
    peak_bytes = resource.getrusage(resource.RUSAGE_CHILDREN).ru_maxrss * (
        1 if sys.platform == "darwin" else 1024
    )
    assert peak_bytes < 10**9, f"{options} took {peak_bytes:,} bytes"
    return lines


def all_uncertain(to):
    count = sum(1 <= start < to for start in starts)
    return f"{count:,} strikes in the step: 0 missing, 0 late, 0 weak, {count:,} uncertain"


matfile.write("noisy.mat", dancer.MAT, noisy(dancer.moments(dancer.dance(122), 124_000)))
steps("mark", "noisy.mat", *dancer.MARK)
starts = [float(line.split()[0]) for line in steps("strikes", "noisy.mat")[1:]]
for to in 6, 60:
    assert compare("--to", str(to))[-1] == all_uncertain(to)

# A mark gives a foot to the noise around it. So each foot has a few sure strikes among the rest, and
# what they're paired with depends on all the others. The noise may be strikes, specks or dust.
for at in "30.005", "89.005":
    steps("mark", "noisy.mat", "--at", at, "--left", "16,32", "--right", "48,32")
steps("index", "noisy.mat")
listed = [line.split() for line in steps("strikes", "noisy.mat")[1:]]
assert {foot for start, _, foot, *_ in listed if start == "30.000"} == {"left", "right", "uncertain"}
for min_peak in 0, 20, 100:
    count = sum(1 <= float(start) < 60 and int(peak) >= min_peak for start, *_, peak in listed)
    totals = f"{count:,} strikes in the step: 0 missing, 0 late, 0 weak, "
    assert any(line.startswith(totals) for line in compare("--to", "60", "--min-peak", str(min_peak)))
