#!/usr/bin/env python3
"""Runs the built program on the sample, and checks its files with a separate reader."""
import pathlib
import shutil
import sys

sys.dont_write_bytecode = True
import dancer
import matfile
from program import refusal, steps

shutil.copy(pathlib.Path(__file__).parent / "../samples/reel.mat", "reel.mat")
mat, frames = matfile.read("reel.mat")

steps("mark", "reel.mat", *dancer.MARK)
steps("index", "reel.mat")
assert matfile.read("reel.mat") == (mat, frames), "marking or indexing changed a pressure"

found = [line.split()[:4] for line in steps("strikes", "reel.mat")[1:]]
assert found == [
    [f"{s.start / 1000:.3f}", f"{(s.start + s.length) / 1000:.3f}", s.foot, f"{s.column},{s.row}"]
    for s in dancer.flawed_reel()
], found

findings = steps("compare", "reel.mat", "--from", "1", "--to", "4")
assert findings == [
    " step  foot     due  foot   in the repeat",
    "1.220  right  4.220  left   missing",
    "2.220  left   5.220  right  late by 60 ms",
    "3.400  left   6.400  right  weak, at 54% of the force",
    "12 strikes in the step: 1 missing, 1 late, 1 weak, 0 uncertain",
], findings

found = steps("compare", "reel.mat", "--from", "1", "--to", "3.9", "--find")
assert found == ["repeat at 4.000, pace 100.0%, 10 of 12 on time"] + findings, found

# The soft repeat at 6.4 s has a peak of 4440.
soft = steps("compare", "reel.mat", "--from", "1", "--to", "4", "--min-peak", "4500")
assert "3.400  left   6.400  right  uncertain" in soft, soft

# The repeat's first strike is at 4.1 s.
error = refusal("compare", "reel.mat", "--from", "1", "--to", "4.3", "--find")
assert "the strike at 4.100 s is inside the step" in error, error
assert steps("compare", "reel.mat", "--from", "1", "--to", "4.1", "--find") == found

# The passage starts between two frames, while a foot is down, and after the only mark.
steps("extract", "reel.mat", "--from", "0.955", "--to", "7.2", "--out", "passage.mat")
before = [pressures for time, _, pressures in frames if time <= 955][-1]
inside = [frame for frame in frames if 955 < frame[0] <= 7200]
assert matfile.read("passage.mat") == (mat, [(955, True, before)] + inside)
assert steps("compare", "passage.mat", "--from", "1", "--to", "4") == findings

# One cell reads just above the noise for a frame, where the right foot has been tapping.
moments = list(dancer.moments(dancer.flawed_reel(), 7400))
dict(moments)[1330][28 * dancer.SIDE + 35] = 13
matfile.write("speck.mat", dancer.MAT, moments)
steps("mark", "speck.mat", *dancer.MARK)
compare = ["compare", "speck.mat", "--from", "1", "--to", "4"]
assert "1.330  right  4.330  left   missing" in steps(*compare)
assert steps(*compare, "--min-peak", "14") == findings + ["specks left out of the step: 1"]
assert steps(*compare, "--min-peak", "14", "--find") == found + ["specks left out of the step: 1"]
