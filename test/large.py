#!/usr/bin/env python3
"""Runs each command on a long practice, and on a large mat that's covered in contacts."""
import sys

sys.dont_write_bytecode = True
import dancer
import matfile
from program import steps

# The figure changes feet every second, so an odd number of seconds is followed by its mirror image.
half = int(sys.argv[1]) if len(sys.argv) > 1 else 451
danced = dancer.dance(2 * half)
matfile.write("long.mat", dancer.MAT, dancer.moments(danced, 1000 * (2 * half + 2)))
steps("mark", "long.mat", *dancer.MARK)
steps("index", "long.mat")
assert [line.split()[2] for line in steps("strikes", "long.mat")[1:]] == [s.foot for s in danced]
assert steps("compare", "long.mat", "--from", "1", "--to", str(1 + half)) == [
    f"{4 * half:,} strikes in the step: 0 missing, 0 late, 0 weak, 0 uncertain"
]
# At this limit, every strike is dust.
assert steps("compare", "long.mat", "--from", "1", "--to", str(1 + half), "--min-peak", "99999") == [
    "0 strikes in the step: 0 missing, 0 late, 0 weak, 0 uncertain",
    f"specks left out of the step: {4 * half:,}",
]
steps("extract", "long.mat", "--from", "1", "--to", str(2 * half), "--out", "part.mat")
at_end = ["--at", str(2 * half)]
assert steps("frame", "part.mat", *at_end) == steps("frame", "long.mat", *at_end)

# 65,536 separate dots land and lift. Then they land again, and one frame joins them all.
side = 512
dots = {row * side + column: 9 for row in range(0, side, 2) for column in range(0, side, 2)}
everything = dict.fromkeys(range(side * side), 65535)
matfile.write("dots.mat", (side, side, 2, 0), enumerate([{}, dots, {}, dots, everything, dots, {}]))
steps("mark", "dots.mat", "--at", "0", "--left", "0,0", "--right", "511,511")
steps("index", "dots.mat")
assert steps("info", "dots.mat")[-1] == "index   65,537 strikes"
assert steps("compare", "dots.mat", "--from", "0", "--to", "0.002")[-1].endswith("65,536 uncertain")
for min_peak in "10", "19":  # They're soft taps, and then dust.
    assert steps("compare", "dots.mat", "--from", "0", "--to", "0.002", "--min-peak", min_peak) == [
        "0 strikes in the step: 0 missing, 0 late, 0 weak, 0 uncertain",
        "specks left out of the step: 65,536",
    ]
assert steps("frame", "dots.mat", "--at", "0.004")[-1].startswith("contact at 256,256: 262,144 cells")

# The dots are stuck, and a tap beside them isn't repeated. Then one of them flickers.
last = max(dots)
for flicker, counts in [(9, "1 missing, 0 late, 0 weak, 0"), (8, "0 missing, 0 late, 0 weak, 1")]:
    frames = [dots, {**dots, 520 * side: 9}, {**dots, last: flicker}, dots, dots]
    matfile.write("stuck.mat", (side, 600, 2, 0), enumerate(frames))
    steps("mark", "stuck.mat", "--at", "0", "--left", "0,520", "--right", "99,520", "--span-mm", "9")
    steps("index", "stuck.mat")
    times = ["--from", "0.001", "--to", "0.002", "--repeat", "0.003", "--late-ms", "0"]
    found = steps("compare", "stuck.mat", *times, "--window-ms", "1")
    assert found[-1] == f"1 strike in the step: {counts} uncertain", found
