#!/usr/bin/env python3
"""Runs the built program on a recording that another writer made."""
import os
import subprocess
import sys

sys.dont_write_bytecode = True
import matfile


def steps(*arguments):
    done = subprocess.run([os.environ["PROGRAM"], *arguments], capture_output=True, text=True)
    assert done.returncode == 0, done.stderr
    return done.stdout


matfile.write("in.mat", (4, 3, 20, 5), [(0, {}), (1500, {5: 300})])
assert "time    0.000 to 1.500 s" in steps("info", "in.mat")
