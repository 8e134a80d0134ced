#!/usr/bin/env python3
"""Runs README.md's example, and checks that it prints what's shown there."""
import os
import pathlib
import re
import shutil
import subprocess
import textwrap

project = pathlib.Path(__file__).parent / ".."
blocks = re.findall(r"\n\n((?:    .*\n)+)", (project / "README.md").read_text())
commands, shown = map(textwrap.dedent, blocks)

# The program has already been built, so it's put where the first command would put it.
build, rest = commands.split("\n", 1)
assert build == "stet release -o out/steps", build
os.mkdir("out")
os.symlink(os.environ["PROGRAM"], "out/steps")
shutil.copytree(project / "samples", "samples")

printed = subprocess.run(["sh", "-ec", rest], stdout=subprocess.PIPE, text=True, check=True).stdout
assert printed == shown, printed
