import os
import subprocess


def steps(*arguments):
    """Runs the built program, and returns the lines that it prints."""
    done = subprocess.run([os.environ["PROGRAM"], *arguments], capture_output=True, text=True)
    assert done.returncode == 0, done.stderr
    return done.stdout.splitlines()
