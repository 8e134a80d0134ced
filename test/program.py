import os
import subprocess


def steps(*arguments, timeout=None):
    """Runs the built program, and returns the lines that it prints."""
    command = [os.environ["PROGRAM"], *arguments]
    done = subprocess.run(command, capture_output=True, text=True, timeout=timeout)
    assert done.returncode == 0, done.stderr
    return done.stdout.splitlines()


def refusal(*arguments):
    """Runs the built program, which has to refuse, and returns its error."""
    done = subprocess.run([os.environ["PROGRAM"], *arguments], capture_output=True, text=True)
    assert (done.returncode, done.stdout) == (1, ""), done.stdout + done.stderr
    return done.stderr
