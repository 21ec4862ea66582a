"""Starts the built program for the other scripts. In a source, a semicolon may end a line."""
import os
import subprocess
from pathlib import Path
from subprocess import PIPE

# This never runs, but a program that might fault is always replayed a use at a time.
FORCE_REPLAY = "chance 0/1\nload u8 0\nend\n"


def example(name):
    return (Path(__file__).resolve().parent.parent / "examples" / name).read_text()


def lines_of(source):
    return source.replace(";", "\n")


def invocation(options, cores=None, **settings):
    environment = os.environ | ({"STET_CORES": str(cores)} if cores else {})
    return dict(args=[os.environ["PROGRAM"], *options], env=environment, text=True, stdout=PIPE, stderr=PIPE) | settings


def run(source, *options, **settings):
    """Runs it to its end. `settings` has the number of `cores`, or anything that subprocess.run takes."""
    return subprocess.run(**invocation(options, **settings), input=lines_of(source))


def report(source, *options, **settings):
    """Returns what a run prints, which has to succeed."""
    ran = run(source, *options, **settings)
    assert ran.returncode == 0, ran.stderr
    return ran.stdout


def start(source):
    """Returns a run that's still going."""
    running = subprocess.Popen(**invocation([], stdin=PIPE))
    with running.stdin:
        running.stdin.write(lines_of(source))
    return running
