#!/usr/bin/env python3
"""Checks that the notice of a slow replay arrives early, and that losing it changes nothing else."""
import os
import select
import subprocess
from pathlib import Path
from subprocess import PIPE

PROGRAM = os.environ["PROGRAM"]
NOTICE = "affinity: replaying the trace, which is slow: line 7: "


def write_scan(count):
    """Writes a program that reads a field's four elements one at a time."""
    source = f"record R;u8[4] a;end;array rs R {count};for i {count};for k 4;load u8 rs + 4 * i + k;end;end"
    Path("scan.sim").write_text(source.replace(";", "\n"))


# This replay would take most of an hour.
write_scan(10_000_000_000)
with subprocess.Popen([PROGRAM, "scan.sim"], stderr=PIPE, text=True) as running:
    try:
        assert select.select([running.stderr], [], [], 30)[0], "the notice comes near the start"
        assert running.stderr.readline().startswith(NOTICE)
    finally:
        running.kill()

write_scan(300_000)
usual = subprocess.run([PROGRAM, "scan.sim"], capture_output=True, text=True, check=True)
[line] = usual.stderr.splitlines()
assert line.startswith(NOTICE)

# Standard error is a pipe whose reader has gone, unless it's redirected to a full disk or closed.
reader, writer = os.pipe()
os.close(reader)
for redirection in ["", "2> /dev/full", "2>&-"]:
    report = subprocess.check_output(f'"$PROGRAM" scan.sim {redirection}', shell=True, stderr=writer, text=True)
    assert report == usual.stdout, redirection
