#!/usr/bin/env python3
"""Checks that the notice of a slow replay arrives early, and that losing it changes nothing else."""
import os
import select
from pathlib import Path

from command import example, lines_of, report, run, start

NOTICE = "affinity: replaying the trace, which is slow: "
PARTICLES = example("particles.sim")


def by_element(count):
    """Reads a field's four elements one at a time."""
    return f"record R;u8[4] a;end;array rs R {count};for i {count};for k 4;load u8 rs + 4 * i + k;end;end"


def rare_selection(count):
    loads = "for j 3;load f32 p + i * sizeof(P) + 4 * j;end"
    return f"record P;f32[3] x;end;array p P {count};for i {count};chance 1/100_000;{loads};end;end"


def one_wide_load(count):
    record = PARTICLES[PARTICLES.index("record") : PARTICLES.index("array")]
    return f"{record}array particles Particle {count};load u8[{160 * count}] particles"


WIDE = NOTICE + "an access spans more than 16 records"
for write, count, notice, saving in [
    (rare_selection, 100_000_000, NOTICE + "line 8: ", "line-aligned, which saves 141 of 1,152 lines (12.2%)"),
    (one_wide_load, 2_000_000, WIDE, "packed, which saves 500,000 of 5,000,000 lines (10.0%)"),
    (by_element, 300_000, NOTICE + "line 7: ", "keep the declared layout"),
]:
    usual = run(write(count))
    assert usual.returncode == 0 and usual.stdout.endswith(f"Recommended: {saving}\n"), usual.stdout
    assert [line.startswith(notice) for line in usual.stderr.splitlines()] == [True], write.__name__

    # This replay would take hours.
    with start(write(1_000_000_000_000)) as running:
        try:
            assert select.select([running.stderr], [], [], 30)[0], "the notice comes near the start"
            assert running.stderr.readline().startswith(notice)
        finally:
            running.kill()

faulted = run(one_wide_load(2_000_000) + ";load u8 particles + 320_000_000")
fault = "affinity: line 16: the access at address 320004096 isn't wholly inside an array"
assert (faulted.returncode, faulted.stdout, faulted.stderr.splitlines()) == (1, "", [WIDE, fault]), faulted

Path("scan.sim").write_text(lines_of(by_element(300_000)))
usual = report("", "scan.sim")

reader, broken_pipe = os.pipe()
os.close(reader)
for fate, settings in [
    ("a pipe whose reader has gone", dict(stderr=broken_pipe)),
    ("a full disk", dict(stderr=os.open("/dev/full", os.O_WRONLY))),
    ("closed", dict(preexec_fn=lambda: os.close(2))),
]:
    assert report("", "scan.sim", **settings) == usual, f"standard error is {fate}"
