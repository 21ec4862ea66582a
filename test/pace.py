#!/usr/bin/env python3
"""Checks that a long run takes no more than about twice as long as a forced replay."""
import random

from command import FORCE_REPLAY
from timing import TooSlow, timed


def scan_and_fit(particles, passes):
    return f"""
        record P parallel; f32 x; f32 y; f32 z; u8 q; f32[20] rest; end
        record Bin; f64 sum; f64 count; end
        array p P {particles}; array bins Bin 100
        for step 5
          for i {particles}
            load f32[3] p + i * sizeof(P) + P.x
            load u8 p + i * sizeof(P) + P.q
          end
          for pass {passes}; for j 100; load f64 bins + j * sizeof(Bin); end; end
        end
        """


# A particle takes a line as declared, and 13 bytes when it's taken apart. The bins take 25 lines.
for particles, passes, saving in [
    (1_000_000, 25, "3,984,375 of 5,000,125"),
    (20_000_000, 400, "79,687,500 of 100,000,125"),
    (2_000_000_000, 2000, "7,968,750,000 of 10,000,000,125"),
]:
    ran = timed(scan_and_fit(particles, passes), limit=10)
    assert ran.notice == "" and ran.report.endswith(f"Following all of the advice saves {saving} lines (79.7%).\n")


def expect_good_pace(source, *options, retries=2):
    forced = timed(f"{source};{FORCE_REPLAY}", *options)
    try:
        assert timed(source, *options, limit=2.5 * forced.seconds + 0.2).report == forced.report, source
    except TooSlow:
        # The other scripts can slow one run of a pair by half, so it's timed again.
        if not retries:
            raise
        expect_good_pace(source, *options, retries=retries - 1)


# Each has a record's fields, the visit to one, and how many records make a long scan.
SCANS = [
    ("u8 a", "load u8 p + i", 4_000_000),
    ("f32[3] x; u8 q; f32[20] rest", "load u8[13] p + 96 * i", 1_000_000),
    ("u8[8192] a", "load u8[8192] p + 8192 * i", 200_000),
]

# Ways to visit a table, which may each be hard to summarize.
VISITS = [
    "load f64 b + 16 * j",
    "load f64 b + 144 * j",
    "load f64 b + 16 * {size} - 16 * j",
    "load f64 b + 144 * {size} - 144 * j",
    "load f64 b + 16 * j; load f64 c + 16 * j",
    "load f64 b + 16 * j; load f64 b + 16 * j + 16; load f64 c",
    "load f64 b + 16 * j; chance 1/3; store f64 b + 16 * j + 8; end",
    "random k {size}; load f64 b + 16 * k",
    "random k {size}; load f64 b + 16 * k; load f64 b + 16 * j",
    "load u8 p + {size} * sizeof(P) - j * sizeof(P)",
]

rng = random.Random(1)
for visit in VISITS:
    for size in [rng.choice([3, 100, 1000]), rng.choice([4000, 30_000])]:
        fields, load, count = rng.choice(SCANS)
        marks = rng.choices(["", "parallel"], k=2)
        steps, passes = rng.choice([1, 1, 4]), rng.choice([60_000, 300_000]) // size
        options = rng.choice([[], [], [], ["--window=30"], ["--cache-lines=4096"], ["--line-size=256"]])
        source = f"""
            record P {marks[0]}; {fields}; end; record B {marks[1]}; f64 sum; f64 count; end
            array p P {count}; array b B 1_000_000; array c B 1_000_000
            for step {steps}
              for i {count // steps}; {load}; end
              for pass {passes}; for j {size}; {visit.format(size=size)}; end; end
            end
            """
        expect_good_pace(source, *options)

# One draw in 4,096 is rejected, so the scout's guesses are wrong and most segments are wasted.
rejections = "record R; u16 a; end; array rs R 20_000_000; for i 20_000_000; load u16 rs + 2 * i; random k 4503599627370497; end"
for options in [[], ["--line-size=4096", "--cache-lines=8"]]:
    expect_good_pace(rejections, *options)
