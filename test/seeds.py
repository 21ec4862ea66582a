#!/usr/bin/env python3
"""Checks that a loop with a rare, heavy branch takes about as long with any seed."""
from timing import timed


def expect_even_pace(source, usual_seed, other_seeds):
    """Returns the last seed's report."""
    usual = timed(source, f"--seed={usual_seed}")
    for seed in other_seeds:
        other = timed(source, f"--seed={seed}", limit=3 * usual.seconds + 1)
        assert other.notice == usual.notice == ""
    return other.report


# With seed 9, the branch is taken in the very first pass.
report = expect_even_pace(
    """
    record P parallel; u8 flag; f32[20] rest; end
    record C; u8 mask; end
    array p P 100_000_000; array c C 100_000
    for i 100_000_000
      load u8 p + i * sizeof(P)
      chance 1/100; for j 100_000; load u8 c + j; end; end
    end
    """,
    usual_seed=1,
    other_seeds=[2, 3, 9],
)
assert "  mask   99,978,400,000\n" in report
assert report.endswith("Following all of the advice saves 97,453,380 of 1,662,662,392 lines (5.9%).\n")
