#!/usr/bin/env python3
"""Checks that a loop with a rare, heavy branch takes about as long with any seed."""
import itertools
import random

from simulator import Generator
from timing import timed


def expect_even_pace(source, usual_seed, other_seeds):
    """Returns the last seed's report."""
    usual = timed(source, f"--seed={usual_seed}")
    for seed in other_seeds:
        other = timed(source, f"--seed={seed}", limit=3 * usual.seconds + 1)
        assert other.notice == usual.notice == ""
    return other.report


# With seed 9, the branch is taken in the very first pass.
report = expect_even_pace(
    """
    record P parallel; u8 flag; f32[20] rest; end
    record C; u8 mask; end
    array p P 100_000_000; array c C 100_000
    for i 100_000_000
      load u8 p + i * sizeof(P)
      chance 1/100; for j 100_000; load u8 c + j; end; end
    end
    """,
    usual_seed=1,
    other_seeds=[2, 3, 9],
)
assert "  mask   99,978,400,000\n" in report
assert report.endswith("Following all of the advice saves 97,453,380 of 1,662,662,392 lines (5.9%).\n")


def first_success(seed, out_of):
    draws = Generator(seed)
    return next(number for number in itertools.count() if draws.below(out_of) == 0)


def seed_for(passes, out_of):
    """Returns a seed with which the branch is first taken in one of these passes."""
    return next(seed for seed in itertools.count() if first_success(seed, out_of) in passes)


def any_loop(rng, every_pass, out_of):
    size = rng.choice([10**6, 10**7, 10**8])
    heavy = f"for j {size}; load u8 c + j; end"
    if rng.random() < 0.3:
        heavy += "; for j 50; random k 1_000_000_000; load u8 c + k; end"
    return f"""
        record P {rng.choice(["", "parallel"])}; u32 flag; f32[15] rest; end
        record C; u8 mask; end
        array p P 1_000_000_000_000; array c C 1_000_000_000
        for i {rng.choice([300_000, 600_000])}
          {every_pass}
          chance 1/{out_of}; {heavy}; end
        end
        """


# The other passes fill the cache never, slowly or at once.
rng = random.Random(1)
for every_pass in ["", "load u32 p + 64 * i", "for j 20_000; load u32 p + 1_280_000 * i + 64 * j; end"]:
    for out_of in [20, 100, 400]:
        usual, *others = (
            seed_for(passes, out_of)
            for passes in [range(out_of, 2 * out_of), [0], [1, 2], range(3, 15), range(5 * out_of, 99 * out_of)]
        )
        expect_even_pace(any_loop(rng, every_pass, out_of), usual, others)
