#!/usr/bin/env python3
"""Checks random programs that have no marks against model.py."""
import programs
from model import any_options, check_many, tight_cache

for write_program, count in [(programs.straight_line, 500), (programs.with_loops, 300)]:
    outcomes = [winners for winners, _ in check_many(write_program, any_options, range(count))]
    kinds = {name for winners in outcomes for name in winners}
    assert kinds == {"declared", "packed", "line-aligned", "split"}, "each kind wins sometimes"

assert any(len(winners) == 3 and "declared" not in winners for winners in outcomes), "advice adds up"

# Few programs get a warning about their first few types, so these seeds add some that change four or more.
seeds = [*range(150), 961, 5552, 7919]
given = [warning for _, warnings in check_many(programs.rivals, tight_cache, seeds) for warning in warnings]
assert {"up to" in warning for warning in given} == {False, True}, "each form of warning is given sometimes"
