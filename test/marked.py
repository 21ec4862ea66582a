#!/usr/bin/env python3
"""Checks random programs whose types are marked parallel against model.py."""
import programs
from model import any_options, check_many, tight_cache

for write_program, choose_options, count in [
    (programs.straight_line, any_options, 200),
    (programs.with_loops, any_options, 150),
    (programs.rivals, tight_cache, 50),
]:
    outcomes = list(check_many(programs.marked(write_program), choose_options, range(count)))
    assert {"parallel", "split"} < {name for winners, _ in outcomes for name in winners}, "either kind wins sometimes"

assert any("parallel" in winners and warnings for winners, warnings in outcomes), "a parallel layout can do harm"
