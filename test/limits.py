#!/usr/bin/env python3
"""Checks that a replay gives its notice just when it passes a limit, whatever statements take it there.

Each random program is brought exactly to one limit, or one past it, and then faults.
"""
import random
from collections import Counter

from command import run

LIMITS = {"accesses": 1_000_000, "uses": 10_000_000, "statements": 100_000_000}

# Byte 1 of a record is padding.
DECLARATIONS = ["record R", "u8 a", "u16 b", "end", "array rs R 9_000_000"]


def load(start, size):
    fields = {(byte // 4, byte % 4 // 2) for byte in range(start, start + size) if byte % 4 != 1}
    return [f"load u8[{size}] rs + {start}"], Counter(accesses=1, uses=len(fields), statements=1)


def loop(passes, lines, counts):
    total = Counter({name: passes * count for name, count in counts.items()})
    return [f"for i {passes}", *lines, "end"], total + Counter(statements=1 + passes)


def any_block(rng, depth):
    """Returns some statements, and what running them once counts for."""
    lines, total = [], Counter()
    for _ in range(rng.randint(1, 4)):
        kind = rng.choice(["access", "access", "register"] + ["loop", "chance"] * depth)
        if kind == "access":
            more, counts = load(rng.randrange(4), rng.choice([1, 1, 2, 5, 200]))
        elif kind == "register":
            more, counts = [rng.choice(["set x 3", "random x 3"])], Counter(statements=1)
        elif kind == "loop":
            more, counts = loop(rng.choice([0, 1, 2, 300]), *any_block(rng, depth - 1))
        else:
            times, (inner, counts) = rng.randrange(2), any_block(rng, depth - 1)
            more, counts = [f"chance {times}/1", *inner, "end"], Counter(statements=1) + (counts if times else Counter())
        lines, total = lines + more, total + counts
    return lines, total


def topping_up(name, missing):
    """Returns statements that add this much to one count, and little to the others."""
    if name == "accesses":
        return loop(missing, *load(1, 1))[0]
    if name == "uses":
        return [f"store u8[{2 * missing - 1}] rs"]
    return loop(missing - 1, [], Counter())[0]


for seed in range(10):
    rng = random.Random(seed)
    body, each_pass = any_block(rng, depth=2)
    passes = min(LIMITS[name] // (count + 1) for name, count in each_pass.items()) // rng.choice([3, 30])
    lines, counts = loop(passes, body, each_pass)
    for name, limit in LIMITS.items():
        for excess in [0, 1]:
            source = "\n".join(DECLARATIONS + lines + topping_up(name, limit + excess - counts[name]) + ["load u8 0"])
            ran = run(source)
            *notices, fault = ran.stderr.splitlines()
            assert ran.returncode == 1 and "isn't wholly inside an array" in fault, ran.stderr
            assert ["replaying" in line for line in notices] == [True] * excess, f"{limit + excess} {name}:\n{source}"
