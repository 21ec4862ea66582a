#!/usr/bin/env python3
"""Checks what the built program prints for random programs against a slow, plain model.

The model works a byte at a time, and knows each layout only from the report's own text.
"""
import os
import random
import re
import subprocess
from collections import Counter, namedtuple

Field = namedtuple("Field", "name alignment size offset fixed")
Slot = namedtuple("Slot", "part offset size")
POINTER = "(pointer to cold)"


def round_up(n, step):
    return -(-n // step) * step


def random_record(rng):
    fields, end = [], 0
    for i in range(rng.randint(1, 10)):
        alignment = rng.choice([1, 2, 4, 8])
        size = alignment * rng.choice([1, 1, 1, 3, 9])
        fields.append(Field(f"f{i}", alignment, size, round_up(end, alignment), rng.random() < 0.2))
        end = fields[-1].offset + size
    return fields, round_up(end, max(field.alignment for field in fields))


def random_accesses(rng, fields, stride, count):
    """Returns (array, start, size) for a scan or random visits, and for some stray accesses."""
    odds = [1] + [rng.choice([0, 0, 0.05, 0.4, 1]) for _ in fields[1:]]
    rng.shuffle(odds)
    is_scan = rng.random() < 0.6
    accesses = []
    for step in range(2 * count):
        array, index = divmod(step if is_scan else rng.randrange(2 * count), count)
        for field, chance in zip(fields, odds):
            if rng.random() < chance:
                accesses.append((array, index * stride + field.offset, field.size))
        if rng.random() < 0.01:
            accesses.append((array, rng.randrange((count - 2) * stride), rng.randint(1, 2 * stride)))
    return accesses


def source_of(fields, count, accesses):
    lines = ["record R"]
    lines += [f"u{8 * f.alignment}[{f.size // f.alignment}] {f.name}" + " fixed" * f.fixed for f in fields]
    lines += ["end", f"array a0 R {count}", f"array a1 R {count}"]
    lines += [f"load u8[{size}] a{array} + {start}" for array, start, size in accesses]
    return "\n".join(lines)


def uses_of(fields, stride, accesses):
    """Returns ((array, index, field name), the field's bytes that were touched) for each use."""
    owner = {f.offset + byte: (f.name, byte) for f in fields for byte in range(f.size)}
    uses = []
    for array, start, size in accesses:
        touched = {}
        for address in range(start, start + size):
            if address % stride in owner:
                name, byte = owner[address % stride]
                touched.setdefault((array, address // stride, name), []).append(byte)
        uses += touched.items()
    return uses


def cost_of(uses, slots, sizes, line_size, cache_lines):
    touches, pointer_loads = [], 0
    for (array, index, name), touched in uses:
        steps = [(slots[name], touched)]
        if slots[name].part == "cold":
            pointer_loads += 1
            steps.insert(0, (slots[POINTER], range(8)))
        for slot, offsets in steps:
            start = index * sizes[slot.part] + slot.offset
            touches += [(array, slot.part, (start + byte) // line_size) for byte in offsets]

    cache, lines = [], 0
    for line in touches:
        lines += line not in cache
        cache = ([other for other in cache if other != line] + [line])[-cache_lines:]
    return lines, pointer_loads


def checked_slots(fields, rows, sizes):
    """Checks the rules for a printed proposal, and returns its slots by name."""
    if "cold" in sizes:
        fields = fields + [Field(POINTER, 8, 8, None, False)]
    names = [row[3].removesuffix(" (fixed)") for row in rows]
    assert sorted(names) == sorted(field.name for field in fields), "every field appears once"

    slots = {name: Slot(row[0], int(row[1]), int(row[2])) for name, row in zip(names, rows)}
    for field in fields:
        part, offset, size = slots[field.name]
        assert size == field.size and offset + size <= sizes[part], "inside its record"
        assert offset % field.alignment == 0 == sizes[part] % field.alignment, "aligned"
        assert not field.fixed or (part, offset) == ("main", field.offset), "fixed"

    taken = [(s.part, s.offset + byte) for s in slots.values() for byte in range(s.size)]
    assert len(taken) == len(set(taken)), "no overlap"
    return slots


def number(text):
    return int(text.replace(",", ""))


def check(rng):
    """Checks one random program, and returns the name of the layout that's recommended."""
    fields, stride = random_record(rng)
    count, line_size, cache_lines = rng.randint(3, 60), rng.choice([8, 32, 64]), rng.choice([1, 4, 16])
    accesses = random_accesses(rng, fields, stride, count)
    command = [os.environ["PROGRAM"], f"--line-size={line_size}", f"--cache-lines={cache_lines}"]
    report = subprocess.check_output(command, input=source_of(fields, count, accesses), text=True)
    tables = {}
    for section in report.split("\n\n"):
        title, *rows = section.splitlines()
        tables[title] = [re.split("  +", row.strip()) for row in rows[1:]]

    uses = uses_of(fields, stride, accesses)
    counts = Counter(name for (_, _, name), _ in uses)
    assert [number(row[3]) for row in tables["Fields as declared"]] == [counts[f.name] for f in fields]

    lines_by_name = {}
    for name, size, lines, pointer_loads in tables["Lines touched by the whole trace"]:
        sizes = dict(zip(["main", "cold"], map(int, size.split(" + "))))
        if name == "declared":
            assert sizes == {"main": stride}
            slots = {f.name: Slot("main", f.offset, f.size) for f in fields}
        else:
            slots = checked_slots(fields, tables[f"Proposal: {name}, size {size}"], sizes)
        assert (number(lines), number(pointer_loads)) == cost_of(uses, slots, sizes, line_size, cache_lines)
        lines_by_name[name] = number(lines)

    best = min(lines_by_name, key=lambda name: (lines_by_name[name], "split" in name, name != "declared"))
    assert ("Recommended: keep" if best == "declared" else f"Recommended: {best},") in report
    return best


winners = Counter()
for seed in range(500):
    print("seed", seed)
    winners[check(random.Random(seed)).split()[0]] += 1
print(winners)
assert set(winners) == {"declared", "packed", "line-aligned", "split"}, "each kind wins sometimes"
