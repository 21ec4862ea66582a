#!/usr/bin/env python3
"""Checks what --declare prints for random programs against the proposals in their reports."""
import random
import re
from itertools import count

import programs
from model import any_options, proposals_of, report_of, tables_of
from parts import POINTER
from simulator import Run, round_up


def disguised(rng, source):
    """Gives a program every kind of type, and some of the names that a declaration would want."""

    def any_type(found):
        bits, length = found.groups()
        kind = rng.choice("uif" if int(bits) >= 32 else "ui")
        return kind + bits + rng.choice([f"[{length}]", f"[0_{length}]"] + [""] * (length == "1"))

    source = re.sub(r"^u(\d+)\[(\d+)\]", any_type, source, flags=re.M)
    for number, name in enumerate(rng.sample(["cold", "cold_", "pad1", "pad2", "fixed", "end"], 3)):
        source = re.sub(rf"\bf{number}\b", name, source)

    records = re.findall(r"^record (\w+)", source, flags=re.M)
    wanted = [f"{record}_{part}" for record in records for part in ["cold", "cold_", "p1", "p1_", "p2"]]
    for name in rng.sample(wanted, 3):
        source += rng.choice([f"record {name}\nu8 a\nend\n", f"array {name} {records[0]} 1\n", f"set {name} 0\n"])
    return source


def free(name, taken):
    return free(name + "_", taken) if name in taken else name


def written_fields(source, record):
    """Returns each of a type's fields as it should be printed, by its name."""
    body = re.search(rf"^record {record.name}\b.*\n((?:.*\n)*?)end$", source, flags=re.M)[1]
    plain = re.sub(r"\[(.*)\]", lambda length: f"[{int(length[1])}]", body)
    return {line.split()[1]: line for line in plain.splitlines()}


def expected_records(written, record, layout, taken):
    """Yields the text of each of a type's records."""
    lines_by_name = written | {POINTER: f"u64 {free('cold', written)}"}
    alignments = {field.name: field.alignment for field in record.fields} | {POINTER: 8}
    pad_names = (free(f"pad{number}", written) for number in count(1))

    def padding(end, alignment, goal):
        return [f"u8[{goal - end}] {next(pad_names)}"] if round_up(end, alignment) != goal else []

    for part, size in layout.sizes.items():
        slots = sorted((slot, name) for name, slot in layout.slots.items() if slot.part == part)
        lines, end = [], 0
        for slot, name in slots:
            lines += padding(end, alignments[name], slot.offset) + [lines_by_name[name]]
            end = slot.offset + slot.size
        lines += padding(end, max(alignments[name] for _, name in slots), size)

        title = record.name if part == "main" else free(f"{record.name}_{part}", taken)
        yield f"record {title}\n" + "".join(f"  {line}\n" for line in lines) + "end\n"


def check_pasted(text, record, layout, options):
    """Has the command read a type's records back, and checks that it lays them out as proposed."""
    names = re.findall(r"^record (\w+)", text, flags=re.M)
    sizes = zip(names, layout.sizes.values())
    uses = "".join(f"array all_{name} {name} 1\nload u8[{size}] all_{name}\n" for name, size in sizes)
    reports = re.split("^record ", report_of(text + uses, options, cores=1), flags=re.M)[1:]
    own = {field.name for field in record.fields}
    found = []
    for (part, size), name, report in zip(layout.sizes.items(), names, reports, strict=True):
        assert report.startswith(f"{name}: {size:,} byte"), "the proposal's size"
        for offset, length, label, _ in tables_of(report)["Fields as declared"][1:]:
            field = POINTER if label == free("cold", own) else label.removesuffix(" (fixed)")
            if field in layout.slots:
                found.append((field, (part, int(offset), int(length))))
    assert sorted(found) == sorted(layout.slots.items()), "each field once, at the proposal's offset"


def check(rng, write_program):
    """Checks one random program. Returns each changed type's advice, and whether it needed padding."""
    source = disguised(rng, write_program(rng))
    options = any_options(rng, source)
    report = report_of(source, options, cores=1)
    run, texts, outcomes = Run(source, options.seed), [], []
    for record, section in zip(run.records.values(), re.split("^record ", report, flags=re.M)[1:], strict=True):
        if "never used" not in section:
            layouts, best = proposals_of(tables_of(section), record)
            if best != "declared":
                written = written_fields(source, record)
                texts.append("\n".join(expected_records(written, record, layouts[best], run.names)))
                check_pasted(texts[-1], record, layouts[best], options)
                outcomes.append((best.split()[0], texts[-1].count("\n  ") > len(layouts[best].slots)))

    declarations = "\n".join(texts)
    added = f"\n# Recommended declarations\n{declarations}" if texts else ""
    assert report_of(source, options, cores=1, flags=["--declare"]) == report + added
    assert report_of(declarations, options, cores=1), "together they're a valid program"
    return outcomes


seen = set()
for write_program in map(programs.marked, [programs.straight_line, programs.with_loops]):
    for seed in range(300):
        print(write_program.__name__, "seed", seed)
        seen.update(check(random.Random(seed), write_program))

kinds = ["packed", "line-aligned", "split", "parallel"]
assert seen >= {(kind, True) for kind in kinds} | {("packed", False), ("split", False), ("parallel", False)}, seen
