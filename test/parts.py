"""A plain version of the parallel proposals, and of rewriting a program to follow one, for model.py."""
from itertools import count

from simulator import round_up

POINTER = "(pointer to cold)"


def parts_of(record, groups):
    """Returns each part's size and its (offset, field) pairs, by the part's name."""
    fixed = [field for field in record.fields if field.fixed]
    groups = [[f for f in record.fields if f.name in group and not f.fixed] for group in groups]
    groups = [group for group in groups if group]
    while bool(fixed) + len(groups) > record.part_limit:
        groups[-2:] = [groups[-2] + groups[-1]]

    rows = {"main": [(field.offset, field) for field in fixed]} if fixed else {}
    for number, group in enumerate(groups, 1):
        group.sort(key=lambda field: (-field.alignment, field.offset))
        rows[f"p{number}"] = [(sum(f.size for f in group[:at]), field) for at, field in enumerate(group)]

    def size_of(placed):
        offset, last = placed[-1]
        return round_up(offset + last.size, max(field.alignment for _, field in placed))

    return {part: (size_of(placed), placed) for part, placed in rows.items()}


def proposals(record, clusters, counts, line_size):
    """Returns the parts of each parallel proposal that should be made, by its name."""
    if record.part_limit is None:
        return {}

    def padded(size):
        return next(n for n in count(size) if line_size % n == 0 or n % line_size == 0)

    unused = [field.name for field in record.fields if not counts[field.name]]
    used = sorted((f.name for f in record.fields if counts[f.name]), key=lambda name: -counts[name])
    by_cluster = parts_of(record, clusters + [unused])
    found = {}
    for name, parts in [
        ("parallel by cluster", by_cluster),
        ("parallel line-aligned", {part: (padded(size), placed) for part, (size, placed) in by_cluster.items()}),
        ("parallel by field", parts_of(record, [[name] for name in used] + [unused])),
    ]:
        if len(parts) >= 2 and all(sorted(parts.values()) != sorted(other.values()) for other in found.values()):
            found[name] = parts
    return found


def rewritten(run, layouts):
    """Returns a program with a record and an array for each part, which makes the same uses."""
    lines = []
    for name, (slots, sizes) in layouts.items():
        for part, size in sizes.items():
            lines.append(f"record {name}_{part}")
            end = 0
            for slot, field in sorted((slot, field) for field, slot in slots.items() if slot.part == part):
                lines += [f"u8[{slot.offset - end}] gap{end}"] * (slot.offset > end)
                lines.append(f"u8[{slot.size}] {'pointer' if field == POINTER else field}")
                end = slot.offset + slot.size
            lines += [f"u8[{size - end}] padding"] * (size > end) + ["end"]

    for array in run.arrays:
        length = (array.end - array.base) // array.record.size
        lines += [f"array {array.name}_{p} {array.record.name}_{p} {length}" for p in layouts[array.record.name].sizes]

    def address(use, part, field):
        return f"{use.array}_{part} + {use.index} * sizeof({use.record}_{part}) + {use.record}_{part}.{field}"

    for use in run.uses:
        part = layouts[use.record].slots[use.field].part
        lines += [f"load u64 {address(use, 'main', 'pointer')}"] * (part == "cold")
        lines.append(f"load u8[{len(use.touched)}] {address(use, part, use.field)} + {use.touched[0]}")
    return "\n".join(lines) + "\n"
