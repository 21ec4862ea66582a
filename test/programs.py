"""Writes random programs for model.py. None of them faults."""
import re

from simulator import record_of


def random_record(rng, name):
    """Returns a record, and the lines that declare it."""
    declarations = []
    for i in range(rng.randint(1, 10)):
        type_name = f"u{8 * rng.choice([1, 2, 4, 8])}[{rng.choice([1, 1, 1, 3, 9])}]"
        declarations.append([type_name, f"f{i}"] + ["fixed"] * (rng.random() < 0.2))
    return record_of(name, declarations), [f"record {name}", *map(" ".join, declarations), "end"]


def straight_line(rng):
    """One type of record, with a scan or random visits written out, and some stray accesses."""
    (_, fields, stride, _), lines = random_record(rng, "R")
    count = rng.randint(3, 60)
    lines += [f"array a0 R {count}", f"array a1 R {count}"]
    odds = [1] + [rng.choice([0, 0, 0.05, 0.4, 1]) for _ in fields[1:]]
    rng.shuffle(odds)
    is_scan = rng.random() < 0.6
    for step in range(2 * count):
        array, index = divmod(step if is_scan else rng.randrange(2 * count), count)
        for field, chance in zip(fields, odds):
            if rng.random() < chance:
                lines.append(f"load u8[{field.size}] a{array} + {index * stride + field.offset}")
        if rng.random() < 0.01:
            start = rng.randrange((count - 2) * stride)
            lines.append(f"load u8[{rng.randint(1, 2 * stride)}] a{array} + {start}")
    return "\n".join(lines) + "\n"


def with_loops(rng):
    """Up to three types of record, which nested loops visit in order, backward and at random."""
    lines, arrays = [], []
    for name in ["A", "B", "C"][: rng.randint(1, 3)]:
        record, declaration = random_record(rng, name)
        lines += declaration
        for k in range(rng.randint(1, 2)):
            arrays.append((f"{name.lower()}{k}", record))
            lines += [f"array {arrays[-1][0]} {name} 1_000_000", f"set next_{arrays[-1][0]} 0"]

    for _ in range(rng.randint(1, 3)):
        lines.append(f"for i {rng.choice([3, 20, 60])}")
        for _ in range(rng.randint(1, 2)):
            if rng.random() < 0.3:
                lines += [rng.choice(["set n 4", "random n 5"]), "for j n"]
                lines += visit(rng, *rng.choice(arrays), "4 * i + j") + ["end"]
            else:
                lines += visit(rng, *rng.choice(arrays), "i")
        lines.append("end")
    return "\n".join(lines) + "\n"


def rivals(rng):
    """Two to seven types of record, whose small arrays are scanned again and again."""
    lines, scans = [], []
    for name in rng.sample("ABCDEFG", rng.randint(2, 7)):
        fields = [f"f{i}" for i in range(rng.randint(2, 4))]
        lines += [f"record {name}", *(f"u64[{rng.randint(1, 7)}] {field}" for field in fields), "end"]
        lines.append(f"array all_{name} {name} 12")
        for _ in range(rng.choice([0, 1, 1, 2, 2, 3])):
            used = rng.sample(fields, rng.randint(1, 2))
            loads = [f"load u64 all_{name} + i * sizeof({name}) + {name}.{field}" for field in used]
            scans.append("\n".join([f"for i {rng.choice([6, 12])}", *loads, "end"]))
    rng.shuffle(scans)
    return "\n".join([*lines, "for round 4", *scans, "end"]) + "\n"


def marked(write_program):
    """Returns a writer of the same programs, with most of their types marked parallel."""

    def with_marks(rng):
        marks = ["", " parallel", " parallel", " parallel 2", " parallel 3", " parallel 5"]
        return re.sub("^record .*", lambda line: line[0] + rng.choice(marks), write_program(rng), flags=re.M)

    with_marks.__name__ = f"marked {write_program.__name__}"
    return with_marks


def visit(rng, array, record, counter):
    step = rng.choice([1, 1, 1, 2, 3, 7])
    lines = rng.choice([
        [f"set k {counter}", f"set k {step} * k"],
        [f"set k {counter}", f"set k {step} * k + {rng.randrange(9)}"],
        [f"set k next_{array}", f"set next_{array} next_{array} + {step}"],
        [f"set k {counter}", f"set k {rng.choice([0, 1])} * k + 2", "set k 300 - k"],
        [f"random k {rng.choice([4, 60, 900_000])}"],
    ])
    lines.append(f"set p {array} + k * sizeof({record.name})")

    for odds in [None] + rng.sample(["1/2", "1/5", "1/30", "3/3"], rng.randint(0, 2)):
        loads = [access(rng, record) for _ in range(rng.randint(1, 4))]
        lines += [f"chance {odds}", *loads, "end"] if odds else loads
    return lines


def access(rng, record):
    if rng.random() < 0.05:
        return f"store u8[{rng.randint(1, 40)}] p + {rng.randrange(record.size)}"
    field = rng.choice(record.fields)
    return f"load u8[{field.size}] p + {record.name}.{field.name}"
