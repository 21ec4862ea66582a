"""A slow, plain model of what the built program prints, which the scripts check random programs against.

The model works a byte at a time, and knows each layout only from the report's own text.
"""
import random
import re
from collections import Counter, namedtuple

import command
import parts
from command import FORCE_REPLAY
from parts import POINTER
from simulator import Field, Run

Slot = namedtuple("Slot", "part offset size")
Layout = namedtuple("Layout", "slots sizes")
Options = namedtuple("Options", "window line_size cache_lines seed")
COSTS = "Lines touched by the whole trace"


def cost_of(uses, layouts, options):
    touches, pointer_loads = [], 0
    for use in uses:
        slots, sizes = layouts[use.record]
        steps = [(slots[use.field], use.touched)]
        if slots[use.field].part == "cold":
            pointer_loads += 1
            steps.insert(0, (slots[POINTER], range(8)))
        for slot, offsets in steps:
            start = use.index * sizes[slot.part] + slot.offset
            numbers = {(start + byte) // options.line_size for byte in offsets}
            touches += [(use.array, slot.part, line) for line in sorted(numbers)]

    cache, lines = [], 0
    for line in touches:
        lines += line not in cache
        cache = ([other for other in cache if other != line] + [line])[-options.cache_lines:]
    return lines, pointer_loads


def pairs_of(uses, record, window):
    pairs = Counter()
    for at, use in enumerate(uses):
        for other in uses[at + 1 : at + 1 + window]:
            is_same_record = (use.array, use.index) == (other.array, other.index)
            if use.record == record.name and is_same_record and use.field != other.field:
                pairs[frozenset([use.field, other.field])] += 1
    return pairs


def clusters_of(counts, pairs):
    clusters = {frozenset([field]) for field in counts}
    for pair, count in pairs.items():
        if 2 * count > max(counts[field] for field in pair):
            joined = {cluster for cluster in clusters if cluster & pair}
            clusters = clusters - joined | {frozenset().union(*joined)}
    return clusters


def declared(record):
    return Layout({f.name: Slot("main", f.offset, f.size) for f in record.fields}, {"main": record.size})


def checked_slots(fields, rows, sizes):
    """Checks the rules for a printed proposal, and returns its slots by name."""
    if "cold" in sizes:
        fields = fields + [Field(POINTER, 8, 8, None, False)]
    names = [row[3].removesuffix(" (fixed)") for row in rows]
    assert sorted(names) == sorted(field.name for field in fields), "every field appears once"

    slots = {name: Slot(row[0], int(row[1]), int(row[2])) for name, row in zip(names, rows)}
    for field in fields:
        part, offset, size = slots[field.name]
        assert size == field.size and offset + size <= sizes[part], "inside its record"
        assert offset % field.alignment == 0 == sizes[part] % field.alignment, "aligned"
        assert not field.fixed or (part, offset) == ("main", field.offset), "fixed"

    taken = [(s.part, s.offset + byte) for s in slots.values() for byte in range(s.size)]
    assert len(taken) == len(set(taken)), "no overlap"
    return slots


def number(text):
    return int(text.replace(",", ""))


def tables_of(report):
    """Returns the rows of each section by its title, including any row of headings."""
    tables = {}
    for section in report.split("\n\n"):
        if section:
            title, *rows = section.splitlines()
            tables[title] = [re.split("  +", row.strip()) for row in rows]
    return tables


def check_profile(tables, uses, record, window):
    counts = Counter(use.field for use in uses if use.record == record.name)
    assert tables["Fields as declared"][1:] == [
        [str(f.offset), str(f.size), f.name + " (fixed)" * f.fixed, f"{counts[f.name]:,}"] for f in record.fields
    ]

    pairs = pairs_of(uses, record, window)
    title = "Used together" + f" (the top 10 of {len(pairs)} pairs)" * (len(pairs) > 10)
    shown = {frozenset([a, b]): number(count) for a, b, count in tables.get(title, [])}
    assert list(shown.values()) == sorted(pairs.values(), reverse=True)[:10], "the strongest pairs"
    assert all(pairs[pair] == count for pair, count in shown.items()), "their counts"

    clusters = [row[0].split() for row in tables["Clusters"]]
    assert sorted(map(sorted, clusters)) == sorted(map(sorted, clusters_of(counts, pairs))), "clusters"


def check_parallel(tables, uses, record, line_size):
    counts = Counter(use.field for use in uses if use.record == record.name)
    expected = parts.proposals(record, [row[0].split() for row in tables["Clusters"]], counts, line_size)
    sections, sums = [], []
    for name, its_parts in expected.items():
        sizes = [size for size, _ in its_parts.values()]
        rows = [
            [part, str(offset), str(field.size), field.name + " (fixed)" * field.fixed]
            for part, (_, placed) in its_parts.items()
            for offset, field in placed
        ]
        sections.append((f"Proposal: {name}, size {' + '.join(map(str, sizes))}", rows))
        sums.append([name, f"{sum(sizes)} in {len(sizes)} parts"])

    shown = [(title, rows[1:]) for title, rows in tables.items() if title.startswith("Proposal: ")]
    others = sum("parallel" not in title for title, _ in shown)
    assert shown[others:] == sections, "the parallel proposals come last"
    assert [row[:2] for row in tables[COSTS][2 + others :]] == sums, "their total sizes"


def proposals_of(tables, record):
    """Checks one type's proposals and verdict, and returns them by name with the one to follow."""
    layouts, lines_by_name = {}, {}
    for name, size, lines, _ in tables[COSTS][1:]:
        if name == "declared":
            assert size == str(record.size)
            layouts[name] = declared(record)
        else:
            heading = f"Proposal: {name}, size "
            if "parallel" in name:
                [size] = [title.removeprefix(heading) for title in tables if title.startswith(heading)]
            rows = tables[heading + size][1:]
            names = dict.fromkeys(row[0] for row in rows) if "parallel" in name else ["main", "cold"]
            sizes = dict(zip(names, map(int, size.split(" + "))))
            layouts[name] = Layout(checked_slots(record.fields, rows, sizes), sizes)
        lines_by_name[name] = number(lines)

    best = min(lines_by_name, key=lambda name: (lines_by_name[name], "parallel" in name, "split" in name, name != "declared"))
    before = lines_by_name["declared"]
    saving = f"{best}, which saves {before - lines_by_name[best]:,} of {before:,} lines ("
    [verdict] = [title for title in tables if title.startswith("Recommended: ")]
    assert verdict.startswith("Recommended: " + ("keep the declared layout" if best == "declared" else saving))
    return layouts, best


def warnings_of(uses, as_declared, chosen, options):
    changed = [name for name in as_declared if chosen[name] != as_declared[name]]
    choices = [(name, [name]) for name in changed if len(changed) >= 2]
    choices += [(f"the types up to {changed[count - 1]}", changed[:count]) for count in range(2, len(changed))]

    before, _ = cost_of(uses, as_declared, options)
    for words, names in choices:
        lines, _ = cost_of(uses, as_declared | {name: chosen[name] for name in names}, options)
        if lines > before:
            yield f"Warning: changing only {words} touches {lines:,} lines, against {before:,} as declared."


def report_of(source, options, cores, flags=()):
    flags = [*flags, *(f"--{name.replace('_', '-')}={value}" for name, value in options._asdict().items())]
    return command.report(source, *flags, cores=cores)


def lines_as_written(source, options):
    """The last count that a report compares with is that of the program as it's written."""
    report = report_of(source, options, cores=1)
    [*_, count] = re.findall(r"^(?:  declared +\d+ +|Following all .* of )([\d,]+)", report, flags=re.M)
    return number(count)


def any_options(rng, _source):
    return Options(
        window=rng.choice([1, 2, 8, 30]),
        line_size=rng.choice([8, 32, 64]),
        cache_lines=rng.choice([1, 4, 16, 64]),
        seed=rng.randint(-9, 9),
    )


def tight_cache(rng, source):
    """Returns options whose cache can almost hold the program's data, so that small changes matter."""
    options = Options(window=8, line_size=64, cache_lines=10_000, seed=1)
    run = Run(source, options.seed)
    lines, _ = cost_of(run.uses, {name: declared(record) for name, record in run.records.items()}, options)
    return options._replace(cache_lines=1 + int(lines * rng.uniform(0.6, 0.95)))


def check(rng, write_program, choose_options):
    """Checks one random program. Returns the name of each layout that's recommended, and the warnings."""
    source = write_program(rng)
    options = choose_options(rng, source)
    report = report_of(source, options, cores=rng.randint(1, 4))
    assert report_of(source + FORCE_REPLAY, options, cores=rng.randint(1, 4)) == report, "a replay agrees"

    run = Run(source, options.seed)
    as_declared = {name: declared(record) for name, record in run.records.items()}
    chosen, winners, counted = dict(as_declared), [], []
    for record, text in zip(run.records.values(), re.split("^record ", report, flags=re.M)[1:], strict=True):
        assert text.startswith(f"{record.name}: {record.size} byte")
        assert ("never used" in text) == all(use.record != record.name for use in run.uses)
        if "never used" not in text:
            tables = tables_of(text)
            check_profile(tables, run.uses, record, options.window)
            check_parallel(tables, run.uses, record, options.line_size)
            layouts, best = proposals_of(tables, record)
            chosen[record.name] = layouts[best]
            winners.append(best.split()[0])
            counted += [({record.name: layouts[name]}, cost) for name, _, *cost in tables[COSTS][1:]]

    for change, cost in counted:
        assert tuple(map(number, cost)) == cost_of(run.uses, chosen | change, options), "with the others as advised"

    apart = [(change, cost) for change, cost in counted if any("p1" in each.sizes for each in change.values())]
    if apart:
        change, (lines, _) = rng.choice(apart)
        assert lines_as_written(parts.rewritten(run, chosen | change), options) == number(lines), "as if by hand"

    followed, ignored = (cost_of(run.uses, layouts, options)[0] for layouts in (chosen, as_declared))
    assert followed < ignored or chosen == as_declared, "following all of the advice is a gain"
    saving = f"\nFollowing all of the advice saves {ignored - followed:,} of {ignored:,} lines ("
    assert saving in report if len(winners) > 1 else "Following" not in report, "the total saving"

    warnings = list(warnings_of(run.uses, as_declared, chosen, options))
    assert report.partition(saving)[2].splitlines()[1:] == warnings, "the warnings end the report"
    assert report.count("Warning") == len(warnings), "there are no others"
    return winners, warnings


def check_many(write_program, choose_options, seeds):
    for seed in seeds:
        print(write_program.__name__, "seed", seed)
        yield check(random.Random(seed), write_program, choose_options)
