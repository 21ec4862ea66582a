#!/usr/bin/env python3
"""Checks reports that come from a summary of the trace against replays, on several numbers of cores."""
import re

from command import FORCE_REPLAY, example, report, run

PARTICLES = example("particles.sim")
ANALYSIS = example("analysis.sim")


def marked(source, mark="parallel"):
    return re.sub(r"^record \w+", rf"\g<0> {mark}", source, flags=re.M)


def verdicts(source):
    """Returns the recommendations for a long trace, which mustn't be replayed."""
    ran = run(source, check=True)
    assert ran.stderr == "", ran.stderr
    prefix = "Recommended: "
    return [line.removeprefix(prefix) for line in ran.stdout.splitlines() if line.startswith(prefix)]


short = ANALYSIS.replace("for i 1_000_000", "for i 30_000").replace("for i 20_000_000", "for i 600_000")
with_rejected_draws = short.replace("for k 8\n", "for k 8\nrandom unused 140737488355329\n")
for source, options in [
    (PARTICLES, []),
    (short, ["--seed=-5"]),
    (short, ["--line-size=128", "--cache-lines=700", "--window=20"]),
    (with_rejected_draws, []),
    (marked(PARTICLES), []),
    (marked(short), []),
    (marked(short, "parallel 4"), ["--line-size=32", "--seed=7"]),
]:
    expected = report(source + FORCE_REPLAY, *options)
    assert report(source, *options) == expected, options
    assert report(source + FORCE_REPLAY, *options, cores=1) == expected, options
    for cores in [1, 2, 3]:
        assert report(source, *options, cores=cores) == expected, (options, cores)

# A random walk that's written out a step at a time. This takes well under a second.
walk = PARTICLES.split("for i")[0] + "set p particles\n"
walk += "random step 9\nset p p + step * sizeof(Particle)\nload f32 p + Particle.px\n" * 20_000
expected = report(walk + FORCE_REPLAY, timeout=30)
assert report(walk, timeout=30) == expected

# These counts came from replaying the whole traces.
assert verdicts(PARTICLES.replace("1_000_000", "100_000_000")) == [
    "split at 1%, which saves 198,996,380 of 250,000,000 lines (79.6%)"
]
assert verdicts(ANALYSIS) == [
    "split off unused, which saves 750,005 of 55,254,154 lines (1.4%)",
    "split at 10%, which saves 104,000,889 of 158,505,038 lines (65.6%)",
    "split off unused, which saves 22,008,148 of 76,512,297 lines (28.8%)",
]
assert verdicts(marked(PARTICLES.replace("1_000_000", "100_000_000"))) == [
    "parallel by field, which saves 227,632,490 of 250,000,000 lines (91.1%)"
]
assert verdicts(marked(ANALYSIS)) == [
    "parallel by field, which saves 1,046,891 of 35,104,059 lines (3.0%)",
    "parallel by cluster, which saves 124,150,940 of 158,208,108 lines (78.5%)",
    "parallel line-aligned, which saves 22,008,371 of 56,065,539 lines (39.3%)",
]
