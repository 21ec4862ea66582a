"""Times the built program. It counts processor time on one core, since scripts run side by side."""
import resource
from collections import namedtuple

from command import run

Timed = namedtuple("Timed", "report notice seconds")


class TooSlow(AssertionError):
    pass


def timed(source, *options, limit=60):
    before = resource.getrusage(resource.RUSAGE_CHILDREN).ru_utime
    ran = run(source, *options, cores=1, preexec_fn=lambda: resource.setrlimit(resource.RLIMIT_CPU, (int(limit) + 1,) * 2))
    seconds = resource.getrusage(resource.RUSAGE_CHILDREN).ru_utime - before
    if seconds > limit:
        raise TooSlow(f"this took over {limit:.1f} s: {options} {source}")
    assert ran.returncode == 0, ran.stderr
    return Timed(ran.stdout, ran.stderr, seconds)
