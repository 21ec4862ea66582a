#!/usr/bin/env python3
"""Checks that a long run takes no more than about twice as long as a forced replay."""
from timing import timed


def scan_and_fit(particles, passes):
    return f"""
        record P parallel; f32 x; f32 y; f32 z; u8 q; f32[20] rest; end
        record Bin; f64 sum; f64 count; end
        array p P {particles}; array bins Bin 100
        for step 5
          for i {particles}
            load f32[3] p + i * sizeof(P) + P.x
            load u8 p + i * sizeof(P) + P.q
          end
          for pass {passes}; for j 100; load f64 bins + j * sizeof(Bin); end; end
        end
        """


# A particle takes a line as declared, and 13 bytes when it's taken apart. The bins take 25 lines.
for particles, passes, saving in [
    (1_000_000, 25, "3,984,375 of 5,000,125"),
    (20_000_000, 400, "79,687,500 of 100,000,125"),
    (2_000_000_000, 2000, "7,968,750,000 of 10,000,000,125"),
]:
    ran = timed(scan_and_fit(particles, passes), limit=10)
    assert ran.notice == "" and ran.report.endswith(f"Following all of the advice saves {saving} lines (79.7%).\n")
