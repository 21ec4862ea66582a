#!/bin/sh
# Runs a long scan, and samples an array of ten billion records. The counts are worked out by hand.
set -eu

# Prints a program that reads the two ends of $1 records, which are $2 records apart.
scan() {
  cat <<END
record Particle
  f32 px
  u8[120] detail
  f32 py
end
array particles Particle $(($1 * $2))
for i $1
  set p particles + $2 * i * sizeof(Particle)
  load f32 p + Particle.px
  load f32 p + Particle.py
end
END
}

expect_verdict() {
  "$PROGRAM" > out
  grep -qxF "Recommended: $1" out || { cat out; exit 1; }
}

# A record takes two lines as declared, and a quarter of one when it's split.
scan 50000000 1 | expect_verdict 'split off unused, which saves 87,500,000 of 100,000,000 lines (87.5%)'

# Records that are far apart share no lines, so the split only ties with a reordering.
scan 1000000 10000 | expect_verdict 'packed, which saves 1,000,000 of 2,000,000 lines (50.0%)'

# This would take a day if it weren't summarized.
scan 1000000000000 1 | expect_verdict 'split off unused, which saves 1,750,000,000,000 of 2,000,000,000,000 lines (87.5%)'
