# Reviews

## 2027-01-08, at 34e0610

**No bug found.** I tried these on the built program:
- About 62,000 random programs, each against a forced replay of itself, with marks, nested loops, chances, random visits and varied options. Some were replayed both times, so 1,267 were long ones picked for giving no notice of a replay, and ran on 1 to 4 cores. No report differed, and nothing panicked.
- Following `--declare` by hand for 14,190 programs, many with fixed fields, marks and clashing names: I pasted the records, rewrote the arrays and accesses, and ran the result. Each touched just the lines that the report promised.
- Odd text: an empty, cut or doubled file, a link, a byte order mark, CRLF, bad UTF-8, keywords as names, and the command's own output. Also a full disk.
- The edges: each option's limits, sums at 2^63, records and arrays at 2^48 bytes, 200,000 nested loops, a million statements, 2,000 arrays and a marked record of 1,000 fields.

### For the owner to decide
README.md or NOTES.md names each of these gaps, so none is a bug. The most harmful is first.

1. **A split can be recommended where reordering the fields does much better.** Here "split off unused" is recommended, at 48,245 lines against 48,507. Declaring the fields as `a c d b` touches 38,527, with no pointer. Should more orders be tried before a split is said to win?

       record R
         u32 a
         u64[6] b
         u64[6] c
         u64[3] d
       end
       array r R 10000
       for k 10000
         random i 10000
         load u32 r + i * sizeof(R) + R.a
         load u64[6] r + i * sizeof(R) + R.c
       end
       for k 10000
         random i 10000
         load u64[6] r + i * sizeof(R) + R.b
         load u64[6] r + i * sizeof(R) + R.c
       end
       for k 10000
         random i 10000
         load u32 r + i * sizeof(R) + R.a
       end

2. **Leaving out one type's advice can cost ten times the lines, with no warning.** With `--cache-lines 30`, this touches 320 lines as written, and 214 with all of the advice. Someone who pastes the easy changes, the padding for B and C, and puts off A's split, touches 3,394. Should "all but one type" be warned of too? That count is already in each type's `declared` row.

       record A
         u64 x
         u8[120] y
       end
       record B
         u64[6] x
       end
       record C
         u64[6] x
       end
       array a A 16
       array b B 999
       array c C 999
       for pass 100
         for i 16
           load u64 a + i * sizeof(A)
         end
         for i 8
           load u64[6] b + i * sizeof(B)
           load u64[6] c + i * sizeof(C)
         end
       end
       for i 99
         load u64[6] b + 5 * i * sizeof(B)
         load u64[6] c + 5 * i * sizeof(C)
       end

3. **A slow replay can give no notice.** In examples/particles.sim, make the array 100 million records, and replace the loop with one copy of it all: `load u8[16000000000] particles`. That took 50 s with nothing on standard error, since it's only one load. Should the million count uses of fields?
4. **One small irregular loop has the whole trace replayed.** With 100 million records, examples/particles.sim takes well under a second. Add `for k 3`, `load f64 particles + Particle.vertex + 8 * k` and `end`, and it takes 21 s, so 10 billion would take about half an hour. The notice does name the line.
5. **The order of the declarations can change the result.** I reversed the types in 4,000 programs from `rivals` in test/programs.py, with caches of 8 to 60 lines. In 21, following all of the advice then touched a different number of lines, by up to 3.1 times.

I also tried a layout that's too large to declare, and a program that touches only padding. Both do as NOTES.md says, and seem harmless.
