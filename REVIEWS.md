# Reviews

## 2027-01-08, at 34e0610

**No bug found.** I tried these on the built program:
- About 62,000 random programs, each against a forced replay of itself, with marks, nested loops, chances, random visits and varied options. Some were replayed both times, so 1,267 were long ones picked for giving no notice of a replay, and ran on 1 to 4 cores. No report differed, and nothing panicked.
- Following `--declare` by hand for 14,190 programs, many with fixed fields, marks and clashing names: I pasted the records, rewrote the arrays and accesses, and ran the result. Each touched just the lines that the report promised.
- Odd text: an empty, cut or doubled file, a link, a byte order mark, CRLF, bad UTF-8, keywords as names, and the command's own output. Also a full disk.
- The edges: each option's limits, sums at 2^63, records and arrays at 2^48 bytes, 200,000 nested loops, a million statements, 2,000 arrays and a marked record of 1,000 fields.

### For the owner to decide
README.md or NOTES.md names each of these gaps, so none is a bug. The most harmful is first.

1. **A split can be recommended where reordering the fields does much better.** Here "split off unused" is recommended, at 48,245 lines against 48,507. Declaring the fields as `a c d b` touches 38,527, with no pointer. Should more orders be tried before a split is said to win?

       record R
         u32 a
         u64[6] b
         u64[6] c
         u64[3] d
       end
       array r R 10000
       for k 10000
         random i 10000
         load u32 r + i * sizeof(R) + R.a
         load u64[6] r + i * sizeof(R) + R.c
       end
       for k 10000
         random i 10000
         load u64[6] r + i * sizeof(R) + R.b
         load u64[6] r + i * sizeof(R) + R.c
       end
       for k 10000
         random i 10000
         load u32 r + i * sizeof(R) + R.a
       end

2. **Leaving out one type's advice can cost ten times the lines, with no warning.** With `--cache-lines 30`, this touches 320 lines as written, and 214 with all of the advice. Someone who pastes the easy changes, the padding for B and C, and puts off A's split, touches 3,394. Should "all but one type" be warned of too? That count is already in each type's `declared` row.

       record A
         u64 x
         u8[120] y
       end
       record B
         u64[6] x
       end
       record C
         u64[6] x
       end
       array a A 16
       array b B 999
       array c C 999
       for pass 100
         for i 16
           load u64 a + i * sizeof(A)
         end
         for i 8
           load u64[6] b + i * sizeof(B)
           load u64[6] c + i * sizeof(C)
         end
       end
       for i 99
         load u64[6] b + 5 * i * sizeof(B)
         load u64[6] c + 5 * i * sizeof(C)
       end

3. **A slow replay can give no notice.** In examples/particles.sim, make the array 100 million records, and replace the loop with one copy of it all: `load u8[16000000000] particles`. That took 50 s with nothing on standard error, since it's only one load. Should the million count uses of fields?
4. **One small irregular loop has the whole trace replayed.** With 100 million records, examples/particles.sim takes well under a second. Add `for k 3`, `load f64 particles + Particle.vertex + 8 * k` and `end`, and it takes 21 s, so 10 billion would take about half an hour. The notice does name the line.
5. **The order of the declarations can change the result.** I reversed the types in 4,000 programs from `rivals` in test/programs.py, with caches of 8 to 60 lines. In 21, following all of the advice then touched a different number of lines, by up to 3.1 times.

I also tried a layout that's too large to declare, and a program that touches only padding. Both do as NOTES.md says, and seem harmless.

## 2027-01-08, at b69eab4

**Two bugs found. In both, a summary takes minutes where seconds would do, and prints no notice.** I found no wrong count and no panic. The last review compared counts, so I mostly timed programs. Times are for four cores. I tried:
- Programs with several phases, rare but heavy branches, other seeds, and loops that seldom access anything.
- 1,800 random programs that begin with a scan of 10 billion records, with lines of 8 to 4,096 bytes, caches of 1 to 8,192 lines, windows up to 1,024, and 1 to 9 cores. The 764 that were summarized within 4 s all matched a forced replay with a short scan in its place. I didn't compare the rest: 727 gave notice of a replay, and 309 were still running.
- 50 types with a cache of up to 4 million lines (13 s), and 100 types in a replay of under a million loads (9 s).
- Malformed numbers and statements, a loop that reuses its register, and a marked record whose fields are all fixed.

### Bugs

1. **A short loop over a small table, after a long scan, takes minutes.** This is a simulation that scans its particles and then iterates a fit over 100 bins, five times:

       record P parallel
         f32 x
         f32 y
         f32 z
         u8 q
         f32[20] rest
       end
       record Bin
         f64 sum
         f64 count
       end
       array p P 20_000_000
       array bins Bin 100
       for step 5
         for i 20_000_000
           load f32[3] p + i * sizeof(P) + P.x
           load u8 p + i * sizeof(P) + P.q
         end
         for pass 400
           for j 100
             load f64 bins + j * sizeof(Bin)
           end
         end
       end

   - **Right:** seconds, and at worst about as long as a replay, which README.md gives as the slow way. The scans alone (`for pass 0`) and the 200,000 loads of bins alone (`for i 0`) each take 0.03 s or less. Forcing a replay of the whole program, by adding `chance 0/1`, `load u8 0` and `end`, prints the same report in 31 s.
   - **Seen:** 216 s, with nothing on standard error.
   - It needs no mark. With unmarked records, one scan of 10 million and 25,000 loads of bins took 6.5 s, against 2.3 s for a replay. After a scan of 100 million, 60,000 such loads took 40 s.

2. **The seed alone turns 3 seconds into more than 3 minutes.** One particle in 100 is checked against a whole table:

       record P parallel
         u8 flag
         f32[20] rest
       end
       record C
         u8 mask
       end
       array p P 800_000_000
       array c C 100_000
       for i 800_000_000
         load u8 p + i * sizeof(P)
         chance 1/100
           for j 100_000
             load u8 c + j
           end
         end
       end

   - **Right:** a few seconds with any seed, since the traces are alike: their counts differ by about 0.1%. Seeds 1, 2 and 3 take 2.7, 6.1 and 5.8 s.
   - **Seen:** 203 s with `--seed 9`, with nothing on standard error.
   - A similar unmarked program, with 200 million records, took 0.3 to 0.6 s with seeds 1 to 3, but 21 s with seed 9, 19 s with 96 and 7 s with 45. With those three, the chance first succeeds in the loop's first or second pass. Cut to 20,000 passes, such a program matched its replay with all three.

### For the owner to decide

1. **A replay with a rare selection can run for minutes with no notice.** This took 204 s in silence, since it makes only about 300,000 loads. That keeps rule 11 in NOTES.md. The last review's third point was about one wide load, and counting uses of fields wouldn't cover this. Should the million count statements too?

       record P
         f32[3] x
       end
       array p P 10_000_000_000
       for i 10_000_000_000
         chance 1/100_000
           for j 3
             load f32 p + i * sizeof(P) + 4 * j
           end
         end
       end

2. **A record of under 8 bytes gets no "line-aligned" proposal,** and neither README.md nor NOTES.md says so. With 100,000 random loads of a whole `u16[3]` record, from an array of a million, the advice is to keep the declared layout, at 105,709 lines. Padded to 8 bytes, it touches 99,575. A 12-byte record does get the proposal. Should a small one?
