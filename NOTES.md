# Notes

## Open question
- Should a replay's notice count anything else? One can be within all three limits of rule 11 and still be slow, if a single field is many gigabytes long, the window is huge or there are hundreds of types. The ticket says that such a replay prints no notice, so it doesn't.

## Rules that must always hold
1. Every field appears exactly once in a proposal.
2. In a proposal, every field is aligned, lies inside its part of the record, and overlaps neither another field nor the pointer.
3. A field that I marked as fixed keeps its offset, in the main record.
4. A split is recommended only if it touches fewer lines than every unsplit layout that was tried, after counting the pointer and the loads through it, and with the rest of the advice followed. An unsplit layout keeps the record in one piece, so a split wins a tie with a parallel one.
5. Following all of the advice never makes my program touch more lines.
6. An access is credited to the fields whose bytes it touched, and two fields count as used together only on the same record.
7. Every layout is measured on the same trace.
8. A report is the same whether its trace was summarized or replayed, on any number of cores.
9. If I follow any one type's advice, or the first few types', my program touches no more lines than as written, unless the report warns of exactly that choice.
10. Every warning's counts are true.
11. A long replay always tells me so near its start, whatever makes it long: once, and before any later fault's message. It's long as soon as the first replay passes 1,000,000 loads and stores, 10,000,000 uses of fields or 100,000,000 statements. One that's within all three limits prints no notice.
12. A parallel proposal's count is just what my program would touch if I rewrote it by hand with an array for each part.
13. A parallel layout is proposed only for a type that I marked, and within my limit.
14. A parallel layout is recommended only if it touches fewer lines than every layout of another kind that was tried, with the rest of the advice followed.
15. The declarations that `--declare` prints are a valid program by themselves, and have each field of a changed type exactly once, with its own type.
16. The report is the same with `--declare` as without it.
17. A record that's padded for lines gets the same rule at every size.
18. A long run never takes much more than twice as long as a forced replay.

## Other rules
- A line counts at each miss, so a second scan of a large array costs as much as the first.
- A load through a split record's pointer costs only the lines that it touches: the pointer's, and then the field's. Waiting for one load before the next can start isn't counted.
- The trace always comes from running a program in the small language. There's no format for a recorded one.
- A split or a parallel layout has to beat only the layouts that were tried.
- Loads and stores count alike. An access needn't be aligned.
- An access that spans several fields or records is one use of each field, in order of address. Padding is ignored, in every layout.
- There's one window for the whole trace, so uses of other records take up room in it.
- Two fields join a cluster if their pair's count is more than half of the busier one's uses. A cluster is as hot as its busiest field.
- Cold records form a second array, in the same order. Every use of a cold field loads the pointer again.
- A proposal that's the same as an earlier one isn't shown. Nor is a parallel one that has fewer than two parts, or the same parts and sizes as an earlier one in another order.
- A tie goes to an unsplit layout, then to a split, and last to a parallel one. Within a kind, the first one listed is recommended.
- In a parallel layout, fixed fields leave their groups and empty groups vanish before the limit is applied. The groups beyond it join the last part.
- A numbered part's fields go from offset 0 with no gaps, most aligned first and ties as declared. Before any padding for lines, a part's size is the end of its last field, rounded up to its fields' largest alignment. That goes for `main` too, which keeps the gaps before its fixed fields.
- Types of record are compared in the order declared, and then again until no recommendation changes. So a different order can give different advice.
- A change needn't win alone. It's still recommended, and the report warns if it does harm alone.
- A record that's never used gets no proposals.
- A name has to be defined above its use, and is then known to the end of the program. A register is 0 until it's set, and a finished loop leaves its count in its register.
- After a fault, no report is printed.
- Toward a long replay's limits, each load or store counts once, even if it spans several fields or only padding. A `chance` is a statement whether or not it's taken, and a loop's pass counts as it begins. Declarations don't count, and nor does a statement that faults.
- Standard output and the exit code are the same whether or not the notice of a replay can be written.
- A declaration keeps a length of 1 if I wrote one, as in `u8[1]`.
- Padding is numbered through all of a type's parts, and a name for it that's taken gets underscores like any other.
- A name is taken wherever my program defines it, even below the record or in code that never runs.
- If a recommended part is larger than the machine's memory, no record can have its layout. `--declare` then prints a comment that says so, and the type's fields as I declared them.
