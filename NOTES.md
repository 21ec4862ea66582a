# Notes

## Rules that must always hold
1. In a proposal, every field appears exactly once. It's aligned, lies inside its part of the record, and overlaps neither another field nor the pointer. One that I marked as fixed keeps its offset, in the main record.
2. The recommended layout touches the fewest lines of those that were tried, after counting any pointer and the loads through it, and with the rest of the advice followed. A tie goes to a layout that keeps the record in one piece, then to a split, and last to a parallel one. Within a kind, it goes to the first one listed.
3. Following all of the advice never makes my program touch more lines than as written. Nor does following any one type's, or the first few types', unless the report warns of exactly that choice. Every warning's counts are true.
4. An access is credited to the fields whose bytes it touched, and two fields count as used together only on the same record.
5. Every layout is measured on the same trace. A report is the same whether that trace was summarized or replayed, on any number of cores.
6. A replay tells me that it's slow as soon as the first one passes 1,000,000 loads and stores, 10,000,000 uses of fields or 100,000,000 statements: once, and before any later fault's message. One that's within all three limits prints no notice.
7. A long run never takes much more than twice as long as a forced replay.
8. A parallel layout is proposed only for a type that I marked, and within my limit. Its count is just what my program would touch if I rewrote it by hand with an array for each part.
9. `--declare` only adds to the report. Its declarations are a valid program by themselves, and have each field of a changed type exactly once, with its own type.
10. A record that's padded for lines gets the same rule at every size.

## Other rules
- A load through a split record's pointer costs only the lines that it touches. Waiting for one load before the next can start isn't counted.
- Cold records form a second array, in the same order.
- Loads and stores count alike. An access needn't be aligned.
- An access that spans several fields or records is one use of each field, in order of address.
- There's one window for the whole trace, so uses of other records take up room in it.
- Two fields join a cluster if their pair's count is more than half of the busier one's uses. A cluster is as hot as its busiest field.
- A record that's never used gets no proposals.
- A proposal that's the same as an earlier one isn't shown. Nor is a parallel one that has fewer than two parts, or the same parts and sizes as an earlier one in another order.
- In a parallel layout, fixed fields leave their groups and empty groups vanish before the limit is applied.
- A numbered part's fields go from offset 0 with no gaps, most aligned first and ties as declared. Before any padding for lines, a part's size is the end of its last field, rounded up to its fields' largest alignment. That goes for `main` too, which keeps the gaps before its fixed fields.
- Types of record are compared in the order declared, and then again until no recommendation changes. So a different order can give different advice.
- A change that does harm alone is still recommended if it wins with the rest of the advice.
- A name has to be defined above its use, and is then known to the end of the program. A register is 0 until it's set, and a finished loop leaves its count in its register.
- After a fault, no report is printed.
- Toward the notice's limits, each load or store counts once, even if it spans several fields or only padding. A `chance` is a statement whether or not it's taken, and a loop's pass counts as it begins. Declarations don't count, and nor does a statement that faults.
- Standard output and the exit code are the same whether or not the notice can be written.
- A declaration keeps a length of 1 if I wrote one, as in `u8[1]`.
- `--declare` numbers its padding through all of a type's parts. A name is taken wherever my program defines it, even below the record or in code that never runs.
