# Notes

## Open questions
- **When does a memory line count as touched again?** The spec doesn't say. Here a line counts each time that it's touched while it isn't in the machine's cache, so a second scan of a large array costs as much as the first. With a cache that holds all the data, that's the number of distinct lines.
- **What does a load through a split record's pointer cost?** Here it costs the lines that it touches, like any other access: the pointer's, and then the field's. The time spent waiting for one load before the next can start isn't counted.
- **Where does the trace come from?** The spec gives no format. Here the command runs a small program on its own machine, since a trace of billions of records is too large to keep in a file.

## Rules that must always hold
1. Every field appears exactly once in a proposal.
2. In a proposal, every field is aligned, lies inside its record, and overlaps neither another field nor the pointer.
3. A field that I marked as fixed keeps its offset, in the main record.
4. A split is recommended only if it touches fewer lines than every unsplit layout, after counting the pointer and the loads through it.
5. Following the advice never makes my program touch more lines.
6. An access is credited to the fields whose bytes it touched, and two fields count as used together only on the same record.
7. Every layout is measured on the same trace.
