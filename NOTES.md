# Notes

## Open questions about the spec
1. Which loops count as regular? It's built for those in rule 4, and these still cost bytes on every lap. Each would take more memory or a new version of the format to mend.
   - A lap with over 102,400 branches. Two nested loops with an `if` on `i < j` are free at 220 by 220, but cost 288 bytes a lap at 230 by 230.
   - Calls that are over 1,024 deep. A lap that goes 5,000 deep cost from 2 to 4,000 bytes.
   - A regular loop with a coin toss between its runs, which cost 1.6 bytes a run where the toss is one bit.
   - A step that leaves the map on every lap, which costs about 4 bytes each time.
2. Should `decode` have a limit on steps by default? It has none, so a stream of under 50 bytes can ask for more memory than there is. A limit would refuse some true streams unless the caller raised it.
3. Have any streams in version 2 been kept? It's assumed so. If not, the code that reads them can go.

## Rules that must always hold
1. I get back the path that I put in, block for block, even where it was interrupted or left the map.
2. Calls nested deeper than the return stack still come back right.
3. A block with one successor costs me nothing, unless the path leaves the map.
4. A regular loop costs me almost nothing, however long it runs and however many times it's run. If its whole lap repeats exactly, stays on the map, fits the return stack and has up to 100,000 steps, going from 1,000 laps to 10,000 adds at most 32 bytes.
5. A stream that's damaged, cut short or read with the wrong map is refused. It never gives me a wrong step, and never crashes my program.
6. I can write and read billions of steps a piece at a time, in memory that doesn't grow with the path, and decode many millions of them a second.
7. A path leaves the map by an edge that the map lacks, or by a block that it lacks, so any list of 32-bit block numbers is a path.
8. The map says whether each block is a jump, a call or a return, and a call names the block that it resumes at.

## Other rules
- Streams are written in version 3 of the format, and version 2 is read too. Any other, such as version 1, is refused as `not_a_stream`.
- A map that leads to a block past its own end is refused, and a map has fewer than 2^32 blocks.
- A call with no callees is a dead end, so every step out of it leaves the map.
- The order of a block's successors, and any repeats among them, make no difference.
- A stream is the same however its path was split between calls.
- Only the latest interruption is bookmarked. Coming back from an outer one is still exact, but costs a few bytes more.
- Once a decoder has failed, it always fails. Finishing one with steps unread is a failure too.
- The encoder panics after 2^51 right guesses in a row, which would take it days.
