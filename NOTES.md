# Notes

## Open questions about the spec
None.

## Rules that must always hold
1. I get back the path that I put in, block for block, even where it was interrupted or left the map.
2. Calls nested deeper than the return stack still come back right.
3. A block with one successor costs me nothing, unless the path leaves the map.
4. A regular loop costs me almost nothing, however long it runs and however many times it's run. If its whole lap repeats exactly, stays on the map, fits the return stack and has up to 100,000 steps, going from 1,000 laps to 10,000 adds at most 32 bytes. A lap only fits the stack if each return goes where the stack says.
5. A stream that's damaged, cut short or read with the wrong map is refused. It never gives me a wrong step, and never crashes my program.
6. I can write and read billions of steps a piece at a time, in memory that doesn't grow with the path, and decode many millions of them a second.
7. A path leaves the map by an edge that the map lacks, or by a block that it lacks, so any list of 32-bit block numbers is a path.
8. The map says whether each block is a jump, a call or a return, and a call names the block that it resumes at.
9. If I give a spacing, a section starts at each step whose number is a multiple of it. A section costs up to 100 bytes, plus setting up and learning the path afresh, and rules 3 and 4 apply within each. With no spacing, my stream is byte for byte as it was in version 3.
10. A range gives exactly those steps of my path, or fails. Damage never gives me a wrong step, or a true one at the wrong number, and no bytes crash or hang my program. A call may take as long as the stream's length implies.
11. A range costs me only the sections that it touches, however long the run. With a spacing, opening and reading it fetch those and at most 256 KB more, and decode no other. A section runs up to the start of the next, and bytes that are fetched twice count once.
12. Damage to one section's steps spoils only the ranges that touch it. Decoding from the start refuses damage anywhere.
13. A stream that's cut short, has bytes added at its end or was made with another map is refused on opening.
14. Memory doesn't grow with the path or its number of sections, in writing or in reading.
15. A range gives the same steps whatever I read before it.
16. Paging forward through a run costs about what reading it as one range does.
17. Steps in a row are remembered about as long as if I'd read them as one range, however I page through them. That matters more than the speed of a long range, also in one that I abandon.
18. Blocks that I never visit only cost me memory and the time to set up once. After that, they make writing, decoding and ranges at most three times as slow, at any spacing.
19. A settled lap is quick whatever the order of its arms, within the limits that README.md gives.
20. README.md's figures for memory and for a long range's time hold for every map and path.

## Other rules
- Streams are written in version 3 of the format, or in version 4 if they have a spacing, and version 2 is read too. Any other, such as version 1, is refused as `not_a_stream`.
- Decoding has no limit on steps unless I give one.
- A map that leads to a block past its own end is refused, and a map has fewer than 2^32 blocks.
- A call with no callees is a dead end, so every step out of it leaves the map.
- The order of a block's successors, and any repeats among them, make no difference.
- A stream is the same however its path was split between calls, and bytes that I've taken are never rewritten.
- Only the latest interruption is bookmarked. Coming back from an outer one is still exact, but costs a few bytes more.
- Once a decoder has failed, it always fails. Finishing one with steps unread is a failure too.
- The encoder panics after 2^51 right guesses in a row, which would take it days.
- A range that runs past the end stops there. A first step beyond the length is refused, even with a count of 0, and the failure gives the length.
- A stream with no spacing is read as one section, and opening it checks all of its bytes.
- A spacing below 1, or a first step or a count below 0, is my own mistake, and panics.
- A stream with a spacing that's cut short or has bytes added is usually refused on opening as `damaged`, since its end doesn't show which happened.
- A range that starts where the stream last stopped decoding, or later in that section, carries on from there. Abandoning a range, turning back to steps that are remembered, asking for no steps and being refused a first step all leave that place as it is.
- Steps that an open stream remembers come back with no fetching or decoding, in any range. When it's full, it forgets the slot of up to 256 steps that it used longest ago.
- If a stream's bytes change while it's open, a range still gives the steps that it had on opening, or fails.
- Starting a range abandons the one before, even if the new one is refused.
