# Notes

## Rules that must always hold
1. **The path comes back.** I get back what I put in, block for block, on any map of jumps, calls and returns. That holds where it was interrupted, where its calls were nested deeper than the return stack, and where it took an edge or a block that the map lacks. So any list of 32-bit block numbers is a path.
2. **A range is that part of the path.** It gives exactly those steps or fails, whatever I read before it.
3. **Damage never gives me a wrong step,** or a true one at the wrong number, and no bytes crash or hang my program, though a call may take as long as the stream's length implies. A stream that's cut short, has bytes added at its end or was made with another map is refused, both in decoding and on opening. Decoding from the start refuses damage anywhere, but damage to one section's steps spoils only the ranges that touch it.
4. **A block with one successor costs me nothing,** unless the path leaves the map.
5. **A regular loop costs me almost nothing,** however long it runs and however many times it's run. If its whole lap repeats exactly, stays on the map, has up to 100,000 steps and only has returns that go where the return stack says, going from 1,000 laps to 10,000 adds at most 32 bytes.
6. **A section costs up to 100 bytes,** plus setting up and learning the path afresh. If I give a spacing, one starts at each step whose number is a multiple of it, and rules 4 and 5 apply within each.
7. **Memory doesn't grow with the path** or its number of sections, so I can write and read billions of steps a piece at a time. docs/COSTS.md's figures for memory hold for every map and path.
8. **Decoding gives many millions of steps a second.** A settled lap is quick whatever the order of its arms, within the limits that docs/COSTS.md gives.
9. **Blocks that I never visit only cost me memory and the time to set up once.** After that, they make writing, decoding and ranges at most three times as slow, at any spacing.
10. **A range costs me only the sections that it touches,** however long the run. With a spacing, opening and reading it fetch those and at most 256 KB more, and decode no other. A section runs up to the start of the next, and bytes that are fetched twice count once. docs/COSTS.md's figures for a long range's time hold for every map and path.
11. **Pages cost about what one range does.** Paging forward takes about as long, and steps in a row are remembered about as long however I page through them. Remembering matters more than the speed of a long range, also in one that I abandon.

## Other rules
- A stream in any version of the format but 2, 3 or 4 is refused as `not_a_stream`.
- Decoding has no limit on steps unless I give one.
- A map that leads to a block past its own end is refused, and a map has fewer than 2^32 blocks.
- A call with no callees is a dead end, so every step out of it leaves the map.
- The order of a block's successors, and any repeats among them, make no difference.
- A stream is the same however its path was split between calls, and bytes that I've taken are never rewritten.
- Only the latest interruption is bookmarked. Coming back from an outer one is still exact, but costs a few bytes more.
- Once a decoder has failed, it always fails. Finishing one with steps unread is a failure too.
- The encoder panics after 2^51 right guesses in a row, which would take it days.
- A spacing below 1, or a first step or a count below 0, is my own mistake, and panics.
- A first step beyond the length is refused even with a count of 0, and that still abandons the range before.
- A stream with a spacing that's cut short or has bytes added is usually refused on opening as `damaged`, since its end doesn't show which happened.
- When a reader is full, it forgets the slot of up to 256 steps that it used longest ago.
- If a stream's bytes change while it's open, a range still gives the steps that it had on opening, or fails.
