# What it costs
This page has the package's measurements and limits. [TERMS.md](TERMS.md) defines its words.

## Size and speed
These are runs of made-up programs, on one core of a busy Intel Xeon. They're encoded 4,000 steps at a time, and decoded from pieces of 64 KB by a caller that adds up every step. The first five have 500 million steps each, and the rest, which branch every two or three steps, have 200 million. The benchmark also checks every step, which it doesn't time.

    stet build bench/load.stet -o tmp/load && tmp/load 100

| Program | Blocks | Stream | Encoded a second | Decoded a second |
|-|-:|-:|-:|-:|
| Regular loops and patterns | 1,922 | 4.3 KB | 810 million | 1,000 million |
| The same, interrupted about every 10,000 steps | 1,922 | 283 KB | 780 million | 1,010 million |
| 30% of its `if`s and switches go by chance | 1,871 | 841 KB | 590 million | 840 million |
| All of them do | 2,111 | 2.7 MB | 690 million | 960 million |
| A large one, where 30% do | 383,126 | 1.1 MB | 410 million | 550 million |
| Nested loops whose whole lap repeats | 66 | 1.0 KB | 4,600 million | 6,600 million |
| Such loops, called in an order that goes by chance | 591 | 239 KB | 300 million | 370 million |
| Loops and recursion, where a third of the `if`s go by chance | 1,810 | 2.0 MB | 170 million | 220 million |

Those are medians, and runs on a quiet machine were about half as fast again.

Speed depends on how often a path branches, and how often it surprises. If every step is a coin toss, it takes 1.03 bits, and 20 to 30 million are decoded a second. The encoder is quickest when it's given hundreds of steps or more at a time.

Blocks that a path never visits cost memory, and the time to make an encoder, a decoder or a reader. Freeing that memory takes a moment too, which is part of `finish`. In between, they make no job over three times as slow, at any spacing.

## Loops and laps
Loops are learned if their counts are fixed or change by a fixed stride, though a loop whose count changes may cost bytes on each run if it branches on its counter.

A *lap* is a part of the path that repeats exactly, whatever loops, `if`s, switches and calls are in it. It's paid for once, so going from 1,000 laps to 10,000 adds at most 32 bytes. A billion steps of a loop with an `if` on its counter take 59 bytes. Once a lap has settled, it's also quick, since it's only copied or compared, whatever the order of its switches' arms. These are the limits:
- **A lap can have up to 102,400 branches,** which are the steps that leave a jump or a call with several successors. So any lap of that many steps fits. A longer one may cost some bytes each time round. To be copied, it also needs at least one branch, and at most a million steps. Any other is walked like the rest of a path.
- **It has to be noticed before it's free.** That takes about 15 times round, or 1,500 branches if it's short. A lap that's broken off has to be noticed again. So does one that's interrupted, if the interruption has branches.
- **It has to settle before it's quick,** which means that what's learned from it repeats too. That takes up to a few hundred times round, or some thousands of branches if it's short. It's a few milliseconds for a lap of 1,000 branches, and up to a second for one of 100,000.
- **What's learned from a switch may only repeat every few laps.** If that took over 1,000 laps, the lap would never settle. The most that has been seen is six.
- **The whole path has to repeat.** If something goes by chance within a loop's runs or between them, an `if` on its counter may cost a few bytes on each run.
- **Every step that leaves the map costs bytes,** even if it does so on each lap.
- **So does a return that the return stack gets wrong.** Calls that are nested over 1,024 deep can cause that, and so can an exception that skips a return, however shallow the calls are.

## Sections
A section takes about 60 bytes, and at most 100. It then has to learn the path afresh, open calls included, so all that's said of loops and laps applies within each section. Setting one up takes about 30 microseconds at each end, and a few nanoseconds for each different branch that the one before visited.

Opening a stream that has a spacing and reading a range fetch at most 256 KB outside the range's sections, and usually under 20 KB.

This is what a spacing of ten million costs on the same runs. The time is the median for opening a file that's in the system's cache and reading the last 4,000 steps of a section, which are the slowest to reach.

    stet build bench/ranges.stet -o tmp/ranges && tmp/ranges 100

| Program | Sections | With no spacing | With the spacing | A range |
|-|-:|-:|-:|-:|
| Regular loops and patterns | 50 | 4.3 KB | 193 KB | 6 ms |
| The same, interrupted about every 10,000 steps | 50 | 283 KB | 472 KB | 6 ms |
| 30% of its `if`s and switches go by chance | 50 | 841 KB | 938 KB | 7 ms |
| All of them do | 50 | 2.65 MB | 2.67 MB | 6 ms |
| A large one, where 30% do | 50 | 1.13 MB | 2.88 MB | 20 ms |
| Nested loops whose whole lap repeats | 20 | 1.0 KB | 22 KB | 7 ms |
| Such loops, called in an order that goes by chance | 20 | 239 KB | 277 KB | 15 ms |
| Loops and recursion, where a third of the `if`s go by chance | 20 | 1.96 MB | 1.99 MB | 27 ms |

Those times are from a quiet machine. With four billion steps of the last program, the stream grows from 39.5 MB to 40.1 MB, and a range takes no longer.

## Paging
**Going on.** A range that starts where the reader last stopped decoding, or later in that section, carries on from there. It makes no difference if you've since abandoned a range, asked for no steps, been refused a first step or turned back to steps that are remembered. So paging pays for reaching its first page once. On ten million coin tosses with no spacing, 1,000 steps from 9,000,000 take 0.25 seconds and fetch 1.2 MB. The next 99 pages take 3 ms between them, and their bytes have already been fetched.

**Turning back.** Steps that are remembered come back as part of any range. They're kept in 1,024 slots of up to 256 steps in a row, so there are never over 262,144. Pages that adjoin share slots, whatever their size, and whether you go forward or backward, look back or read in several places by turns. Scattered ones can't, so there's room for 250 pages of 1,000 from anywhere in the run, or 1,000 separate short ranges. Giving a page again makes it recent again, and the steps of a range that you abandon are remembered like any others.

**Jumping.** Any other range is decoded from the start of its section, so a spacing still limits what a jump costs, or turning back a long way. Turning back to steps that were forgotten may also lose the place to go on from.

## Long ranges
A reader copies steps to remember them, even in a range that's read only once, since you may abandon it anywhere. That adds 0.1 to 0.4 seconds to a billion steps, so the quicker a path is to decode, the more it shows:
- **A lap that runs on for millions of steps** in one range and one section takes under 60% more than with a `Decoder`, and usually about 10%. Only its last steps are copied.
- **At worst, a range takes up to three times as long as a `Decoder`.** The most that has been measured is two and a half, on a loop with no other branch that's run again and again for 20,000 passes of 16 steps. Laps that are interrupted, broken off or cut by a section every few hundred thousand steps take about 75% more.

These are the times for 100 million steps with no spacing, on an Intel Xeon, by a caller that adds up every step.

    stet build bench/pages.stet -o tmp/pages && tmp/pages 100

| Program | With a `Decoder` | As one range | In pages of 1,000 |
|-|-:|-:|-:|
| Regular loops and patterns | 87 ms | 106 ms | 112 ms |
| The same, interrupted about every 10,000 steps | 87 ms | 102 ms | 107 ms |
| 30% of its `if`s and switches go by chance | 107 ms | 128 ms | 133 ms |
| All of them do | 92 ms | 126 ms | 136 ms |
| A large one, where 30% do | 176 ms | 204 ms | 214 ms |
| Nested loops whose whole lap repeats | 19 ms | 21 ms | 39 ms |
| Such loops, called in an order that goes by chance | 238 ms | 263 ms | 268 ms |
| Loops and recursion, where a third of the `if`s go by chance | 405 ms | 437 ms | 427 ms |

## Memory
Each encoder, decoder and reader has its own copy of the map. It takes at most 1.5 MB plus these bytes for each block, visited or not, and at least half of that. Successors are counted without repeats.

| Block | Bytes |
|-|-|
| A jump with no successors | 115 |
| A jump with one | 5, but 180 for every 16th in a chain of them, counted from its end, and for one in each circle. So a long chain takes 16 a block. |
| A return that lists one, or a call with no callees | 180 |
| A jump with two successors, or a call with one callee | 250 |
| A jump with more, or any other return | 160, and 21 for each successor |
| A call with several callees | 225, and 21 for each callee |
| Any block that's listed by those of the last two rows | 64 more, however many list it |

So 100,000 jumps need up to 58 MB with 16 successors each, and 444 MB with 200. 100,000 returns that list 20 blocks each need up to 66 MB, and a million dead ends 117 MB. The `CodeMap` itself takes no more than that, or twice as much while it's being made.

Running adds a little more, however long the path is:
- **Finding and copying a lap** takes up to 30 MB, plus 300 bytes for each different branch in it. That's for a lap of a million steps through wide switches, and one of a few hundred steps takes about 200 KB.
- **The stream's bytes** are kept until you take them from an encoder, or until a decoder has decoded them.
- **A reader** takes up to 6 MB more than a decoder. That's 1 MB for the steps that it remembers, and the rest is mostly for a copy of a long lap.
