# Reviews

## 2027-01-09, of commit 2771ed5
I found no wrong step, lost step or panic on a stream as it was written. There are three bugs in what reading costs, and three things for the owner to decide. The coin map and the loop map are those of the paging ticket, and the times are from a shared Intel Xeon.

### What I tried
- About 40,000 generated maps of 1 to 6,000 blocks, with paths of up to a few million steps that have laps, calls, wide switches and interruptions. With a spacing or without, each gave the same stream however it was split, and decoded to its path. Each was then read in 40 ranges, some abandoned or left without bytes, by a caller that overwrote what it was lent. All were right.
- 600 streams with a stretch that was zeroed, shifted, random or from another run, before opening or between pages. Every range was right or failed.
- A file reached through a link, and one replaced or cut short between pages. Every page was right or failed.
- Paging forward, backward and with looks back, at several page sizes, and the times of different spacings and map sizes.

### Bugs
**1. A reader forgets after 20,480 steps, if the pages are short and I turn back.**
- Input: ten million coin tosses with no spacing. For each `p` from 0 to 1,099, read 20 steps from 9,000,000 + 20`p`, and then the page before it again. That's 22,000 steps in a row. Then supply no more bytes, and ask for 20 steps from 9,000,000.
- Right answer: those steps. The ticket says that steps already given come back with no fetching. README.md says that a reader remembers about the last 250,000, and NOTES.md only excepts scattered ranges.
- It did: failed with `NotSupplied`. Given bytes, it fetched 1,245,492 of them and took 0.4 s. Without the looks back, the page is remembered. With them, pages of 1, 20, 100 and 300 keep just 1,024, 20,480, 102,400 and 153,600 steps. Pages of 1,000 keep 256,000.

**2. With a spacing, blocks that are never visited make both ends up to 130 times as slow.**
- Input: the "luck of 1" program of test/large_map.stet, with its five million steps and its two million unvisited blocks, but with a spacing. The times leave out making the encoder and the decoder, as that test does.
- Right answer: about the time without those blocks. README.md says that they "make neither end more than three times as slow", and SPEC.md asks for many millions of steps a second. README.md does say that a section takes "longer on a large map" than 30 microseconds to set up, but here it takes 6 ms.
- It did: decoded in these times, and encoded in about the same. The last is 180,000 steps a second. The benchmark's own large program, with a spacing of 1,000, takes over 4 s for five million steps, against under 20 ms with none.

| Spacing | Without those blocks | With them |
|-|-:|-:|
| None | 7 ms | 9 ms |
| 1,000,000 | 8 ms | 42 ms |
| 100,000 | 15 ms | 305 ms |
| 10,000 | 38 ms | 2.9 s |
| 1,000 | 214 ms | 27 s |

**3. A long range of a regular loop that's read once takes three times as long as before paging.**
- Input: 4,310,000 laps of the loop map, which is a billion steps. Open the stream and read it all as one range, adding up every step.
- Right answer: about 50 ms, as at commit 0b6efe9. The ticket says "Ranges that I read only once stay about as fast", and README.md gives "nearly 60%" more than a `Decoder` as the worst case.
- It did: took 156 ms, where a `Decoder` took 51 ms. With a spacing of ten million it went from 58 to 178 ms. Each is the best of 45 runs. README.md's other figure, 0.1 s more for a billion steps, is right.

### For the owner to decide
**1. Should opening notice a short run that was saved over a longer one, without the file being cut?** Encode 10,000 laps of the loop map with a spacing of 100,000, which takes 2,162 bytes. Write a run of 185,000 steps with the same spacing, which takes 243, over its start. `Reader.open` accepts the file and gives the old length of 2,320,000. Ranges from step 400,000 on give the old run's steps with no warning, and earlier ones fail. Rule 13 says that a stream with bytes added at its end is refused on opening, and `decode` does refuse this one for that reason. But the file is also the old stream with damage at its start, which the rules let a reader open, so I don't count it as a bug.

**2. Is it all right that turning back to a forgotten page also loses the place to go on from?** NOTES.md already asks whether 250,000 steps are enough, and the ticket sets no limit. On the coin tosses with no spacing, read 1,000 steps from 0, a million from 8,000,000, and the first 1,000 again. Then 1,000 from 9,000,000 fetch 1.2 MB and take 0.4 s, though the ticket says that going on holds after turning back. Turning back 300 pages of 1,000 costs the same. So does each page when paging backward through steps not yet seen: 20 pages took 8 s.

**3. Should a reader have a limit on the work of one call, as `decode` has `max_steps`?** On a map where 0 and 1 jump to each other, take the 32-byte stream of 0, 1, 0, set its frame's steps to 2^56 and correct its checksum. It opens, and one `next` for its last ten steps was still running when I stopped it after 30 s. With 2^35 steps it took 7.6 s, so this would take about six months. Rule 10 says that no bytes hang my program. A caller can protect itself by checking `length()` first.
