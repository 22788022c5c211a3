# Reviews

## 2027-01-09, of commit 2771ed5
I found no wrong step, lost step or panic on a stream as it was written. There are three bugs in what reading costs, and three things for the owner to decide. The coin map and the loop map are those of the paging ticket, and the times are from a shared Intel Xeon.

### What I tried
- About 40,000 generated maps of 1 to 6,000 blocks, with paths of up to a few million steps that have laps, calls, wide switches and interruptions. With a spacing or without, each gave the same stream however it was split, and decoded to its path. Each was then read in 40 ranges, some abandoned or left without bytes, by a caller that overwrote what it was lent. All were right.
- 600 streams with a stretch that was zeroed, shifted, random or from another run, before opening or between pages. Every range was right or failed.
- A file reached through a link, and one replaced or cut short between pages. Every page was right or failed.
- Paging forward, backward and with looks back, at several page sizes, and the times of different spacings and map sizes.

### Bugs
**1. A reader forgets after 20,480 steps, if the pages are short and I turn back.**
- Input: ten million coin tosses with no spacing. For each `p` from 0 to 1,099, read 20 steps from 9,000,000 + 20`p`, and then the page before it again. That's 22,000 steps in a row. Then supply no more bytes, and ask for 20 steps from 9,000,000.
- Right answer: those steps. The ticket says that steps already given come back with no fetching. README.md says that a reader remembers about the last 250,000, and NOTES.md only excepts scattered ranges.
- It did: failed with `NotSupplied`. Given bytes, it fetched 1,245,492 of them and took 0.4 s. Without the looks back, the page is remembered. With them, pages of 1, 20, 100 and 300 keep just 1,024, 20,480, 102,400 and 153,600 steps. Pages of 1,000 keep 256,000.

**2. With a spacing, blocks that are never visited make both ends up to 130 times as slow.**
- Input: the "luck of 1" program of test/large_map.stet, with its five million steps and its two million unvisited blocks, but with a spacing. The times leave out making the encoder and the decoder, as that test does.
- Right answer: about the time without those blocks. README.md says that they "make neither end more than three times as slow", and SPEC.md asks for many millions of steps a second. README.md does say that a section takes "longer on a large map" than 30 microseconds to set up, but here it takes 6 ms.
- It did: decoded in these times, and encoded in about the same. The last is 180,000 steps a second. The benchmark's own large program, with a spacing of 1,000, takes over 4 s for five million steps, against under 20 ms with none.

| Spacing | Without those blocks | With them |
|-|-:|-:|
| None | 7 ms | 9 ms |
| 1,000,000 | 8 ms | 42 ms |
| 100,000 | 15 ms | 305 ms |
| 10,000 | 38 ms | 2.9 s |
| 1,000 | 214 ms | 27 s |

**3. A long range of a regular loop that's read once takes three times as long as before paging.**
- Input: 4,310,000 laps of the loop map, which is a billion steps. Open the stream and read it all as one range, adding up every step.
- Right answer: about 50 ms, as at commit 0b6efe9. The ticket says "Ranges that I read only once stay about as fast", and README.md gives "nearly 60%" more than a `Decoder` as the worst case.
- It did: took 156 ms, where a `Decoder` took 51 ms. With a spacing of ten million it went from 58 to 178 ms. Each is the best of 45 runs. README.md's other figure, 0.1 s more for a billion steps, is right.

### For the owner to decide
**1. Should opening notice a short run that was saved over a longer one, without the file being cut?** Encode 10,000 laps of the loop map with a spacing of 100,000, which takes 2,162 bytes. Write a run of 185,000 steps with the same spacing, which takes 243, over its start. `Reader.open` accepts the file and gives the old length of 2,320,000. Ranges from step 400,000 on give the old run's steps with no warning, and earlier ones fail. Rule 13 says that a stream with bytes added at its end is refused on opening, and `decode` does refuse this one for that reason. But the file is also the old stream with damage at its start, which the rules let a reader open, so I don't count it as a bug.

**2. Is it all right that turning back to a forgotten page also loses the place to go on from?** NOTES.md already asks whether 250,000 steps are enough, and the ticket sets no limit. On the coin tosses with no spacing, read 1,000 steps from 0, a million from 8,000,000, and the first 1,000 again. Then 1,000 from 9,000,000 fetch 1.2 MB and take 0.4 s, though the ticket says that going on holds after turning back. Turning back 300 pages of 1,000 costs the same. So does each page when paging backward through steps not yet seen: 20 pages took 8 s.

**3. Should a reader have a limit on the work of one call, as `decode` has `max_steps`?** On a map where 0 and 1 jump to each other, take the 32-byte stream of 0, 1, 0, set its frame's steps to 2^56 and correct its checksum. It opens, and one `next` for its last ten steps was still running when I stopped it after 30 s. With 2^35 steps it took 7.6 s, so this would take about six months. Rule 10 says that no bytes hang my program. A caller can protect itself by checking `length()` first.

## 2027-01-09, a second review, of commit 3d88c7e
The code is as it was for the review above, so what that found still stands. I looked where it didn't, and again found no wrong step, lost step or panic. There are two more bugs, one in speed and one in memory, and four things for the owner to decide. The times are from a shared AMD EPYC.

### What I tried
- Streams from the package's own past. Commits 10961ff and 2408ce4 (version 2) and b099ffa (version 3) each wrote 1,200 generated paths, with 2.3 billion steps in all. They have long laps, laps whose hashes collide, and switches and calls with up to 1,100,000 successors. Today's code decoded them all, read ranges of them right, and wrote the same bytes as b099ffa.
- A file of 4.75 GB, as one section and as two, and a stream of 16,777,217 sections, which has four levels of index. Each was right in ranges and from the start, in under 5 MB of memory. So were counts of sections around 256, 512, 65,536 and 65,792.
- The README's two examples from another project, by `stet add`. Also a map that's a constant, 32 tasks that share it, and ten million steps pushed one at a time and decoded a byte at a time.
- The speed of paths that nearly repeat, of interrupted laps, and of a map with a wide switch that's never visited. None took as long as a second for ten million steps.
- What the README says of memory, of laps and of loops with a stride, and what odd returns cost.

### Bugs
**1. Some short laps through a switch are never just copied, and take about 100 times as long at both ends.**
- Input: a map of jumps, where 0 leads to 1, 2 or 3, and each of those leads to 0. The lap is 0, 1, 0, 1, 0, 2, 0, 2, 0, 3, 0, 3, as from a switch on `i / 2 % 3`. Repeat it for a billion steps, with no spacing. Push about 4,000 at a time, and decode with a caller that adds up every step.
- Right answer: about 60 ms at each end, as when the switch is on `i % 3`. README.md says that "a path that has settled into a lap of up to a million steps is only copied or compared". This one has settled, since its whole stream is 44 bytes.
- It did: gave the right steps in the times below, which are each the best of three. That's still 170 million steps a second, so SPEC.md is met. Such laps are common. On this map, 30 of the 243 laps of five choices are slow, and so were 66 of 100 random laps of 1,000 choices. With eight arms, 49 of 100 random laps of ten choices were. No lap that I tried with just two arms was.

| The arms in a lap | Encoding | Decoding | A range of the last ten steps |
|-|-:|-:|-:|
| 1, 2, 3, 1, 2, 3 | 57 ms | 66 ms | 31 ms |
| 1, 2, 2, 3, 3, 3 | 56 ms | 62 ms | 30 ms |
| 1, 1, 2, 2, 3, 3 | 6.1 s | 5.8 s | 6.4 s |
| 1, 1, 1, 2, 2, 2, 3, 3, 3 | 6.4 s | 6.3 s | 6.9 s |

**2. A map whose blocks have many successors takes up to 30 times the memory that the README gives.**
- Input: the maps below. In those with successors, block `i` lists the next so many blocks, going round at the end. Make eight decoders, or eight encoders, and divide the growth in resident memory by eight.
- Right answer: "about 1 MB, plus some 15 bytes for each block of the map, or 130 for one that branches", as README.md says. It only allows more for a switch with over 255 successors, and these have none.
- It did: took this much for each, at either end. That's about 20 bytes more for each successor of a switch or a return. Maps of just straight blocks, two-way branches or direct calls took what README.md says.

| Map | By the README | Measured |
|-|-:|-:|
| 100,000 jumps with 200 successors each | 14 MB | 405 MB |
| 100,000 jumps with 16 successors each | 14 MB | 46 MB |
| 100,000 returns that list 20 blocks each | 14 MB | 53 MB |
| 1,000,000 dead ends | 16 MB | 68 MB |

### For the owner to decide
**1. Should there be a way to save a run so far, in case its writer is killed?** Push 4,310,000 laps of the loop map with no spacing, and save `take_bytes()` after each, as the demo does. Before `finish`, that has saved just the 12-byte header, so none of the billion steps can be recovered. The more regular a run is, the more of it is at risk, and README.md doesn't say so. With a spacing of ten million, a `Decoder` recovers 990 million steps, but `Reader.open` refuses the file as `damaged`.

**2. Does a lap with an exception in it "fit the return stack", in rule 4?** Block 0 calls 2 and resumes at 1, 1 jumps to 0, 2 calls 4 and resumes at 3, 4 throws by a jump to the handler 5, 5 jumps to 3, and 3 returns. The lap 0, 2, 4, 5, 3, 1 stays on the map and is two calls deep. Going from 1,000 laps to 10,000 adds 2,250 bytes if 3 lists 1 and another block, and 18,000 if it lists none, where rule 4 allows 32. README.md does except a return that the stack gets wrong, but its only example is calls over 1,024 deep. Two related costs are as easy to miss:
- With empty lists, one return to an unexpected block makes the outer ones dear too. At the bottom of a plain recursion 1,000 deep, it added 2,003 bytes, against 1 with the callers listed.
- Listing one of a function's two callers is worse than listing neither. 10,000 laps that call it from both took 20,032 bytes, against 35. FORMAT.md says that going where the stack says "counts as on the map, even if the return doesn't list that block", which doesn't hold of a return that lists exactly one.

**3. Is it all right that retrying a range may never get there, if `fetch` fails now and then?** NOTES.md says that `next` then starts the section again, and the ticket allows that. On 100 million coin tosses with no spacing, 1,000 steps from 90,000,000 take 965 fetches, which all have to succeed in a row. When one in 100 failed at random, it took 7,433 tries and 753,000 fetches. With one in 20, it hadn't got there after 458 million fetches. A caller can retry inside its own `fetch` instead.

**4. Should "loops are learned if their counts are fixed or change by a fixed stride" hold whatever is in the loop?** On the loop map, 3,000 runs of 1, 2, 3 and so on passes take 45 bytes if the `if` is always taken. If it's on `i % 2`, they take 5,904, and on `i < 30` they take 4,777. Such a loop that's just one switch takes 44 bytes, or 4,772 if it leaves by two exits in turn. Nothing in these goes by chance, but no lap repeats, so rule 4 isn't broken.
