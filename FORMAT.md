# The stream format
A stream is in version 3, or in version 4 if it has a spacing. Numbers are little-endian. The guesses are part of the format, so a change to any table's size, hash or rule needs a new version. tests/plain.tests spells them all out in one place.

## Layout
| Bytes | The header |
|-|-|
| 4 | `SRP` and the version |
| 8 | The map's fingerprint |

| Bytes | Each frame |
|-|-|
| 1 | 1 in the last frame, and 0 in the others |
| 2 | The size of its turns |
| 2 | The size of its detours |
| 8 | The number of steps that it covers |
| | Its turns |
| | Its detours |
| 4 | The CRC-32 of the stream so far, leaving out the earlier checksums |

A frame ends with the step that brings the whole bytes of its turns and detours to 32 KiB. What has been learned about the path carries on into the next frame, but the codes below start afresh.

The fingerprint is the XXH64 of every block in order: a byte that's 0 for a jump, 1 for a call and 2 for a return, an 8-byte count, and that many 4-byte block numbers. Those are its successors, sorted and without repeats, and then for a call the block that it resumes at.

## Turns
A guess is made on leaving a jump or a call that has several successors, or a return that doesn't have exactly one. For each wrong guess, the turns hold the number of right guesses since the one before, and then a correction. They end with the number of right guesses that are left. Bits fill each byte from its lowest, and the last byte is padded with zeros.

**A distance** `d` is split into `k = scale / 256` low bits and a high part `h`. If `h` is at most 5, it's written as `h` zeros and a one. Otherwise `h - 5` has some width `w`, and is written as `5 + w` zeros, a one, and its `w - 1` lower bits. The low bits follow. `scale` starts at 768, and after each distance becomes `scale - scale / 16 + 16 * width(d)`.

**A correction** is a position `c` among `n` of the block's sorted successors. A return counts them all, and any other block leaves out the one that was guessed, so a two-way branch needs no bits. Let `w = width(n) - 1` and `s = 2^(w + 1) - n`. If `c < s`, it's written in `w` bits. Otherwise `(c + s) / 2` is, and then the remainder in one bit.

## Detours
A detour is a step that the map doesn't allow. The first step of a path is always one. Each starts with a LEB128 number, which is twice the distance in steps from the detour before (or the frame's start), plus its kind.
- **0, go to a block.** A zigzag LEB128 number follows, which is the block's difference from the last one that was given this way (or from 0). The exit of the block that was left isn't taken. Unless that's a dead end or outside the map, it becomes the *bookmark*.
- **1, resume.** The current block changes places with the bookmark, and the step is then taken from there as usual.

## Guesses
- **A return** is guessed from a ring of the last 1,024 calls. Going where it says counts as on the map, even if the return doesn't list that block. The exception is a return that lists exactly one block. That isn't guessed, and leaves the map by going to any other.
- **History tables** are looked up by three contexts: the branch's own last 16 bits of outcomes, and the last 12 and 48 bits of everyone's. A two-way branch adds up their weights, and a wider one takes the candidate with the most confidence.
- **A loop counter** on each branch counts the runs of its usual successor. It expects the same count again, a steady stride, or whatever followed the last three counts before. It overrules the tables once it has been right often enough, unless they've been doing better.
- **A lap** overrules them all. While one with a *period* of `n` choices is followed, a fork or a switch is guessed to make the choice that any of them made `n` choices ago, if it has that many successors. A fork that's guessed this way leaves the history tables' weights as they are.

## Finding a lap
A choice is a position among a fork's or a switch's sorted successors, and a path is taken to come after endless choices of 0. Each wrong guess of one drops the lap, and starts a search with each stride of 320, 160, 80, 40 and 20 in turn, until one finds a period. A search's reach is its stride squared. It's skipped unless there have been twice that many choices since it was last made, or since the start.

A search looks for the shortest period within its reach that would have guessed the last `reach + stride` choices, including the one that was just missed.

## Sections, in version 4
The path is cut into sections of as many steps as the spacing, and the last may be shorter. An empty path has one, with no steps. Each is written as the frames of a path of its own would be, from nothing learned and no open calls, except that the checksums carry on and no frame is marked as the last.

The rest is in frames that have no steps and no detours, and keep their contents where turns would be. A decoder starts afresh after any frame with no steps. After each section come the index pages that it completes, from the lowest level up, and then an empty frame, or after the last section the trailer.

| Bytes | The place of a section or an index page |
|-|-|
| 8 | Where its first frame starts in the stream |
| 8 | The size of its frames |
| 4 | The CRC-32 of the stream before it, which its first checksum carries on from |
| 4 | Its digest, which is the CRC-32 of its frames' checksums |

A frame's checksum only ties it to what comes before. The digests tie it to the trailer, so a reader checks a place's digest before it uses any of its frames.

**An index page** is one frame, which lists the places of 256 sections in order, or of 256 pages of the level below. The last page of a level may have fewer. Levels are added until one has a single page, which is the *root*. If there's only one section, that's the root.

| Bytes | The trailer, which is the last frame |
|-|-|
| 8 | The map's fingerprint again |
| 8 | The spacing |
| 8 | The number of steps in the path |
| 24 | The place of the root, which ends where the trailer starts |

## Version 2
It's still read, and differs only in that a search can miss a period. For each multiple `m` of the stride up to the reach, that search only tries the period `m - r`, where `r` is the largest number below the stride whose window has the same hash as that of `m`. The window of `a` is the `reach` choices before the last `a`. Its hash starts at 0, and for each choice from the oldest becomes `hash * 0x2c9277b5 + choice`, modulo 2^32.
