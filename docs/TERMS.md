# Terms
The code, the tests and the other pages each use these words in one sense.

## Maps and paths
| Term | Meaning |
|-|-|
| map | A program's blocks of code, each with the *successors* that can come after it. |
| path | The blocks that a run of the program visited, in order. Each visit is a *step*, and steps are numbered from 0. |
| junction | A block that does more than go on to the next one. |
| stretch | The steps from one junction to the next. |
| branch | A fork or a switch. A *fork* is a jump with two successors. A *switch* is a jump with more, or a call with several callees. |
| choice | The successor that a branch takes, as its position among them all once they're sorted. |
| pass, trip | A pass is one time through a loop, and a trip is how many passes it makes before it's left. |

## Guessing
| Term | Meaning |
|-|-|
| end | The encoder or the decoder. |
| walk | An end's place on the map, with all that it has learned. |
| visits | The branches that a walk has left since it started, which are all that it has to forget. |
| miss | A wrong guess. |
| glide | Going from junction to junction for as long as the guesses are right. A *spin* is the part of one that makes many passes of a simple loop at once. |
| lap | Steps that a path repeats exactly, again and again. |
| period | The number of choices after which a lap's choices repeat. A lap has a whole number of periods, and usually one. |
| round | As many laps as it takes for all that's learned to repeat too, which is usually one. Rounds can be skipped. |
| rehearsal | Walking ahead to find a round, and then putting the walk back as it was. |
| echo | The steps of rounds that are skipped, which the encoder only compares and the decoder only copies. |

## Streams
[FORMAT.md](../FORMAT.md) has their layout.

| Term | Meaning |
|-|-|
| stream | The bytes that a path is compressed to. |
| surprise | A turn or a detour. A *turn* records a miss, and a *detour* a step that the map doesn't allow. |
| frame | A part of a stream with its own checksum. Its turns and its detours are its two *payloads*. |
| section | A run of steps that can be decoded without those before it. The *spacing* is how many steps each has. |
| place | Where some frames are in a stream, with a *digest* that tells them from any others. |
| index | The tree of *index pages* that gives each section's place. |

## Reading
| Term | Meaning |
|-|-|
| batch | The steps that a decoder has ready. |
| range | The steps that a reader is asked for. It gives them a *piece* at a time, and a *page* is one of many short ranges. |
| cursor | Where a reader last stopped decoding. |
| memory | What a reader remembers of the steps that it has given, as src/memory.stet explains. |
| excerpt | Remembered steps in a row, which fill one of the memory's slots or a part of it. |
| gap | Steps that are known to be in no excerpt. |
| backlog | A long run of laps that has yet to be stored in slots. |
| capacity, room | Capacity is all that something can hold, and room is how much of that is left. |
