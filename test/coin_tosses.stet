// Checks what ranges of ten million coin tosses fetch, and which of them are spoiled by damage.

import random
import surprises { BadStream, BlockId, CodeMap, Reader }

const length = 10_000_000

// What a range may fetch besides its sections.
const allowance = 256_000

fn toss_map() -> CodeMap { CodeMap.new([:jump([0, 1]), :jump([0, 1])]) }

fn check(is_true: Bool, rule: Str) {
  if not is_true { panic("it's not so that {rule}") }
}

// A stream, and how many of its bytes have been fetched.
type Source { stream: List<u8>, fetched: Int = 0 }

fn Source.fetch(edit self, at: Size, size: Size) -> List<u8>? {
  @fetched += size
  @stream[at..at + size]
}

fn Source.open(edit self) -> Reader {
  @fetched = 0
  Reader.open(toss_map(), @stream.size, (at, size) => @fetch(at, size))
}

// Returns false if the range fails. The steps that it gave have to be true either way.
fn Source.reads(edit self, edit reader: Reader, path: [BlockId], first: Int, count: Int) -> Bool {
  var left = path[first..first + count]
  reader.start_range(first, count)
  _ = {
    while reader.next((at, size) => @fetch(at, size)) is some(steps) {
      check(left.starts_with(steps), "a range gives true steps")
      left = left[steps.size..]
    }
  } catch BadStream(_) {
    return false
  }

  check(left.is_empty(), "a range gives all of its steps")
  true
}

fn decodes(stream: [u8], path: [BlockId]) -> Bool {
  decoded = surprises.decode(toss_map(), stream) catch BadStream(_) { return false }
  check(decoded == path, "a stream decodes to its path")
  true
}

// Returns where each section starts, and then the stream's size.
fn section_starts(stream: [u8], spacing: Int) -> List<Int> {
  var starts = List<Int>(), at = 12, step = 0
  while at < stream.size {
    steps = Int(stream.load_le64(at + 5))
    if steps > 0 and step % spacing == 0 { starts.push(at) }
    step += steps
    at += 17 + Int(stream.load_le16(at + 1)) + stream.load_le16(at + 3)
  }

  starts + [stream.size]
}

fn check_fetches(path: [BlockId], spacing: Int) {
  var source = Source { stream: surprises.encode(toss_map(), path, spacing) }
  check(decodes(source.stream, path), "a whole stream is accepted")
  starts = section_starts(source.stream, spacing)

  // With a spacing of 100, the second of these crosses a page's edge at every level.
  for (first, count) in [(9_950_000, 1000), (6_553_599, 2), (1_234_567, 2_000_000)] {
    var reader = source.open()
    check(source.reads(edit reader, path, first, count), "an undamaged range is read")
    touched = starts[(first + count - 1) / spacing + 1] - starts[first / spacing]
    Console.print("spacing {spacing}: fetched {source.fetched} bytes for sections of {touched}")
    check(source.fetched <= touched + allowance, "little is fetched besides the sections")
    if count == 1000 and spacing <= 100_000 { check(source.fetched < 300_000, "a look is cheap") }
  }
}

fn check_damage(path: [BlockId]) {
  stream = surprises.encode(toss_map(), path, 100_000)
  [a, b, c] = section_starts(stream, 100_000)[3..6] else panic("that's three")

  var flipped = Source { stream }
  flipped.stream[a + 5000] ^= 4
  var reader = flipped.open()
  check(not flipped.reads(edit reader, path, 300_000, 100_000), "a damaged section fails")
  check(flipped.reads(edit reader, path, 200_000, 100_000), "the one before it is read")
  check(flipped.reads(edit reader, path, 400_000, 100_000), "the one after it is read")
  check(not decodes(flipped.stream, path), "a flipped bit is refused")

  left_out = stream[..a] + stream[b..]
  swapped = concat([stream[..a], stream[b..c], stream[a..b], stream[c..]])
  for damaged in [left_out, swapped] {
    check(not decodes(damaged, path), "a section that's out of place is refused")
    var source = Source { stream: damaged }
    reader = source.open() catch BadStream(_) { continue }
    for first in 0..length by 100_000 { _ = source.reads(edit reader, path, first, 100_000) }
  }
}

fn main() {
  var rng = random.new(1)
  path = List.filled_by(length, _ => BlockId(rng.below(2)))
  for spacing in [100, 100_000, 3_000_000] { check_fetches(path, spacing) }
  check_damage(path)
}
