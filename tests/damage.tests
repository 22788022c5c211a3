// Ranges of streams that are damaged.

import crc
import surprises { BadStream, BlockId, PastTheEnd, decode, encode }
import /bench/caller { open, supplied }
import /test/support/layout { Span, spans_of }
import /test/support/loop_map
import /test/support/ranges { Source, range }
import ./samples { mixed_blocks, mixed_map, noise, wander }

fn spans_with_steps(stream: [u8]) -> List<Span> {
  spans_of(stream).filter(span => span.frame.steps > 0)
}

test "with any bit flipped, decoding is refused, and each range is as before or fails" {
  set_time_limit(120s)
  (map, path) = (loop_map.map(), loop_map.laps(10_000))
  var stream = encode(map, path, each(none, some(1_000_000)))
  mask = u8(1) << each(0..8)
  for at in 0..stream.size {
    stream[at] ^= mask
    expect decode(map, stream) fails BadStream(_)
    _ = {
      var source = Source { stream }, reader = source.open(map)
      expect reader.length() == 2_320_000
      expect range(edit reader, stream, 2_320_001, 10) fails PastTheEnd { length: 2_320_000 }
      for (first, count) in [(2_319_997, 10), (999_998, 6), (2_320_000, 10), (0, 6)] {
        _ = source.reads(edit reader, path, first, count)
      }
    } catch BadStream(_) {}

    stream[at] ^= mask
  }
}

test "damage to any byte of a section spoils that section, and no other" {
  path = wander(mixed_blocks, 2, 200)
  stream = encode(mixed_map(), path, 50)
  for number, span in spans_with_steps(stream) {
    for at in span.start..span.end {
      var damaged = copy stream
      damaged[at] ^= 0x10
      var source = Source { stream: damaged }, reader = source.open(mixed_map())
      expect not source.reads(edit reader, path, 0, 200)
      expect reader.next((from, size) => supplied(damaged, from, size)) fails BadStream.damaged
      for other in 0..4 {
        expect source.reads(edit reader, path, 50 * other, 50) == (other != number)
      }
    }
  }
}

test "a section that's left out, or swapped with the next, gives no step at the wrong number" {
  // The sections are all the same size, so the swapped ones are just where the index says.
  path = List.filled_by(4, i => List.filled(10, BlockId(20 + i))).flatten()
  stream = encode(mixed_map(), path, 10)
  [_, b, c, _] = spans_with_steps(stream) else panic("there are four")
  expect b.end - b.start == c.end - c.start

  left_out = stream[..b.start] + stream[c.start..]
  expect decode(mixed_map(), left_out) fails BadStream.damaged
  expect open(mixed_map(), left_out) fails BadStream.damaged

  swapped = concat([
    stream[..b.start],
    stream[c.start..c.end],
    stream[b.end..c.start],
    stream[b.start..b.end],
    stream[c.end..],
  ])

  expect decode(mixed_map(), swapped) fails BadStream.damaged
  var source = Source { stream: swapped }, reader = source.open(mixed_map())
  for number in 0..4 {
    expect source.reads(edit reader, path, 10 * number, 10) == (number is 0 | 3)
  }
}

// That's what is left if a file is being overwritten when its writer stops. The other run's frames
// have good checksums, which carry on from the true ones before them.
test "a stream that's partly overwritten by another run gives none of that run's steps" {
  set_time_limit(120s)
  (path, spacing) = (noise(50_000, 1), each(2000, 25_000))
  var other_path = copy path
  other_path[each(100, 20_000, 26_000)] ^= 1
  (stream, other) = (encode(mixed_map(), path, spacing), encode(mixed_map(), other_path, spacing))
  expect stream.size == other.size

  for span in spans_of(other).filter(span => span.end < other.size - 100) {
    torn = other[..span.end] + stream[span.end..]
    var source = Source { stream: torn }, reader = source.open(mixed_map())
    _ = source.reads(edit reader, path, 0, path.size)
  }
}

test "a stream that's overwritten in the middle of a range gives none of the other run's steps" {
  (path, spacing) = (noise(50_000, 1), each(none, some(50_000)))
  var other_path = copy path
  other_path[30_000] ^= 1
  (stream, other) = (encode(mixed_map(), path, spacing), encode(mixed_map(), other_path, spacing))
  var reader = open(mixed_map(), stream), steps = List<BlockId>()
  reader.start_range(0, path.size)
  steps.extend(reader.next((at, size) => supplied(stream, at, size)) else panic("it has steps"))
  _ = {
    while reader.next((at, size) => supplied(other, at, size)) is some(piece) {
      steps.extend(piece)
    }
  } catch BadStream(:damaged) {}

  expect 20_000 < steps.size <= 30_000 and path.starts_with(steps)
}

test "a stream that's overwritten between two pages gives none of the other run's steps" {
  (path, spacing) = (noise(50_000, 1), each(none, some(50_000)))
  var other_path = copy path
  other_path[30_000] ^= 1
  (stream, other) = (encode(mixed_map(), path, spacing), encode(mixed_map(), other_path, spacing))
  var source = Source { stream }, reader = source.open(mixed_map())
  expect source.reads(edit reader, path, 0, 1000)
  source.stream = other
  expect not source.reads(edit reader, path, 29_500, 1000)
}

test "another run's sections and index pages give no steps under a stream's own root" {
  (path, other_path) = (List.filled(300, BlockId(20)), List.filled(300, BlockId(21)))
  (stream, other) = (encode(mixed_map(), path, 1), encode(mixed_map(), other_path, 1))
  root = spans_of(stream).last_items(2)[0]
  torn = other[..root.start] + stream[root.start..]
  var source = Source { stream: torn }, reader = source.open(mixed_map())
  for first in [0, 255, 299] { expect not source.reads(edit reader, path, first, 1) }
}

test "a long run of zeros in a section is refused after a few fetches" {
  var stream = encode(mixed_map(), noise(60_000, 1), 60_000)
  stream[spans_of(stream)[3].start..stream.size - 100].fill(0)
  var source = Source { stream }, reader = open(mixed_map(), stream)
  reader.start_range(59_000, 10)
  expect reader.next((at, size) => source.fetch(at, size)) fails BadStream.damaged
  expect source.fetches.size < 10
}

// Changes the contents of the root page and the trailer, and then mends the checksums over them.
fn forged(take stream: List<u8>, changes: [(u8, u8)]) -> List<u8> {
  [page, trailer] = spans_of(stream).last_items(2) else panic("it has both")
  contents = [page, trailer].flat_map(
    span => List.filled_by(span.frame.turns.size, i => span.payloads_start() + i)
  )

  for (at, byte) in changes { stream[contents[Int(at) % contents.size]] = byte }

  // The four bytes before a frame are the checksum that it carries on from, and the last four that
  // the trailer holds are the root's digest.
  (page_end, trailer_end) = (page.checksum_start(), trailer.checksum_start())
  checksum = crc.crc32(stream.load_le32(page.start - 4), stream[page.start..page_end])
  stream.store_le32(page_end, checksum)
  stream.store_le32(trailer_end - 4, crc.crc32(0, checksum.le_bytes()))
  stream.store_le32(trailer_end, crc.crc32(checksum, stream[trailer.start..trailer_end]))
  stream
}

test "no forged index crashes a reader, or makes a range end early" (changes: [(u8, u8); 2]) {
  true_stream = encode(mixed_map(), wander(mixed_blocks, 2, 120), 50)
  expect forged(true_stream, []) == true_stream

  stream = forged(true_stream, changes)
  var reader = open(mixed_map(), stream) catch BadStream(_) { return }
  for first in [0, reader.length() / 2, max(reader.length() - 5, 0)] {
    steps = range(edit reader, stream, first, 100) catch BadStream(_) { continue }
    expect steps.size == min(100, reader.length() - first)
  }
}
