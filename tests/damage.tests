// Ranges of streams that are damaged.

import crc
import surprises { BadStream, BlockId, PastTheEnd, Reader, decode, encode }
import /test/support/loop_map
import ./samples { mixed_blocks, mixed_map, noise, open, range, read_into }
import ./samples { supplied, wander }

// Returns whether it was read to its end. The steps that it gave have to be true either way.
fn is_read(edit reader: Reader, stream: [u8], path: [BlockId], first: Int, count: Int) -> Bool {
  expected = path[first..].first_items(count)
  var steps = List<BlockId>()
  read_into(edit steps, edit reader, stream, first, count) catch BadStream(_) {
    expect expected.starts_with(steps)
    return false
  }

  expect steps == expected
  true
}

// Where a frame is in its stream, and how many steps it has.
data Span { start: Int, end: Int, steps: Int }

fn frames_of(stream: [u8]) -> List<Span> {
  var frames = List<Span>(), start = 12
  while start < stream.size {
    end = start + 17 + stream.load_le16(start + 1) + stream.load_le16(start + 3)
    frames.push(Span { start, end, steps: Int(stream.load_le64(start + 5)) })
    start = end
  }

  frames
}

test "with any bit flipped, decoding is refused, and each range is as before or fails" {
  set_time_limit(120s)
  (map, path) = (loop_map.map(), loop_map.laps(10_000))
  var stream = encode(map, path, each(none, some(1_000_000)))
  mask = u8(1) << each(0..8)
  for at in 0..stream.size {
    stream[at] ^= mask
    expect decode(map, stream) fails BadStream(_)
    _ = {
      var reader = open(map, stream)
      expect reader.length() == 2_320_000
      expect range(edit reader, stream, 2_320_001, 10) fails PastTheEnd { length: 2_320_000 }
      for (first, count) in [(2_319_997, 10), (999_998, 6), (2_320_000, 10), (0, 6)] {
        _ = is_read(edit reader, stream, path, first, count)
      }
    } catch BadStream(_) {}

    stream[at] ^= mask
  }
}

test "damage to any byte of a section spoils that section, and no other" {
  path = wander(mixed_blocks, 2, 200)
  stream = encode(mixed_map(), path, 50)
  for number, frame in frames_of(stream).filter(frame => frame.steps > 0) {
    for at in frame.start..frame.end {
      var damaged = copy stream
      damaged[at] ^= 0x10
      var reader = open(mixed_map(), damaged)
      expect not is_read(edit reader, damaged, path, 0, 200)
      expect reader.next((from, size) => supplied(damaged, from, size)) fails BadStream.damaged
      for other in 0..4 {
        expect is_read(edit reader, damaged, path, 50 * other, 50) == (other != number)
      }
    }
  }
}

test "a section that's left out, or swapped with the next, gives no step at the wrong number" {
  // The sections are all the same size, so the swapped ones are just where the index says.
  path = List.filled_by(4, i => List.filled(10, BlockId(20 + i))).flatten()
  stream = encode(mixed_map(), path, 10)
  [_, b, c, _] = frames_of(stream).filter(frame => frame.steps > 0) else panic("there are four")
  expect b.end - b.start == c.end - c.start

  left_out = stream[..b.start] + stream[c.start..]
  expect decode(mixed_map(), left_out) fails BadStream.damaged
  expect open(mixed_map(), left_out) fails BadStream.damaged

  swapped = concat([
    stream[..b.start],
    stream[c.start..c.end],
    stream[b.end..c.start],
    stream[b.start..b.end],
    stream[c.end..],
  ])

  expect decode(mixed_map(), swapped) fails BadStream.damaged
  var reader = open(mixed_map(), swapped)
  for number in 0..4 {
    expect is_read(edit reader, swapped, path, 10 * number, 10) == (number is 0 | 3)
  }
}

// That's what is left if a file is being overwritten when its writer stops. The other run's frames
// have good checksums, which carry on from the true ones before them.
test "a stream that's partly overwritten by another run gives none of that run's steps" {
  set_time_limit(120s)
  (path, spacing) = (noise(50_000, 1), each(2000, 25_000))
  var other_path = copy path
  other_path[each(100, 20_000, 26_000)] ^= 1
  (stream, other) = (encode(mixed_map(), path, spacing), encode(mixed_map(), other_path, spacing))
  expect stream.size == other.size

  for frame in frames_of(other).filter(frame => frame.end < other.size - 100) {
    torn = other[..frame.end] + stream[frame.end..]
    var reader = open(mixed_map(), torn)
    _ = is_read(edit reader, torn, path, 0, path.size)
  }
}

test "nor does one that's overwritten in the middle of a range" {
  (path, spacing) = (noise(50_000, 1), each(none, some(50_000)))
  var other_path = copy path
  other_path[30_000] ^= 1
  (stream, other) = (encode(mixed_map(), path, spacing), encode(mixed_map(), other_path, spacing))
  var reader = open(mixed_map(), stream), steps = List<BlockId>()
  reader.start_range(0, path.size)
  steps.extend(reader.next((at, size) => supplied(stream, at, size)) else panic("it has steps"))
  _ = {
    while reader.next((at, size) => supplied(other, at, size)) is some(piece) {
      steps.extend(piece)
    }
  } catch BadStream(:damaged) {}

  expect 20_000 < steps.size <= 30_000 and path.starts_with(steps)
}

test "nor does one that's overwritten between two pages" {
  (path, spacing) = (noise(50_000, 1), each(none, some(50_000)))
  var other_path = copy path
  other_path[30_000] ^= 1
  (stream, other) = (encode(mixed_map(), path, spacing), encode(mixed_map(), other_path, spacing))
  var reader = open(mixed_map(), stream)
  expect is_read(edit reader, stream, path, 0, 1000)
  expect not is_read(edit reader, other, path, 29_500, 1000)
}

test "nor does one that has another run's sections and pages, under its own root" {
  (path, other_path) = (List.filled(300, BlockId(20)), List.filled(300, BlockId(21)))
  (stream, other) = (encode(mixed_map(), path, 1), encode(mixed_map(), other_path, 1))
  root = frames_of(stream).last_items(2)[0]
  torn = other[..root.start] + stream[root.start..]
  var reader = open(mixed_map(), torn)
  for first in [0, 255, 299] { expect not is_read(edit reader, torn, path, first, 1) }
}

test "a long run of zeros in a section is refused after a few fetches" {
  var stream = encode(mixed_map(), noise(60_000, 1), 60_000), fetches = 0
  stream[frames_of(stream)[3].start..stream.size - 100].fill(0)
  var reader = open(mixed_map(), stream)
  reader.start_range(59_000, 10)
  expect reader.next((at, size) => {
    fetches += 1
    supplied(stream, at, size)
  }) fails BadStream.damaged

  expect fetches < 10
}

// Changes the contents of the root page and the trailer, and then mends the checksums over them.
fn forged(take stream: List<u8>, changes: [(u8, u8)]) -> List<u8> {
  [page, trailer] = frames_of(stream).last_items(2) else panic("it has both")
  contents = [page, trailer].flat_map(
    frame => List.filled_by(frame.end - frame.start - 17, i => frame.start + 13 + i)
  )

  for (at, byte) in changes { stream[contents[Int(at) % contents.size]] = byte }
  checksum = crc.crc32(stream.load_le32(page.start - 4), stream[page.start..page.end - 4])
  stream.store_le32(page.end - 4, checksum)
  stream.store_le32(trailer.end - 8, crc.crc32(0, checksum.le_bytes()))
  stream.store_le32(trailer.end - 4, crc.crc32(checksum, stream[trailer.start..trailer.end - 4]))
  stream
}

test "no forged index crashes a reader, or makes a range end early" (changes: [(u8, u8); 2]) {
  true_stream = encode(mixed_map(), wander(mixed_blocks, 2, 120), 50)
  expect forged(true_stream, []) == true_stream

  stream = forged(true_stream, changes)
  var reader = open(mixed_map(), stream) catch BadStream(_) { return }
  for first in [0, reader.length() / 2, max(reader.length() - 5, 0)] {
    steps = range(edit reader, stream, first, 100) catch BadStream(_) { continue }
    expect steps.size == min(100, reader.length() - first)
  }
}
