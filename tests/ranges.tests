// Ranges of streams that aren't damaged.

import random
import surprises { BlockId, CodeMap, NotSupplied, PastTheEnd, decode, encode }
import /bench/caller { open, supplied }
import /test/support/layout { first_frame }
import /test/support/loop_map
import /test/support/ranges { range }
import ./samples { Shapes, blocks_of, laps_of, mixed_blocks, mixed_map, noise, wander }

test "ranges of 10,000 laps, in any order" {
  spacing = each(none, some(1_000_000))
  stream = encode(loop_map.map(), loop_map.laps(10_000), spacing)
  if spacing is none { expect stream.size == 57 }

  var reader = open(loop_map.map(), stream)
  expect range(edit reader, stream, 2_319_997, 10) == [1, 3, 4]
  expect range(edit reader, stream, 999_998, 6) == [3, 1, 2, 3, 1, 2]
  expect range(edit reader, stream, 2_320_000, 10).is_empty()
  expect range(edit reader, stream, 2_320_001, 10) fails PastTheEnd { length: 2_320_000 }
  expect range(edit reader, stream, 0, 6) == [0, 1, 2, 3, 1, 2]
}

test "every range of a path that leaves the map, with every spacing" {
  path: List<BlockId> = [0, 1, 2, 900, 4_294_967_295, 3, 1, 3, 4]
  stream = encode(loop_map.map(), path, each(1..=10))
  expect decode(loop_map.map(), stream) == path

  var reader = open(loop_map.map(), stream)
  for first in 0..=9 {
    for count in 0..=10 {
      expect range(edit reader, stream, first, count) == path[first..].first_items(count)
    }
  }

  expect range(edit reader, stream, 4, 3) == [4_294_967_295, 3, 1]
  expect range(edit reader, stream, 7, Int.max_value()) == [3, 4]
  expect range(edit reader, stream, Int.max_value(), 0) fails PastTheEnd { length: 9 }
}

test "an empty path has only an empty range" {
  stream = encode(loop_map.map(), [], each(none, some(5)))
  var reader = open(loop_map.map(), stream)
  expect range(edit reader, stream, 0, 10).is_empty()
  expect range(edit reader, stream, 1, 0) fails PastTheEnd { length: 0 }
}

test "a range can start thousands of calls deep" {
  map = CodeMap.new([
    :call([2], 1),
    :jump([]),
    :jump([3, 5]),
    :call([2], 4),
    :jump([5]),
    :return_to([]),
  ])
  path = [0] + [BlockId(2), 3].repeat(5000) + [2, 5] + [BlockId(4), 5].repeat(5000) + [1]
  stream = encode(map, path, spacing: 1000)
  expect decode(map, stream) == path

  var reader = open(map, stream)
  expect reader.length() == 20_004
  expect range(edit reader, stream, 9999, 7) == [2, 3, 2, 5, 4, 5, 4]
  expect range(edit reader, stream, 20_000, 4) == [5, 4, 5, 1]
}

// Each range comes after one that was abandoned, and the last is the whole path.
fn expect_any_range(map: CodeMap, path: [BlockId], spacing: Int?, seed: Int) {
  stream = encode(map, path, spacing)
  var reader = open(map, stream), rng = random.new(seed)
  for _ in 0..5 {
    reader.start_range(rng.below(path.size), path.size)
    _ = reader.next((at, size) => supplied(stream, at, size))
    (first, count) = (rng.below(path.size + 1), rng.below(1 << rng.below(16)))
    expect range(edit reader, stream, first, count) == path[first..].first_items(count)
  }

  expect range(edit reader, stream, 0, path.size) == path
}

test "any range of a generated path is that part of it" (shapes: Shapes, seed: Int, extra: u8?) {
  set_time_limit(120s)
  blocks = blocks_of(shapes)
  expect_any_range(
    CodeMap.new(blocks),
    wander(blocks, seed, 600),
    extra.map(n => 10 + Int(n)),
    seed,
  )
}

test "a range that starts among skipped laps is that part of the path" (seed: Int, extra: u16?) {
  set_time_limit(120s)
  expect_any_range(mixed_map(), laps_of(seed, 60_000), extra.map(n => 10_000 + Int(n)), seed)
}

test "a range is right in sections with many frames, and with an index of many pages" {
  set_time_limit(120s)
  path = noise(60_000, 1)
  first_frame_steps = first_frame(encode(mixed_map(), path)).steps
  spacing = each(none, some(50), some(first_frame_steps), some(25_000))
  expect_any_range(mixed_map(), path, spacing, 1)
}

test "the last section is found, on either side of an index page's edge" {
  path = wander(mixed_blocks, 1, each(255, 256, 257, 512, 513))
  stream = encode(mixed_map(), path, 1)
  var reader = open(mixed_map(), stream)
  expect range(edit reader, stream, path.size - 3, 5) == path.last_items(3)
}

test "a range that's refused leaves nothing of the one before" {
  stream = encode(loop_map.map(), loop_map.laps(1), 100)
  var reader = open(loop_map.map(), stream)
  reader.start_range(0, 10)
  expect reader.start_range(233, 1) fails PastTheEnd { length: 232 }
  expect reader.next((at, size) => supplied(stream, at, size)) is none
}

test "a range fails while its bytes aren't supplied, and then carries on with no step lost" {
  set_time_limit(120s)
  path = noise(60_000, 1)
  stream = encode(mixed_map(), path, each(none, some(200), some(25_000)))
  var reader = open(mixed_map(), stream), steps = List<BlockId>(), fetches = 0, failures = 0
  refused = each(1..=4)
  reader.start_range(100, path.size)
  loop {
    _ = {
      piece = reader.next((at, size) => {
        fetches += 1
        if fetches == refused { none } else { supplied(stream, at, size) }
      }) else break

      steps.extend(piece)
    } catch NotSupplied(_) {
      failures += 1
    }
  }

  expect failures == 1 and steps == path[100..]
}
