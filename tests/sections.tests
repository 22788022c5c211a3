// Streams that have a spacing, as they're written and then decoded from the start.

import surprises { Block, BlockId, CodeMap, Encoder, decode, encode }
import /test/support/layout { first_frame }
import /test/support/loop_map
import ./plain
import ./samples { Shapes, blocks_of, laps_of, mixed_blocks, mixed_map, noise, wander }

fn in_pieces(map: CodeMap, path: [BlockId], spacing: Int, piece_size: Int) -> List<u8> {
  var encoder = Encoder.new(map, spacing), stream = List<u8>()
  for piece in path.chunks(piece_size) {
    encoder.push(piece)
    encoder.push([])
    stream.append(encoder.take_bytes())
  }

  stream + encoder.finish()
}

fn expect_plain(blocks: [Block], path: [BlockId], spacing: Int) {
  map = CodeMap.new(blocks)
  stream = plain.encode_spaced(blocks, path, spacing)
  expect encode(map, path, spacing) == stream
  expect in_pieces(map, path, spacing, 1 + path.size % 97) == stream
  expect decode(map, stream) == path

  // A section takes at most 100 bytes more than it would as a stream of its own, less the header.
  if path.is_empty() { return }
  alone = path.chunks(spacing).map(steps => encode(map, steps).size - 12)
  expect stream.size - 12 <= alone.sum() + 100 * alone.size
}

test "generated paths with a spacing have the plain version's streams" (
  shapes: Shapes,
  seed: Int,
  extra: u8,
) {
  blocks = blocks_of(shapes)
  expect_plain(blocks, wander(blocks, seed, 400), 20 + 2 * Int(extra))
}

test "a path that ends at an index page's edge, or beside it, has the plain version's stream" {
  sections = each(0, 1, 2, 255, 256, 257, 512, 513)
  expect_plain(mixed_blocks, wander(mixed_blocks, 1, 2 * sections), 2)
}

test "a path with the largest spacing has the plain version's stream" {
  expect_plain(mixed_blocks, wander(mixed_blocks, 1, 100), Int.max_value())
}

test "sections that end while laps are being skipped have the plain version's stream" {
  set_time_limit(120s)
  expect_plain(mixed_blocks, laps_of(each(0..4), 60_000), 20_001)
}

test "sections of several frames have the plain version's stream, even if a last step fills one" {
  set_time_limit(120s)
  path = noise(15_000, 1)
  first_frame_steps = first_frame(encode(mixed_map(), path)).steps
  expect_plain(mixed_blocks, path, first_frame_steps + each(-1..=1))
}

test "10,000 laps in three sections take under 600 bytes, however they're split" {
  set_time_limit(120s)
  (map, path) = (loop_map.map(), loop_map.laps(10_000))
  stream = encode(map, path, spacing: 1_000_000)
  expect stream.size < 600
  expect in_pieces(map, path, 1_000_000, each(1, 7, 100_000)) == stream
  expect decode(map, stream) == path
}
