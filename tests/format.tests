// The stream's exact bytes. People keep streams, so these mustn't change unless the version does.

import codec
import random
import surprises { BadStream, Block, BlockId, CodeMap, Encoder }
import /bench/caller { open }
import /bench/made_up { Program, Recipe }
import /test/support/loop_map
import /test/support/ranges { range }
import /test/support/regular { Kind, draw }
import ./plain
import ./samples { Shapes, balanced_lap, blocks_of, laps_of, mixed_blocks, wander }

fn expect_plain(blocks: [Block], path: [BlockId]) {
  map = CodeMap.new(blocks)
  stream = plain.encode(blocks, path)
  expect surprises.encode(map, path) == stream
  expect surprises.decode(map, stream) == path

  var encoder = Encoder.new(map)
  for piece in path.chunks(1 + path.size % 97) { encoder.push(piece) }
  expect encoder.finish() == stream
}

fn from_hex(digits: Str) -> List<u8> { codec.from_hex(digits) else panic("it's hex") }

fn expect_ranges(map: CodeMap, stream: [u8], path: [BlockId]) {
  var reader = open(map, stream)
  expect reader.length() == path.size
  for first in [path.size - 3, 0, path.size / 2] {
    expect range(edit reader, stream, first, 1000) == path[first..].first_items(1000)
  }
}

test "a stream, worked by hand" {
  // The first guess is the lower successor, and so are the next two, of which the last is wrong.
  // That's the distances 2 and 0, each a one and three low bits. The only detour is the start.
  stream = surprises.encode(CodeMap.new([:jump([1]), :jump([1, 2]), :jump([])]), [0, 1, 1, 1, 2])
  expect stream[12..25] == [1, 1, 0, 2, 0, 5, 0, 0, 0, 0, 0, 0, 0]
  expect stream[25..stream.size - 4] == [0b000_1_010_1, 0, 0]
}

test "a stream in version 1 is refused as another version" {
  stream = from_hex("5352500160dec149963583b80101000200050000000000000015000016b5fbc1")
  map = CodeMap.new([:jump([1]), :jump([1, 2]), :jump([])])
  expect surprises.decode(map, stream) fails BadStream.not_a_stream
}

test "a stream in version 2 is still read" {
  stream = from_hex(
    "53525002bf122099ef75974b0119000200a05a00000000000080380340366603100d804d6c006200b60168009c03"
      + "0038950100000e506e0c"
  )
  expect surprises.decode(loop_map.map(), stream) == loop_map.laps(100)
  expect_ranges(loop_map.map(), stream, loop_map.laps(100))
}

test "a stream in version 2 is read even if its writer missed a lap, as that version could" {
  stream = from_hex(
    "53525002aea16ca6a41a45a3014a000200020800000000000031773227d39aeff6f96efe7dfe040002dc0cdb77fb"
      + "d8d9bf8f03c0803583ed1c63cbfe8703d07d985b8cfbf70074c31ccefd7b001c38debbf7037838debbf70378"
      + "38debbf7037800c0550000ad752695"
  )
  map = CodeMap.new(List.filled(3, Block.jump([0, 1, 2])))
  lap = List.filled_by(205, i => BlockId(if i < 64 { 2 * (u64(i).count_ones() % 2) } else { 1 }))
  expect surprises.decode(map, stream) == lap.repeat(10)
  expect surprises.encode(map, lap.repeat(10)).size < stream.size
  expect_ranges(map, stream, lap.repeat(10))
}

test "generated paths have the plain version's streams" (shapes: Shapes, seed: Int) {
  blocks = blocks_of(shapes)
  expect_plain(blocks, wander(blocks, seed, 400))
}

test "runs of made-up programs have the plain version's streams" {
  var program = Program.new(Recipe { functions: 3, luck: 0.3, interrupt_gap: 500 }, each(0..4))
  var path = List.filled(10_000, BlockId(0))
  program.run(edit path)
  expect_plain(program.blocks(), path)
}

test "loops of every kind have the plain version's stream" {
  trips =
    List.filled(30, 20) + List.filled_by(20, i => i) + [3, 40, 9].repeat(8) + [0, 0, 0, 5, 1, 1]
  path = trips.flat_map(trip => List.filled(trip, BlockId(0)) + [1])
  expect_plain([:jump([0, 1]), :jump([0, 1])], path)
}

test "simple loops that are left early or late have the plain version's streams" (seed: Int) {
  set_time_limit(120s)
  var rng = random.new(seed)
  (length, trip) = (rng.between(1, 18), 1 + rng.below(1 << rng.between(2, 7)))

  // The loop's exit is the lower or the higher of its successors.
  (first, exit) = if rng.chance(0.5) { (0, BlockId(length)) } else { (1, BlockId(0)) }
  body = List.filled_by(length, i => BlockId(first + i))
  var blocks = List.filled_by(length + 1, id => Block.jump([BlockId((id + 1) % (length + 1))]))
  blocks[body[length - 1]] = :jump([body[0], exit])

  // Trips that are all alike make the counter certain.
  usual = List.filled(3 + 63 / u64(trip).bit_width(), trip + 1)
  trips = usual + [rng.between(1, 2 * trip + 2)] + usual
  var path = trips.flat_map(passes => body.repeat(passes) + [exit])
  for _ in 0..2 {
    path.insert(rng.below(path.size), BlockId(rng.below(length + 2)))
  }

  expect_plain(blocks, path)
}

test "a circle of blocks with one successor each has the plain version's stream" {
  length = each(1, 2, 5, 16, 17, 40)
  blocks = List.filled_by(length, id => Block.jump([BlockId((id + 1) % length)]))
  circling = List.filled_by(4200, step => BlockId(step % length))
  expect_plain(blocks, circling + circling[..77])
}

test "broken and interrupted laps have the plain version's streams" (kind: Kind, seed: Int) {
  var rng = random.new(seed)

  // The plain version is slow on wide switches.
  sample = draw(kind, rng.between(1, 300), seed, max_successors: 5)
  var path = sample.lap.repeat(25)
  for _ in 0..4 { path.insert(rng.below(path.size), BlockId(rng.below(6))) }
  expect_plain(sample.blocks, path)
}

test "skipped laps with calls and switches have the plain version's streams" {
  set_time_limit(120s)
  expect_plain(mixed_blocks, laps_of(each(0..4), 30_000))
}

test "a lap for each length of search has the plain version's stream" {
  set_time_limit(120s)
  sample = draw(:triangle, each(300, 1500, 6000, 25_000, 100_000), 1)
  expect_plain(sample.blocks, sample.lap.repeat(3))
}

test "laps that have parts with the same hash have the plain version's streams" (seed: Int) {
  set_time_limit(120s)
  var rng = random.new(seed)
  lap = balanced_lap(rng.between(100, 700), edit rng)
  expect_plain(List.filled(3, Block.jump([0, 1, 2])), lap.repeat(7))
}

test "a lap that's interrupted by a narrower branch than it expects has the plain version's stream" {
  handler = each(Block.jump([0, 1]), Block.jump([0, 1, 2]))
  blocks: List<Block> = [
    :jump([2, 3, 4, 5]),
    handler,
    :jump([0]),
    :jump([0]),
    :jump([0]),
    :jump([0]),
  ]
  lap = [100, 100, 100, 100, 70].flat_map(size => List.filled(size, BlockId(5)) + [4])
  path = lap.repeat(10).flat_map(arm => [0, arm].list())
  expect_plain(blocks, path + [1, 1, 1] + path)
}

test "a lap through a switch whose choices don't fit in a byte has the plain version's stream" {
  set_time_limit(120s)
  hub = Block.jump(List.filled_by(300, id => BlockId(id + 1)))
  arms = [1, 255, 256, 300].flat_map(arm => List.filled(30, BlockId(arm)))
  path = (arms.repeat(9) + arms.reversed()).flat_map(arm => [0, arm].list())
  expect_plain([hub] + List.filled(300, Block.jump([0])), path)
}

test "a path that takes several frames has the plain version's stream" {
  var rng = random.new(1)
  pieces = List.filled_by(
    4,
    seed => wander(mixed_blocks, seed, 500) + List.filled_by(3000, _ => BlockId.wrap(rng.next())),
  )
  expect_plain(mixed_blocks, pieces.flatten())
}
