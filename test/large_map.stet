// Checks that blocks which a path never visits don't slow either end.

import random
import surprises { Block, BlockId, CodeMap, Decoder, Encoder }

const unvisited = 2_000_000
const path_size = 5_000_000

// A busy machine can slow any run, so one of these many has to be quick enough.
const tries = 5
const max_slowdown = 3

// Returns how long each end takes, leaving out the time to set it up and to drop it.
fn time(map: CodeMap, path: [BlockId]) -> (Duration, Duration) {
  var encoder = Encoder.new(map), decoder = Decoder.new(map), began = Clock.monotonic()
  for piece in path.chunks(4000) { encoder.push(piece) }
  encoding = Clock.monotonic() - began

  decoder.push(encoder.finish())
  began = Clock.monotonic()
  while decoder.next() is not none {}
  decoding = Clock.monotonic() - began
  decoder.finish()
  (encoding, decoding)
}

fn keeps_its_speed(name: Str, blocks: [Block], path: [BlockId]) -> Bool {
  small = CodeMap.new(blocks)
  large = CodeMap.new(blocks + List.filled(unvisited, Block.jump([])))
  for _ in 0..tries {
    (before, after) = (time(small, path), time(large, path))
    if after.0 <= before.0 * max_slowdown and after.1 <= before.1 * max_slowdown { return true }
    Console.print("{name}: the ends took {before}, and {after} on the large map")
  }

  false
}

fn main() -> u8 {
  var rng = random.new(1), path = List<BlockId>()
  while path.size < path_size {
    path.extend(List.filled(rng.between(9000, 12_000), BlockId(0)) + [1])
  }

  if keeps_its_speed("long loops", [:jump([0, 1]), :jump([0])], path) { 0 } else { 1 }
}
