// Checks that blocks which a path never visits don't slow either end.

import random
import surprises { Block, BlockId, CodeMap, Decoder, Encoder }
import /bench/branchy
import /bench/made_up { Recipe }
import /bench/regular

const unvisited = 2_000_000
const path_size = 5_000_000

// A busy machine can slow any run, so one of these many has to be quick enough.
const tries = 5
const max_slowdown = 3

// Returns how long each end takes, leaving out the time to set it up and to drop it.
fn time(map: CodeMap, path: [BlockId]) -> (Duration, Duration) {
  var encoder = Encoder.new(map), decoder = Decoder.new(map), began = Clock.monotonic()
  for piece in path.chunks(4000) { encoder.push(piece) }
  encoding = Clock.monotonic() - began

  decoder.push(encoder.finish())
  began = Clock.monotonic()
  while decoder.next() is not none {}
  decoding = Clock.monotonic() - began
  decoder.finish()
  (encoding, decoding)
}

fn keeps_its_speed(name: Str, blocks: [Block], path: [BlockId]) -> Bool {
  small = CodeMap.new(blocks)

  // A dead end is only a junction, and an indirect call has a place in the map's other lists too.
  padding: List<Block> = List.filled(7, Block.jump([])) + [:call([0, 1], 0)]
  large = CodeMap.new(blocks + padding.repeat(unvisited / padding.size))
  for _ in 0..tries {
    (before, after) = (time(small, path), time(large, path))
    if after.0 <= before.0 * max_slowdown and after.1 <= before.1 * max_slowdown { return true }
    Console.print("{name}: the ends took {before}, and {after} on the large map")
  }

  false
}

fn path_of(next_piece: fn() -> List<BlockId>) -> List<BlockId> {
  var path = List<BlockId>()
  while path.size < path_size { path.extend(next_piece()) }
  path
}

fn main() -> u8 {
  var rng = random.new(1), failures = 0
  for passes in [100, 1000, 10_000, 100_000] {
    path = path_of(() => List.filled(rng.between(passes, 2 * passes), BlockId(0)) + [1])
    failures += Int(not keeps_its_speed("loops of {passes}", [:jump([0, 1]), :jump([0])], path))
  }

  for laps in [10, 100, 1000] {
    (usual, odd) = (regular.run(100, i => i < 30), regular.run(100, i => i < 31))
    path = path_of(() => usual.repeat(rng.between(laps, 2 * laps)) + odd)
    failures += Int(not keeps_its_speed("broken after {laps} laps", regular.blocks, path))
  }

  var path = List.filled(path_size, BlockId(0))
  for luck in [0.0, 1.0] {
    var program = made_up.Program.new(Recipe { functions: 50, luck, interrupt_gap: 1000 }, 1)
    program.run(edit path)
    failures += Int(not keeps_its_speed("luck of {luck}", program.blocks(), path))
  }

  for style in branchy.Style.all {
    var program = branchy.Program.new(style, 4, 1)
    program.run(edit path)
    failures += Int(not keeps_its_speed(style.name, program.blocks(), path))
  }

  if failures == 0 { 0 } else { 1 }
}
