// Checks that blocks which a path never visits don't slow either end.

import random
import surprises { Block, BlockId, CodeMap }
import /bench/branchy
import /bench/made_up { Recipe }
import ./support/loop_map
import ./support/stopwatch { Run }

const unvisited = 2_000_000
const path_size = 5_000_000

fn keeps_its_speed(name: Str, blocks: [Block], path: [BlockId]) -> Bool {
  small = CodeMap.new(blocks)

  // A dead end is only a junction, and an indirect call has a place in the map's other lists too.
  padding: List<Block> = List.filled(7, Block.jump([])) + [:call([0, 1], 0)]
  large = CodeMap.new(blocks + padding.repeat(unvisited / padding.size))
  Run.new(large, path, path.size)
    .keeps_up(Run.new(small, path, path.size), name, [:pushing, :decoding])
}

fn path_of(next_piece: fn() -> List<BlockId>) -> List<BlockId> {
  var path = List<BlockId>()
  while path.size < path_size { path.extend(next_piece()) }
  path
}

fn main() -> u8 {
  var rng = random.new(1), failures = 0
  for passes in [100, 1000, 10_000, 100_000] {
    path = path_of(() => List.filled(rng.between(passes, 2 * passes), BlockId(0)) + [1])
    failures += Int(not keeps_its_speed("loops of {passes}", [:jump([0, 1]), :jump([0])], path))
  }

  for laps in [10, 100, 1000] {
    path = path_of(() => loop_map.broken_laps(laps, edit rng))
    failures += Int(not keeps_its_speed("broken after {laps} laps", loop_map.blocks, path))
  }

  var path = List.filled(path_size, BlockId(0))
  for luck in [0.0, 1.0] {
    var program = made_up.Program.new(Recipe { functions: 50, luck, interrupt_gap: 1000 }, 1)
    program.run(edit path)
    failures += Int(not keeps_its_speed("luck of {luck}", program.blocks(), path))
  }

  for style in branchy.Style.all {
    var program = branchy.Program.new(style, 4, 1)
    program.run(edit path)
    failures += Int(not keeps_its_speed(style.name, program.blocks(), path))
  }

  if failures == 0 { 0 } else { 1 }
}
