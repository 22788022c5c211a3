// Checks that blocks which a path never visits slow no job, whatever their kind and the spacing.

import random
import surprises { Block, BlockId, CodeMap }
import /bench/made_up { Program, Recipe }
import ./support/loop_map
import ./support/stopwatch { Job, Run }

fn loop_run(unvisited: [Block], spacing: Int) -> Run {
  Run.new(CodeMap.new(loop_map.blocks + unvisited), loop_map.lap(), 5_011_200, spacing)
}

fn loop_map_keeps_up() -> Bool {
  forks = List.filled(1_000_000, Block.jump([0, 1]))
  for unvisited in [forks, List.filled(2_000_000, Block.jump([]))] {
    for (spacing, bytes) in [(10_000, 43_295), (1000, 414_456)] {
      (small, large) = (loop_run([], spacing), loop_run(unvisited, spacing))
      if small.stream.size != bytes or large.stream.size != bytes { panic("a stream has changed") }
      if not large.keeps_up(small, "a spacing of {spacing}", [:writing, :decoding]) { return false }
    }
  }

  large = loop_run(forks, 1000)
  looks = Job.reading(10, List.filled_by(1003, n => 5000 * n))
  large.range(5000, 10) == [BlockId(3), 1].repeat(5)
    and large.keeps_up(loop_run([], 1000), "short ranges", [looks])
}

// Returns some blocks of each kind, to go after the first `start` of a map. One wide switch is
// enough to give the map choices that don't fit in a byte, or in a slot of the history tables.
fn paddings(start: Int) -> List<(Text, List<Block>)> {
  many = 200_000
  ids = List.filled_by(many, n => BlockId(start + n))
  dead_ends = List.filled(many, Block.jump([]))
  [
    ("dead ends", dead_ends),
    ("straight blocks", ids.map(id => Block.jump([id - 1]))),
    ("forks", List.filled(many, Block.jump([0, 1]))),
    ("loops", ids.map(id => Block.jump([0, id]))),
    ("switches", ids.map(id => Block.jump([0, 1, id]))),
    ("direct calls", ids.map(id => Block.call([0], id))),
    ("indirect calls", ids.map(id => Block.call([0, 1], id))),
    ("fixed returns", List.filled(many, Block.return_to([0]))),
    ("open returns", List.filled(many, Block.return_to([]))),
    ("a switch of 300", dead_ends[..300] + [:jump(ids[..300])]),
    ("a switch of 200,000", dead_ends + [:jump(ids)]),
  ]
}

fn every_kind_keeps_up(path_name: Str, blocks: [Block], lap: [BlockId]) -> Bool {
  var failures = 0
  for (kind, padding) in paddings(blocks.size) {
    map = CodeMap.new(blocks + padding)
    for (spacing, length) in [
      (some(1), 50),
      (some(1000), 50_000),
      (some(100_000), 2_000_000),
      (none, 2_000_000),
    ] {
      small = Run.new(CodeMap.new(blocks), lap, length, spacing)
      looks = Job.reading(10, List.filled_by(10, n => length / 10 * n))
      name = "{path_name} with {kind}, spacing {spacing else 0}"
      large = Run.new(copy map, lap, length, spacing)
      failures += Int(not large.keeps_up(small, name, [:pushing, :decoding, looks]))
    }
  }

  failures == 0
}

fn main() -> u8 {
  var program = Program.new(Recipe { functions: 10, luck: 0.3, interrupt_gap: 1000 }, 1)
  var path = List.filled(200_000, BlockId(0)), rng = random.new(1)
  program.run(edit path)

  // These laps keep being broken off, so there's often a search for one.
  broken = List.filled_by(5, _ => loop_map.broken_laps(100, edit rng)).flatten()
  results = [
    loop_map_keeps_up(),
    every_kind_keeps_up("a made-up program", program.blocks(), path),
    every_kind_keeps_up("broken laps", loop_map.blocks, broken),
  ]

  if results.has(false) { 1 } else { 0 }
}
