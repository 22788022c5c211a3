// Checks that blocks which a path never visits slow no job on a stream that has a spacing.

import surprises { Block, BlockId, CodeMap }
import /bench/regular
import /bench/stopwatch { Job, Run }

fn loop_run(unvisited: [Block], spacing: Int) -> Run {
  Run.new(
    CodeMap.new(regular.blocks + unvisited),
    regular.run(100, i => i < 30),
    5_011_200,
    spacing,
  )
}

fn loop_map_keeps_up() -> Bool {
  forks = List.filled(1_000_000, Block.jump([0, 1]))
  for unvisited in [forks, List.filled(2_000_000, Block.jump([]))] {
    for (spacing, bytes) in [(10_000, 43_295), (1000, 414_456)] {
      (small, large) = (loop_run([], spacing), loop_run(unvisited, spacing))
      if small.stream.size != bytes or large.stream.size != bytes { panic("a stream has changed") }
      if not large.keeps_up(small, "a spacing of {spacing}", [:writing, :decoding]) { return false }
    }
  }

  large = loop_run(forks, 1000)
  looks = Job.reading(10, List.filled_by(1003, n => 5000 * n))
  large.range(5000, 10) == [BlockId(3), 1].repeat(5)
    and large.keeps_up(loop_run([], 1000), "short ranges", [looks])
}

fn main() -> u8 {
  if loop_map_keeps_up() { 0 } else { 1 }
}
