// Checks that a long range of laps is nearly as quick as decoding them, and is still remembered.

import surprises { Block, BlockId, CodeMap }
import ./support/loop_map
import ./support/ranges { read_at_least, recalled }
import ./support/regular { Kind, draw }
import ./support/stopwatch { Run, is_within }

// docs/COSTS.md gives these for a long run of laps, and for the worst case.
const laps_percent = 160
const worst_percent = 300

fn is_nearly_as_quick(run: Run, name: Str, length: Size, percent: Int = laps_percent) -> Bool {
  is_within(percent, name, () => run.time(:reading(length, [0])), () => run.time(:decoding))
}

fn loop_map_is_quick(spacing: Int?) -> Bool {
  length = 999_920_000
  run = Run.new(loop_map.map(), loop_map.lap(), length, spacing)
  var finished = run.open(), abandoned = run.open()
  _ = read_at_least(edit finished, run.stream, length)
  stop = read_at_least(edit abandoned, run.stream, 1_000_000)
  last = recalled(edit abandoned, stop - 200_000, 200_000)
  run.check(stop - 200_000, last)
  last.size == 200_000
    and recalled(edit finished, 999_919_997, 10) == [1, 3, 4]
    and is_nearly_as_quick(run, "the loop map, spacing {spacing else 0}", length)
}

fn every_lap_is_quick() -> Bool {
  var failures = 0
  for kind in Kind.all {
    for seed, branches in [2, 100, 5000, 100_000] {
      sample = draw(kind, branches, seed)
      for spacing in [none, some(50_000_000)] {
        run = Run.new(CodeMap.new(sample.blocks), sample.lap, 100_000_000, spacing)
        name = "{kind.name}, {branches} branches, spacing {spacing else 0}"
        failures += Int(not is_nearly_as_quick(run, name, 100_000_000))
      }
    }
  }

  failures == 0
}

// Each run of this loop is copied on its own, and is too short for a reader to skip remembering it.
fn worst_case_holds() -> Bool {
  blocks = List.filled_by(15, id => Block.jump([BlockId(id + 1)])) + [:jump([0, 16]), :jump([0])]
  lap = List.filled_by(16, id => BlockId(id)).repeat(20_000) + [16]
  run = Run.new(CodeMap.new(blocks), lap, 100_000_000)
  is_nearly_as_quick(run, "a loop of 20,000 passes", 100_000_000, worst_percent)
}

fn main() -> u8 {
  results = [
    loop_map_is_quick(none),
    loop_map_is_quick(10_000_000),
    every_lap_is_quick(),
    worst_case_holds(),
  ]
  if results.has(false) { 1 } else { 0 }
}
