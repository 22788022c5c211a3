// Checks that a lap through a switch is quick, whatever the order of its arms.

import random
import surprises { BlockId, CodeMap }
import ./support/stopwatch { Job, Run }

fn switch_run(arms: [Int], length: Size) -> Run {
  map = CodeMap.new([:jump([1, 2, 3]), :jump([0]), :jump([0]), :jump([0])])
  Run.new(map, arms.flat_map(arm => [0, BlockId(arm)].list()), length)
}

fn pairs_keep_up() -> Bool {
  length = 1_000_008_000
  pairs = switch_run([1, 1, 2, 2, 3, 3], length)
  jobs: List<Job> = [:writing, :decoding, :reading(10, [length - 10])]
  pairs.stream.size == 44
    and pairs.range(length - 10, 10) == [0, 1, 0, 2, 0, 2, 0, 3, 0, 3]
    and pairs.keeps_up(switch_run([1, 2, 3], length), "each arm twice", jobs)
}

fn all_keep_up(laps: [List<Int>], length: Size) -> Bool {
  in_turn = switch_run([1, 2, 3], length)
  laps.all(arms => {
    switch_run(arms, length).keeps_up(in_turn, "{arms.first_items(5)}", [:writing, :decoding])
  })
}

fn main() -> u8 {
  var rng = random.new(1)
  short = List.filled_by(243, n => List.filled_by(5, place => 1 + n / 3.pow(place) % 3))
  long = List.filled_by(10, _ => List.filled_by(1000, _ => rng.between(1, 3)))
  is_quick =
    pairs_keep_up() and all_keep_up(short, 100_000_000) and all_keep_up(long, 1_000_000_000)
  if is_quick { 0 } else { 1 }
}
