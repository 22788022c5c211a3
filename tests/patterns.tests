// What branches cost, by how they behave.

import random
import surprises { Block, BlockId, CodeMap }
import ./samples { round_trip }

// Returns the bytes that it takes to go around a ring of branches that each have `width`
// successors. Each lap lists the way that each branch goes.
fn cost(width: Int, laps: [List<Int>]) -> Size {
  branch_count = laps[0].size
  start = List.filled_by(branch_count + 1, branch => BlockId(branch % branch_count * (width + 1)))
  var blocks = List<Block>(), path = List<BlockId>()
  for branch in 0..branch_count {
    blocks.push(:jump(List.filled_by(width, way => start[branch] + 1 + u32(way))))
    blocks.grow_by(width, :jump([start[branch + 1]]))
  }

  for lap in laps {
    for branch, way in lap { path.extend([start[branch], start[branch] + 1 + u32(way)]) }
  }

  round_trip(CodeMap.new(blocks), path)
}

test "a branch that repeats a pattern stops costing anything" {
  width = each(2, 3, 20)
  var rng = random.new(each(0..3))
  pattern: List<List<Int>> = List.filled_by(each(1, 2, 5, 11), _ => [rng.below(width)])
  expect cost(width, pattern.repeat(1000)) <= cost(width, pattern.repeat(100)) + 1
}

test "a branch that copies the one before it costs little, even if that one is random" {
  width = each(2, 4)
  var rng = random.new(1)
  ways = List.filled_by(20_000, _ => rng.below(width))
  alone = cost(width, ways.map(way => [way]))
  expect cost(width, ways.map(way => [way, way])) < alone * 3 / 2
}

test "a coin toss costs little more than a bit" {
  var rng = random.new(1)
  expect 8 * cost(2, List.filled_by(20_000, _ => [rng.below(2)])) < 22_000
}

test "a branch that seldom goes the other way costs little more than its entropy" {
  // One time in 20 is 0.286 bits for each toss, or 5,720 in all.
  var rng = random.new(1)
  expect 8 * cost(2, List.filled_by(20_000, _ => [Int(rng.below(20) == 0)])) < 7000
}
