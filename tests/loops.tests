// What loops cost. A regular one should take a few bytes to learn, and then nothing.

import random
import surprises { Block, BlockId, CodeMap }
import ./samples { round_trip }

// The loop's body is blocks 1 to 3, and has an `if` that's taken on every so many passes. Block 4
// leaves the loop, and 0 enters it again.
data Loop { if_period: Int = 1, has_switch: Bool = false }

// Returns the bytes, beyond those of a path with one step, that these trips around the loop take.
fn Loop.cost(self, trips: [Int]) -> Int {
  latch: Block = if @has_switch { :jump([0, 1, 4]) } else { :jump([1, 4]) }
  map = CodeMap.new([:jump([1]), :jump([2, 3]), :jump([3]), latch, :jump([0])])
  var path = List<BlockId>()
  for trip in trips {
    path.push(0)
    for pass in 0..trip {
      if pass % @if_period == 0 { path.extend([1, 2, 3]) } else { path.extend([1, 3]) }
    }

    path.push(4)
  }

  round_trip(map, path) - round_trip(map, [0])
}

test "a loop with a fixed count costs a few bytes in all" {
  trip = each(1, 2, 3, 10, 49, 50, 1000, 5000)
  expect Loop { has_switch: each(false, true) }.cost(List.filled(30_000 / trip, trip)) <= 20
}

test "a loop that never ends costs a few bytes in all" { expect Loop {}.cost([100_000]) <= 8 }

test "a loop with an `if` on its counter costs a few bytes in all" {
  (trip, if_period) = each((1000, 2), (1000, 100), (23, 4), (100, 3))
  expect Loop { if_period }.cost(List.filled(30_000 / trip, trip)) <= 30
}

test "a loop whose count grows or shrinks steadily costs a few bytes in all" {
  (first, stride) = each((1, 1), (250, -1), (100, 7))
  expect Loop {}.cost(List.filled_by(200, run => first + stride * run)) <= 30
}

test "a loop whose counts go round in a cycle stops costing anything" {
  cycles: List<List<Int>> = [
    [3, 100],
    [16, 16, 100],
    [64, 32, 16, 8, 4, 2, 1],
    List.filled_by(20, i => i + 1),
  ]
  cycle = cycles[each(0..cycles.size)]
  expect Loop {}.cost(cycle.repeat(200)) <= Loop {}.cost(cycle.repeat(20)) + 1
}

test "a loop that now and then ends early doesn't have to be learned again" {
  var rng = random.new(1)
  trips = List.filled_by(500, run => if run % 25 == 24 { rng.between(1, 99) } else { 100 })

  // Each of the 20 early exits is one wrong guess, which is at most three bytes.
  expect Loop {}.cost(trips) <= Loop {}.cost(List.filled(500, 100)) + 20 * 3
}

// Visits three nested loops, whose latches are blocks 0, 1 and 2.
test "nested loops cost a few bytes each" {
  map = CodeMap.new([:jump([0, 1]), :jump([0, 2]), :jump([0, 3]), :jump([0])])
  inner = List.filled(70, BlockId(0)) + [1]
  middle = inner.repeat(13) + [2]
  outer = middle.repeat(9) + [3]
  expect round_trip(map, outer.repeat(20)) - round_trip(map, [0]) <= 3 * 12
}
