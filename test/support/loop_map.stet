// The loop map, which is one loop with an `if` in it, and paths on it.

import random
import surprises { Block, BlockId, CodeMap }

// Block 0 enters the loop, 1 is its `if`, 2 is that one's body, 3 goes around again, and 4 leaves.
pub const blocks: List<Block> = [:jump([1]), :jump([2, 3]), :jump([3]), :jump([1, 4]), :jump([0])]

pub fn map() -> CodeMap { CodeMap.new(blocks) }

// Returns one run of the loop. `is_taken` is given the number of each pass, counted from 0.
pub fn run(passes: Int, is_taken: fn(Int) -> Bool) -> List<BlockId> {
  var steps: List<BlockId> = [0]
  for pass in 0..passes {
    if is_taken(pass) { steps.extend([1, 2, 3]) } else { steps.extend([1, 3]) }
  }

  steps.push(4)
  steps
}

// Its usual lap takes the `if` on the first 30 of 100 passes, and has 232 steps.
pub fn lap() -> List<BlockId> { run(100, i => i < 30) }

pub fn laps(count: Size) -> List<BlockId> { lap().repeat(count) }

// This takes the `if` once more, which breaks the habit.
pub fn odd_lap() -> List<BlockId> { run(100, i => i < 31) }

// Returns from `fewest` to twice as many usual laps, and then an odd one.
pub fn broken_laps(fewest: Int, edit rng: random.Rng) -> List<BlockId> {
  laps(rng.between(fewest, 2 * fewest)) + odd_lap()
}
