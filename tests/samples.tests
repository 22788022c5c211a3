// Maps and paths for the other tests.

import random
import surprises { Block, BlockId, CodeMap }

// With few blocks, generated maps are full of loops, and their paths come back to the same
// branches.
pub type SmallId = u32 where it < 8
pub type Shape = jump(List<SmallId>) | call(List<SmallId>, SmallId) | return_to(List<SmallId>)
pub type Shapes = [Shape; 8]

pub fn blocks_of(shapes: Shapes) -> List<Block> {
  shapes.map(shape => match shape {
    :jump(targets) => Block.jump(widened(targets))
    :call(targets, resume) => :call(widened(targets), resume)
    :return_to(targets) => :return_to(widened(targets))
  })
}

fn widened(ids: [SmallId]) -> List<BlockId> { ids.map(id => BlockId(id)) }

// Returns a path that has habits, as a real one does, but also leaves the map now and then.
pub fn wander(blocks: [Block], seed: Int, size: Size) -> List<BlockId> {
  var rng = random.new(seed), path = List<BlockId>(), stack = List<BlockId>(), block = BlockId(0)
  period = rng.between(2, 40)
  noise = [0.0, 0.02, 0.5][rng.below(3)]
  for step in 0..size {
    path.push(block)
    successors: List<BlockId> = match blocks.get(block) {
      none => []
      some(:jump(targets)) => targets
      some(:call(targets, resume)) => {
        stack.push(resume)
        targets
      }
      some(:return_to(targets)) => if stack.pop() is some(top) and rng.chance(0.8) {
        [top]
      } else {
        targets
      }
    }

    block = if successors.is_empty() or rng.chance(noise / 10.0) {
      BlockId(rng.below(blocks.size + 2))
    } else if rng.chance(noise) {
      successors[rng.below(successors.size)]
    } else {
      successors[if step % period == 0 { successors.size - 1 } else { 0 }]
    }
  }

  path
}

// Has a block of every kind.
pub const mixed_blocks: List<Block> = [
  :jump([1]),
  :jump([1, 2]),
  :jump([0, 3, 4, 5, 10]),
  :call([6], 4),
  :call([6, 8, 9], 5),
  :jump([0, 2]),
  :jump([3, 7]),
  :return_to([4, 5]),
  :return_to([5]),
  :return_to([]),
  :jump([]),
]

pub fn mixed_map() -> CodeMap { CodeMap.new(mixed_blocks) }

// Checks that the path comes back, and returns the size of its stream.
pub fn round_trip(map: CodeMap, path: [BlockId]) -> Size {
  stream = surprises.encode(map, path)
  expect surprises.decode(map, stream) == path
  stream.size
}
