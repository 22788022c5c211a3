// Maps and paths for the other tests.

import random
import surprises { Block, BlockId, CodeMap }

// With few blocks, generated maps are full of loops, and their paths come back to the same
// branches.
pub type SmallId = u32 where it < 8
pub type Shape = jump(List<SmallId>) | call(List<SmallId>, SmallId) | return_to(List<SmallId>)
pub type Shapes = [Shape; 8]

pub fn blocks_of(shapes: Shapes) -> List<Block> {
  shapes.map(shape => match shape {
    :jump(targets) => Block.jump(widened(targets))
    :call(targets, resume) => :call(widened(targets), resume)
    :return_to(targets) => :return_to(widened(targets))
  })
}

fn widened(ids: [SmallId]) -> List<BlockId> { ids.map(id => BlockId(id)) }

// Returns a path that has habits, as a real one does, but also leaves the map now and then.
pub fn wander(blocks: [Block], seed: Int, size: Size) -> List<BlockId> {
  var rng = random.new(seed), path = List<BlockId>(), stack = List<BlockId>(), block = BlockId(0)
  period = rng.between(2, 40)
  noise = [0.0, 0.02, 0.5][rng.below(3)]
  for step in 0..size {
    path.push(block)
    successors: List<BlockId> = match blocks.get(block) {
      none => []
      some(:jump(targets)) => targets
      some(:call(targets, resume)) => {
        stack.push(resume)
        targets
      }
      some(:return_to(targets)) => if stack.pop() is some(top) and rng.chance(0.8) {
        [top]
      } else {
        targets
      }
    }

    block = if successors.is_empty() or rng.chance(noise / 10.0) {
      BlockId(rng.below(blocks.size + 2))
    } else if rng.chance(noise) {
      successors[rng.below(successors.size)]
    } else {
      successors[if step % period == 0 { successors.size - 1 } else { 0 }]
    }
  }

  path
}

// Has a block of every kind.
pub const mixed_blocks: List<Block> = [
  :jump([1]),
  :jump([1, 2]),
  :jump([0, 3, 4, 5, 10]),
  :call([6], 4),
  :call([6, 8, 9], 5),
  :jump([0, 2]),
  :jump([3, 7]),
  :return_to([4, 5]),
  :return_to([5]),
  :return_to([]),
  :jump([]),
]

pub fn mixed_map() -> CodeMap { CodeMap.new(mixed_blocks) }

// Checks that the path comes back, and returns the size of its stream.
pub fn round_trip(map: CodeMap, path: [BlockId]) -> Size {
  stream = surprises.encode(map, path)
  expect surprises.decode(map, stream) == path
  stream.size
}

// Returns a lap of about `size` steps that stays on the mixed map, and leads back to its start.
// Each branch has a favorite successor, which some never leave.
fn mixed_lap(size: Int, edit rng: random.Rng) -> List<BlockId> {
  habits = mixed_blocks.map(_ => (rng.below(4), [0.0, 0.05, 0.5][rng.below(3)]))
  ways_home: List<BlockId> = [1, 2, 0, 6, 9, 0, 7]
  var lap = List<BlockId>(), stack = List<BlockId>(), block = BlockId(0)
  while lap.size < size or block != 0 {
    lap.push(block)
    if mixed_blocks[block] is :call(_, resume) { stack.push(resume) }
    block = match mixed_blocks[block] {
      :return_to(_) => stack.pop() else panic("every return has had its call")
      :jump(targets) | :call(targets, _) => {
        (favorite, noise) = habits[block]
        way = if rng.chance(noise) { rng.below(4) } else { favorite }
        if lap.size < size { targets[way % min(targets.size, 4)] } else { ways_home[block] }
      }
    }
  }

  lap
}

// Returns a path on the mixed map with about `size` steps, which repeats one lap and then another.
// Laps are broken off anywhere, and some are interrupted.
pub fn laps_of(seed: Int, size: Int) -> List<BlockId> {
  var rng = random.new(seed), path = List<BlockId>()
  laps = List.filled_by(2, _ => mixed_lap(1 << rng.between(1, 9), edit rng))
  while path.size < size {
    lap = laps[rng.below(2)]
    path.extend(lap.repeat(rng.below(size / 2) / lap.size))
    if rng.chance(0.5) { path.insert(rng.below(path.size + 1), 900) }
    path.extend(lap[..rng.below(lap.size)])
  }

  path
}

// Returns a lap of choices from 0 to 2, with bursts that a hash can't tell from the 1s around them.
// A burst is doubled by adding its opposite, until it cancels out whatever the multiplier is.
pub fn balanced_lap(size: Int, edit rng: random.Rng) -> List<u32> {
  var lap = List.filled(size, u32(1))
  for _ in 0..rng.between(1, 2) {
    var burst = List.filled_by(rng.between(1, 2), _ => u32(rng.below(3)))
    for _ in 0..rng.between(5, 7) { burst.append(burst.map(choice => 2 - choice)) }

    start = rng.below(size)
    for i, choice in burst { lap[(start + i) % size] = choice }
  }

  lap
}

// Every step is off the map, so a frame only holds about 5,500.
pub fn noise(size: Size, seed: Int) -> List<BlockId> {
  var rng = random.new(seed)
  List.filled_by(size, _ => BlockId.wrap(rng.next()))
}
