import random
import surprises { Block, BlockId, CodeMap }
import /test/support/loop_map
import ./samples { Shapes, blocks_of, mixed_blocks, mixed_map }
import ./samples { round_trip, wander }

test "any list of numbers is a path" (shapes: Shapes, path: List<BlockId>) {
  _ = round_trip(CodeMap.new(blocks_of(shapes)), path)
}

test "a path that mostly follows its map comes back" (shapes: Shapes, seed: Int) {
  blocks = blocks_of(shapes)
  _ = round_trip(CodeMap.new(blocks), wander(blocks, seed, 1000))
}

test "a path can be interrupted after any block, and end at any step" {
  map = mixed_map()
  for from in 0..mixed_blocks.size + 1 {
    for to in 0..mixed_blocks.size + 1 { _ = round_trip(map, [0, BlockId(from), BlockId(to), 4]) }
  }

  path = wander(mixed_blocks, 1, 60)
  for size in 0..=path.size { _ = round_trip(map, path[..size]) }
}

test "an empty map, and the largest block numbers" {
  last = BlockId.max_value()
  _ = round_trip(each(CodeMap.new([]), mixed_map()), [last, last, 0, last, last - 1, 0])
}

test "a switch, a call or a return can have more than 2^16 successors" {
  all = List.filled_by(70_000, id => BlockId(id))
  hub = each(Block.jump(all), Block.call(all, 1), Block.return_to(all))
  map = CodeMap.new([hub] + List.filled(all.size - 1, Block.jump([0])))
  lap: List<BlockId> = [0, 69_999, 0, 65_536, 0, 0, 1, 0, 65_535]
  _ = round_trip(map, lap.repeat(20))
}

// Puts a chain of straight blocks in front of each block, keeping the blocks in order.
fn stretched(blocks: [Block], length: u32) -> List<Block> {
  var longer = List<Block>()
  for block in blocks {
    for _ in 1..length { longer.push(:jump([BlockId(longer.size + 1)])) }
    longer.push(match block {
      :jump(targets) => :jump(targets.map(id => id * length))
      :call(targets, resume) => :call(targets.map(id => id * length), resume * length)
      :return_to(targets) => :return_to(targets.map(id => id * length))
    })
  }

  longer
}

test "blocks with one successor add nothing to a stream" (turns: List<Bool>, cases: [u8; 3]) {
  blocks: List<Block> = [
    :jump([1, 2]),
    :call([3], 2),
    :jump([0, 4, 5]),
    :return_to([2]),
    :jump([0]),
    :jump([0]),
  ]
  var path: List<BlockId> = [0]
  for i, is_call in turns {
    if is_call { path.extend([1, 3]) }
    path.push(2)
    if cases[i % 3] % 3 > 0 { path.push(3 + cases[i % 3] % 3) }
    path.push(0)
  }

  length = each(u32(2), 7, 100)
  longer = path.flat_map(id => List.filled_by(length, i => id * length + u32(i)))
  expect round_trip(CodeMap.new(stretched(blocks, length)), longer)
    == round_trip(CodeMap.new(blocks), path)
}

// Returns a path that stays on the map. It ends early if it has nowhere to go.
fn stroll(blocks: [Block], edit rng: random.Rng) -> List<BlockId> {
  var path: List<BlockId> = [0], stack = List<BlockId>(), block = BlockId(0)
  for _ in 0..500 {
    if blocks[block] is :call(_, resume) { stack.push(resume) }
    successors: List<BlockId> = match blocks[block] {
      :jump(targets) | :call(targets, _) => targets
      :return_to(targets) => if stack.pop() is some(top) and Set.of(targets).size != 1 {
        targets + [top]
      } else {
        targets
      }
    }

    block = rng.choice(successors) else break
    path.push(block)
  }

  path
}

// Leads up to each block from its place in `starts`, by blocks that have one successor each.
fn with_lead_ins(blocks: [Block], starts: [BlockId], edit rng: random.Rng) -> List<Block> {
  var longer = List<Block>()
  for id, block in blocks {
    while longer.size < starts[id + 1] - 1 {
      (next, after) = (BlockId(longer.size + 1), BlockId(longer.size + 2))
      if after < starts[id + 1] and rng.chance(0.2) {
        longer.extend([Block.call([next], after), :return_to([after, after])])
      } else {
        longer.push(:jump(List.filled(rng.between(1, 2), next)))
      }
    }

    longer.push(match block {
      :jump(targets) => :jump(targets.map(target => starts[target]))
      :call(targets, resume) => :call(targets.map(target => starts[target]), starts[resume])
      :return_to(targets) => :return_to(targets.map(target => starts[target]))
    })
  }

  longer
}

// Returns the turns and the detours of a path that fits in one frame.
fn surprises_of(blocks: [Block], path: [BlockId]) -> List<u8> {
  map = CodeMap.new(blocks)
  stream = surprises.encode(map, path)
  expect surprises.decode(map, stream) == path
  stream[25..stream.size - 4]
}

test "jumps, calls and returns with one successor add nothing on any map" (
  shapes: Shapes,
  seed: Int,
) {
  var rng = random.new(seed), starts: List<BlockId> = [0]

  // With no dead ends, paths are longer.
  blocks = blocks_of(shapes).map(block => if block is :jump([]) {
    Block.jump(List.filled_by(3, _ => BlockId(rng.below(shapes.size))))
  } else {
    block
  })

  for id in 0..blocks.size {
    starts.push(starts[id] + 1 + u32(rng.below(1 << rng.below(7))))
  }

  path = stroll(blocks, edit rng)
  longer =
    path.flat_map(id => List.filled_by(starts[id + 1] - starts[id], i => starts[id] + u32(i)))
  expect surprises_of(with_lead_ins(blocks, starts, edit rng), longer) == surprises_of(blocks, path)
}

test "a path with no choices costs the same however long it is" {
  map = CodeMap.new([:jump([1]), :call([3], 2), :jump([0]), :return_to([2])])
  lap: List<BlockId> = [0, 1, 3, 2]
  expect round_trip(map, lap.repeat(20_000)) == round_trip(map, [0])
}

const constant_map: CodeMap = CodeMap.new([:jump([0, 1]), :jump([])]) catch _ {
  panic("it's whole")
}

test "a map can be a constant" { _ = round_trip(constant_map, [0, 0, 1]) }

test "the order of a block's successors, and repeats among them, make no difference to a stream" {
  jumbled = CodeMap.new([:jump([1]), :jump([3, 2, 3]), :jump([3, 3]), :jump([4, 1, 1]), :jump([0])])
  path = loop_map.laps(10_000)
  stream = surprises.encode(jumbled, path)
  expect stream.size == 57 and stream == surprises.encode(loop_map.map(), path)
  expect surprises.decode(each(jumbled, loop_map.map()), stream) == path
}
