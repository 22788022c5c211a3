// Each end's short ways have to leave it just as the encoder would be after a step at a time.

import random
import surprises { Block }
import /bench/made_up { Program, Recipe }
import /test/support/loop_map
import /tests/samples { Shapes, blocks_of, laps_of, mixed_map, wander }
import ./decoder

// Returns how many of the steps it only compared with a round.
pub fn expect_same_as_stepping(map: CodeMap, path: [BlockId], steps_at_a_time: Int) -> Int {
  var quick = Encoder.new(map), slow = Encoder.new(map), echoed = 0
  for piece in path.chunks(steps_at_a_time) {
    quick.push(piece)
    if quick.echo is some(echo) and echo.steps >= piece.size { echoed += piece.size }
    slow.walk.predictor.laps.make_room(piece.size)
    for next in piece { _ = slow.step(next) }
  }

  quick.end_echo()
  expect walk.are_alike(quick.walk, slow.walk)

  (learned, stream) = (copy slow.walk, slow.finish())
  expect quick.finish() == stream

  var decoded = List<BlockId>()
  expect walk.are_alike(decoder.walk_after(map, stream, edit decoded), learned)
  expect decoded == path
  echoed
}

test "skipping laps changes nothing" (seed: Int, size: u8) {
  set_time_limit(120s)
  _ = expect_same_as_stepping(mixed_map(), laps_of(seed, 30_000), 1 + 5 * Int(size))
}

test "gliding and skipping change nothing on any map" (shapes: Shapes, seed: Int, size: u8) {
  set_time_limit(120s)
  blocks = blocks_of(shapes)
  path = wander(blocks, seed, 10_000) + wander(blocks, seed, 1 + Int(size)).repeat(30)
  _ = expect_same_as_stepping(CodeMap.new(blocks), path, 1 + 5 * Int(size))
}

test "most of a path that repeats is skipped" {
  set_time_limit(120s)
  paths = List.filled_by(6, seed => laps_of(seed, 200_000))
  echoed = paths.sum(path => expect_same_as_stepping(mixed_map(), path, 1000))
  expect echoed > paths.sum(path => path.size) / 2
}

// Returns a map on which every block can lead to any, and a lap that favors none of them.
fn any_lap(ways: Int, size: Int, edit rng: random.Rng) -> (List<Block>, List<BlockId>) {
  blocks = List.filled(ways, Block.jump(List.filled_by(ways, id => BlockId(id))))
  (blocks, List.filled_by(size, _ => BlockId(rng.below(ways))))
}

test "most of any lap is skipped, whatever its branches choose" (seed: Int, has_hub: Bool) {
  set_time_limit(120s)
  var rng = random.new(seed)
  var (blocks, lap) = any_lap(rng.between(2, 2 << rng.below(6)), rng.between(1, 40), edit rng)
  if has_hub {
    // One switch makes all the choices.
    hub = BlockId(blocks.size)
    blocks = List.filled(hub, Block.jump([hub])) + [blocks[0]]
    lap = lap.flat_map(arm => [hub, arm].list())
  }

  path = lap.repeat(rng.between(40_000, 50_000) / lap.size)
  expect expect_same_as_stepping(CodeMap.new(blocks), path, 1000) > path.size / 2
}

test "most of a loop that's never guessed wrong is skipped, though no lap is followed" {
  passes = each(6, 60_000)
  path = loop_map.run(passes, i => i % 3 == 0).repeat(120_000 / passes)
  expect expect_same_as_stepping(loop_map.map(), path, 1000) > path.size / 2
}

test "the short ways through a made-up program change nothing" {
  var program = Program.new(Recipe { functions: 4, luck: each(0.0, 0.3) }, each(0..4))
  var path = List.filled(100_000, BlockId(0))
  program.run(edit path)
  _ = expect_same_as_stepping(CodeMap.new(program.blocks()), path, 4000)
}

// Returns an encoder's walk, once that has caught up with the steps that it has been given.
pub fn walk_of(edit encoder: Encoder) -> Walk {
  encoder.end_echo()
  encoder.walk
}

pub fn walk_along(blocks: [Block], path: [BlockId]) -> Walk {
  var encoder = Encoder.new(CodeMap.new(blocks))
  encoder.push(path)
  walk_of(edit encoder)
}

// Takes these steps one at a time, expects none to be a surprise, and returns how many were
// guessed.
pub fn expect_guessed(edit walk: Walk, steps: [BlockId]) -> Int {
  var encoder = Encoder { walk, output: FrameWriter.new(0), index: none }
  for next in steps {
    encoder.walk.predictor.laps.make_room(1)
    expect not encoder.step(next)
  }

  walk = encoder.walk
  encoder.draft.right_guesses
}

// Checks both ends' walks, since each has its own ways to take a step.
fn expect_restart_forgets(blocks: [Block], path: [BlockId]) {
  (map, unused) = (CodeMap.new(blocks), walk_along(blocks, []))
  var decoded = List<BlockId>(), written = walk_along(blocks, path)
  var read = decoder.walk_after(map, surprises.encode(map, path), edit decoded)
  written.restart()
  read.restart()
  expect walk.are_alike(written, unused) and written.visits == unused.visits
  expect walk.are_alike(read, unused) and read.visits == unused.visits
}

test "a walk that's restarted is just like a new one" (shapes: Shapes, seed: Int) {
  blocks = blocks_of(shapes)
  expect_restart_forgets(blocks, wander(blocks, seed, 2000) + wander(blocks, seed, 50).repeat(40))
}

test "a restart forgets a branch that was left only once, whether a lap guessed it or not" {
  // Each block leads to the next two or three, and the path goes on by one and by two in turn.
  (ways, size) = (each(2, 3), each(5, 100, 1500))
  blocks = List.filled_by(2500, id => Block.jump(List.filled_by(ways, n => BlockId(id + 1 + n))))
  path = List.filled_by(size, n => BlockId(3 * n / 2))
  expect_restart_forgets(blocks + List.filled(3, Block.jump([])), path)
}
