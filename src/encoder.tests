// Each end's short ways have to leave it just as the encoder would be after a step at a time.

import random
import surprises { Block }
import /bench/made_up { Program, Recipe }
import /bench/regular
import /tests/samples { Shapes, blocks_of, laps_of, mixed_map, wander }
import ./candidates
import ./decoder
import ./history

// Returns how many of the steps it only compared with a repeat.
fn expect_same_as_stepping(map: CodeMap, path: [BlockId], steps_at_a_time: Int) -> Int {
  var quick = Encoder.new(map), slow = Encoder.new(map), echoed = 0
  for piece in path.chunks(steps_at_a_time) {
    quick.push(piece)
    if quick.echo is some(echo) and echo.steps >= piece.size { echoed += piece.size }
    slow.walk.predictor.laps.make_room(piece.size)
    for next in piece { _ = slow.step(next) }
  }

  quick.end_echo()
  expect walk.are_alike(quick.walk, slow.walk)

  (learned, stream) = (copy slow.walk, slow.finish())
  expect quick.finish() == stream

  var decoded = List<BlockId>()
  expect walk.are_alike(decoder.walk_after(map, stream, edit decoded), learned)
  expect decoded == path
  echoed
}

test "skipping laps changes nothing" (seed: Int, size: u8) {
  set_time_limit(120s)
  _ = expect_same_as_stepping(mixed_map(), laps_of(seed, 30_000), 1 + 5 * Int(size))
}

test "nor do the short ways on any map" (shapes: Shapes, seed: Int, size: u8) {
  set_time_limit(120s)
  blocks = blocks_of(shapes)
  path = wander(blocks, seed, 10_000) + wander(blocks, seed, 1 + Int(size)).repeat(30)
  _ = expect_same_as_stepping(CodeMap.new(blocks), path, 1 + 5 * Int(size))
}

test "most of a path that repeats is skipped" {
  set_time_limit(120s)
  paths = List.filled_by(6, seed => laps_of(seed, 200_000))
  echoed = paths.sum(path => expect_same_as_stepping(mixed_map(), path, 1000))
  expect echoed > paths.sum(path => path.size) / 2
}

// Returns a map on which every block can lead to any, and a lap that favors none of them.
fn any_lap(ways: Int, size: Int, edit rng: random.Rng) -> (List<Block>, List<BlockId>) {
  blocks = List.filled(ways, Block.jump(List.filled_by(ways, id => BlockId(id))))
  (blocks, List.filled_by(size, _ => BlockId(rng.below(ways))))
}

test "so is most of any lap, whatever its branches choose" (seed: Int, has_hub: Bool) {
  set_time_limit(120s)
  var rng = random.new(seed)
  var (blocks, lap) = any_lap(rng.between(2, 2 << rng.below(6)), rng.between(1, 40), edit rng)
  if has_hub {
    // One switch makes all the choices.
    hub = BlockId(blocks.size)
    blocks = List.filled(hub, Block.jump([hub])) + [blocks[0]]
    lap = lap.flat_map(arm => [hub, arm].list())
  }

  path = lap.repeat(rng.between(40_000, 50_000) / lap.size)
  expect expect_same_as_stepping(CodeMap.new(blocks), path, 1000) > path.size / 2
}

test "so is a loop that's never guessed wrong, though it has no lap" {
  passes = each(6, 60_000)
  path = regular.run(passes, i => i % 3 == 0).repeat(120_000 / passes)
  expect expect_same_as_stepping(CodeMap.new(regular.blocks), path, 1000) > path.size / 2
}

test "a rehearsal gives up in a circle that has no choices" {
  // With no calls made, a return is guessed to go to block 0.
  map = CodeMap.new([:return_to([]), :jump([1, 2]), :jump([])])
  path = List.filled(5000, BlockId(1)) + List.filled(3000, BlockId(0))
  expect expect_same_as_stepping(map, path, 7000) == 0
}

test "the short ways through a made-up program change nothing" {
  var program = Program.new(Recipe { functions: 4, luck: each(0.0, 0.3) }, each(0..4))
  var path = List.filled(100_000, BlockId(0))
  program.run(edit path)
  _ = expect_same_as_stepping(CodeMap.new(program.blocks()), path, 4000)
}

fn after(blocks: [Block], path: [BlockId]) -> Encoder {
  var encoder = Encoder.new(CodeMap.new(blocks))
  encoder.push(path)
  encoder.end_echo()
  encoder
}

// Checks both ends' walks, since each has its own ways to take a step.
fn expect_restart_forgets(blocks: [Block], path: [BlockId]) {
  (used, unused) = (after(blocks, path), after(blocks, []))
  var decoded = List<BlockId>(), written = copy used.walk
  var read = decoder.walk_after(CodeMap.new(blocks), used.finish(), edit decoded)
  written.restart()
  read.restart()
  expect walk.are_alike(written, unused.walk) and written.visits == unused.walk.visits
  expect walk.are_alike(read, unused.walk) and read.visits == unused.walk.visits
}

test "a walk that's restarted is just like a new one" (shapes: Shapes, seed: Int) {
  blocks = blocks_of(shapes)
  expect_restart_forgets(blocks, wander(blocks, seed, 2000) + wander(blocks, seed, 50).repeat(40))
}

test "so is one that has left each branch only once, whether a lap guessed it or not" {
  // Each block leads to the next two or three, and the path goes on by one and by two in turn.
  (ways, size) = (each(2, 3), each(5, 100, 1500))
  blocks = List.filled_by(2500, id => Block.jump(List.filled_by(ways, n => BlockId(id + 1 + n))))
  path = List.filled_by(size, n => BlockId(3 * n / 2))
  expect_restart_forgets(blocks + List.filled(3, Block.jump([])), path)
}

// Rehearses from wherever it is, and says whether that found a repeat. If it did, its steps have to
// be guessed right, and skipping them has to leave the walk just as taking them does.
fn Encoder.finds_repeat(self) -> Bool {
  var skipped = copy @walk, slow = copy self
  found = repeats.rehearse(edit skipped)
  expect walk.are_alike(skipped, @walk)

  repeat = found else return false
  rounds = min(repeat.max_rounds, 3)
  repeat.skip(edit skipped, rounds)
  for done in 0..rounds * repeat.size {
    slow.walk.predictor.laps.make_room(1)
    expect not slow.step(repeat.steps_after(done, 1)[0])
  }

  expect walk.are_alike(skipped, slow.walk)
  expect slow.draft.right_guesses == @draft.right_guesses + rounds * repeat.guesses
  true
}

test "a round isn't repeated if its return would go elsewhere the next time" {
  // The loop calls block 3 from block 0. Block 5 calls it too, and then joins the loop.
  blocks: List<Block> = [
    :call([3], 1),
    :jump([0, 2]),
    :jump([]),
    :jump([4]),
    :return_to([]),
    :call([3], 6),
    :jump([1]),
  ]
  calm = [BlockId(0), 3, 4, 1].repeat(100)
  expect after(blocks, calm + [0, 3]).finds_repeat()
  expect not after(blocks, calm + [5, 3]).finds_repeat()
}

test "nor if it starts on a side road, which the next round wouldn't take" {
  // Block 3 leads into the loop, but isn't a part of it.
  blocks: List<Block> = [:jump([1]), :jump([0, 2]), :jump([]), :jump([1])]
  calm = [BlockId(0), 1].repeat(100)
  expect after(blocks, calm + [0]).finds_repeat()
  expect not after(blocks, calm + [3]).finds_repeat()
}

test "nor if an interruption has just cleared the latest outcomes" {
  calm = regular.run(100, i => i < 30).repeat(40)
  expect after(regular.blocks, calm + [0]).finds_repeat()
  expect not after(regular.blocks, calm + [0, 0]).finds_repeat()
}

test "nor if it has confirmed a trip, though its loop counter is as it was" {
  blocks: List<Block> = [:jump([0, 1]), :jump([0])]
  lap = [2, 100, 3, 3, 2, 100, 3, 2].flat_map(trip => List.filled(trip, BlockId(0)) + [1])
  expect not after(blocks, lap.repeat(4)).finds_repeat()
  expect after(blocks, lap.repeat(10)).finds_repeat()
}

test "nor if it has moved the weights, though its forks' own biases are as they were" {
  lap: List<BlockId> = [0, 1, 1, 1, 1, 1, 0, 0, 0, 0, 1, 0, 1]
  var encoder = after([:jump([0, 1]), :jump([0, 1])], lap.repeat(300))
  expect encoder.finds_repeat()

  // Other forks that shared their slots could do this.
  for edit weight in encoder.walk.predictor.history.weights { weight -= weight.sign() }
  expect not encoder.finds_repeat()
}

test "nor if it has made a switch's candidates surer" {
  var encoder = after([:jump([0, 1, 2]), :jump([]), :jump([])], List.filled(100, BlockId(0)))
  expect encoder.finds_repeat()

  if each(true, false) {
    encoder.walk.predictor.history.candidates = candidates.Candidates.new()
  } else {
    encoder.walk.predictor.switches[0].candidate = candidates.Candidate {}
  }

  expect not encoder.finds_repeat()
}

test "nor if it has changed which way a fork usually goes, though its count has only gone up" {
  // Block 3's wrong guess finds a lap of high choices, which then guesses block 4's first one.
  blocks: List<Block> = [:jump([]), :jump([0, 2]), :return_to([1, 3]), :jump([0, 4]), :jump([0, 4])]
  calm = [BlockId(1), 2].repeat(1000) + [3, 4]
  expect not after(blocks, calm).finds_repeat()
  expect after(blocks, calm + [4]).finds_repeat()
}

test "a round has as many laps as it takes for a switch's tables to repeat" {
  hub: List<Block> = [:jump([1, 2, 3, 4])] + List.filled(4, Block.jump([0]))
  (arms, laps) = each(([1, 2, 3].list(), 1), ([1, 1, 2, 2, 3, 3], 2), ([1, 2, 3, 4], 3))
  lap = arms.flat_map(arm => [0, BlockId(arm)].list())
  var encoder = after(hub, lap.repeat(1000))
  expect encoder.finds_repeat()
  expect repeats.rehearse(edit encoder.walk)?.size == laps * lap.size
}

// Returns an encoder that's this many passes from the end of a loop whose count it's certain of.
// The loop is too long to be a lap.
fn near_loop_end(passes: Int) -> Encoder {
  trip = List.filled(110_000, BlockId(1)) + [0]
  after([:jump([1]), :jump([0, 1])], trip.repeat(7) + trip[..110_000 - passes])
}

test "nor if it has changed a fork's own outcomes, with no lap to overrule them" {
  var encoder = near_loop_end(100)
  expect encoder.finds_repeat()

  var fork = copy encoder.walk.junctions[1]
  fork.record = history.Record.new()
  encoder.walk.revise(1, fork)
  expect not encoder.finds_repeat()
}

test "a round stops repeating where a loop counter expects the loop to end" {
  expect near_loop_end(each(1..=3)).finds_repeat()
}

test "whatever a rehearsal finds is so, at any step of any path" (shapes: Shapes, seed: Int) {
  set_time_limit(120s)
  blocks = blocks_of(shapes)
  lap = wander(blocks, seed, 200)
  var rng = random.new(seed), encoder = after(blocks, [])
  for _ in 0..6 {
    encoder.push(
      if rng.chance(0.5) { lap.repeat(rng.below(12)) } else { wander(blocks, seed, 3000) }
    )
    encoder.push(wander(blocks, rng.below(100), rng.below(5)))
    encoder.end_echo()
    _ = encoder.finds_repeat()
  }
}
