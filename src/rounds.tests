// What a rehearsal finds, and the things that keep a round from repeating.

import random
import surprises { Block, CodeMap }
import /test/support/loop_map
import /tests/samples { Shapes, blocks_of, wander }
import ./encoder { Encoder, expect_guessed, expect_same_as_stepping, walk_along, walk_of }

// Rehearses from wherever the walk is, and says whether that found a round. If it did, its steps
// have to be guessed right, and skipping them has to leave the walk just as taking them does.
fn finds_round(start: Walk) -> Bool {
  var skipped = copy start, stepped = copy start
  found = rehearse(edit skipped)
  expect walk.are_alike(skipped, start)

  round = found else return false
  rounds = min(round.max_rounds, 3)
  round.skip(edit skipped, rounds)
  steps = List.filled_by(rounds * round.size, done => round.steps_after(done, 1)[0])
  expect expect_guessed(edit stepped, steps) == rounds * round.guesses
  expect walk.are_alike(skipped, stepped)
  true
}

test "a rehearsal gives up in a circle that has no choices" {
  // With no calls made, a return is guessed to go to block 0.
  map = CodeMap.new([:return_to([]), :jump([1, 2]), :jump([])])
  path = List.filled(5000, BlockId(1)) + List.filled(3000, BlockId(0))
  expect expect_same_as_stepping(map, path, 7000) == 0
}

test "a round isn't repeated if its return would go elsewhere the next time" {
  // The loop calls block 3 from block 0. Block 5 calls it too, and then joins the loop.
  blocks: List<Block> = [
    :call([3], 1),
    :jump([0, 2]),
    :jump([]),
    :jump([4]),
    :return_to([]),
    :call([3], 6),
    :jump([1]),
  ]
  calm = [BlockId(0), 3, 4, 1].repeat(100)
  expect finds_round(walk_along(blocks, calm + [0, 3]))
  expect not finds_round(walk_along(blocks, calm + [5, 3]))
}

test "a round isn't repeated if it starts on a side road, which the next wouldn't take" {
  // Block 3 leads into the loop, but isn't a part of it.
  blocks: List<Block> = [:jump([1]), :jump([0, 2]), :jump([]), :jump([1])]
  calm = [BlockId(0), 1].repeat(100)
  expect finds_round(walk_along(blocks, calm + [0]))
  expect not finds_round(walk_along(blocks, calm + [3]))
}

test "a round isn't repeated if an interruption has just cleared the latest outcomes" {
  calm = loop_map.laps(40)
  expect finds_round(walk_along(loop_map.blocks, calm + [0]))
  expect not finds_round(walk_along(loop_map.blocks, calm + [0, 0]))
}

test "a round isn't repeated if it has confirmed a trip, though its loop counter is as it was" {
  blocks: List<Block> = [:jump([0, 1]), :jump([0])]
  lap = [2, 100, 3, 3, 2, 100, 3, 2].flat_map(trip => List.filled(trip, BlockId(0)) + [1])
  expect not finds_round(walk_along(blocks, lap.repeat(4)))
  expect finds_round(walk_along(blocks, lap.repeat(10)))
}

test "a round isn't repeated if it has moved the weights, though not its forks' own biases" {
  lap: List<BlockId> = [0, 1, 1, 1, 1, 1, 0, 0, 0, 0, 1, 0, 1]
  var walked = walk_along([:jump([0, 1]), :jump([0, 1])], lap.repeat(300))
  expect finds_round(walked)

  // Other forks that shared their slots could do this.
  for edit weight in walked.predictor.history.weights { weight -= weight.sign() }
  expect not finds_round(walked)
}

test "a round isn't repeated if it has made a switch's candidates surer" {
  var walked = walk_along([:jump([0, 1, 2]), :jump([]), :jump([])], List.filled(100, BlockId(0)))
  expect finds_round(walked)

  if each(true, false) {
    walked.predictor.history.candidates = candidates.Candidates.new()
  } else {
    walked.predictor.switches[0].candidate = candidates.Candidate {}
  }

  expect not finds_round(walked)
}

test "a round isn't repeated if it has changed a fork's usual way, though its count only went up" {
  // Block 3's wrong guess finds a lap of high choices, which then guesses block 4's first one.
  blocks: List<Block> = [:jump([]), :jump([0, 2]), :return_to([1, 3]), :jump([0, 4]), :jump([0, 4])]
  calm = [BlockId(1), 2].repeat(1000) + [3, 4]
  expect not finds_round(walk_along(blocks, calm))
  expect finds_round(walk_along(blocks, calm + [4]))
}

test "a round has as many laps as it takes for a switch's tables to repeat" {
  hub: List<Block> = [:jump([1, 2, 3, 4])] + List.filled(4, Block.jump([0]))
  (arms, laps) = each(([1, 2, 3].list(), 1), ([1, 1, 2, 2, 3, 3], 2), ([1, 2, 3, 4], 3))
  lap = arms.flat_map(arm => [0, BlockId(arm)].list())
  var walked = walk_along(hub, lap.repeat(1000))
  expect finds_round(walked)
  expect rehearse(edit walked)?.size == laps * lap.size
}

// Returns a walk that's this many passes from the end of a loop whose count it's certain of.
// The loop is too long to be a lap.
fn near_loop_end(passes: Int) -> Walk {
  trip = List.filled(110_000, BlockId(1)) + [0]
  walk_along([:jump([1]), :jump([0, 1])], trip.repeat(7) + trip[..110_000 - passes])
}

test "a round isn't repeated if it has changed a fork's outcomes, with no lap to overrule them" {
  var walked = near_loop_end(100)
  expect finds_round(walked)

  var fork = copy walked.junctions[1]
  fork.record = history.Record.new()
  walked.revise(1, fork)
  expect not finds_round(walked)
}

test "a round stops repeating where a loop counter expects the loop to end" {
  expect finds_round(near_loop_end(each(1..=3)))
}

test "whatever a rehearsal finds is so, at any step of any path" (shapes: Shapes, seed: Int) {
  set_time_limit(120s)
  blocks = blocks_of(shapes)
  lap = wander(blocks, seed, 200)
  var rng = random.new(seed), writing = Encoder.new(CodeMap.new(blocks))
  for _ in 0..6 {
    writing.push(
      if rng.chance(0.5) { lap.repeat(rng.below(12)) } else { wander(blocks, seed, 3000) }
    )
    writing.push(wander(blocks, rng.below(100), rng.below(5)))
    _ = finds_round(walk_of(edit writing))
  }
}
