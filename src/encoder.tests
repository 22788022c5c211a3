// The encoder's short ways have to leave it just as it would be after a step at a time.

import surprises
import /bench/made_up { Program, Recipe }
import /bench/regular
import /tests/samples { laps_of, mixed_map }

// Returns how many of the steps it only compared with a repeat.
fn expect_same_as_stepping(map: CodeMap, path: [BlockId], steps_at_a_time: Int) -> Int {
  var quick = Encoder.new(map), slow = Encoder.new(map), echoed = 0
  for piece in path.chunks(steps_at_a_time) {
    quick.push(piece)
    if quick.echo is some(echo) and echo.steps >= piece.size { echoed += piece.size }
    slow.walk.predictor.laps.make_room(piece.size)
    for next in piece { _ = slow.step(next) }
  }

  quick.end_echo()
  expect quick.walk.junctions == slow.walk.junctions and quick.walk.returns == slow.walk.returns
  expect quick.walk.predictor.switches == slow.walk.predictor.switches
  expect quick.walk.predictor.history == slow.walk.predictor.history
  expect quick.walk.predictor.trips == slow.walk.predictor.trips

  stream = slow.finish()
  expect quick.finish() == stream
  expect surprises.decode(map, stream) == path
  echoed
}

test "skipping laps changes nothing" (seed: Int, size: u8) {
  set_time_limit(120s)
  _ = expect_same_as_stepping(mixed_map(), laps_of(seed, 30_000), 1 + 5 * Int(size))
}

test "most of such a path is skipped" {
  set_time_limit(120s)
  paths = List.filled_by(6, seed => laps_of(seed, 200_000))
  echoed = paths.sum(path => expect_same_as_stepping(mixed_map(), path, 1000))
  expect echoed > paths.sum(path => path.size) / 2
}

test "so is a loop that's never guessed wrong, though it has no lap" {
  passes = each(6, 60_000)
  path = regular.run(passes, i => i % 3 == 0).repeat(120_000 / passes)
  expect expect_same_as_stepping(CodeMap.new(regular.blocks), path, 1000) > path.size / 2
}

test "a rehearsal gives up in a circle that has no choices" {
  // With no calls made, a return is guessed to go to block 0.
  map = CodeMap.new([:return_to([]), :jump([1, 2]), :jump([])])
  path = List.filled(5000, BlockId(1)) + List.filled(3000, BlockId(0))
  expect expect_same_as_stepping(map, path, 7000) == 0
}

test "the short ways through a made-up program change nothing" {
  var program = Program.new(Recipe { functions: 4, luck: each(0.0, 0.3) }, each(0..4))
  var path = List.filled(100_000, BlockId(0))
  program.run(edit path)
  _ = expect_same_as_stepping(CodeMap.new(program.blocks()), path, 4000)
}
