// Long streams with the right checksums, which no encoder wrote.

import random
import surprises { BadStream, Block, BlockId, CodeMap, Decoder }
import /src/detours { Detour, DetourWriter, Route }
import /src/frames { Frame, FrameWriter }
import /src/turns { TurnWriter }
import /test/support/layout { fingerprint_of, spans_of }
import ./samples { Shapes, blocks_of, laps_of, mixed_blocks, round_trip, wander }

// A frame may claim more steps than could ever be read.
const max_steps = 40_000

fn any_size(max_width: Int, edit rng: random.Rng) -> Int {
  rng.below(1 << rng.below(max_width + 1))
}

// Its codes are well formed, so that the decoder goes a long way by its own guesses.
fn forged_frame(steps: Size, block_count: Int, edit rng: random.Rng) -> Frame {
  var turns = TurnWriter.new(), detours = DetourWriter.new()
  widest = rng.between(1, 18)
  for _ in 0..any_size(10, edit rng) {
    turns.put_distance(any_size(widest, edit rng))
    if rng.chance(0.02) { turns.put_choice(rng.below(4), 4) }
  }

  turns.put_distance(any_size(50, edit rng))
  for _ in 0..any_size(6, edit rng) {
    at = detours.last_at + any_size(14, edit rng)
    route = if rng.chance(0.2) { Route.resume } else { :go_to(u32(rng.below(block_count))) }
    detours.put(Detour { at, route })
  }

  Frame { steps, turns: turns.finish(), detours: detours.finish(), is_last: true }
}

// The forged frame comes after a true path, which has taught the decoder something.
fn expect_safe(blocks: [Block], before: [BlockId], steps: Size, seed: Int) {
  map = CodeMap.new(blocks)
  true_stream = surprises.encode(map, before)
  var writer = FrameWriter.new(fingerprint_of(true_stream))
  for span in spans_of(true_stream) { writer.put(Frame { ..span.frame, is_last: false }) }

  var rng = random.new(seed), decoder = Decoder.new(map), path = List<BlockId>()
  writer.put(forged_frame(steps, blocks.size, edit rng))
  decoder.push(writer.take_bytes())
  _ = {
    while path.size < before.size + max_steps and decoder.next() is some(batch) {
      path.extend(batch)
    }

    expect path.size == before.size + steps or path.size >= before.size + max_steps
  } catch failure {
    expect failure == BadStream.damaged
  }

  expect path.starts_with(before) and path.size <= before.size + steps

  // These are paths that follow the guesses, which the other tests' paths seldom do for long.
  _ = round_trip(map, path)
}

test "no forged frame crashes the decoder or hangs it, on any map" (
  shapes: Shapes,
  steps: Size,
  seed: Int,
) {
  set_time_limit(120s)
  blocks = blocks_of(shapes)
  expect_safe(blocks, wander(blocks, seed, 3000), steps, seed)
}

test "a forged frame is safe on a map with no dead ends, where it goes on for longer" (
  shapes: Shapes,
  seed: Int,
) {
  set_time_limit(120s)
  var rng = random.new(seed)
  blocks = blocks_of(shapes).map(block => match block {
    :jump([]) | :call([], _) => Block.jump(List.filled_by(2, _ => BlockId(rng.below(shapes.size))))
    else => block
  })

  expect_safe(blocks, wander(blocks, seed, 3000), 1 << rng.between(12, 56), seed)
}

test "a forged frame is safe after laps that were skipped" (steps: Size, seed: Int) {
  set_time_limit(120s)
  expect_safe(mixed_blocks, laps_of(seed, 20_000), steps, seed)
}

test "a forged frame is safe on a switch whose choices overflow a byte or a candidate" (seed: Int) {
  set_time_limit(120s)
  width = each(255, 256, 4097)
  hub = Block.jump(List.filled_by(width, id => BlockId(id + 1)))
  var rng = random.new(seed)
  arms = List.filled_by(5, _ => BlockId(width - rng.below(3)))
  lap = arms.flat_map(arm => [0, arm].repeat(rng.between(1, 60)))
  expect_safe([hub] + List.filled(width, Block.jump([0])), lap.repeat(10), 1 << 20, seed)
}
