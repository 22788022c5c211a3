// What a path costs when a whole lap of it repeats. It should be paid for once.

import surprises { Block, BlockId, CodeMap, Encoder }
import /test/support/loop_map { run }
import /test/support/regular { Kind, Sample, draw }
import ./samples { round_trip }

// Returns what it adds to the stream to go from 1,000 laps to 10,000.
fn growth(lap: [BlockId]) -> Int { Sample { blocks: loop_map.blocks, lap }.growth(1000) }

type Branches = Int where 1 <= it <= 500

test "any lap is paid for once, whatever came before it" (
  kind: Kind,
  branches: Branches,
  seed: Int,
) {
  set_time_limit(120s)
  expect draw(kind, branches, seed).growth(1000) <= 32
}

test "an `if` on the first 30 of 100 passes is paid for once" {
  lap = loop_map.lap()
  expect lap.size == 232
  expect growth(lap) <= 32
}

test "an `if` on every other pass of 73 is paid for once" {
  lap = run(73, i => i % 2 == 0)
  expect lap.size == 185
  expect growth(lap) <= 32
}

test "an `if` on every third pass of 1,000 is paid for once" {
  lap = run(1000, i => i % 3 == 0)
  expect lap.size == 2336
  expect growth(lap) <= 32
}

test "an `if` that compares the counters of two nested loops is paid for once" {
  lap = List.filled_by(25, j => run(25, i => i < j)).flatten()
  expect lap.size == 1600
  expect growth(lap) <= 32
}

test "a count that's the same five times and then different once is paid for once" {
  lap = run(100, _ => true).repeat(5) + run(70, _ => true)
  expect lap.size == 1722
  expect growth(lap) <= 32
}

test "a lap that has shorter laps inside it is paid for once" {
  lap = loop_map.lap().repeat(each(3, 12, 50)) + run(73, i => i % 2 == 0).repeat(20)
  expect Sample { blocks: loop_map.blocks, lap }.growth(30) <= 32
}

// Different stretches of this pattern have the same polynomial hash, whatever its multiplier is.
test "an `if` on the parity of the counter's bits is paid for once" {
  lap = run(each(1000, 2048, 4096), i => u64(i).count_ones() % 2 == 1)
  expect Sample { blocks: loop_map.blocks, lap }.growth(30) <= 32
}

// Such a burst has the same hash as the middle arm does, taken as many times.
test "a switch that leaves its middle arm for a burst of parities is paid for once" {
  set_time_limit(120s)
  lap = List.filled_by(25_620, i => BlockId(if i < 64 { 2 * (u64(i).count_ones() % 2) } else { 1 }))
  expect Sample { blocks: List.filled(3, Block.jump([0, 1, 2])), lap }.growth(30) <= 32
}

test "a loop that makes calls is paid for once" {
  // The `if`'s body calls one of two functions, which return to block 3.
  blocks: List<Block> = [
    :jump([1]),
    :jump([2, 3]),
    :call([5, 6], 3),
    :jump([1, 4]),
    :jump([0]),
    :return_to([]),
    :return_to([3]),
  ]
  passes: List<List<BlockId>> =
    List.filled_by(100, i => if i < 60 { [1, 2, BlockId(5 + i / 45), 3] } else { [1, 3] })
  expect Sample { blocks, lap: [0] + passes.flatten() + [4] }.growth(1000) <= 32
}

test "a lap that breaks the habit and one that's interrupted cost little, however they're split" {
  (map, lap) = (loop_map.map(), loop_map.lap())
  var interrupted = copy lap
  interrupted.insert(50, 900)
  path = [
    lap.repeat(4999),
    loop_map.odd_lap(),
    lap.repeat(1999),
    interrupted,
    lap.repeat(3000),
  ].flatten()
  expect round_trip(map, path) <= round_trip(map, lap.repeat(10_000)) + 200

  stream = surprises.encode(map, path)
  for piece_size in [1, 233, 100_000] {
    var encoder = Encoder.new(map)
    for piece in path.chunks(piece_size) { encoder.push(piece) }
    expect encoder.finish() == stream
  }
}

test "a path can end at any step of a lap" {
  (map, lap) = (loop_map.map(), loop_map.lap())
  var path = lap.repeat(1000)
  for block in lap {
    _ = round_trip(map, path)
    path.push(block)
  }
}
