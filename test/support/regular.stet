// Makes paths that repeat a lap exactly, and measures what they cost.

import random
import surprises { Block, BlockId, CodeMap, Decoder, Encoder }
import /bench/caller { Mismatch }
import ./loop_map { run }

// The first four are runs of the loop map. The last is any walk at all, on a map where every step
// is a branch.
pub type Kind = below_limit | multiple | triangle | one_odd_count | anything

// A lap, and what the path does before it starts to repeat that.
pub data Sample { blocks: List<Block>, before: List<BlockId> = [], lap: List<BlockId> }

// Draws a lap that has about this many branches. It may come after one of the same kind, which
// may have been repeated too.
pub fn draw(kind: Kind, branches: Int, seed: Int, max_successors: Int = 300) -> Sample {
  var rng = random.new(seed)
  width = if rng.chance(0.5) { 2 } else { rng.between(3, max_successors) }
  everywhere = Block.jump(List.filled_by(width, id => BlockId(id)))
  earlier = draw_lap(kind, rng.between(1, 20_000), width, edit rng)
  Sample {
    blocks: if kind is :anything { List.filled(width, everywhere) } else { loop_map.blocks },
    before: earlier.repeat([0, 1, 20][rng.below(3)]),
    lap: draw_lap(kind, branches, width, edit rng),
  }
}

fn draw_lap(kind: Kind, branches: Int, width: Int, edit rng: random.Rng) -> List<BlockId> {
  passes = branches.ceil_div(2)
  match kind {
    :below_limit => {
      limit = rng.between(1, passes)
      run(passes, i => i < limit)
    }
    :multiple => {
      divisor = rng.between(2, 2 + passes.isqrt())
      run(passes, i => i % divisor == 0)
    }
    :triangle => {
      side = passes.isqrt()
      List.filled_by(side, j => run(side, i => i < j)).flatten()
    }
    :one_odd_count => {
      runs = rng.between(2, 2 + passes.isqrt())
      usual = passes.ceil_div(runs)
      run(usual, _ => true).repeat(runs - 1) + run(rng.between(1, usual + 1), _ => true)
    }
    :anything => {
      odds = 1 << rng.below(8)
      List.filled_by(
        branches,
        _ => BlockId(if rng.below(odds) == 0 { rng.below(width) } else { 0 }),
      )
    }
  }
}

// Returns the size of the stream for this many laps. It's written and read a piece at a time, and
// this fails unless every step comes back.
pub fn Sample.cost(self, laps: Int) -> Size {
  map = CodeMap.new(@blocks)
  var encoder = Encoder.new(map), stream = List<u8>()
  encoder.push(@before)
  for _ in 0..laps {
    encoder.push(@lap)
    stream.append(encoder.take_bytes())
  }

  stream.append(encoder.finish())
  once = @before + @lap
  var decoder = Decoder.new(map), step = 0, at = 0
  for piece in stream.chunks(100) {
    decoder.push(piece)
    while decoder.next() is some(decoded) {
      for block in decoded {
        if block != once[at] { fail Mismatch { step } }
        step += 1
        at = if at + 1 == once.size { @before.size } else { at + 1 }
      }
    }
  }

  decoder.finish()
  if step != @before.size + laps * @lap.size { fail Mismatch { step } }
  stream.size
}

// Returns the bytes that it adds to go from this many laps to ten times as many.
pub fn Sample.growth(self, laps: Int) -> Int { @cost(10 * laps) - @cost(laps) }
