// Makes the paths of a regular loop that has an `if` in it, and measures what they cost.

import surprises { Block, BlockId, CodeMap, Decoder, Encoder }
import ./trial { Mismatch }

// Block 0 enters the loop, 1 is its `if`, 2 is that one's body, 3 goes around again, and 4 leaves.
pub const blocks: List<Block> = [:jump([1]), :jump([2, 3]), :jump([3]), :jump([1, 4]), :jump([0])]

// Returns one run of the loop. `is_taken` is given the number of each pass, counted from 0.
pub fn run(passes: Int, is_taken: fn(Int) -> Bool) -> List<BlockId> {
  var steps: List<BlockId> = [0]
  for pass in 0..passes {
    if is_taken(pass) { steps.extend([1, 2, 3]) } else { steps.extend([1, 3]) }
  }

  steps.push(4)
  steps
}

// Returns the size of the stream for `count` laps. It's written and read a piece at a time, and
// this fails unless every step comes back.
pub fn cost(map: CodeMap, lap: [BlockId], count: Int) -> Size {
  var encoder = Encoder.new(map), stream = List<u8>()
  for _ in 0..count {
    encoder.push(lap)
    stream.append(encoder.take_bytes())
  }

  stream.append(encoder.finish())
  var decoder = Decoder.new(map), step = 0, at = 0
  for piece in stream.chunks(100) {
    decoder.push(piece)
    while decoder.next() is some(decoded) {
      for block in decoded {
        if block != lap[at] { fail Mismatch { step } }
        step += 1
        at = if at + 1 == lap.size { 0 } else { at + 1 }
      }
    }
  }

  decoder.finish()
  if step != count * lap.size { fail Mismatch { step } }
  stream.size
}
