// Goes around one loop more than 2^32 times, which wraps its counter and makes a distance that
// doesn't fit in 32 bits.

import surprises { BlockId, CodeMap, Decoder, Encoder }

const piece_size = 1 << 16
const passes = 5 << 30

fn main() -> u8 {
  map = CodeMap.new([:jump([0, 1]), :jump([])])
  piece = List.filled(piece_size, BlockId(0))
  var encoder = Encoder.new(map)
  for _ in 0..passes by piece_size { encoder.push(piece) }
  encoder.push([1])
  stream = encoder.finish()

  var decoder = Decoder.new(map), steps = 0
  decoder.push(stream)
  while decoder.next() is some(blocks) {
    for block in blocks {
      if block != u32(steps == passes) { return 1 }
      steps += 1
    }
  }

  decoder.finish()
  Console.print("{steps} steps in {stream.size} bytes")
  if steps == passes + 1 and stream.size < 50 { 0 } else { 1 }
}
