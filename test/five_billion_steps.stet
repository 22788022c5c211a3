// Reads a range from past step 2^32, and then decodes the same stream from the start.

import surprises { Block, BlockId, CodeMap, Decoder, Encoder }
import /bench/caller
import ./support/ranges

const ring_size = 1000
const length = 5_000_000_000

fn main() -> u8 {
  map = CodeMap.new(List.filled_by(ring_size, id => Block.jump([BlockId((id + 1) % ring_size)])))
  piece = List.filled_by(10 * ring_size, step => BlockId(step % ring_size))
  var encoder = Encoder.new(map, spacing: 100_000_000)
  for _ in 0..length by piece.size { encoder.push(piece) }
  stream = encoder.finish()

  var reader = caller.open(map, stream)
  range = ranges.range(edit reader, stream, 4_294_967_295, 3)
  Console.print("{reader.length()} steps in {stream.size} bytes, and the range is {range}")

  var decoder = Decoder.new(map), decoded = 0
  decoder.push(stream)
  while decoder.next() is some(steps) {
    if not piece[decoded % ring_size..].starts_with(steps) { return 1 }
    decoded += steps.size
  }

  decoder.finish()
  is_right = reader.length() == length and decoded == length and range == [295, 296, 297]
  if is_right and stream.size < 7000 { 0 } else { 1 }
}
