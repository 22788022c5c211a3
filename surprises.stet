// Compresses the path that a program took through its code blocks.
//
// The encoder and the decoder both walk the program's map, and make the same guess at each branch.
// The stream only says where those guesses were wrong.
//
//     map = CodeMap.new([:jump([1]), :jump([1, 2]), :jump([])])
//     stream = surprises.encode(map, [0, 1, 1, 1, 2])
//     path = surprises.decode(map, stream)
//
// For a path that doesn't fit in memory, use an Encoder and a Decoder. To look at a few steps from
// deep inside it, give the Encoder a spacing and use a Reader.

pub module

import system
import ./src/bad_stream
import ./src/code_map
import ./src/decoder
import ./src/encoder
import ./src/index
import ./src/reader
import ./src/supply

pub type Steps = reader.Steps

pub type BlockId = code_map.BlockId
pub type Block = code_map.Block
pub type CodeMap = code_map.CodeMap
pub type BadMap = code_map.BadMap
pub type Spacing = index.Spacing
pub type Encoder = encoder.Encoder
pub type Decoder = decoder.Decoder
pub type Reader = reader.Reader
pub type BadStream = bad_stream.BadStream
pub type NotSupplied = supply.NotSupplied
pub type PastTheEnd = reader.PastTheEnd

pub data TooManySteps { max_steps: Size }

TooManySteps is Shown {
  fn text(self) -> Text {
    "the path has more steps than max_steps, which is {@max_steps}"
  }
}

// Compresses a whole path. It may start anywhere, and may take steps that the map doesn't allow.
pub fn encode(map: CodeMap, path: [BlockId], spacing: Spacing? = none) -> List<u8> {
  var encoder = Encoder.new(map, spacing)
  encoder.push(path)
  encoder.finish()
}

// Returns the whole path in a stream. A few bytes can stand for billions of steps, so give
// `max_steps` if the stream isn't your own.
pub fn decode(
  map: CodeMap,
  stream: [u8],
  max_steps: Size = system.default_decode_limit,
) -> List<BlockId> fails BadStream | TooManySteps {
  claim never panics
  claim terminates
  claim if succeeds { result.size <= max_steps }

  var decoder = Decoder.new(map), path = List<BlockId>()
  decoder.push(stream)
  while decoder.next() is some(steps) {
    decreases max_steps - path.size

    if steps.size > max_steps - path.size { fail TooManySteps { max_steps } }
    path.extend(steps)
  }

  decoder.finish()
  path
}
