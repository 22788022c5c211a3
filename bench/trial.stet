// Sends a program's run through an encoder and a decoder, and times both.

import crc
import surprises { BlockId, CodeMap, Encoder }
import ./caller { Mismatch, WrongSum, decoded_sum, sum }
import ./programs { Program }

pub data Report {
  // It's the stream's, so that a change to the guesses shows.
  checksum: u32,
  blocks: Size,
  steps: Size,
  bytes: Size,
  encoding: Duration,
  decoding: Duration,
}

pub fn Report.summary(self) -> Text {
  bits = (8.0 * F64(@bytes) / F64(@steps)).to_fixed(5)
  "{Int(@checksum).hex(8)} {@blocks} blocks, {@bytes} bytes, {bits} bits a step, encodes {@speed(@encoding)} and decodes {@speed(@decoding)} million steps a second"
}

fn Report.speed(self, time: Duration) -> Int { @steps / max(time.micros(), 1) }

// The decoder's caller adds up every step. Neither running the program nor checking each step
// afterward is timed.
pub fn run(program: Program, steps: Size, steps_at_a_time: Size = 4000) -> Report {
  map = CodeMap.new(program.blocks())
  var stream = List<u8>(), total = u32(0), began = Clock.monotonic()
  var encoder = Encoder.new(map), encoding = Clock.monotonic() - began
  program.run(steps, steps_at_a_time, (_, piece) => {
    total = total +% sum(piece)
    began = Clock.monotonic()
    encoder.push(piece)
    stream.append(encoder.take_bytes())
    encoding += Clock.monotonic() - began
  })

  began = Clock.monotonic()
  stream.append(encoder.finish())
  encoding += Clock.monotonic() - began

  began = Clock.monotonic()
  decoded = decoded_sum(map, stream)
  decoding = Clock.monotonic() - began

  check_each_step(program, steps, map, stream)
  if decoded != total { fail WrongSum {} }

  // Leaving out the last checksum keeps this one from being the same for every stream.
  checksum = crc.crc32(0, stream[..stream.size - 4])
  Report { checksum, blocks: map.size(), steps, bytes: stream.size, encoding, decoding }
}

// The path isn't kept. A twin of the program runs it again, to be compared with what's decoded.
fn check_each_step(take twin: Program, steps: Size, map: CodeMap, stream: [u8]) {
  var expected = List<BlockId>(), step = 0
  caller.decode(map, stream, decoded => {
    expected.grow_to(decoded.size, 0)
    twin.fill(edit expected[..decoded.size])
    if decoded != expected[..decoded.size] { fail Mismatch { step } }
    step += decoded.size
  })

  if step != steps { fail Mismatch { step } }
}
