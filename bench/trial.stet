// Sends a made-up program's run through an encoder and a decoder, a piece at a time.

import surprises { BlockId, CodeMap, Decoder, Encoder }
import ./made_up { Program, Recipe }

const piece_size = 1 << 16

pub data Report {
  blocks: Size,
  steps: Size = 0,
  bytes: Size = 0,
  encoding: Duration = 0s,
  decoding: Duration = 0s,
}

pub fn Report.summary(self) -> Text {
  bits = (8.0 * F64(@bytes) / F64(@steps)).to_fixed(5)
  "{@blocks} blocks, {@bytes} bytes, {bits} bits a step, encodes {@speed(@encoding)} and decodes {@speed(@decoding)} million steps a second"
}

fn Report.speed(self, time: Duration) -> Int { @steps / max(time.micros(), 1) }

// The decoded path isn't the one that was encoded, at or soon after this step.
pub data Mismatch { step: Size }

pub fn run(recipe: Recipe, steps: Size) -> Report {
  var program = Program.new(recipe, 1), piece = List.filled(piece_size, BlockId(0))
  map = CodeMap.new(program.blocks())
  var encoder = Encoder.new(map)
  var check = Check {
    decoder: Decoder.new(map),
    twin: program,
    report: Report { blocks: map.size() },
  }

  for start in 0..steps by piece_size {
    piece.truncate(steps - start)
    program.run(edit piece)
    began = Clock.monotonic()
    encoder.push(piece)
    check.report.encoding += Clock.monotonic() - began
    check.read(encoder.take_bytes())
  }

  check.read(encoder.finish())
  Check { decoder, report, .. } = take check
  decoder.finish()
  if report.steps != steps { fail Mismatch { step: report.steps } }
  report
}

// The path isn't kept. A twin of the program runs it again, to be compared with what's decoded.
type Check { decoder: Decoder, twin: Program, report: Report }

fn Check.read(edit self, bytes: [u8]) {
  @report.bytes += bytes.size
  @decoder.push(bytes)
  var expected = List<BlockId>()
  loop {
    began = Clock.monotonic()
    decoded = @decoder.next() else return
    @report.decoding += Clock.monotonic() - began

    expected.grow_to(decoded.size, 0)
    @twin.run(edit expected[..decoded.size])
    if decoded != expected[..decoded.size] { fail Mismatch { step: @report.steps } }
    @report.steps += decoded.size
  }
}
