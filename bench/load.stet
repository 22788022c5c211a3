// Times both ends as a caller would use them. A run is encoded a few thousand steps at a time, and
// then decoded from pieces of 64 KB by a caller that adds up every step.
//
// Its arguments are the percentage of each run to make, and the names of some programs if not all.

import crc
import surprises { Block, BlockId, CodeMap, Decoder, Encoder }
import ./branchy
import ./made_up
import ./trial { Mismatch, Report }

const steps_at_a_time = 4000
const bytes_at_a_time = 64 * 1024

pub const branchy_programs: List<(Text, branchy.Style, Int)> = [
  ("laps", :laps, 4),
  ("shuffled", :shuffled, 40),
  ("recursive", :recursive, 120),
]

fn main() -> u8 {
  args = Env.args().map(arg => "{arg}")
  percent = args.first()?.to_int() else 0
  if not 1 <= percent <= 100_000 {
    Log.line("usage: load PERCENT [PROGRAM...], where PERCENT is from 1 to 100000")
    return 2
  }

  for (name, recipe) in made_up.recipes {
    if args.size > 1 and not args.has(name) { continue }
    var program = made_up.Program.new(recipe, 1)
    time(name, program.blocks(), percent * 5_000_000, (edit steps) => program.run(edit steps))
  }

  for (name, style, functions) in branchy_programs {
    if args.size > 1 and not args.has(name) { continue }
    var program = branchy.Program.new(style, functions, 1)
    time(name, program.blocks(), percent * 2_000_000, (edit steps) => program.run(edit steps))
  }

  0
}

// The time that `run` takes to make the steps isn't counted.
fn time(name: Str, blocks: [Block], steps: Size, run: fn(edit [BlockId])) {
  map = CodeMap.new(blocks)
  var report = Report { blocks: blocks.size, steps }, stream = List<u8>(), total = u32(0)
  var piece = List.filled(steps_at_a_time, BlockId(0)), began = Clock.monotonic()
  var encoder = Encoder.new(map)
  for start in 0..steps by steps_at_a_time {
    report.encoding += Clock.monotonic() - began
    piece.truncate(steps - start)
    run(edit piece)
    total = total +% sum(piece)
    began = Clock.monotonic()
    encoder.push(piece)
    stream.append(encoder.take_bytes())
  }

  stream.append(encoder.finish())
  report.encoding += Clock.monotonic() - began
  report.bytes = stream.size

  began = Clock.monotonic()
  if decoded_sum(map, stream) != (steps, total) { fail Mismatch { step: 0 } }
  report.decoding = Clock.monotonic() - began

  // Leaving out the last checksum keeps this one from being the same for every stream.
  checksum = Int(crc.crc32(0, stream[..stream.size - 4])).hex(8)
  Console.print("{name.pad_end(12)} {checksum} {report.summary()}")
}

// Returns the number of steps, and their sum.
pub fn decoded_sum(map: CodeMap, stream: [u8]) -> (Int, u32) {
  var decoder = Decoder.new(map), count = 0, total = u32(0)
  for piece in stream.chunks(bytes_at_a_time) {
    decoder.push(piece)
    while decoder.next() is some(steps) {
      count += steps.size
      total = total +% sum(steps)
    }
  }

  decoder.finish()
  (count, total)
}

pub fn sum(steps: [BlockId]) -> u32 {
  var total = u32(0)
  for step in steps { total = total +% step }
  total
}
