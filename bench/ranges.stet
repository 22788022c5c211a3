// Measures what a spacing costs, on the programs that load.stet times. It compares the stream's
// size with that of one with no spacing, and times ranges that are read from a file.
//
// Its arguments are the percentage of each run to make, and the names of some programs if not all.

import io
import surprises { Block, BlockId, CodeMap, Encoder, Reader }
import ./branchy
import ./load { branchy_programs }
import ./made_up
import ./trial { Mismatch }

const spacing = 10_000_000

// Each range is the end of a section, which takes the longest to reach.
const range_size = 4000

fn main() -> u8 {
  args = Env.args().map(arg => "{arg}")
  percent = args.first()?.to_int() else 0
  if not 5 <= percent <= 100_000 {
    Log.line("usage: ranges PERCENT [PROGRAM...], where PERCENT is from 5 to 100000")
    return 2
  }

  for (name, recipe) in made_up.recipes {
    if args.size > 1 and not args.has(name) { continue }
    var program = made_up.Program.new(recipe, 1)
    measure(name, program.blocks(), percent * 5_000_000, (edit steps) => program.run(edit steps))
  }

  for (name, style, functions) in branchy_programs {
    if args.size > 1 and not args.has(name) { continue }
    var program = branchy.Program.new(style, functions, 1)
    measure(name, program.blocks(), percent * 2_000_000, (edit steps) => program.run(edit steps))
  }

  0
}

fn measure(name: Str, blocks: [Block], steps: Size, run: fn(edit [BlockId])) {
  map = CodeMap.new(blocks)
  var unspaced = Encoder.new(map), spaced = Encoder.new(map, spacing)
  var piece = List.filled(range_size, BlockId(0)), ranges = Map<Int, List<BlockId>>()
  for first in 0..steps by range_size {
    run(edit piece)
    unspaced.push(piece)
    spaced.push(piece)
    if (first + range_size) % spacing == 0 { ranges[first] = piece }
  }

  stream = spaced.finish()
  times = io.with_temp_folder(folder => {
    file: Path = "{folder}/run.path"
    io.save(file, stream)
    ranges.map((first, expected) => time_range(map, file, first, expected)).sorted()
  })

  sizes = "{unspaced.finish().size} bytes, or {stream.size} in {steps.ceil_div(spacing)} sections"
  Console.print("{name.pad_end(12)} {sizes}, and a range takes {times[times.size / 2]}")
}

// The time includes opening the stream.
fn time_range(map: CodeMap, file: Path, first: Size, expected: [BlockId]) -> Duration {
  began = Clock.monotonic()
  saved = io.open(file)
  var reader = Reader.open(map, saved.size(), (at, size) => saved.read_exact(at, size))
  var range = List<BlockId>()
  reader.start_range(first, expected.size)
  while reader.next((at, size) => saved.read_exact(at, size)) is some(steps) { range.extend(steps) }
  if range != expected { fail Mismatch { step: first } }
  Clock.monotonic() - began
}
