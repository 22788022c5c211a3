// Measures what a spacing costs. It compares the stream's size with that of one with no spacing,
// and times ranges that are read from a file. programs.stet has its arguments.

import io
import surprises { BlockId, CodeMap, Encoder, Reader }
import ./caller { Mismatch }
import ./programs { Program }

const spacing = 10_000_000

// Each range is the end of a section, which takes the longest to reach.
const range_size = 4000

fn main() -> u8 {
  programs.measure_each(
    "ranges",
    5,
    (program, percent) => measure(program, program.length(percent)),
  )
}

fn measure(program: Program, steps: Size) -> Text {
  map = CodeMap.new(program.blocks())
  var unspaced = Encoder.new(map), spaced = Encoder.new(map, spacing)
  var ranges = Map<Int, List<BlockId>>()
  program.run(steps, range_size, (first, piece) => {
    unspaced.push(piece)
    spaced.push(piece)
    if (first + range_size) % spacing == 0 { ranges[first] = piece }
  })

  stream = spaced.finish()
  times = io.with_temp_folder(folder => {
    file: Path = "{folder}/run.path"
    io.save(file, stream)
    ranges.map((first, expected) => time_range(map, file, first, expected)).sorted()
  })

  sizes = "{unspaced.finish().size} bytes, or {stream.size} in {steps.ceil_div(spacing)} sections"
  "{sizes}, and a range takes {times[times.size / 2]}"
}

// The time includes opening the stream.
fn time_range(map: CodeMap, file: Path, first: Size, expected: [BlockId]) -> Duration {
  began = Clock.monotonic()
  saved = io.open(file)
  var reader = Reader.open(map, saved.size(), (at, size) => saved.read_exact(at, size))
  var range = List<BlockId>()
  caller.read(
    edit reader,
    first,
    expected.size,
    (at, size) => saved.read_exact(at, size),
    piece => { range.extend(piece) },
  )

  if range != expected { fail Mismatch { step: first } }
  Clock.monotonic() - began
}
