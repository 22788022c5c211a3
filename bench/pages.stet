// Times paging through a run, against reading it as one range and decoding it from the start. The
// caller adds up every step. programs.stet has its arguments.

import surprises { CodeMap, Encoder }
import ./caller { WrongSum, decoded_sum, range_sum, sum }
import ./programs { Program }

const page_size = 1000

// The quickest of these many is reported.
const tries = 5

fn main() -> u8 {
  programs.measure_each("pages", 1, (program, percent) => measure(program, percent * 1_000_000))
}

fn measure(program: Program, steps: Size) -> Text {
  map = CodeMap.new(program.blocks())
  var encoder = Encoder.new(map), total = u32(0)
  program.run(steps, page_size, (_, page) => {
    total = total +% sum(page)
    encoder.push(page)
  })

  stream = encoder.finish()
  decoding = time(total, () => decoded_sum(map, stream))
  whole = time(total, () => paged_sum(map, stream, steps))
  paged = time(total, () => paged_sum(map, stream, page_size))
  "{decoding} from the start, {whole} as one range, {paged} paged"
}

fn time<E>(expected: u32, add_up: fn() -> u32 fails E) -> Duration fails E | WrongSum {
  var best = 24h
  for _ in 0..tries {
    began = Clock.monotonic()
    if add_up() != expected { fail WrongSum {} }
    best = min(best, Clock.monotonic() - began)
  }

  best
}

fn paged_sum(map: CodeMap, stream: [u8], count: Size) -> u32 {
  var reader = caller.open(map, stream), total = u32(0)
  for first in 0..reader.length() by count {
    total = total +% range_sum(edit reader, stream, first, count)
  }

  total
}
