// Times paging through a run, against reading it as one range and decoding it from the start. The
// caller adds up every step.
//
// Its arguments are the percentage of each run to make, and the names of some programs if not all.

import surprises { Block, BlockId, CodeMap, Encoder, Reader }
import ./branchy
import ./load { branchy_programs, decoded_sum, sum }
import ./made_up
import ./trial { Mismatch }

const page_size = 1000

// The quickest of these many is reported.
const tries = 5

fn main() -> u8 {
  args = Env.args().map(arg => "{arg}")
  percent = args.first()?.to_int() else 0
  if not 1 <= percent <= 100_000 {
    Log.line("usage: pages PERCENT [PROGRAM...], where PERCENT is from 1 to 100000")
    return 2
  }

  for (name, recipe) in made_up.recipes {
    if args.size > 1 and not args.has(name) { continue }
    var program = made_up.Program.new(recipe, 1)
    measure(name, program.blocks(), percent * 1_000_000, (edit steps) => program.run(edit steps))
  }

  for (name, style, functions) in branchy_programs {
    if args.size > 1 and not args.has(name) { continue }
    var program = branchy.Program.new(style, functions, 1)
    measure(name, program.blocks(), percent * 1_000_000, (edit steps) => program.run(edit steps))
  }

  0
}

fn measure(name: Str, blocks: [Block], steps: Size, run: fn(edit [BlockId])) {
  map = CodeMap.new(blocks)
  var encoder = Encoder.new(map), page = List.filled(page_size, BlockId(0)), total = u32(0)
  for _ in 0..steps by page_size {
    run(edit page)
    total = total +% sum(page)
    encoder.push(page)
  }

  stream = encoder.finish()
  decoding = time(total, () => decoded_sum(map, stream).1)
  whole = time(total, () => paged_sum(map, stream, steps))
  paged = time(total, () => paged_sum(map, stream, page_size))
  Console.print("{name.pad_end(12)} {decoding} from the start, {whole} as one range, {paged} paged")
}

fn time<E>(expected: u32, add_up: fn() -> u32 fails E) -> Duration fails E | Mismatch {
  var best = 24h
  for _ in 0..tries {
    began = Clock.monotonic()
    if add_up() != expected { fail Mismatch { step: 0 } }
    best = min(best, Clock.monotonic() - began)
  }

  best
}

fn paged_sum(map: CodeMap, stream: [u8], count: Size) -> u32 {
  var reader = Reader.open(map, stream.size, (at, size) => stream[at..at + size]), total = u32(0)
  for first in 0..reader.length() by count {
    reader.start_range(first, count)
    while reader.next((at, size) => stream[at..at + size]) is some(steps) {
      total = total +% sum(steps)
    }
  }

  total
}
