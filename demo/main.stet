// Saves ten million steps of a small program's run in the file that you name, and reads them back,
// first all of them and then just a few. Nothing ever has more than a piece of the path in memory.

import io
import surprises { BlockId, CodeMap, Decoder, Encoder, Reader }

fn program_map() -> CodeMap {
  CodeMap.new([
    :jump([1]),       // 0: main starts a loop,
    :call([4], 2),    // 1: which calls a function,
    :jump([1, 3]),    // 2: and goes around again or stops.
    :jump([0]),       // 3: Then main starts over.
    :jump([5, 6]),    // 4: The function has an `if`,
    :jump([6]),       // 5: with this inside it,
    :return_to([2]),  // 6: and returns.
    :jump([]),        // 7: Nothing leads to this interrupt handler.
  ])
}

// Returns the blocks that one lap of main visits.
fn run_lap(lap: Int) -> List<BlockId> {
  var steps: List<BlockId> = [0]
  for pass in 0..1000 {
    if pass % 50 == 0 { steps.extend([1, 4, 5, 6, 2]) } else { steps.extend([1, 4, 6, 2]) }
  }

  steps.push(3)
  if lap % 500 == 499 { steps.insert(lap, 7) }
  steps
}

fn save(file: Path, laps: Int) {
  io.save_with(file, write => {
    var encoder = Encoder.new(program_map(), spacing: 1_000_000)
    for lap in 0..laps {
      encoder.push(run_lap(lap))
      write(encoder.take_bytes())
    }

    write(encoder.finish())
  })
}

// Returns how often each block was visited.
fn count_visits(file: Path) -> List<Int> {
  map = program_map()
  var decoder = Decoder.new(map), visits = List.filled(map.size(), 0)
  io.open(file).read_with(f: bytes => {
    decoder.push(bytes)
    while decoder.next() is some(steps) {
      for block in steps { visits[block] += 1 }
    }
  })

  // This is what fails if the file was cut short.
  decoder.finish()
  visits
}

// Only the sections that have these steps are read from the file.
fn read_range(file: Path, first: Size, count: Size) -> List<BlockId> {
  saved = io.open(file)
  var reader = Reader.open(program_map(), saved.size(), (at, size) => saved.read_exact(at, size))
  var range = List<BlockId>()
  reader.start_range(first, count)
  while reader.next((at, size) => saved.read_exact(at, size)) is some(steps) { range.extend(steps) }
  range
}

fn main() -> u8 {
  [name] = Env.args() else {
    Log.line("usage: demo FILE")
    return 2
  }

  file: Path = "{name}"
  save(file, 2500)
  visits = count_visits(file)
  Console.print("{visits.sum().with_commas()} steps took {io.open(file).size()} bytes")
  Console.print("visits to each block: {visits}")
  Console.print("ten steps from 7,654,321: {read_range(file, 7_654_321, 10)}")
  0
}
