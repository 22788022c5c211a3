// Checks that neither end needs more memory for a path that's 20 times as long, whether that
// makes its sections longer or gives it more of them.

import io
import random
import surprises { BlockId, CodeMap, Decoder, Encoder, Reader }
import /bench/caller
import /bench/made_up { Program, Recipe }
import ./support/loop_map
import ./support/process_memory { peak }

const piece_size = 4000
const pieces = 2000

// The decoder is given the bytes as they come, so nothing here keeps the path or its stream.
fn send(map: CodeMap, count: Int, run: fn(edit List<BlockId>)) {
  var encoder = Encoder.new(map), decoder = Decoder.new(map), steps = List<BlockId>(), unread = 0
  for _ in 0..count {
    run(edit steps)
    encoder.push(steps)
    unread += steps.size - read(edit decoder, encoder.take_bytes())
  }

  if read(edit decoder, encoder.finish()) != unread { panic("some steps didn't come back") }
  decoder.finish()
}

// Returns the number of steps.
fn read(edit decoder: Decoder, bytes: [u8]) -> Int {
  var count = 0
  decoder.push(bytes)
  while decoder.next() is some(steps) { count += steps.size }
  count
}

// Saves a path that's all off the map in a file, and reads it as one range, in pages with gaps
// between them, and from the start.
fn save_and_read(file: Path, length: Int, spacing: Int?) {
  map = loop_map.map()
  io.save_with(file, durable: false, write => {
    var encoder = Encoder.new(map, spacing), rng = random.new(1)
    for _ in 0..length by piece_size {
      encoder.push(List.filled_by(piece_size, _ => BlockId.wrap(rng.next())))
      write(encoder.take_bytes())
    }

    write(encoder.finish())
  })

  saved = io.open(file)
  var reader = Reader.open(map, saved.size(), (at, size) => saved.read_exact(at, size))
  var decoder = Decoder.new(map), ranged = 0, decoded = 0
  caller.read(
    edit reader,
    0,
    length,
    (at, size) => saved.read_exact(at, size),
    piece => { ranged += piece.size },
  )

  for page_size in [1000, 10] {
    for first in 0..length by page_size + 100 {
      caller.read(edit reader, first, page_size, (at, size) => saved.read_exact(at, size), _ => {})
    }
  }

  saved.read_with(f: bytes => { decoded += read(edit decoder, bytes) })
  decoder.finish()
  if ranged != length or decoded != length { panic("some steps didn't come back") }
}

fn send_each_kind(count: Int) {
  io.with_temp_folder(folder => {
    for spacing in [none, some(25), some(4_000_000)] {
      save_and_read("{folder}/run.path", 100 * count, spacing)
    }
  })

  var program = Program.new(Recipe { functions: 50, luck: 1.0, interrupt_gap: 1000 }, 1)
  send(CodeMap.new(program.blocks()), count, (edit steps) => {
    steps.grow_to(piece_size, 0)
    program.run(edit steps)
  })

  // Steps that are all off the map make the longest stream.
  (map, lap) = (loop_map.map(), loop_map.laps(17))
  var rng = random.new(1)
  send(map, count, (edit steps) => {
    steps = List.filled_by(piece_size / 20, _ => BlockId.wrap(rng.next()))
  })

  // One lap is repeated to the end, and then it's broken off again and again.
  for odds in [0.0, 0.1] {
    send(map, count, (edit steps) => {
      steps = if rng.chance(odds) { loop_map.odd_lap() } else { lap }
    })
  }
}

fn main() -> u8 {
  if not process_memory.is_known() { return process_memory.skip_script() }

  send_each_kind(pieces)
  short = peak()
  send_each_kind(20 * pieces)
  long = peak()
  Console.print("{short} bytes at most, and {long} with paths 20 times as long")
  if long - short <= 1 << 20 and long <= 32 << 20 { 0 } else { 1 }
}
