// Checks that neither end needs more memory for a path that's 20 times as long.

import io
import random
import surprises { BlockId, CodeMap, Decoder, Encoder }
import /bench/made_up { Program, Recipe }
import /bench/regular

const piece_size = 4000
const pieces = 2000

// Returns the most memory that this process has had, in KB, if the system says.
fn peak() -> Int? {
  status = io.read_text("/proc/self/status") catch io.Error { reason: :missing, .. } { return none }
  line = try status.lines().first_where(line => line.starts_with("VmHWM:"))
  (try line.words().get(1)).to_int()
}

// The decoder is given the bytes as they come, so nothing here keeps the path or its stream.
fn send(map: CodeMap, count: Int, run: fn(edit List<BlockId>)) {
  var encoder = Encoder.new(map), decoder = Decoder.new(map), steps = List<BlockId>(), unread = 0
  for _ in 0..count {
    run(edit steps)
    encoder.push(steps)
    unread += steps.size - read(edit decoder, encoder.take_bytes())
  }

  if read(edit decoder, encoder.finish()) != unread { panic("some steps didn't come back") }
  decoder.finish()
}

// Returns the number of steps.
fn read(edit decoder: Decoder, bytes: [u8]) -> Int {
  var count = 0
  decoder.push(bytes)
  while decoder.next() is some(steps) { count += steps.size }
  count
}

fn send_each_kind(count: Int) {
  var program = Program.new(Recipe { functions: 50, luck: 1.0, interrupt_gap: 1000 }, 1)
  send(CodeMap.new(program.blocks()), count, (edit steps) => {
    steps.grow_to(piece_size, 0)
    program.run(edit steps)
  })

  // Steps that are all off the map make the longest stream.
  (map, lap) = (CodeMap.new(regular.blocks), regular.run(100, i => i < 30).repeat(17))
  var rng = random.new(1)
  send(map, count, (edit steps) => {
    steps = List.filled_by(piece_size / 20, _ => BlockId.wrap(rng.next()))
  })

  // One lap is repeated to the end, and then it's broken off again and again.
  for odds in [0.0, 0.1] {
    send(map, count, (edit steps) => {
      steps = if rng.chance(odds) { regular.run(100, i => i < 31) } else { lap }
    })
  }
}

fn main() -> u8 {
  send_each_kind(pieces)
  short = peak() else {
    skip_file = Env.get("SKIP_FILE") else return 1
    io.save("{skip_file}", "this system doesn't say how much memory a process has had")
    return 0
  }

  send_each_kind(20 * pieces)
  long = peak() else return 1
  Console.print("{short} KB at most, and {long} KB with paths 20 times as long")
  if long - short <= 1024 and long <= 32 * 1024 { 0 } else { 1 }
}
