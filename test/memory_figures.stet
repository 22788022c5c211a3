// Checks that each end takes no more memory than README.md says, and at least half of that.

import io
import surprises { Block, BlockId, CodeMap, Decoder, Encoder }

// The allocator may reuse memory that's resident already, so the growth is shared among this many.
const copies = 8

// Returns this process's resident memory in bytes, if the system says.
fn resident() -> Int? {
  status = io.read_text("/proc/self/status") catch io.Error { reason: :missing, .. } { return none }
  line = try status.lines().first_where(line => line.starts_with("VmRSS:"))
  1024 * (try (try line.words().get(1)).to_int())
}

// These are README.md's figures.
fn figure(blocks: [Block]) -> Int {
  1_000_000 + blocks.sum(block => match block {
    :jump(listed) | :call(listed, _) | :return_to(listed) => if listed.size > 1 { 130 } else { 15 }
  })
}

// Returns the blocks that follow this one, going round at the end.
fn following(id: Int, count: Int, size: Int) -> List<BlockId> {
  List.filled_by(count, n => BlockId((id + 1 + n) % size))
}

fn fits_figure(name: Str, blocks: [Block]) -> Bool {
  (map, most) = (CodeMap.new(blocks), figure(blocks))
  start = resident() else 0
  encoders = List.filled_by(copies, _ => Encoder.new(copy map))
  middle = resident() else 0
  decoders = List.filled_by(copies, _ => Decoder.new(copy map))
  end = resident() else 0
  sizes = [(middle - start) / encoders.size, (end - middle) / decoders.size]
  Console.print("{name}: the ends take {sizes} bytes, and the README says {most}")
  sizes.all(size => most / 2 <= size <= most)
}

fn main() -> u8 {
  if resident() is none {
    skip_file = Env.get("SKIP_FILE") else return 1
    io.save("{skip_file}", "this system doesn't say how much memory a process has")
    return 0
  }

  size = 100_000
  results = [
    fits_figure("16 successors", List.filled_by(size, id => Block.jump(following(id, 16, size)))),
    fits_figure("200 successors", List.filled_by(size, id => Block.jump(following(id, 200, size)))),
    fits_figure("returns", List.filled_by(size, id => Block.return_to(following(id, 20, size)))),
    fits_figure("dead ends", List.filled(1_000_000, Block.jump([]))),
  ]

  if results.has(false) { 1 } else { 0 }
}
