// Checks that each end takes no more memory than README.md says, and at least half of that, for
// every kind of block and number of successors. Each map gets a process of its own, so that it
// can't reuse what another has freed.

import exec
import io
import surprises { Block, BlockId, CodeMap, Decoder, Encoder }

const copies = 6

type Kind = jump | call | return_to

// Each block is of this kind, and lists this many of those that follow it. If they're `padded`,
// each of those comes after 15 blocks with one successor, which makes the longest stretches.
type Shape { kind: Kind, count: Size, successors: Size, is_padded: Bool = false }

fn shapes() -> List<Shape> {
  var all: List<Shape> = [
    Shape { kind: :jump, count: 100_000, successors: 200 },
    Shape { kind: :return_to, count: 100_000, successors: 20 },
    Shape { kind: :jump, count: 1_000_000, successors: 0 },
    Shape { kind: :jump, count: 1_000_000, successors: 1 },
    Shape { kind: :jump, count: 5, successors: 2 },
  ]

  for kind in Kind.all {
    for is_padded in [false, true] {
      for successors in [0, 1, 2, 3, 16] {
        all.push(Shape { kind, count: 100_000, successors, is_padded })
      }
    }

    for successors in [300, 5000] { all.push(Shape { kind, count: successors, successors }) }
  }

  all
}

fn Shape.blocks(self) -> List<Block> {
  stride = if @is_padded { 16 } else { 1 }
  List.filled_by(stride * @count, id => {
    listed = List.filled_by(@successors, n => BlockId((id / stride + 1 + n) % @count * stride))
    match @kind {
      _ if id % stride < stride - 1 => Block.jump([BlockId(id + 1)])
      :jump => :jump(listed)
      :call => :call(listed, 0)
      :return_to => :return_to(listed)
    }
  })
}

// These are README.md's figures.
fn Shape.figure(self) -> Int {
  padding = if @is_padded { 15 * 15 } else { 0 }
  wide = if @successors > 255 { 2_000_000 } else { 0 }
  1_000_000 + wide + @count * (padding + if @successors > 1 { 130 } else { 15 })
}

// Returns this process's resident memory in bytes, if the system says.
fn resident() -> Int? {
  status = io.read_text("/proc/self/status") catch io.Error { reason: :missing, .. } { return none }
  line = try status.lines().first_where(line => line.starts_with("VmRSS:"))
  1024 * (try (try line.words().get(1)).to_int())
}

// Whether none of them adds more than the figure as it's made, and they add at least half of it.
fn fits_figure<T: Owned>(name: Str, figure: Int, make: fn() -> T) -> Bool {
  var kept = List<T>(), sizes = List<Int>()
  for _ in 0..copies {
    before = resident() else panic("the system said before")
    kept.push(make())
    sizes.push((resident() else panic("the system said before")) - before)
  }

  if sizes.all(size => size <= figure) and sizes.sum() >= kept.size * figure / 2 { return true }
  Console.print("{name} took {sizes} bytes, and the README says {figure}")
  false
}

fn main() -> u8 {
  if resident() is none {
    skip_file = Env.get("SKIP_FILE") else return 1
    io.save("{skip_file}", "this system doesn't say how much memory a process has")
    return 0
  }

  if Env.args().first()?.to_int() is some(number) {
    shape = shapes()[number / 2]
    blocks = shape.blocks()
    map = CodeMap.new(blocks)
    name = "{shape.count} of {shape.kind} to {shape.successors} in {blocks.size} blocks"
    fits = if number % 2 == 0 {
      fits_figure("{name}: encoders", shape.figure(), () => Encoder.new(copy map))
    } else {
      fits_figure("{name}: decoders", shape.figure(), () => Decoder.new(copy map))
    }

    return u8(not fits)
  }

  var failures = 0
  for number in 0..2 * shapes().size {
    run = exec.run("/proc/self/exe {number}", exec.Start { output: :inherit, error: :inherit })
    failures += Int(run.code() != 0)
  }

  if failures == 0 { 0 } else { 1 }
}
