// Checks that each end takes no more memory than docs/COSTS.md says, and at least half of that, for
// every kind of block and number of successors. Each map gets a process of its own, so that it
// can't reuse what another has freed.

import exec
import random
import surprises { Block, BlockId, CodeMap, Decoder, Encoder }
import /bench/caller
import ./support/process_memory { peak, resident }

const copies = 8

// A circle is a jump to itself.
type Kind = jump | call | return_to | circle

// Each block is of this kind, and lists this many of those that follow it. If they're `padded`,
// each of those comes after 15 blocks with one successor, which makes the longest stretches.
type Shape { kind: Kind, count: Size, successors: Size, is_padded: Bool = false }

type Check = encoders(Shape) | decoders(Shape) | laps(Shape)

fn shapes() -> List<Shape> {
  var all: List<Shape> = [
    Shape { kind: :jump, count: 100_000, successors: 200 },
    Shape { kind: :return_to, count: 100_000, successors: 20 },
    Shape { kind: :jump, count: 1_000_000, successors: 0 },
    Shape { kind: :jump, count: 1_000_000, successors: 1 },
    Shape { kind: :circle, count: 100_000, successors: 1 },
    Shape { kind: :jump, count: 5, successors: 2 },
  ]

  for kind in [Kind.jump, :call, :return_to] {
    for is_padded in [false, true] {
      for successors in [0, 1, 2, 3, 16] {
        all.push(Shape { kind, count: 100_000, successors, is_padded })
      }
    }

    for successors in [300, 5000] { all.push(Shape { kind, count: successors, successors }) }
  }

  all
}

fn Shape.blocks(self) -> List<Block> {
  stride = if @is_padded { 16 } else { 1 }
  List.filled_by(stride * @count, id => {
    listed = List.filled_by(@successors, n => BlockId((id / stride + 1 + n) % @count * stride))
    match @kind {
      _ if id % stride < stride - 1 => Block.jump([BlockId(id + 1)])
      :jump => :jump(listed)
      :call => :call(listed, 0)
      :return_to => :return_to(listed)
      :circle => :jump([BlockId(id)])
    }
  })
}

// This and the next are docs/COSTS.md's figures. Each block here is listed by others, if any are.
fn Shape.figure(self) -> Int {
  listing = 21 * @successors + if @successors > 0 { 64 } else { 0 }
  block = match (@kind, @successors) {
    (:jump, 0) => 115
    // One in 16 of a chain takes 180 bytes, and the rest take 5.
    (:jump, 1) => if @is_padded { 180 } else { 16 }
    (:circle, _) | (:call, 0) | (:return_to, 1) => 180
    (:jump, 2) | (:call, 1) => 250
    (:jump, _) | (:return_to, _) => 160 + listing
    (:call, _) => 225 + listing
  }

  1_500_000 + @count * (block + if @is_padded { 15 * 5 } else { 0 })
}

fn Shape.lap_figure(self) -> Int { @figure() + 30_000_000 + 300 * @count }

// Whether none adds more than the figure as it's made, and the last ones add at least half of it.
// The first may fit in what was freed after making the map.
fn fit_figure<T: Owned>(name: Str, figure: Int, make: fn() -> T) -> Bool {
  var kept = List<T>(), sizes = List<Int>()
  for _ in 0..copies {
    before = resident()
    kept.push(make())
    sizes.push(resident() - before)
  }

  last = sizes[kept.size - 2..]
  if sizes.all(size => size <= figure) and last.all(size => size >= figure / 2) { return true }
  Console.print("{name} took {sizes} bytes, and docs/COSTS.md says {figure}")
  false
}

fn stays_under(name: Str, figure: Int, before: Int) -> Bool {
  most = peak() - before
  if most > figure {
    Console.print("{name} took {most} bytes, and docs/COSTS.md says {figure}")
  }

  most <= figure
}

fn Shape.name(self) -> Text { "{@count} of {@kind} to {@successors}, padded {@is_padded}" }

fn Shape.starts_in_figure(self, is_encoder: Bool) -> Bool {
  blocks = @blocks()
  before = resident()
  map = CodeMap.new(blocks)
  stays_under("{@name()}: the map", 2 * @figure(), before)
    and if is_encoder {
      fit_figure("{@name()}: encoders", @figure(), () => Encoder.new(copy map))
    } else {
      fit_figure("{@name()}: decoders", @figure(), () => Decoder.new(copy map))
    }
}

// The lap has about a million steps, and goes through as many contexts or branches as it can.
fn Shape.runs_in_figure(self) -> Bool {
  var rng = random.new(1), lap = List<BlockId>(), branch = 0
  while lap.size < 900_000 or branch != 0 {
    lap.extend(List.filled_by(16, n => BlockId(16 * branch + n)))
    branch = (branch + 1 + if @count > 50_000 { 0 } else { rng.below(@successors) }) % @count
  }

  map = CodeMap.new(@blocks())
  before = resident()
  var encoder = Encoder.new(copy map)
  for _ in 0..300 { encoder.push(lap) }
  stream = encoder.finish()

  var decoder = Decoder.new(copy map)
  decoder.push(stream)
  while decoder.next() is not none {}
  decoder.finish()
  if not stays_under("{@name()}: a lap", @lap_figure(), before) { return false }

  var reader = caller.open(map, stream)
  _ = caller.range_sum(edit reader, stream, 0, reader.length())
  stays_under("{@name()}: a reader", @lap_figure() + 6_000_000, before)
}

fn main() -> u8 {
  if not process_memory.is_known() { return process_memory.skip_script() }

  var checks = shapes().flat_map(shape => [Check.encoders(shape), :decoders(shape)].list())
  for (count, successors) in [(3, 3), (300, 300), (60_000, 3)] {
    checks.push(:laps(Shape { kind: :jump, count, successors, is_padded: true }))
  }

  if Env.args().first()?.to_int() is some(number) {
    fits = match checks[number] {
      :encoders(shape) => shape.starts_in_figure(true)
      :decoders(shape) => shape.starts_in_figure(false)
      :laps(shape) => shape.runs_in_figure()
    }

    return u8(not fits)
  }

  var failures = 0
  for number in 0..checks.size {
    run = exec.run("/proc/self/exe {number}", exec.Start { output: :inherit, error: :inherit })
    failures += Int(run.code() != 0)
  }

  if failures == 0 { 0 } else { 1 }
}
