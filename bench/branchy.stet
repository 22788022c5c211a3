// Makes up a program that branches every two or three steps, and runs it for ever.

import random
import surprises { Block, BlockId }

pub type Style =
  // Nested loops with `if`s on their counters, in functions that are called in turn.
  | laps
  // The same, but the functions are called in an order that goes by chance.
  | shuffled
  // Loops and recursion, where a third of the `if`s go by chance.
  | recursive

const max_depth = 2000

// How a block picks one of its successors. Loops name their counters by their latches.
type Habit =
  | first
  // Goes around again until it has made this many passes.
  | latch(Int)
  | below(BlockId, Int)
  | multiple(BlockId, Int)
  | below_other(BlockId, BlockId)
  // Takes its second successor once in this many visits.
  | chance(Int)
  | any
  // Takes its second successor until the calls are as deep as this dive goes.
  | dive

type Part { block: Block, habit: Habit = :first, pass: Int = 0 }

pub type Program {
  rng: random.Rng,
  style: Style,
  parts: List<Part> = [],
  block: BlockId = 0,
  stack: List<BlockId> = [],
  dive_depth: Int = 0,
}

pub fn Program.new(style: Style, functions: Int, seed: Int) -> Program {
  var program = Program { rng: random.new(seed), style }
  main_end = program.add(:jump([]))
  var start = main_end
  if style is :laps {
    for _ in 0..functions {
      start = program.add(:call([program.add_function(start)], start))
    }
  } else {
    entries = List.filled_by(functions, _ => program.add_function(main_end))
    start = program.add(:call(entries, main_end), :any)
  }

  program.parts[main_end].block = :jump([start])
  program.block = start
  program
}

pub fn Program.blocks(self) -> List<Block> { @parts.map(part => part.block) }

// Fills `steps` with the next blocks that the program runs.
pub fn Program.run(edit self, edit steps: [BlockId]) {
  for edit step in steps {
    step = @block
    @block = @next_block()
  }
}

inline fn Program.next_block(edit self) -> BlockId {
  choice = @choose()
  match @parts[@block].block {
    :jump(targets) => targets[choice]
    :call(targets, resume) => {
      @stack.push(resume)
      targets[choice]
    }
    :return_to(_) => @stack.pop() else panic("every return has had its call")
  }
}

inline fn Program.choose(edit self) -> Int {
  match @parts[@block].habit {
    :first => 0
    :latch(passes) => {
      edit pass = @parts[@block].pass
      pass = if pass + 1 == passes { 0 } else { pass + 1 }
      Int(pass == 0)
    }
    :below(latch, limit) => Int(@parts[latch].pass < limit)
    :multiple(latch, divisor) => Int(@parts[latch].pass % divisor == 0)
    :below_other(latch, other) => Int(@parts[latch].pass < @parts[other].pass)
    :chance(odds) => Int(@rng.below(odds) == 0)
    :any => {
      :call(targets, _) = @parts[@block].block else panic("only a call has this habit")
      @rng.below(targets.size)
    }
    :dive => {
      if @stack.size == 1 { @dive_depth = @rng.between(1, max_depth) }
      Int(@stack.size < @dive_depth)
    }
  }
}

fn Program.add(edit self, take block: Block, habit: Habit = :first) -> BlockId {
  @parts.push(Part { block, habit })
  BlockId(@parts.size - 1)
}

// Code is built backward. The rest of these add code that leads to `next`, and return its start.
fn Program.add_function(edit self, next: BlockId) -> BlockId {
  if @style is :recursive and @rng.chance(0.5) { return @add_recursion(next) }

  // Both loops have 10 to 1,000 passes, and they have up to 10,000 between them.
  inner_passes = @draw_passes(1000)
  outer_passes = @draw_passes(10_000 / inner_passes)
  end = @add(:return_to([next]))
  outer = @add(:jump([]), :latch(outer_passes))
  inner = @add(:jump([]), :latch(inner_passes))
  var inner_body = @add(:jump([inner]))
  for _ in 0..@rng.between(1, 3) {
    inner_body = @add_if(inner_body, @draw_habit(inner, inner_passes, outer))
  }

  var after = @add(:jump([outer]))
  if @rng.chance(0.5) {
    after = @add_if(after, @draw_habit(outer, outer_passes, none))
  }

  outer_body = @add(:jump([inner_body]))
  @parts[inner].block = :jump([inner_body, after])
  @parts[outer].block = :jump([outer_body, end])
  @add(:jump([outer_body]))
}

// The function runs a short loop, and then calls itself from one of two places.
fn Program.add_recursion(edit self, next: BlockId) -> BlockId {
  end = @add(:return_to([]))
  entry = @add(:jump([]))
  resumes = List.filled_by(2, _ => @add(:jump([end])))
  calls = resumes.map(resume => @add(:call([entry], resume)))
  either = @add(:jump(calls), :chance(@rng.between(2, 21)))
  deeper = @add(:jump([end, @add(:jump([either]))]), :dive)

  passes = @rng.between(2, 10)
  latch = @add(:jump([]), :latch(passes))
  var body = @add(:jump([latch]))
  for _ in 0..@rng.between(1, 2) { body = @add_if(body, @draw_habit(latch, passes, none)) }
  @parts[latch].block = :jump([body, deeper])
  @parts[entry].block = :jump([body])
  @parts[end].block = :return_to(resumes + [next])
  entry
}

fn Program.add_if(edit self, next: BlockId, habit: Habit) -> BlockId {
  arm = @add(:jump([next]))
  @add(:jump([@add(:jump([next, arm]), habit)]))
}

// Short loops are as common as long ones, by their number of digits.
fn Program.draw_passes(edit self, most: Int) -> Int {
  (10.0 * (F64(most) / 10.0).pow(@rng.float())).to_int_clamped(10, most)
}

fn Program.draw_habit(edit self, latch: BlockId, passes: Int, outer: BlockId?) -> Habit {
  if @style is :recursive and @rng.below(3) == 0 { return :chance(@rng.between(2, 21)) }
  match @rng.below(5) {
    0 if outer is some(other) => :below_other(latch, other)
    0..=2 => :multiple(latch, @rng.between(2, 2 + passes.isqrt()))
    else => :below(latch, @rng.between(1, passes - 1))
  }
}
