// Makes up a program, with functions, loops, branches and switches, and runs it for ever.

import random
import surprises { Block, BlockId }

pub data Recipe {
  functions: Int,
  // The share of branches and switches that go by chance, and not by a pattern.
  luck: F64,
  // The average number of steps between interrupts, or none for a run that has none.
  interrupt_gap: Int? = none,
}

// How a block picks one of its successors.
type Habit =
  | first
  // Takes its second successor once in this many visits, as the end of a loop does.
  | count(Int)
  // Takes its second successor where this pattern of seven bits has a one.
  | pattern(Int)
  | in_turn
  // Takes a successor at random once in this many visits, and otherwise its first.
  | chance(Int)

type Part { block: Block, habit: Habit = :first, visits: Int = 0 }

pub type Program {
  rng: random.Rng,
  recipe: Recipe,
  parts: List<Part> = [],
  entries: List<BlockId> = [],
  handler: BlockId = 0,
  block: BlockId = 0,
  stack: List<BlockId> = [],
  steps_to_interrupt: Int = 0,
  // The block that was about to run when the interrupt came.
  interrupted: BlockId? = none,
}

pub fn Program.new(recipe: Recipe, seed: Int) -> Program {
  var program = Program { rng: random.new(seed), recipe }
  for _ in 0..recipe.functions {
    end = program.add(:return_to([]))
    entry = program.add_statements(end, 2)
    program.entries.push(entry)
  }

  // The interrupt handler is a short loop that nothing in the map leads to.
  handler_end = program.add(:jump([]))
  program.handler = program.add_loop(handler_end, 0)

  // The main loop calls each function in turn.
  main_end = program.add(:jump([]))
  var start = main_end
  for entry in copy program.entries { start = program.add(:call([entry], start)) }
  program.parts[main_end].block = :jump([start])
  program.block = start
  program.list_callers()
  program.plan_interrupt()
  program
}

pub fn Program.blocks(self) -> List<Block> { @parts.map(part => part.block) }

// Fills `steps` with the next blocks that the program runs.
pub fn Program.run(edit self, edit steps: [BlockId]) {
  for edit step in steps {
    step = @block
    @block = @next_block()
    @steps_to_interrupt -= 1
    if @steps_to_interrupt <= 0 and @interrupted is none {
      @interrupted = replace(edit @block, @handler)
      @plan_interrupt()
    }
  }
}

inline fn Program.next_block(edit self) -> BlockId {
  edit part = @parts[@block]
  match part.block {
    :jump([]) => @interrupted.take() else panic("only the handler has a dead end")
    :jump(targets) => targets[choose(part.habit, edit part.visits, targets.size, edit @rng)]
    :call(targets, resume) => {
      @stack.push(resume)
      targets[choose(part.habit, edit part.visits, targets.size, edit @rng)]
    }
    :return_to(_) => @stack.pop() else panic("every return has had its call")
  }
}

inline fn choose(habit: Habit, edit visits: Int, choices: Int, edit rng: random.Rng) -> Int {
  match habit {
    :first => 0
    :count(period) => Int(advance(edit visits, period) == 0)
    :pattern(bits) => (bits >> advance(edit visits, 7)) & 1
    :in_turn => advance(edit visits, choices)
    :chance(odds) => if rng.below(odds) == 0 { rng.below(choices) } else { 0 }
  }
}

inline fn advance(edit visits: Int, period: Int) -> Int {
  visits = if visits + 1 == period { 0 } else { visits + 1 }
  visits
}

fn Program.plan_interrupt(edit self) {
  @steps_to_interrupt = if @recipe.interrupt_gap is some(gap) {
    @rng.below(2 * gap)
  } else {
    Int.max_value()
  }
}

fn Program.add(edit self, take block: Block, habit: Habit = :first) -> BlockId {
  @parts.push(Part { block, habit })
  BlockId(@parts.size - 1)
}

// Code is built backward. This and the next two add code that leads to `next`, and return its
// start.
// allow(may-not-terminate): each level of nesting has a smaller depth, and depth 0 nests nothing
fn Program.add_statements(edit self, next: BlockId, depth: Int) -> BlockId {
  var start = next
  for _ in 0..@rng.between(1, 3) { start = @add_statement(start, depth) }
  @add(:jump([start]))
}

fn Program.add_statement(edit self, next: BlockId, depth: Int) -> BlockId {
  if depth == 0 { return @add(:jump([next])) }

  // Only the first few functions are called by others, which keeps the calls from multiplying.
  callees = copy @entries.first_items(8)
  match @rng.below(10) {
    0..=2 => {
      arms = List.filled_by(2, _ => @add_statements(next, depth - 1))
      pattern = @rng.below(128)
      @add(:jump(arms), @habit_or_luck(:pattern(pattern)))
    }
    3 => {
      arms = List.filled_by(@rng.between(3, 8), _ => @add_statements(next, depth - 1))
      @add(:jump(arms), @habit_or_luck(:in_turn))
    }
    4..=6 => @add_loop(next, depth - 1)
    7..=8 if depth == 2 and not callees.is_empty() => {
      count = min(@rng.between(1, 2), callees.size)
      @add(:call(@rng.sample(callees, count), next), @habit_or_luck(:in_turn))
    }
    else => @add(:jump([next]))
  }
}

fn Program.add_loop(edit self, next: BlockId, depth: Int) -> BlockId {
  latch = @add(:jump([]), :count(@rng.between(2, 40)))
  body = @add_statements(latch, depth)
  @parts[latch].block = :jump([body, next])
  body
}

fn Program.habit_or_luck(edit self, habit: Habit) -> Habit {
  if @rng.chance(@recipe.luck) { :chance(1 << @rng.below(5)) } else { habit }
}

// Tells each function's return where its callers resume.
fn Program.list_callers(edit self) {
  for id in 0..@parts.size {
    :call(callees, resume) = @parts[id].block else continue
    for callee in copy callees {
      // A function's blocks are added from its return up to its entry.
      end = @parts[..callee].find_last_where(part => part.block is :return_to(_))
        else panic("every function has a return")
      if edit @parts[end].block is :return_to(callers) { callers.push(resume) }
    }
  }
}
