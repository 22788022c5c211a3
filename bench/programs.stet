// The programs that the benchmarks run, and the arguments that choose among them.

import surprises { Block, BlockId }
import ./branchy
import ./made_up { Recipe }

pub type Program = made_up(made_up.Program) | branchy(branchy.Program)

type Plan = made_up(Recipe) | branchy(branchy.Style, Int)

const plans: List<(Text, Plan)> = [
  ("regular", :made_up(Recipe { functions: 50, luck: 0.0 })),
  ("interrupted", :made_up(Recipe { functions: 50, luck: 0.0, interrupt_gap: 10_000 })),
  ("some luck", :made_up(Recipe { functions: 50, luck: 0.3 })),
  ("all luck", :made_up(Recipe { functions: 50, luck: 1.0 })),
  ("large", :made_up(Recipe { functions: 10_000, luck: 0.3 })),
  ("laps", :branchy(:laps, 4)),
  ("shuffled", :branchy(:shuffled, 40)),
  ("recursive", :branchy(:recursive, 120)),
]

const max_percent = 100_000

// Reads a benchmark's arguments, which are the percentage of each run to make and the names of some
// programs if not all. It prints what `measure` says of each, and returns the exit code.
pub fn measure_each<E>(
  command: Str,
  min_percent: Int,
  measure: fn(Program, Int) -> Text fails E,
) -> u8 fails E {
  args = Env.args().map(arg => "{arg}")
  percent = args.first()?.to_int() else 0
  if not min_percent <= percent <= max_percent {
    Log.line(
      "usage: {command} PERCENT [PROGRAM...], where PERCENT is from {min_percent} to {max_percent}"
    )
    return 2
  }

  for (name, plan) in plans {
    if args.size > 1 and not args.has(name) { continue }
    program = match plan {
      :made_up(recipe) => Program.made_up(made_up.Program.new(recipe, 1))
      :branchy(style, functions) => :branchy(branchy.Program.new(style, functions, 1))
    }

    Console.print("{name.pad_end(12)} {measure(program, percent)}")
  }

  0
}

// Returns the number of steps in this percentage of its usual run.
pub fn Program.length(self, percent: Int) -> Size {
  match self {
    :made_up(_) => percent * 5_000_000
    :branchy(_) => percent * 2_000_000
  }
}

pub fn Program.blocks(self) -> List<Block> {
  match self {
    :made_up(program) => program.blocks()
    :branchy(program) => program.blocks()
  }
}

// Runs a copy of it for this many steps. `use` is given each piece, and the number of its first
// step.
pub fn Program.run(self, steps: Size, piece_size: Size, use: fn(Size, [BlockId])) {
  var running = copy self, piece = List.filled(piece_size, BlockId(0))
  for first in 0..steps by piece_size {
    piece.truncate(steps - first)
    running.fill(edit piece)
    use(first, piece)
  }
}

// Fills `steps` with the next blocks that it runs.
pub fn Program.fill(edit self, edit steps: [BlockId]) {
  match edit self {
    :made_up(program) => program.run(edit steps)
    :branchy(program) => program.run(edit steps)
  }
}
