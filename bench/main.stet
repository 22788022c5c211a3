// Times the package on runs of made-up programs, and checks every step that it decodes.
// Its argument is how many millions of steps each run has.

import ./made_up { recipes }
import ./trial

fn main() -> u8 {
  millions = Env.args().first()?.to_int() else 0
  if not 1 <= millions <= 1_000_000 {
    Log.line("usage: bench MILLIONS_OF_STEPS, from 1 to 1000000")
    return 2
  }

  for (name, recipe) in recipes {
    Console.print("{name.pad_end(12)} {trial.run(recipe, millions * 1_000_000).summary()}")
  }

  0
}
