// Sends a billion steps of a made-up program through the package, and checks each one.

import /bench/made_up { Program, Recipe }
import /bench/trial

fn main() -> u8 {
  program = Program.new(Recipe { functions: 50, luck: 0.3, interrupt_gap: 100_000 }, 1)
  report = trial.run(:made_up(program), 1_000_000_000, steps_at_a_time: 1 << 16)
  Console.print(report.summary())

  // The limit on time is 20 million steps a second, which leaves plenty of room for a busy machine.
  is_small = 8 * report.bytes < report.steps / 50
  is_fast = report.decoding < 50s
  if is_small and is_fast { 0 } else { 1 }
}
