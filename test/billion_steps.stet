// Sends a billion steps of a made-up program through the package, and checks each one.

import /bench/made_up { Recipe }
import /bench/trial

fn main() -> u8 {
  report = trial.run(Recipe { functions: 50, luck: 0.3, interrupt_gap: 100_000 }, 1_000_000_000)
  Console.print(report.summary())

  // The limit on time is 20 million steps a second, which leaves plenty of room for a busy machine.
  is_small = 8 * report.bytes < report.steps / 50
  is_fast = report.decoding < 50s
  if is_small and is_fast { 0 } else { 1 }
}
