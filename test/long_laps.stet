// Checks that long laps of every kind have been paid for by the time that they've been run 30
// times.

import ./support/regular { Kind, draw }

fn main() -> u8 {
  var failures = 0
  for kind in Kind.all {
    for seed, branches in [2000, 3000, 7000, 10_000, 30_000, 100_000, 100_000] {
      growth = draw(kind, branches, seed).growth(30)
      if growth > 32 {
        Console.print("{kind.name}, {branches} branches, seed {seed}: grew by {growth} bytes")
        failures += 1
      }
    }
  }

  if failures == 0 { 0 } else { 1 }
}
