// Draws 100 laps of each kind, of 10 to 100,000 branches, and checks that going from 1,000 laps to
// 10,000 adds at most 32 bytes.

import /test/support/regular { Kind, draw }

// Most are short, and the last is 100,000.
fn size(number: Int) -> Int { 10 + 99_990 * number.pow(6) / 99.pow(6) }

fn main() -> u8 {
  var failures = 0
  for kind in Kind.all {
    growths = List.filled_by(100, seed => draw(kind, size(seed), seed).growth(1000))
    grew = growths.count(bytes => bytes > 32)
    Console.print(
      "{kind.name}: {grew} of 100 kept growing, and the most added was {growths.max() else 0} bytes"
    )
    failures += grew
  }

  if failures == 0 { 0 } else { 1 }
}
