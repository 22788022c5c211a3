// Sends a billion steps of a regular loop through the package, and checks each one.

import surprises { CodeMap }
import /bench/regular

fn main() -> u8 {
  bytes = regular.cost(CodeMap.new(regular.blocks), regular.run(100, i => i < 30), 4_310_344)
  Console.print("{bytes} bytes")
  if bytes < 2000 { 0 } else { 1 }
}
