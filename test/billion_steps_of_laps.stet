// Sends a billion steps of a regular loop through the package, and checks each one.

import ./support/loop_map
import ./support/regular { Sample }

fn main() -> u8 {
  bytes = Sample { blocks: loop_map.blocks, lap: loop_map.lap() }.cost(4_310_344)
  Console.print("{bytes} bytes")
  if bytes < 2000 { 0 } else { 1 }
}
