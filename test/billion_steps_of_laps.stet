// Sends a billion steps of a regular loop through the package, and checks each one.

import /bench/regular { Sample, run }

fn main() -> u8 {
  bytes = Sample { blocks: regular.blocks, lap: run(100, i => i < 30) }.cost(4_310_344)
  Console.print("{bytes} bytes")
  if bytes < 2000 { 0 } else { 1 }
}
