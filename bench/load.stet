// Times both ends as a caller would use them, and checks every step. programs.stet has its
// arguments.

import ./programs
import ./trial

fn main() -> u8 {
  programs.measure_each("load", 1, (program, percent) => {
    trial.run(program, program.length(percent)).summary()
  })
}
