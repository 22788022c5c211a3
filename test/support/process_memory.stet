// How much memory this process has, in bytes.

import io

// Returns none if the system doesn't say.
fn status(field: Str) -> Int? {
  text = io.read_text("/proc/self/status") catch io.Error { reason: :missing, .. } { return none }
  line = try text.lines().first_where(line => line.starts_with(field))
  1024 * (try (try line.words().get(1)).to_int())
}

pub fn is_known() -> Bool { status("VmRSS:") is not none }

// Tells `stet test` that a script can't run here, and returns the exit code.
pub fn skip_script() -> u8 {
  skip_file = Env.get("SKIP_FILE") else return 1
  io.save("{skip_file}", "this system doesn't say how much memory a process has")
  0
}

pub fn resident() -> Int { status("VmRSS:") else panic("the system says") }

// The most that it has had.
pub fn peak() -> Int { status("VmHWM:") else panic("the system says") }
