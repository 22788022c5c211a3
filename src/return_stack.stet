// Guesses which call a return goes back to.

must not panic

pub const depth = 1024

// A ring, so a call that's nested too deeply overwrites the oldest entry, and there's always a
// guess. A stale one is corrected like any other wrong guess. In a plain recursion it's even right.
pub type ReturnStack { entries: [u32; depth] = [0; depth], pub readonly top: Int = 0 }
  where 0 <= top < depth

pub fn ReturnStack.new() -> ReturnStack { ReturnStack {} }

// Every call that it could come to guess.
pub spec fn ReturnStack.calls(self) -> [u32] { @entries }

// Its guess after so many returns.
spec fn ReturnStack.guess_after(self, count: Int) -> u32 {
  @entries[(@top - count).floor_mod(depth)]
}

pub inline fn ReturnStack.guess(self) -> u32 { @entries[@top] }

pub inline fn ReturnStack.push(edit self, call: u32) {
  // It's the next guess, and only the oldest call is forgotten.
  claim @guess() == call
  claim every n in 1..depth { @guess_after(n) == (old self).guess_after(n - 1) }

  @top = (@top + 1) & (depth - 1)
  @entries[@top] = call
}

pub inline fn ReturnStack.pop(edit self) {
  claim @guess() == (old self).guess_after(1)
  claim every n in 0..depth { @guess_after(n) == (old self).guess_after(n + 1) }

  @top = (@top + depth - 1) & (depth - 1)
}
