// Writes and reads detours, which are the steps that the map doesn't allow.
//
// They're kept apart from wrong guesses because they can follow any block. So the distance between
// two detours counts steps, while the distance between two wrong guesses only counts guesses.

part proofs/detours

import leb128
import ./bad_stream { BadStream }

must not panic

// A detour either goes to a block, or picks the path up where an earlier one interrupted it.
pub type Route = go_to(u32) | resume

// `at` is the number of steps in the frame before this one.
pub data Detour { at: Size, route: Route }

// The block that the next detour's is counted from.
spec fn Detour.target_or(self, last_target: u32) -> u32 {
  if @route is :go_to(target) { target } else { last_target }
}

// A detour's bytes, as FORMAT.md has them.
spec fn Detour.code(self, last_at: Int, last_target: u32) -> [u8] {
  require last_at <= @at

  match @route {
    :resume => leb128.encoding(2 * (@at - last_at) + 1)
    :go_to(target) =>
      leb128.encoding(2 * (@at - last_at)) + leb128.encoding(leb128.zigzag(target - last_target))
  }
}

pub type DetourWriter { bytes: List<u8> = [], pub readonly last_at: Size = 0, last_target: u32 = 0 }

pub fn DetourWriter.new() -> DetourWriter { DetourWriter {} }

pub fn DetourWriter.size(self) -> Size { @bytes.size }

pub fn DetourWriter.put(edit self, detour: Detour) {
  require detour.at >= @last_at
  claim @bytes == old @bytes + detour.code(old @last_at, old @last_target)
  claim @last_at == detour.at and @last_target == detour.target_or(old @last_target)

  leb128.put(edit @bytes, u64(2 * (detour.at - @last_at) + Int(detour.route is :resume)))
  @last_at = detour.at
  if detour.route is :go_to(target) {
    leb128.put_zigzag(edit @bytes, Int(target) - Int(@last_target))
    @last_target = target
  }
}

pub fn DetourWriter.finish(take self) -> List<u8> { @bytes }

pub type DetourReader {
  bytes: List<u8>,
  position: Int = 0,
  last_at: Size = 0,
  last_target: u32 = 0,
}
  claim 0 <= @position <= @bytes.size

pub spec fn DetourReader.bytes_left(self) -> Int { @bytes.size - @position }

pub fn DetourReader.new(take bytes: List<u8>) -> DetourReader { DetourReader { bytes } }

// Returns the next detour, or none after the last.
pub fn DetourReader.next(edit self) -> Detour? fails BadStream {
  claim @bytes == old @bytes
  claim @bytes_left() <= (old self).bytes_left() - Int(succeeds and result is not none)
  claim (succeeds and result is none) == (old @position == @bytes.size)
  claim every detour: Detour {
    if detour.at >= old @last_at
        and appears_at(@bytes, detour.code(old @last_at, old @last_target), old @position) {
      succeeds
        and result == detour
        and @position == old @position + detour.code(old @last_at, old @last_target).size
        and @last_at == detour.at
        and @last_target == detour.target_or(old @last_target)
    }
  }

  if @position == @bytes.size { return none }
  code = @number()
  @last_at = Size.of(i128(@last_at) + code / 2) else fail :damaged
  if code % 2 == 1 { return Detour { at: @last_at, route: :resume } }

  @last_target = u32.of(i128(@last_target) + leb128.from_zigzag(@number())) else fail :damaged
  Detour { at: @last_at, route: :go_to(@last_target) }
}

fn DetourReader.number(edit self) -> u64 fails BadStream {
  claim identical(self, DetourReader { ..old self, position: @position })
  claim @position >= old @position + Int(succeeds)
  claim every n: u64 {
    if appears_at(@bytes, leb128.encoding(n), old @position) {
      succeeds and result == n and @position == old @position + leb128.encoding(n).size
    }
  }

  leb128.read(@bytes, edit @position) else fail :damaged
}
