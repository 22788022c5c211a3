// Writes and reads wrong guesses: the distance from each to the next, and its correction.
//
// A distance is a Rice code. Its low bits are written plainly, as many as recent distances have
// had, and the rest in unary. A distance that's far larger than those switches to an Elias gamma
// code.

import cursor/low_bits
import ./bad_stream { BadStream }

must not panic

// The longest run of zeros that's a plain unary number.
const max_unary = 5

// No distance has more bits than this, so even the longest run of zeros is seen in one load.
const max_width = 51

pub type Distance = Int where 0 <= it < 1 << max_width

// How many blocks a correction has to choose from.
pub type Choices = Int where 1 <= it <= 1 << 32

// The average width of recent distances, in 256ths of a bit.
type Scale = Int where 0 <= it < 256 * max_width + 16

const first_scale: Scale = 256 * 3

fn next_scale(scale: Scale, distance: Distance) -> Scale {
  scale - scale / 16 + 16 * u64(distance).bit_width()
}

pub type TurnWriter { bits: low_bits.Writer = low_bits.Writer.new(), scale: Scale = first_scale }

pub fn TurnWriter.new() -> TurnWriter { TurnWriter {} }

// Returns the number of bits that have been written.
pub fn TurnWriter.bit_count(self) -> Int { 8 * @bits.out.size + @bits.pending }

pub inline fn TurnWriter.put_distance(edit self, distance: Distance) {
  low_width = @scale / 256
  high = distance >> low_width
  @scale = next_scale(@scale, distance)

  // Most codes are short enough to write in one go.
  if high <= max_unary and low_width < 32 - max_unary {
    low = distance & ((1 << low_width) - 1)
    @bits.put((2 * low + 1) << high, high + 1 + low_width)
  } else {
    @put_long_distance(distance, low_width)
  }
}

fn TurnWriter.put_long_distance(edit self, distance: Distance, low_width: Int) {
  require 0 <= low_width <= max_width

  high = distance >> low_width
  if high <= max_unary {
    @bits.unary(u32(high))
  } else {
    excess = high - max_unary
    width = u64(excess).bit_width()
    @bits.unary(u32(max_unary + width))
    @put_bits(excess, width - 1)  // Its top bit goes without saying.
  }

  @put_bits(distance, low_width)
}

// Writes one of `choices` numbers in a truncated binary code, which takes no bits if there's one.
pub fn TurnWriter.put_choice(edit self, choice: Int, choices: Choices) {
  require 0 <= choice < choices

  (width, short_codes) = choice_code(choices)
  long_code = (choice + short_codes) / 2 + (((choice + short_codes) % 2) << width)
  @put_bits(
    if choice < short_codes { choice } else { long_code },
    width + Int(choice >= short_codes),
  )
}

pub fn TurnWriter.finish(take self) -> List<u8> { @bits.finish() }

fn TurnWriter.put_bits(edit self, value: Int, width: Int) {
  require 0 <= width <= max_width

  @bits.put(value, min(width, 32))
  if width > 32 { @bits.put(value >> 32, width - 32) }
}

// Returns the width of the short codes and how many there are. The rest have one bit more.
fn choice_code(choices: Choices) -> (Int, Int) {
  width = u64(choices).bit_width() - 1
  (width, (2 << width) - choices)
}

pub type TurnReader { bytes: List<u8>, position: Int = 0, scale: Scale = first_scale }
  where 0 <= position <= 8 * bytes.size

pub fn TurnReader.new(take bytes: List<u8>) -> TurnReader { TurnReader { bytes } }

pub inline fn TurnReader.distance(edit self) -> Distance fails BadStream {
  low_width = @scale / 256
  word = low_bits.peek_at(@bytes, @position)
  high = word.trailing_zeros()
  if high > max_unary or low_width > 32 { return @long_distance() }

  // Most codes are all in that word.
  @skip(high + 1 + low_width)
  distance = (high << low_width) + Int((word >> (high + 1)) & ((u64(1) << low_width) - 1))
  @scale = next_scale(@scale, distance)
  distance
}

fn TurnReader.long_distance(edit self) -> Distance fails BadStream {
  low_width = @scale / 256
  zeros = low_bits.peek_at(@bytes, @position).trailing_zeros()
  if zeros > max_unary + max_width { fail :damaged }
  @skip(zeros + 1)

  var high = zeros
  if zeros > max_unary {
    width = zeros - max_unary - 1
    high = max_unary + (1 << width) + @bits(width)
  }

  low = @bits(low_width)
  distance = Distance.of((i128(high) << low_width) + low) else fail :damaged
  @scale = next_scale(@scale, distance)
  distance
}

pub fn TurnReader.choice(edit self, choices: Choices) -> Int fails BadStream {
  // Whatever the bits are, a correction never names a block that isn't among the choices.
  claim if succeeds { 0 <= result < choices }

  (width, short_codes) = choice_code(choices)
  word = low_bits.peek_at(@bytes, @position)
  code = Int(word & ((u64(1) << width) - 1))
  long_choice = 2 * code + Int((word >> width) & 1) - short_codes
  @skip(width + Int(code >= short_codes))
  if code < short_codes { code } else { long_choice }
}

// Whether all that's left is the padding in the last byte.
pub fn TurnReader.is_at_end(self) -> Bool { 8 * @bytes.size - @position < 8 }

inline fn TurnReader.bits(edit self, width: Int) -> Int fails BadStream {
  require 0 <= width <= max_width

  word = low_bits.peek_at(@bytes, @position)
  @skip(width)
  Int(word & ((u64(1) << width) - 1))
}

inline fn TurnReader.skip(edit self, width: Size) fails BadStream {
  if width > 8 * @bytes.size - @position { fail :damaged }
  @position += width
}
