// Writes and reads wrong guesses: the distance from each to the next, and its correction.
//
// A distance is a Rice code. Its low bits are written plainly, as many as recent distances have
// had, and the rest in unary. A distance that's far larger than those switches to an Elias gamma
// code.

part proofs/turns

import cursor/low_bits { number_at }
import ./bad_stream { BadStream }

must not panic

// The longest run of zeros that's a plain unary number.
const max_unary = 5

// No distance has more bits than this, so even the longest run of zeros is seen in one load.
const max_width = 51

pub type Distance = Int where 0 <= it < 1 << max_width

// How many blocks a correction has to choose from.
pub type Choices = Int where 1 <= it <= 1 << 32

// The average width of recent distances, in 256ths of a bit.
type Scale = Int where 0 <= it < 256 * max_width + 16

const first_scale: Scale = 256 * 3

fn next_scale(scale: Scale, distance: Distance) -> Scale {
  scale - scale / 16 + 16 * u64(distance).bit_width()
}

// These say what the bits of a code are, and how many it has, as FORMAT.md does.
spec fn has_distance(data: [u8], at: Int, scale: Scale, distance: Distance) -> Bool {
  (low_width, high) = (scale / 256, distance >> (scale / 256))
  zeros = zeros_for(high)
  width = max(zeros - 6, 0)
  low_bits.has_bits_at(data, at, distance_size(scale, distance))
    and number_at(data, at, zeros + 1) == 1 << zeros
    and (high <= 5 or number_at(data, at + zeros + 1, width) == high - 5 - (1 << width))
    and number_at(data, at + zeros + 1 + width, low_width) == distance % (1 << low_width)
}

spec fn distance_size(scale: Scale, distance: Distance) -> Int {
  zeros = zeros_for(distance >> (scale / 256))
  zeros + 1 + max(zeros - 6, 0) + scale / 256
}

spec fn zeros_for(high: Distance) -> Int {
  claim 0 <= result <= 56

  if high <= 5 { high } else { 5 + u64(high - 5).bit_width() }
}

spec fn has_choice(data: [u8], at: Int, choice: Int, choices: Choices) -> Bool {
  width = u64(choices).bit_width() - 1
  short = (2 << width) - choices
  low_bits.has_bits_at(data, at, choice_size(choice, choices))
    and if choice < short {
      number_at(data, at, width) == choice
    } else {
      number_at(data, at, width) == (choice + short) / 2
        and number_at(data, at + width, 1) == (choice + short) % 2
    }
}

spec fn choice_size(choice: Int, choices: Choices) -> Int {
  width = u64(choices).bit_width() - 1
  if choice < (2 << width) - choices { width } else { width + 1 }
}

pub type TurnWriter { bits: low_bits.Writer = low_bits.Writer.new(), scale: Scale = first_scale }

// Whether `data` starts with the bits that have been written.
spec fn begins(bits: low_bits.Writer, data: [u8]) -> Bool {
  bits.position() <= 8 * data.size and every i in 0..bits.position() {
    low_bits.bit_at(data, i) == low_bits.written_bit(bits.out, bits.out.size, bits.buffer, i)
  }
}

pub fn TurnWriter.new() -> TurnWriter { TurnWriter {} }

// Returns the number of bits that have been written.
pub fn TurnWriter.bit_count(self) -> Int { 8 * @bits.out.size + @bits.pending }

pub inline fn TurnWriter.put_distance(edit self, distance: Distance) {
  claim @scale == next_scale(old @scale, distance)
  claim @bits.position() == (old @bits).position() + distance_size(old @scale, distance)
  claim every data: List<u8> {
    if begins(@bits, data) {
      begins(old @bits, data) and has_distance(data, (old @bits).position(), old @scale, distance)
    }
  }

  low_width = @scale / 256
  high = distance >> low_width

  // Most codes are short enough to write in one go.
  if high <= max_unary and low_width < 32 - max_unary {
    low = distance & ((1 << low_width) - 1)
    spec start = @bits.position()
    put_field(edit @bits, (2 * low + 1) << high, high + 1 + low_width)
    prove every data: List<u8> {
      if begins(@bits, data) {
        number_at(data, start, high + 1) == 1 << high
          and number_at(data, start + high + 1, low_width) == low
      }
    } by {
      short_distance_splits(data, start, high, low, low_width)
    }
  } else {
    @put_long_distance(distance)
  }

  @scale = next_scale(@scale, distance)
}

fn TurnWriter.put_long_distance(edit self, distance: Distance) {
  claim @scale == old @scale
  claim @bits.position() == (old @bits).position() + distance_size(@scale, distance)
  claim every data: List<u8> {
    if begins(@bits, data) {
      begins(old @bits, data) and has_distance(data, (old @bits).position(), @scale, distance)
    }
  }

  low_width = @scale / 256
  high = distance >> low_width
  if high <= max_unary {
    @put_bits(1 << high, high + 1)
  } else {
    excess = high - max_unary
    width = u64(excess).bit_width()
    @put_bits(1 << (max_unary + width), max_unary + width + 1)
    @put_bits(excess, width - 1)  // Its top bit goes without saying.
  }

  @put_bits(distance, low_width)
}

// Writes one of `choices` numbers in a truncated binary code, which takes no bits if there's one.
pub fn TurnWriter.put_choice(edit self, choice: Int, choices: Choices) {
  require 0 <= choice < choices
  claim @scale == old @scale
  claim @bits.position() == (old @bits).position() + choice_size(choice, choices)
  claim every data: List<u8> {
    if begins(@bits, data) {
      begins(old @bits, data) and has_choice(data, (old @bits).position(), choice, choices)
    }
  } by {
    long_choice_splits(data, (old @bits).position(), choice, choices)
  }

  (width, short_codes) = choice_code(choices)
  long_code = (choice + short_codes) / 2 + (((choice + short_codes) % 2) << width)
  @put_bits(
    if choice < short_codes { choice } else { long_code },
    width + Int(choice >= short_codes),
  )
}

pub fn TurnWriter.finish(take self) -> List<u8> {
  claim begins(@bits, result) and result.size == (@bits.position() + 7) / 8

  @bits.finish()
}

fn TurnWriter.put_bits(edit self, value: Int, width: Int) {
  require 0 <= width <= max_unary + max_width + 1, value >= 0
  claim @scale == old @scale and @bits.position() == (old @bits).position() + width
  claim every data: List<u8> {
    if begins(@bits, data) {
      begins(old @bits, data)
        and number_at(data, (old @bits).position(), width) == value % (1 << width)
    }
  } by {
    if width > 32 {
      low_bits.number_splits(data, (old @bits).position(), 32, width - 32)
    }
  }

  put_field(edit @bits, value, min(width, 32))
  if width > 32 { put_field(edit @bits, value >> 32, width - 32) }
}

inline fn put_field(edit bits: low_bits.Writer, value: Int, width: Int) {
  require 0 <= width <= 32
  proved require value >= 0
  claim bits.position() == (old bits).position() + width
  claim every data: List<u8> {
    if begins(bits, data) {
      begins(old bits, data)
        and number_at(data, (old bits).position(), width) == value % (1 << width)
    }
  } by {
    at = (old bits).position()
    low_bits.written_number_reads_back(data, bits.out, bits.out.size, bits.buffer, at, width)
    pow2_is_shift(width)
  }

  bits.put(value, width)
}

// Returns the width of the short codes and how many there are. The rest have one bit more.
fn choice_code(choices: Choices) -> (Int, Int) {
  width = u64(choices).bit_width() - 1
  (width, (2 << width) - choices)
}

pub type TurnReader { bytes: List<u8>, position: Int = 0, scale: Scale = first_scale }
  where 0 <= position <= 8 * bytes.size

pub fn TurnReader.new(take bytes: List<u8>) -> TurnReader { TurnReader { bytes } }

pub inline fn TurnReader.distance(edit self) -> Distance fails BadStream {
  claim @bytes == old @bytes
  claim every written: Distance {
    if has_distance(@bytes, old @position, old @scale, written) {
      succeeds
        and result == written
        and @position == old @position + distance_size(old @scale, written)
        and @scale == next_scale(old @scale, written)
    }
  }

  low_width = @scale / 256
  word = low_bits.peek_at(@bytes, @position)
  high = word.trailing_zeros()
  proof zeros_are_counted(@bytes, @position, word)
  if high > max_unary or low_width > 32 { return @long_distance() }

  // Most codes are all in that word.
  proof field_is_in_word(@bytes, @position, word, high + 1, low_width)
  @skip(high + 1 + low_width)
  distance = (high << low_width) + Int((word >> (high + 1)) & ((u64(1) << low_width) - 1))
  @scale = next_scale(@scale, distance)
  distance
}

fn TurnReader.long_distance(edit self) -> Distance fails BadStream {
  claim @bytes == old @bytes
  claim every written: Distance {
    if has_distance(@bytes, old @position, old @scale, written) {
      succeeds
        and result == written
        and @position == old @position + distance_size(old @scale, written)
        and @scale == next_scale(old @scale, written)
    }
  }

  low_width = @scale / 256
  word = low_bits.peek_at(@bytes, @position)
  zeros = word.trailing_zeros()
  proof zeros_are_counted(@bytes, @position, word)
  if zeros > max_unary + max_width { fail :damaged }
  @skip(zeros + 1)

  var high = zeros
  if zeros > max_unary {
    width = zeros - max_unary - 1
    high = max_unary + (1 << width) + @bits(width)
  }

  low = @bits(low_width)
  distance = Distance.of((i128(high) << low_width) + low) else fail :damaged
  @scale = next_scale(@scale, distance)
  distance
}

pub fn TurnReader.choice(edit self, choices: Choices) -> Int fails BadStream {
  // Whatever the bits are, a correction never names a block that isn't among the choices.
  claim if succeeds { 0 <= result < choices }

  claim @bytes == old @bytes and @scale == old @scale
  claim every written in 0..choices {
    if has_choice(@bytes, old @position, written, choices) {
      succeeds and result == written and @position == old @position + choice_size(written, choices)
    }
  }

  (width, short_codes) = choice_code(choices)
  word = low_bits.peek_at(@bytes, @position)
  proof field_is_in_word(@bytes, @position, word, 0, width)
  proof field_is_in_word(@bytes, @position, word, width, 1)
  code = Int(word & ((u64(1) << width) - 1))
  long_choice = 2 * code + Int((word >> width) & 1) - short_codes
  @skip(width + Int(code >= short_codes))
  if code < short_codes { code } else { long_choice }
}

// Whether all that's left is the padding in the last byte.
pub fn TurnReader.is_at_end(self) -> Bool { 8 * @bytes.size - @position < 8 }

inline fn TurnReader.bits(edit self, width: Int) -> Int fails BadStream {
  require 0 <= width <= max_width
  claim @bytes == old @bytes and @scale == old @scale
  claim succeeds == low_bits.has_bits_at(@bytes, old @position, width)
  claim if succeeds {
    result == number_at(@bytes, old @position, width) and @position == old @position + width
  }

  word = low_bits.peek_at(@bytes, @position)
  proof field_is_in_word(@bytes, @position, word, 0, width)
  @skip(width)
  Int(word & ((u64(1) << width) - 1))
}

inline fn TurnReader.skip(edit self, width: Size) fails BadStream {
  if width > 8 * @bytes.size - @position { fail :damaged }
  @position += width
}
