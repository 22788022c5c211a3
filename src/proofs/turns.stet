part of turns

pub data Correction { choice: Int, choices: Choices } where 0 <= choice < choices
pub type Turn = distance(Distance) | correction(Correction)

// Any distances and corrections are read back as they were written, and then only padding is left.
pub fn turns_read_back(turns: [Turn]) -> Bool {
  claim succeeds and result

  var writer = TurnWriter.new()
  for i, turn in turns {
    invariant writer.scale == scale_before(turns, i)
    invariant writer.bits.position() == bits_before(turns, i)
    invariant every data: List<u8> {
      if begins(writer.bits, data) {
        every j in 0..i { has_turn(data, turns, j) }
      }
    }

    match turn {
      :distance(distance) => writer.put_distance(distance)
      :correction(Correction { choice, choices }) => writer.put_choice(choice, choices)
    }
  }

  var reader = TurnReader.new(writer.finish())
  for i, turn in turns {
    invariant reader.scale == scale_before(turns, i) and reader.position == bits_before(turns, i)

    is_same = match turn {
      :distance(distance) => reader.distance() == distance
      :correction(Correction { choice, choices }) => reader.choice(choices) == choice
    }

    if not is_same { return false }
  }

  reader.is_at_end()
}

spec fn scale_before(turns: [Turn], n: Int) -> Scale {
  if not 0 < n <= turns.size { return first_scale }
  scale = scale_before(turns, n - 1)
  if turns[n - 1] is :distance(distance) { next_scale(scale, distance) } else { scale }
}

spec fn bits_before(turns: [Turn], n: Int) -> Int {
  if not 0 < n <= turns.size { return 0 }
  bits_before(turns, n - 1) + match turns[n - 1] {
    :distance(distance) => distance_size(scale_before(turns, n - 1), distance)
    :correction(Correction { choice, choices }) => choice_size(choice, choices)
  }
}

spec fn has_turn(data: [u8], turns: [Turn], n: Int) -> Bool {
  require 0 <= n < turns.size

  match turns[n] {
    :distance(distance) =>
      has_distance(data, bits_before(turns, n), scale_before(turns, n), distance)
    :correction(Correction { choice, choices }) =>
      has_choice(data, bits_before(turns, n), choice, choices)
  }
}

proof fn long_choice_splits(data: [u8], at: Int, choice: Int, choices: Choices) {
  spec width = u64(choices).bit_width() - 1
  spec code = choice + (2 << width) - choices

  require 0 <= choice < choices

  claim if number_at(data, at, width + 1)
      == (code / 2 + ((code % 2) << width)) % (1 << (width + 1)) {
    number_at(data, at, width) == code / 2 and number_at(data, at + width, 1) == code % 2
  }

  low_bits.number_splits(data, at, width, 1)
  pow2_is_shift(width)
}

proof fn short_distance_splits(data: [u8], at: Int, high: Int, low: Int, low_width: Int) {
  require 0 <= high <= 5, 0 <= low_width <= 26, 0 <= low < 1 << low_width
  require number_at(data, at, high + 1 + low_width)
    == ((2 * low + 1) << high) % (1 << (high + 1 + low_width))
  claim number_at(data, at, high + 1) == 1 << high
  claim number_at(data, at + high + 1, low_width) == low

  prove (2 * low + 1) << high < 1 << (high + 1 + low_width)
}

proof fn field_is_in_word(data: [u8], at: Int, word: u64, start: Int, width: Int) {
  require at >= 0, low_bits.is_buffer_at(word, data, at, 64 - (at & 7))
  require 0 <= start, 0 <= width, start + width <= 57
  claim (word >> start) & ((u64(1) << width) - 1) == number_at(data, at + start, width)

  low_bits.shift_keeps_buffer(word, data, at, 64 - (at & 7), start)
  low_bits.buffer_has_number(word >> start, data, at + start, 64 - (at & 7) - start, width)
}

proof fn zeros_are_counted(data: [u8], at: Int, word: u64) {
  require at >= 0, low_bits.is_buffer_at(word, data, at, 64 - (at & 7))
  claim every zeros in 0..57 {
    if number_at(data, at, zeros + 1) == 1 << zeros { word.trailing_zeros() == zeros }
  } by {
    field_is_in_word(data, at, word, 0, zeros + 1)
    lowest_one(word, zeros)
  }
}

proof fn lowest_one(word: u64, zeros: Int) {
  require 0 <= zeros < 57, word & ((u64(1) << (zeros + 1)) - 1) == 1 << zeros
  claim word.trailing_zeros() == zeros by bits
}
