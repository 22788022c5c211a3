const longest: Distance = (1 << max_width) - 1

test "the codes, worked by hand" {
  // Bits are read from the right. With three low bits, 13 is a 1 in unary and then 5.
  var writer = TurnWriter.new()
  writer.put_distance(13)
  expect writer.bit_count() == 5 and writer.finish() == [0b101_10]

  // The high part of 66 is 8, which is 3 too many for unary. That takes 5 + 2 zeros, and a bit.
  writer = TurnWriter.new()
  writer.put_distance(66)
  expect writer.finish() == [0b1000_0000, 0b010_1]

  // Of three choices, the first takes one bit and the others two.
  writer = TurnWriter.new()
  for choice in 0..3 { writer.put_choice(choice, 3) }
  writer.put_choice(0, 1)
  expect writer.bit_count() == 5 and writer.finish() == [0b11_01_0]
}

test "distances and choices are read back" (turns: List<(Distance, u32, Choices)>) {
  var writer = TurnWriter.new()
  for (distance, choice, choices) in turns {
    writer.put_distance(distance)
    writer.put_choice(Int(choice) % choices, choices)
  }

  var reader = TurnReader.new(writer.finish())
  for (distance, choice, choices) in turns {
    expect reader.distance() == distance
    expect reader.choice(choices) == Int(choice) % choices
  }

  expect reader.is_at_end()
}

test "every width of distance is read back, at the smallest and the largest scale" {
  usual = each(0, longest)
  for width in 0..max_width {
    for distance in [(1 << width) - 1, 1 << width, longest] {
      distances = List.filled(120 + width % 8, usual) + [distance]
      var writer = TurnWriter.new()
      for written in distances { writer.put_distance(written) }
      var reader = TurnReader.new(writer.finish())
      expect distances.all(written => reader.distance() == written)
    }
  }
}

test "a steady distance comes to cost one bit more than its own width" {
  var writer = TurnWriter.new()
  for _ in 0..100 { writer.put_distance(1000) }
  before = writer.bit_count()
  for _ in 0..100 { writer.put_distance(1000) }
  expect writer.bit_count() - before == 100 * 11
}

fn first_distance(take bytes: List<u8>) -> Distance {
  var reader = TurnReader.new(bytes)
  reader.distance()
}

test "a code that's incomplete or too large is refused" {
  expect first_distance([]) fails :damaged
  expect first_distance([0b0010_0000]) fails :damaged
  expect first_distance(List.filled(20, u8(0))) fails :damaged
  expect first_distance(List.filled(7, u8(0)) + List.filled(9, u8(255))) fails :damaged
}
