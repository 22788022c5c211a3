import random

// Returns what has been learned from these choices. Only the last is guessed wrong.
fn after(choices: [u32]) -> Laps {
  var laps = Laps.new(3)
  for choice in choices {
    laps.make_room(1)
    laps.note(choice)
  }

  laps.note_miss()
  laps
}

fn coin_tosses(count: Size) -> List<u32> {
  var rng = random.new(count)
  List.filled_by(count, _ => u32(rng.below(2)))
}

test "a lap of any length up to 102,400 choices is found, and no longer one" {
  size = each(1, 19, 20, 21, 400, 401, 1600, 1601, 25_601, 102_399, 102_400, 102_401)
  laps = after(coin_tosses(size).repeat(300_000 / size + 1))
  expect laps.lap == if size <= 102_400 { size } else { 0 }
}

test "the shortest search needs a lap to have guessed the last 420 choices" {
  matched = each(419, 420)
  var choices = coin_tosses(100).repeat(10)
  choices[choices.size - matched - 101] = 2
  expect after(choices).lap == if matched == 420 { 100 } else { 0 }
}
