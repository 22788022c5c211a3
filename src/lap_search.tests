import random
import /tests/samples { balanced_lap }

fn try_every_period(search: Search, choices: [u32]) -> Size? {
  latest = choices.last_items(search.span())
  for period in 1..=search.reach() {
    if choices[..choices.size - period].ends_with(latest) { return period }
  }

  none
}

fn expect_shortest(search: Search, choices: [u32]) {
  var log = List.filled(max_depth, u8(0)), wide = List.filled(max_depth, u32(0))
  log.extend(choices.map(choice => u8(min(choice, escape))))
  if choices.all(choice => choice < escape) { wide.clear() } else { wide.extend(choices) }
  expect search.shortest_period(log, wide) == try_every_period(search, choices)
}

test "a search finds the period that trying them all does, in logs that nearly repeat" (seed: Int) {
  var rng = random.new(seed)
  search = searches[rng.between(3, 4)]
  (usual, odd) = [(0, 1), (1, 0), (254, 255), (255, 256), (300, 70_000)][rng.below(5)]
  odds = 1 << rng.between(1, 9)
  pattern = List.filled_by(
    rng.between(1, search.reach() + 60),
    _ => u32(if rng.below(odds) == 0 { odd } else { usual }),
  )

  var choices = pattern.repeat(3 * search.span() / pattern.size + 1)
  for _ in 0..rng.below(3) { choices[rng.below(choices.size)] = u32(odd) }
  expect_shortest(search, choices)
}

test "a search finds the shortest period among different windows with the same hash" (seed: Int) {
  var rng = random.new(seed)
  search = searches[rng.between(3, 4)]
  (lowest, gap) = [(0, 1), (254, 1), (255, 1 << 7), (300, 1 << 16), (0, 1 << 28)][rng.below(5)]
  pattern = balanced_lap(rng.between(1, search.reach() + 60), edit rng)
  var choices =
    pattern.repeat(3 * search.span() / pattern.size + 1) + pattern[..rng.below(pattern.size)]
  if rng.chance(0.3) { choices[rng.below(choices.size)] = 0 }
  expect_shortest(search, choices.map(choice => u32(lowest + gap * choice)))
}
