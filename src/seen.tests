fn add_page(edit seen: Seen, first: Size, size: Size = 1000) {
  expect seen.recall(first, first + size) is none
  seen.add(first, List.filled_by(size, i => BlockId(first + i)))
}

test "it forgets nothing until it's full, and then what was used longest ago" {
  var seen = Seen.new(5 * (1000 + overhead))
  for page in 0..5 { add_page(edit seen, 2000 * page) }
  expect seen.recall(998, 2000) == [998, 999]

  add_page(edit seen, 20_000, 1)
  expect seen.excerpts.map(excerpt => excerpt.first) == [4000, 6000, 8000, 0, 20_000]
  expect seen.recall(2000, 2001) is none
}

test "single steps in a row take hardly more room than a page" {
  var seen = Seen.new(2500 + 3 * overhead)
  for step in 0..2500 { add_page(edit seen, step, 1) }
  expect seen.excerpts.map(excerpt => excerpt.steps.size) == [1024, 1024, 452]
}

test "a gap ends at the nearest excerpt after it" {
  var seen = Seen.new(10_000)
  for first in [6000, 0, 4000, 8000] { add_page(edit seen, first) }
  expect seen.recall(1000, 9000) is none and seen.gap_end == 4000
  expect seen.recall(4000, 4002) == [4000, 4001]
}
