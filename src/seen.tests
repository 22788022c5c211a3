fn add_page(edit seen: Seen, first: Size, size: Size = 200) {
  expect seen.recall(first, first + size) is :missing(_)
  seen.add(first, List.filled_by(size, i => BlockId(first + i)))
}

test "nothing is forgotten until the slots are full, and then what was used longest ago" {
  var seen = Seen.new(5)
  for page in 0..5 { add_page(edit seen, 2000 * page) }
  expect seen.recall(198, 2000) == :found([198, 199])

  add_page(edit seen, 20_000, 1)
  expect seen.excerpts.map(excerpt => excerpt.first) == [4000, 6000, 8000, 0, 20_000]
  expect seen.recall(2000, 2001) is :missing(_)
}

test "steps in a row take the same room however they're split" {
  var seen = Seen.new(3)
  size = each(1, 200, 600)
  for step in 0..600 by size { add_page(edit seen, step, size) }
  expect seen.excerpts.map(excerpt => excerpt.size) == [256, 256, 88]
}

test "steps that are added backward only leave room at the ends of their row" {
  var seen = Seen.new(7)
  (size, sizes) = each((1, [176, 256, 256, 256, 256].list()), (300, [132, 256, 256, 256, 256, 44]))
  for done in 0..1200 by size { add_page(edit seen, 1200 - done - size, size) }
  in_order = seen.excerpts.map(excerpt => (excerpt.first, excerpt.size)).sorted()
  expect in_order.map(((_, count)) => count) == sizes
  for step in 0..1200 {
    expect seen.recall(step, step + 1) == :found([BlockId(step)])
  }
}

test "a gap ends at the nearest excerpt after it" {
  var seen = Seen.new(10)
  for first in [6000, 0, 4000, 8000] { add_page(edit seen, first) }
  expect seen.recall(1000, 9000) == :missing(4000) and seen.gap.end == 4000
  expect seen.recall(4000, 4002) == :found([4000, 4001])
}
