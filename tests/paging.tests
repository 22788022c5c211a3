// Ranges that are read one after another from the same open stream.

import surprises { NotSupplied, PastTheEnd, encode }
import /bench/caller { open, supplied }
import /test/support/loop_map
import /test/support/ranges { Source, range, read_at_least, recalled }
import ./samples { mixed_map, noise }

test "paging forward fetches just what one range does" {
  set_time_limit(120s)
  path = noise(40_000, 1)
  stream = encode(mixed_map(), path, each(none, some(150), some(25_000)))
  page_size = each(7, 1000, 4096, 15_000)
  var whole = Source { stream }, paged = Source { stream }, reader = paged.open(mixed_map())
  for first in 100..path.size by page_size {
    expect paged.reads(edit reader, path, first, page_size)
  }

  reader = whole.open(mixed_map())
  expect whole.reads(edit reader, path, 100, path.size)
  expect paged.fetches == whole.fetches
}

test "a later range goes on from an abandoned one, even after an empty one and a refusal" {
  path = noise(40_000, 1)
  stream = encode(mixed_map(), path, each(none, some(40_000)))
  var reader = open(mixed_map(), stream)
  reader.start_range(15_000, 20_000)
  stop = 15_000 + (reader.next((at, size) => supplied(stream, at, size))?.size else 0)
  expect range(edit reader, stream, 40_001, 1) fails PastTheEnd { length: 40_000 }
  expect range(edit reader, stream, 7, 0).is_empty()

  // The steps up to there took two fetches of 64 KB.
  var source = Source { stream }
  expect source.reads(edit reader, path, each(stop, stop + 1, 39_000), 1000)
  expect source.fetches.all(fetch => fetch.at >= 2 * 64 * 1024)
}

test "steps that have been given come back with no bytes, from any section" {
  stream = encode(loop_map.map(), loop_map.laps(10_000), 1_000_000)
  var reader = open(loop_map.map(), stream)
  expect range(edit reader, stream, 999_998, 6) == [3, 1, 2, 3, 1, 2]
  expect range(edit reader, stream, 2_319_997, 10) == [1, 3, 4]
  expect range(edit reader, stream, 0, 6) == [0, 1, 2, 3, 1, 2]
  expect recalled(edit reader, 999_999, 3) == [1, 2, 3]
  expect recalled(edit reader, 2_319_998, 10) == [3, 4]
  expect recalled(edit reader, 1, 2) == [1, 2]
}

test "turning back doesn't lose the place to go on from" {
  path = noise(40_000, 1)
  stream = encode(mixed_map(), path, each(none, some(20_000)))
  var reader = open(mixed_map(), stream)
  for first in [0, 21_000, 38_000] { _ = range(edit reader, stream, first, 1000) }
  for first in [21_000, 0] {
    expect recalled(edit reader, first, 1000) == path[first..][..1000]
  }

  expect recalled(edit reader, 39_000, 1000) == path[39_000..]
}

test "250 pages are remembered wherever they are, and the one read longest ago is forgotten" {
  path = loop_map.laps(3000)
  stream = encode(loop_map.map(), path, 100_000)
  var reader = open(loop_map.map(), stream)
  gap = each(1000, 2000)
  for page in 0..250 { _ = range(edit reader, stream, page * gap, 1000) }
  for page in reverse 0..250 {
    expect recalled(edit reader, page * gap, 1000) == path[page * gap..][..1000]
  }

  _ = range(edit reader, stream, 600_000, 20_000)
  expect recalled(edit reader, 0, 1000) == path[..1000]
  expect recalled(edit reader, 249 * gap, 1000) fails NotSupplied(_)
  expect range(edit reader, stream, 249 * gap, 1000) == path[249 * gap..][..1000]
}

test "1,024 separate short ranges are remembered, and one more pushes out the first" {
  path = loop_map.laps(10_000)
  stream = encode(loop_map.map(), path)
  var reader = open(loop_map.map(), stream)
  count = each(1024, 1025)
  for page in 0..count { _ = range(edit reader, stream, 2000 * page, 5) }
  for page in reverse count - 1024..count {
    expect recalled(edit reader, 2000 * page, 5) == path[2000 * page..][..5]
  }

  if count == 1025 { expect recalled(edit reader, 0, 5) fails NotSupplied(_) }
}

test "long pages are remembered when they're read backward, even across sections" {
  path = loop_map.laps(3000)
  stream = encode(loop_map.map(), path, each(700, 100_000))
  size = each(257, 1100, 5000, 130_000)
  var reader = open(loop_map.map(), stream)
  for done in 0..260_000 by size { _ = range(edit reader, stream, 600_000 - done - size, size) }
  expect recalled(edit reader, 340_000, 260_000) == path[340_000..600_000]
}

test "a reader that's full remembers the latest pages, in either direction" {
  set_time_limit(120s)
  path = loop_map.laps(3000)
  stream = encode(loop_map.map(), path, 5000)
  (size, is_backward) = (each(100, 300, 30_000), each(true, false))
  var reader = open(loop_map.map(), stream)
  for done in size..600_000 by size {
    // The second of these is a look back at the page before.
    for page in [done, done - size] {
      _ = range(edit reader, stream, if is_backward { 600_000 - size - page } else { page }, size)
    }
  }

  // Each page is given from its start, so going backward it's only whole pages that are the latest.
  (first, count) = if is_backward { (0, 250_000 / size * size) } else { (350_000, 250_000) }
  expect recalled(edit reader, first, count) == path[first..][..count]
}

test "the last steps of a range that's too long to remember come back, even if it's abandoned" {
  path = loop_map.laps(10_000)
  stream = encode(loop_map.map(), path)
  var reader = open(loop_map.map(), stream)
  stop = read_at_least(edit reader, stream, 1_000_000)
  expect recalled(edit reader, stop - 250_000, 250_000) == path[stop - 250_000..stop]
}

test "a range with both seen and unseen steps gives them all, in order" {
  stream = encode(loop_map.map(), loop_map.laps(10_000), 1_000_000)
  var reader = open(loop_map.map(), stream)
  expect range(edit reader, stream, 88, 4) == [1, 2, 3, 1]
  expect range(edit reader, stream, 86, 10) == [2, 3, 1, 2, 3, 1, 3, 1, 3, 1]
  expect range(edit reader, stream, 94, 4) == [3, 1, 3, 1]
}

test "changing the steps that were lent spoils no later range" {
  path = loop_map.laps(3)
  stream = encode(loop_map.map(), path)
  var reader = open(loop_map.map(), stream)
  for _ in 0..3 {
    reader.start_range(100, 50)
    while edit reader.next((at, size) => supplied(stream, at, size)) is some(piece) {
      expect piece == path[100..150]
      piece.fill(99)
    }
  }

  expect range(edit reader, stream, 120, 100) == path[120..220]
  expect range(edit reader, stream, 0, path.size) == path
}
