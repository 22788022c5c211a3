// Checks what ranges and pages of ten million coin tosses fetch, and which of them are spoiled by
// damage.

import random
import surprises { BadStream, BlockId, CodeMap, PastTheEnd }
import ./support/layout { section_starts }
import ./support/ranges { Source }

const length = 10_000_000

// What a range may fetch besides its sections.
const allowance = 256_000

// What going on for up to 100,000 steps may fetch.
const paging_allowance = 150_000

fn toss_map() -> CodeMap { CodeMap.new([:jump([0, 1]), :jump([0, 1])]) }

fn check(is_true: Bool, rule: Str) {
  if not is_true { panic("it's not so that {rule}") }
}

fn decodes(stream: [u8], path: [BlockId]) -> Bool {
  decoded = surprises.decode(toss_map(), stream) catch BadStream(_) { return false }
  check(decoded == path, "a stream decodes to its path")
  true
}

fn check_fetches(path: [BlockId], spacing: Int) {
  var source = Source { stream: surprises.encode(toss_map(), path, spacing) }
  check(decodes(source.stream, path), "a whole stream is accepted")
  starts = section_starts(source.stream, spacing)

  // With a spacing of 100, the second of these crosses an index page's edge at every level.
  for (first, count) in [(9_950_000, 1000), (6_553_599, 2), (1_234_567, 2_000_000)] {
    var reader = source.open(toss_map())
    check(source.reads(edit reader, path, first, count), "an undamaged range is read")
    touched = starts[(first + count - 1) / spacing + 1] - starts[first / spacing]
    fetched = source.bytes_fetched()
    Console.print("spacing {spacing}: fetched {fetched} bytes for sections of {touched}")
    check(fetched <= touched + allowance, "little is fetched besides the sections")
    if count == 1000 and spacing <= 100_000 { check(fetched < 300_000, "a look is cheap") }
  }
}

fn check_damage(path: [BlockId]) {
  stream = surprises.encode(toss_map(), path, 100_000)
  [a, b, c] = section_starts(stream, 100_000)[3..6] else panic("that's three")

  var flipped = Source { stream }
  flipped.stream[a + 5000] ^= 4
  var reader = flipped.open(toss_map())
  check(not flipped.reads(edit reader, path, 300_000, 100_000), "a damaged section fails")
  check(flipped.reads(edit reader, path, 200_000, 100_000), "the section before the damage is read")
  check(flipped.reads(edit reader, path, 400_000, 100_000), "the section after the damage is read")
  check(not decodes(flipped.stream, path), "a flipped bit is refused")

  left_out = stream[..a] + stream[b..]
  swapped = concat([stream[..a], stream[b..c], stream[a..b], stream[c..]])
  for damaged in [left_out, swapped] {
    check(not decodes(damaged, path), "a section that's out of place is refused")
    var source = Source { stream: damaged }
    reader = source.open(toss_map()) catch BadStream(_) { continue }
    for first in 0..length by 100_000 { _ = source.reads(edit reader, path, first, 100_000) }
  }
}

fn check_paging(path: [BlockId], spacing: Int?) {
  var source = Source { stream: surprises.encode(toss_map(), path, spacing) }
  var reader = source.open(toss_map()), began = Clock.monotonic()
  check(source.reads(edit reader, path, 9_000_000, 1000), "the first page is read")
  first_time = Clock.monotonic() - began

  source.fetches.clear()
  began = Clock.monotonic()
  for first in 9_001_000..9_100_000 by 1000 {
    check(source.reads(edit reader, path, first, 1000), "each page is read")
  }

  (later_time, fetched) = (Clock.monotonic() - began, source.bytes_fetched())
  Console.print("a page took {first_time}, and 99 more {later_time} and {fetched} bytes")
  check(fetched < paging_allowance and later_time < first_time, "later pages are cheap")

  source.is_supplied = false
  for (first, count) in [(9_050_000, 1000), (9_000_000, 1000), (9_010_500, 2500)] {
    check(source.reads(edit reader, path, first, count), "turning back needs no bytes")
  }

  source.fetches.clear()
  source.is_supplied = true
  check(source.reads(edit reader, path, 9_100_000, 1000), "the next page is read")
  check(source.bytes_fetched() < paging_allowance, "it goes on after turning back")
}

fn check_abandoning(path: [BlockId]) {
  var source = Source { stream: surprises.encode(toss_map(), path) }
  var reader = source.open(toss_map())
  reader.start_range(5_000_000, 1_000_000)
  piece = reader.next((at, size) => source.fetch(at, size)) else panic("it has steps")
  check(path[5_000_000..].starts_with(piece), "the first piece is true")

  var refusal: PastTheEnd? = none
  reader.start_range(10_000_001, 1000) catch failure { refusal = failure }
  check(refusal?.length == length, "a range past the end is refused with the length")
  check(source.reads(edit reader, path, 7, 0), "a count of 0 gives no steps")

  source.fetches.clear()
  check(source.reads(edit reader, path, 5_020_000, 1000), "a later page is read")
  check(source.bytes_fetched() < paging_allowance, "it goes on from the abandoned range")
}

fn check_paging_into_damage(path: [BlockId]) {
  var source = Source { stream: surprises.encode(toss_map(), path, 100_000) }
  source.stream[section_starts(source.stream, 100_000)[3] + 5000] ^= 4
  var reader = source.open(toss_map())
  check(source.reads(edit reader, path, 299_000, 1000), "the page before the damage is read")
  for _ in 0..2 {
    given = source.steps_before_damage(edit reader, path, 299_000, 2000)
    check(given == 1000, "a range stops at the damage, and fails")
  }

  check(source.reads(edit reader, path, 400_000, 1000), "a page after the damage is read")
  check(source.reads(edit reader, path, 299_500, 500), "a page before the damage is read again")
}

// Reads each page, and then all of each row of steps with no more bytes.
fn check_remembering(stream: [u8], path: [BlockId], pages: [(Int, Int)], rows: [(Int, Int)]) {
  var source = Source { stream }, reader = source.open(toss_map())
  for (first, count) in pages {
    check(source.reads(edit reader, path, first, count), "each short page is read")
  }

  source.is_supplied = false
  for (first, count) in rows {
    check(source.reads(edit reader, path, first, count), "short pages are remembered")
  }
}

fn check_short_pages(path: [BlockId]) {
  unspaced = surprises.encode(toss_map(), path)
  for (size, count) in [(20, 10_000), (1, 5000), (300, 660)] {
    var pages = List<(Int, Int)>()
    for page in 0..count {
      pages.push((9_000_000 + size * page, size))
      if page > 0 { pages.push((9_000_000 + size * (page - 1), size)) }
    }

    check_remembering(unspaced, path, pages, [(9_000_000, size * count)])
  }

  spaced = surprises.encode(toss_map(), path, 1000)
  backward = List.filled_by(10_000, page => (9_000_000 - 20 * page, 20))
  check_remembering(spaced, path, backward, [(8_800_020, 200_000)])

  by_turns = List.filled_by(10_000, n => ([1_000_000, 9_000_000][n % 2] + 20 * (n / 2), 20))
  check_remembering(spaced, path, by_turns, [(1_000_000, 100_000), (9_000_000, 100_000)])
}

fn main() {
  var rng = random.new(1)
  path = List.filled_by(length, _ => BlockId(rng.below(2)))
  for spacing in [100, 100_000, 3_000_000] { check_fetches(path, spacing) }
  check_damage(path)
  for spacing in [none, some(10_000_000)] { check_paging(path, spacing) }
  check_abandoning(path)
  check_paging_into_damage(path)
  check_short_pages(path)
}
