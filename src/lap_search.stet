// Looks for a lap's period, which is a distance at which the latest choices repeat.
//
// The choices come as a log of bytes, with the newest last. A choice's age is the number that have
// been made since.

import masks

// In a log, this stands for any choice that's as large or larger.
pub const escape = 255

const max_stride = 320

// A search finds periods of up to its stride squared, which is its reach.
pub type Search { stride: Int } where 20 <= stride <= max_stride
  // All that it reads is in the part of the log that's kept.
  claim @reach() + @span() <= max_depth

// The short ones find a short period without waiting for it to fill the longest one's reach. The
// longest goes first, so that something that repeats inside a period can't hide the period itself.
pub const searches = [
  Search { stride: max_stride },
  Search { stride: 160 },
  Search { stride: 80 },
  Search { stride: 40 },
  Search { stride: 20 },
]

// The longest period that can be found, and how far back in the log any search reads.
pub const max_period = max_stride * max_stride
pub const max_depth = 2 * max_period + max_stride

const multiplier: u32 = 0x2c92_77b5

// What each of a stride's choices is multiplied by in its hash, from the oldest.
const powers = List.filled_by(max_stride, at => power(max_stride - 1 - at))

fn power(exponent: Int) -> u32 {
  var product = u32(1), square = multiplier, rest = exponent
  while rest > 0 {
    if rest % 2 == 1 { product = product *% square }
    (square, rest) = (square *% square, rest / 2)
  }

  product
}

fn Search.reach(self) -> Int { @stride * @stride }

// A period has to have guessed this many of the latest choices.
fn Search.span(self) -> Int { @reach() + @stride }

// The number of choices that it waits for, which keeps it cheap however often guesses are wrong.
pub fn Search.rest(self) -> Int { 2 * @reach() }

// Returns the shortest period within reach that would have guessed the whole span. Where the log
// has an `escape`, the choice is at the same place in `wide`, which is empty if there are none.
//
// `may_miss` is for reading version 2 of the format, in which a false match can hide a period.
pub fn Search.shortest_period(self, log: [u8], wide: [u32], may_miss: Bool = false) -> Size? {
  require log.size >= max_depth
  proved require wide.is_empty() or wide.size >= log.size
  claim never panics
  claim terminates
  claim if result is some(period) { 1 <= period <= max_period }

  if not may_have_period(log, @reach(), @span()) { return none }

  start = log.size - @reach() - @span()
  if wide.is_empty() {
    return @match_windows(log[start..], may_miss, byte => u32(byte))
  }

  choices = List.filled_by(log.size - start, i => {
    if log[start + i] == escape { wide[start + i] } else { u32(log[start + i]) }
  })

  @match_windows(choices, may_miss, choice => choice)
}

// Every period is a multiple of the stride, less a remainder. So in place of trying each one, this
// matches the windows whose ages are those multiples against those whose ages are the remainders.
// The hashes are part of version 2, so FORMAT.md defines them.
simd fn Search.match_windows<T: Plain + Equal>(
  self,
  choices: [T],
  may_miss: Bool,
  value: fn(T) -> u32,
) -> Size? {
  proved require choices.size == @reach() + @span()
  claim if result is some(period) { 1 <= period <= max_period }

  (stride, reach, size) = (@stride, @reach(), choices.size)
  (stride_shift, reach_shift) = (power(stride), power(reach))
  weights = powers[max_stride - stride..]

  // The hash of the oldest so many strides of choices. Any two give the hash of those between.
  var running = [u32(0); 2 * max_stride + 2]
  for n in 0..=2 * stride {
    var hash = running[n] *% stride_shift
    for i, choice in choices[n * stride..(n + 1) * stride] {
      hash = hash +% value(choice) *% weights[i]
    }

    running[n + 1] = hash
  }

  // The window of each remainder is the one that's a choice older, moved along by one.
  var remainders = [u32(0); max_stride]
  var window = running[2 * stride] -% running[stride] *% reach_shift
  for age in reverse 0..stride {
    (newest, dropped) = (value(choices[size - 1 - age]), value(choices[size - 1 - age - reach]))
    window = window *% multiplier +% newest -% dropped *% reach_shift
    remainders[age] = window
  }

  latest = choices[reach..]
  for n in 1..=stride {
    window = running[2 * stride + 1 - n] -% running[stride + 1 - n] *% reach_shift
    if remainders[..stride].count(hash => hash == window) == 0 { continue }
    remainder = remainders[..stride].find_last(window) else panic("it was counted")
    period = n * stride - remainder
    if latest == choices[reach - period..size - period] { return period }

    // The true period may be another remainder's, and checking them all could take too long.
    if not may_miss { return @match_exactly(choices, value) }
  }

  none
}

// A choice is spelled in this many bytes, of which only the first has its top bit set. So a search
// of those can't match from the middle of one.
const spelling_size = 5

// Finds the same period with no hashes. It's slower, but still takes linear time.
fn Search.match_exactly<T: Plain>(self, choices: [T], value: fn(T) -> u32) -> Size? {
  proved require choices.size == @reach() + @span()
  claim if result is some(period) { 1 <= period <= max_period }

  newest_first = List.filled_by(spelling_size * choices.size, at => {
    (age, place) = (at / spelling_size, at % spelling_size)
    u8((value(choices[choices.size - 1 - age]) >> (7 * place)) % 128) + 128 * u8(place == 0)
  })

  latest = newest_first[..spelling_size * @span()]
  1 + (try newest_first[spelling_size..].find_bytes(latest)) / spelling_size
}

const lanes = 64

// Most searches find nothing, and this says so sooner than the hashes can. It's only false if no
// period of up to `reach` fits the last `span` choices.
//
// It only compares a period in full if it fits four probes. Those are the places of the newest
// choice, and of the last three that ruled a period out.
simd fn may_have_period(log: [u8], reach: Int, span: Int) -> Bool {
  proved require 400 <= reach <= span <= reach + max_stride,
    reach <= max_period,
    log.size >= max_depth
  claim never panics
  claim terminates

  // Runs of one choice are common, so the first probes are where those end.
  var probes = [log.size - 1; 4]
  for k in 1..4 {
    probes[k] = end_of_earlier_run(log, log.size - span, probes[k - 1])
  }

  // Some logs nearly fit many periods. The hashes take the same time on those as on any.
  var budget = 16 * span, longest = reach.round_up(lanes)
  while longest > 0 {
    var fits = u64(0)
    (longest, fits) = next_fits(log, probes, longest)
    while fits != 0 {
      probe = last_difference(log, longest - fits.trailing_zeros(), span) else return true
      budget -= log.size - probe + lanes
      if budget < 0 { return true }

      (choice, earlier) = (log[probe], log[probe - longest..probe - longest + lanes])
      fits &= masks.bitmask_x64(k => earlier[k] == choice)
      probes = [probes[0], probe, probes[1], probes[2]]
    }

    longest -= lanes
  }

  false
}

// Goes down from the longest period, a row at a time, until some fit all the probes. It returns the
// longest in that row, and a bit for each that fits.
inline fn next_fits(log: [u8], probes: [Int; 4], longest: Int) -> (Int, u64) {
  [a, b, c, d] = probes
  (at_a, at_b, at_c, at_d) = (log[a], log[b], log[c], log[d])
  (before_a, before_b) = (log[a - longest..a], log[b - longest..b])
  (before_c, before_d) = (log[c - longest..c], log[d - longest..d])
  var at: Size = 0
  while at + lanes <= longest {
    fits = masks.bitmask_x64(k => {
      (before_a[at + k] == at_a)
        & (before_b[at + k] == at_b)
        & (before_c[at + k] == at_c)
        & (before_d[at + k] == at_d)
    })

    if fits != 0 { return (longest - at, fits) }
    at += lanes
  }

  (0, 0)
}

// Returns the last place from `start` up to `at` that has another choice, or `at` if there's none.
inline fn end_of_earlier_run(log: [u8], start: Int, at: Int) -> Int {
  choice = log[at]
  start + (log[start..at].find_last_where(other => other != choice) else at - start)
}

// Returns the place of the newest choice within `span` that isn't the one from a period before it.
inline fn last_difference(log: [u8], period: Int, span: Int) -> Int? {
  for age in 0..span by lanes {
    start = log.size - min(age + lanes, span)
    (later, earlier) = (log[start..start + lanes], log[start - period..start - period + lanes])
    differs = masks.bitmask_x64(k => later[k] != earlier[k])
    if differs != 0 { return start + differs.bit_width() - 1 }
  }

  none
}
