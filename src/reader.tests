import random
import /bench/caller { open, supplied }
import /tests/samples { laps_of, mixed_map }
import ./encoder { Encoder }

// Takes at most this many pieces of a range, and spoils each after it has been checked. With
// `bytes` of none, nothing is supplied.
fn take_pieces(edit reader: Reader, bytes: [u8]?, path: [BlockId], pieces: Int) {
  for _ in 0..pieces {
    first = reader.step
    edit piece = reader.next((at, size) => supplied(try bytes, at, size)) else return
    expect not piece.is_empty() and path[first..].starts_with(piece)
    piece.fill(99)
  }
}

// With little room, most of these ranges have some steps that are remembered and some forgotten.
test "a range gives the same steps whatever was read before it" (seed: Int, extra: u16?) {
  set_time_limit(120s)
  path = laps_of(seed, 30_000)
  var encoder = Encoder.new(mixed_map(), extra.map(n => 500 + Int(n))), rng = random.new(seed)
  encoder.push(path)
  stream = encoder.finish()

  var reader = open(mixed_map(), stream)
  reader.memory = Memory.new(40)
  for _ in 0..40 {
    near = reader.step + rng.between(-1, 1) * rng.below(1 << rng.below(16))
    (first, count) = (near.clamp(0, path.size), rng.below(1 << rng.below(15)))
    reader.start_range(first, count)
    if rng.chance(0.2) {
      take_pieces(edit reader, none, path, 3) catch NotSupplied(_) {}
    }

    is_abandoned = rng.chance(0.2)
    take_pieces(edit reader, stream[..], path, if is_abandoned { 1 } else { count })
    if not is_abandoned { expect reader.step == min(first + count, path.size) }

    // Whatever has just been given comes back with no bytes, and with no decoding.
    (stop, decoded) = (reader.step, reader.cursor?.step)
    if stop - first < 1000 {
      reader.start_range(first, stop - first)
      take_pieces(edit reader, none, path, count)
      expect reader.step == stop and reader.cursor?.step == decoded
    }
  }
}

// How the caller pages through one part of the path. Each page takes in the last `overlap` steps
// before it, and may be read in two halves.
type Habit { is_backward: Bool, looks_back: Bool, is_halved: Bool, overlap: u8 }

fn read_page(edit reader: Reader, bytes: [u8]?, path: [BlockId], first: Int, end: Int) {
  reader.start_range(first, end - first)
  take_pieces(edit reader, bytes, path, end - first)
  expect reader.step == end
}

test "steps in a row are remembered as one range's would be, however they're paged" (
  seed: Int,
  habit: Habit,
  second: Habit?,
) {
  set_time_limit(120s)
  path = laps_of(seed, 20_000)
  var rng = random.new(seed), encoder = Encoder.new(mixed_map(), rng.between(100, 2000))
  encoder.push(path)
  stream = encoder.finish()
  var reader = open(mixed_map(), stream)
  reader.memory = Memory.new(20)

  // One range would fill all 20 slots. Each row of steps is allowed to waste two.
  habits = if second is some(other) { [habit, other].list() } else { [habit].list() }
  row_size = (20 / habits.size - 2) * 256
  starts = List.filled_by(habits.size, n => 10_000 * n + rng.below(5000))
  page_size = rng.between(1, 2 << rng.below(11))
  for done in 0..row_size by page_size {
    for n, how in habits {
      // These are counted from where the paging started.
      (near, far) = (max(done - how.overlap, 0), min(done + page_size, row_size))
      middle = if how.is_halved { (near + far) / 2 } else { far }
      var parts: List<(Int, Int)> = [(near, middle), (middle, far)]
      if how.is_backward { parts.reverse() }
      if how.looks_back { parts.push((max(done - page_size, 0), done)) }
      for (from, to) in parts {
        first = starts[n] + if how.is_backward { row_size - to } else { from }
        read_page(edit reader, stream[..], path, first, first + to - from)
      }
    }
  }

  for start in starts { read_page(edit reader, none, path, start, start + row_size) }
}

// With little room, most of these ranges go round more laps than can be remembered.
test "the last steps that were given are remembered, wherever a long range stops" (seed: Int) {
  set_time_limit(120s)
  path = laps_of(seed, 100_000)
  var rng = random.new(seed), encoder = Encoder.new(mixed_map(), 20_000 << rng.below(4))
  encoder.push(path)
  stream = encoder.finish()
  var reader = open(mixed_map(), stream)
  reader.memory = Memory.new(20)
  for _ in 0..6 {
    first = rng.below(path.size)
    reader.start_range(first, rng.below(2 * path.size))
    take_pieces(edit reader, stream[..], path, 1 << rng.below(6))
    (stop, decoded) = (reader.step, reader.cursor?.step)
    if rng.chance(0.3) {
      expect reader.start_range(path.size + 1, 1) fails PastTheEnd(_)
    }

    read_page(edit reader, none, path, max(first, stop - 16 * 256), stop)
    expect reader.cursor?.step == decoded
  }
}
