import random
import ./encoder { Encoder }
import /tests/samples { laps_of, mixed_map, supplied }

// Takes at most this many pieces of a range, and spoils each after it has been checked. With
// `bytes` of none, nothing is supplied.
fn take_pieces(edit reader: Reader, bytes: [u8]?, path: [BlockId], pieces: Int) {
  for _ in 0..pieces {
    first = reader.step
    edit piece = reader.next((at, size) => supplied(try bytes, at, size)) else return
    expect not piece.is_empty() and path[first..].starts_with(piece)
    piece.fill(99)
  }
}

// With little room, most of these ranges have some steps that are remembered and some forgotten.
test "a range gives the same steps whatever was read before it" (seed: Int, extra: u16?) {
  set_time_limit(120s)
  path = laps_of(seed, 30_000)
  var encoder = Encoder.new(mixed_map(), extra.map(n => 500 + Int(n))), rng = random.new(seed)
  encoder.push(path)
  stream = encoder.finish()

  var reader = Reader.open(mixed_map(), stream.size, (at, size) => supplied(stream, at, size))
  reader.seen = Seen.new(40)
  for _ in 0..40 {
    near = reader.step + rng.between(-1, 1) * rng.below(1 << rng.below(16))
    (first, count) = (near.clamp(0, path.size), rng.below(1 << rng.below(15)))
    reader.start_range(first, count)
    if rng.chance(0.2) {
      take_pieces(edit reader, none, path, 3) catch NotSupplied(_) {}
    }

    is_abandoned = rng.chance(0.2)
    take_pieces(edit reader, stream[..], path, if is_abandoned { 1 } else { count })
    if not is_abandoned { expect reader.step == min(first + count, path.size) }

    // Whatever has just been given comes back with no bytes, and with no decoding.
    (stop, decoded) = (reader.step, reader.cursor?.step)
    if stop - first < 1000 {
      reader.start_range(first, stop - first)
      take_pieces(edit reader, none, path, count)
      expect reader.step == stop and reader.cursor?.step == decoded
    }
  }
}
