// Streams that come in pieces, and streams that have been damaged.

import crc
import random
import surprises { BadStream, BlockId, CodeMap, Decoder, Encoder, TooManySteps, decode, encode }
import /src/frames { Frame, FrameWriter }
import /test/support/layout { fingerprint_of, spans_of }
import ./samples { mixed_blocks, mixed_map, wander }

// Returns a path that's surprising enough to need several frames.
fn long_path() -> List<BlockId> {
  var rng = random.new(1), path = List<BlockId>()
  for seed in 0..6 {
    path.extend(wander(mixed_blocks, seed, 5000))
    path.extend(List.filled_by(2000, _ => BlockId.wrap(rng.next())))
  }

  path
}

// Adds the steps to `path` as they come, so that a test can see those that came before a failure.
fn decode_into(edit path: List<BlockId>, stream: [u8], piece_size: Int) {
  var decoder = Decoder.new(mixed_map())
  for piece in stream.chunks(piece_size) {
    decoder.push(piece)
    while decoder.next() is some(steps) { path.extend(steps) }
  }

  decoder.finish()
}

test "the size of the pieces makes no difference at either end" {
  piece_size = each(1, 7, 5000)
  path = long_path()
  var encoder = Encoder.new(mixed_map()), stream = List<u8>(), decoded = List<BlockId>()
  for piece in path.chunks(piece_size) {
    encoder.push(piece)
    stream.append(encoder.take_bytes())
  }

  expect stream.size > 64 * 1024  // At least two frames were ready before the end.
  stream.append(encoder.finish())
  expect stream == encode(mixed_map(), path)
  decode_into(edit decoded, stream, piece_size)
  expect decoded == path
}

test "a stream that's cut short anywhere is refused" {
  map = mixed_map()
  stream = encode(map, wander(mixed_blocks, 2, 100))
  for size in 0..stream.size { expect decode(map, stream[..size]) fails BadStream.cut_short }
}

test "a stream with any bit flipped is refused" {
  map = mixed_map()
  stream = encode(map, wander(mixed_blocks, 2, 100))
  for bit in 0..8 * stream.size {
    var flipped = copy stream
    flipped[bit / 8] ^= u8(1) << (bit % 8)
    expect decode(map, flipped) fails BadStream(_)
  }
}

// No proof covers these bytes, since they say where the checksum is.
test "a frame whose sizes have a byte changed to any other is refused, and gives no steps" {
  set_time_limit(120s)
  stream = encode(mixed_map(), long_path())
  at = each(13..17)
  var decoded = List<BlockId>()
  for change in 1..256 {
    var damaged = copy stream
    damaged[at] ^= u8(change)
    expect decode_into(edit decoded, damaged, damaged.size) fails BadStream(_)
  }

  expect decoded.is_empty()
}

test "the frames before the damage are still decoded" {
  path = long_path()
  var stream = encode(mixed_map(), path), decoded = List<BlockId>()
  stream[50_000] ^= 1
  expect decode_into(edit decoded, stream, 1 << 20) fails :damaged
  expect decoded.size > 10_000 and path.starts_with(decoded)
}

test "a stream needs its own map, and nothing after it" {
  stream = encode(mixed_map(), [0, 1, 2])
  expect decode(CodeMap.new(mixed_blocks + [:jump([])]), stream) fails BadStream.wrong_map
  expect decode(mixed_map(), stream + stream) fails BadStream.trailing_bytes
}

test "max_steps limits the path" {
  stream = encode(mixed_map(), [0, 1, 2])
  expect decode(mixed_map(), stream, max_steps: 3) == [0, 1, 2]
  expect decode(mixed_map(), stream, max_steps: 2) fails TooManySteps { max_steps: 2 }
}

test "a decoder can't finish with steps unread" {
  var decoder = Decoder.new(mixed_map())
  decoder.push(encode(mixed_map(), [0, 1, 2]))
  expect decoder.finish() fails :unread_steps
}

// Returns a stream whose checksum is right, whatever is in its frame.
fn forged(steps: Size, turns: [u8], detours: [u8]) -> List<u8> {
  var writer = FrameWriter.new(fingerprint_of(encode(mixed_map(), [])))
  writer.put(Frame { steps, turns, detours, is_last: true })
  writer.take_bytes()
}

test "a frame that doesn't fit the map is refused, even with the right checksum" {
  map = mixed_map()
  no_guesses: [u8] = [0b000_1]
  expect decode(map, forged(2, no_guesses, [0, 0])) == [0, 1]

  // There's no first block, a step out of a dead end, and a guess that's wrong with no correction.
  expect decode(map, forged(1, no_guesses, [])) fails BadStream.damaged
  expect decode(map, forged(2, no_guesses, [0, 20])) fails BadStream.damaged
  expect decode(map, forged(3, no_guesses, [0, 0])) fails BadStream.damaged

  // A guess, a byte or a detour is left over, and two detours are at the same step.
  expect decode(map, forged(2, [0b001_1], [0, 0])) fails BadStream.damaged
  expect decode(map, forged(2, [0b000_1, 0], [0, 0])) fails BadStream.damaged
  expect decode(map, forged(2, no_guesses, [0, 0, 8, 0])) fails BadStream.damaged
  expect decode(map, forged(2, no_guesses, [0, 0, 0, 0])) fails BadStream.damaged
}

test "a decoder that has failed doesn't carry on" {
  var decoder = Decoder.new(mixed_map())
  decoder.push(forged(2, [0b001_1], [0, 0]))
  expect decoder.next() fails :damaged
  expect decoder.next() fails :damaged
  expect decoder.finish() fails :damaged
}

fn expect_safe_forgery(original: [BlockId], changes: [(u16, u8)]) {
  var stream = encode(mixed_map(), original)
  [span] = spans_of(stream) else panic("it has one frame")
  (start, end) = (span.payloads_start(), span.checksum_start())
  for (at, byte) in changes { stream[start + Int(at) % (end - start)] = byte }
  stream.store_le32(end, crc.crc32(0, stream[..end]))

  path = decode(mixed_map(), stream) catch failure {
    expect failure is BadStream(:damaged) and not changes.is_empty()
    return
  }

  expect path.size == original.size
}

test "no forged frame crashes the decoder" (seed: Int, changes: List<(u16, u8)>) {
  expect_safe_forgery(wander(mixed_blocks, seed, 200), changes)
}

test "no forged frame that has laps in it crashes the decoder" (
  seed: Int,
  changes: List<(u16, u8)>,
) {
  expect_safe_forgery(wander(mixed_blocks, seed, 700).repeat(12), changes)
}
