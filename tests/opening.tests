// What an open stream knows, and which streams can't be opened.

import surprises { BadStream, BlockId, CodeMap, Decoder, Encoder, NotSupplied, Reader }
import surprises { decode, encode }
import /bench/caller { open, supplied }
import /src/frames { Frame, FrameWriter }
import /test/support/layout { fingerprint_of, first_frame }
import /test/support/loop_map
import /test/support/ranges { range }
import ./samples { mixed_map, noise }

// It has 2,320,000 steps.
fn stream_of_laps(spacing: Int?) -> List<u8> {
  encode(loop_map.map(), loop_map.laps(10_000), spacing)
}

test "an open stream knows its length" {
  spacing = each(none, some(1_000_000))
  expect open(loop_map.map(), stream_of_laps(spacing)).length() == 2_320_000
}

test "an empty path has a length of 0" {
  expect open(loop_map.map(), encode(loop_map.map(), [], each(none, some(5)))).length() == 0
}

test "with no spacing, the length is that of all the frames" {
  expect open(mixed_map(), encode(mixed_map(), noise(50_000, 1))).length() == 50_000
}

test "a stream that's cut to any shorter size is refused" {
  (map, stream) = (loop_map.map(), stream_of_laps(each(none, some(1_000_000))))
  for size in 0..stream.size { expect open(map, stream[..size]) fails BadStream(_) }
}

test "a stream with any byte added, or a second copy of itself, can't be opened" {
  (map, stream) = (loop_map.map(), stream_of_laps(each(none, some(1_000_000))))
  for byte in 0..256 { expect open(map, stream + [u8(byte)]) fails BadStream(_) }
  expect open(map, stream + stream) fails BadStream(_)
}

test "a stream that was made with another map can't be opened, even with that map's header" {
  other = CodeMap.new(loop_map.blocks + [:jump([])])
  spacing = each(none, some(1_000_000))
  stream = stream_of_laps(spacing)
  expect open(other, stream) fails BadStream.wrong_map
  expect open(other, encode(other, [], spacing)[..12] + stream[12..]) fails BadStream.damaged
}

test "a file that isn't a stream can't be opened" {
  expect open(loop_map.map(), "It's long enough for a header.") fails BadStream.not_a_stream
}

test "forged frames with more steps between them than a length can have can't be opened" {
  var writer = FrameWriter.new(fingerprint_of(encode(loop_map.map(), [])))
  for i in 0..200 {
    writer.put(Frame { steps: 1 << 56, turns: [], detours: [], is_last: i == 199 })
  }

  expect open(loop_map.map(), writer.take_bytes()) fails BadStream.damaged
}

test "a killed writer leaves its whole frames, which can be decoded but not opened" {
  (spacing, size, steps, failure) = each<(Int?, Int, Int, BadStream)>(
    (1_000_000, 136, 2_000_000, :damaged),
    (none, 12, 0, :cut_short),
  )
  var encoder = Encoder.new(loop_map.map(), spacing), decoder = Decoder.new(loop_map.map())
  encoder.push(loop_map.laps(10_000))
  stream = encoder.take_bytes()
  expect stream.size == size

  var decoded = List<BlockId>()
  decoder.push(stream)
  while decoder.next() is some(piece) { decoded.extend(piece) }
  expect decoded == loop_map.laps(10_000)[..steps]
  expect decoder.finish() fails BadStream.cut_short
  expect refusal(() => { _ = open(loop_map.map(), stream) }) == "{failure}"
}

test "a stream that's forged to have 2^56 steps opens, but max_steps refuses it" {
  map = CodeMap.new([:jump([1]), :jump([0])])
  true_stream = encode(map, [0, 1, 0])
  var writer = FrameWriter.new(fingerprint_of(true_stream))
  writer.put(Frame { ..first_frame(true_stream), steps: 1 << 56 })
  stream = writer.take_bytes()
  expect true_stream.size == 32 and stream.size == 32

  var reader = open(map, stream)
  expect reader.length() == 72_057_594_037_927_936
  expect range(edit reader, stream, 0, 4) == [0, 1, 0, 1]
  expect refusal(() => { _ = decode(map, stream, max_steps: 1000) })
    == "the path has more steps than max_steps, which is 1000"
}

test "a bad map, a range past the end and missing bytes are each explained" {
  expect refusal(() => { _ = CodeMap.new([:jump([]), :call([0], 2)]) })
    == "block 1 leads to block 2, which isn't in the map"

  stream = stream_of_laps(none)
  var reader = open(loop_map.map(), stream)
  expect refusal(() => reader.start_range(2_320_001, 1))
    == "the range starts past the end of the path, which has 2320000 steps"
  expect refusal(() => { _ = Reader.open(loop_map.map(), stream.size, (_, _) => none) })
    == "the stream's 12 bytes from 0 weren't supplied"
}

// Returns the text of the failure.
fn refusal<E: Shown>(attempt: fn() fails E) -> Text? {
  attempt() catch failure { return "{failure}" }
  none
}

type Unplugged {}

test "opening fails if its bytes aren't supplied" {
  (map, stream) = (loop_map.map(), encode(loop_map.map(), loop_map.laps(3), each(none, some(100))))
  expect Reader.open(map, stream.size, (_, _) => none) fails NotSupplied { at: 0, size: 12 }
  expect Reader.open(
    map,
    stream.size,
    (_, size) => List.filled(size + each(-1, 1), u8(0)),
  ) fails NotSupplied(_)
  expect Reader.open(map, stream.size, (at, size) => {
    if at > 0 { fail Unplugged {} }
    supplied(stream, at, size)
  }) fails Unplugged(_)
}
