const fingerprint: u64 = 0x0807_0605_0403_0201

const samples: List<Frame> = [
  Frame { steps: 1 << 40, turns: [1, 2, 3], detours: [4], is_last: false },
  Frame { steps: 7, turns: [5, 6, 7], detours: [8], is_last: false },
  Frame { steps: 0, turns: [], detours: [], is_last: true },
]

fn written(frames: [Frame]) -> List<u8> {
  var writer = FrameWriter.new(fingerprint)
  for frame in frames { writer.put(frame) }
  writer.take_bytes()
}

// Adds each frame to `frames` as it's read, and fails unless the stream is whole.
fn read_into(edit frames: List<Frame>, stream: [u8], piece_size: Int = 1000) {
  var reader = FrameReader.new(fingerprint)
  for piece in stream.chunks(piece_size) {
    reader.push(piece)
    while reader.next() is some(frame) { frames.push(frame) }
  }

  if not reader.has_ended() { fail BadStream.cut_short }
}

fn frames_of(stream: [u8], piece_size: Int = 1000) -> List<Frame> {
  var frames = List<Frame>()
  read_into(edit frames, stream, piece_size)
  frames
}

test "the layout, worked by hand" {
  stream = written([Frame { steps: 258, turns: [9, 8], detours: [7], is_last: true }])
  expect stream[..12] == ['S', 'R', 'P', 3, 1, 2, 3, 4, 5, 6, 7, 8]
  expect stream[12..28] == [1, 2, 0, 1, 0, 2, 1, 0, 0, 0, 0, 0, 0, 9, 8, 7]
  expect stream[28..] == crc.crc32(0, stream[..28]).le_bytes()
}

test "frames are read back, however the bytes are split up" {
  expect frames_of(written(samples), each(1..80)) == samples
}

test "a stream that's cut short anywhere never ends" {
  stream = written(samples)
  for size in 0..stream.size { expect frames_of(stream[..size]) fails :cut_short }
}

test "a stream with any bit flipped is refused, and gives no wrong frame first" {
  stream = written(samples)
  for bit in 0..8 * stream.size {
    var flipped = copy stream, frames = List<Frame>()
    flipped[bit / 8] ^= u8(1) << (bit % 8)
    expect read_into(edit frames, flipped) fails
    expect samples.starts_with(frames)
  }
}

test "frames that are lost, repeated or swapped are refused" {
  stream = written(samples)
  (header, first, second, last) = (stream[..12], stream[12..33], stream[33..54], stream[54..])
  expect frames_of(concat([header, first, second, last])) == samples
  expect frames_of(concat([header, first, last])) fails :damaged
  expect frames_of(concat([header, first, first, second, last])) fails :damaged
  expect frames_of(concat([header, second, first, last])) fails :damaged
}

test "other files, other maps and extra bytes are told apart" {
  expect frames_of("GIF") fails :not_a_stream
  expect frames_of(concat([signature, [each(u8(1), 5)]])) fails :not_a_stream
  expect frames_of(concat([signature, [each(u8(2), 3, 4)], "12345678"])) fails :wrong_map
  expect frames_of(written(samples) + [0]) fails :trailing_bytes
}
