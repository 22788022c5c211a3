import ./frames { Frame, FrameWriter, header_size }

// Returns a stream of five full frames, their place and their checksums. The last frame is made of
// `last_byte`.
fn five_frames(last_byte: u8) -> (List<u8>, Place, List<u32>) {
  var output = FrameWriter.new(0), checksums = List<u32>()
  var place = Place { start: header_size, checksum_before: output.checksum }
  for byte in [1, 2, 3, 4, last_byte] {
    frame = Frame { steps: 0, turns: List.filled(frame_size, byte), detours: [], is_last: false }
    output.put(frame)
    place.add(frame, output.checksum)
    checksums.push(output.checksum)
  }

  (output.take_bytes(), place, checksums)
}

// Opens a place and takes its first bytes, as a reader does before it confirms any frame.
fn started(place: Place, stream: [u8], max_ahead: Size) -> PlaceReader {
  var reader = PlaceReader.open(place, (at, size) => stream[at..at + size], max_ahead)
  expect reader.next_bytes((_, _) => none) == stream[place.start..][..max_fetch]
  reader
}

test "each frame is confirmed in turn, however few checksums are kept" {
  (stream, place, expected) = five_frames(5)
  max_ahead = each(1..=6)
  var reader = started(place, stream, max_ahead)
  for checksum in expected {
    for _ in 0..2 {
      reader.confirm(checksum, (at, size) => stream[at..at + size])
    }

    expect reader.ahead.size <= max_ahead
  }

  expect reader.confirm(expected[0], (at, size) => stream[at..at + size]) fails BadStream.damaged
}

test "a frame that has changed since its place was opened is refused" {
  (stream, place, _) = five_frames(5)
  (other, _, others) = five_frames(6)
  var reader = started(place, stream, each(1..=6))
  expect reader.confirm(others[4], (at, size) => other[at..at + size]) fails BadStream.damaged
}
