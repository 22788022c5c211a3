// Reads streams as a caller would, for the benchmarks and the tests.

import surprises { BadStream, BlockId, CodeMap, Decoder, NotSupplied, PastTheEnd, Reader }

const bytes_at_a_time = 64 * 1024

// The steps that were read aren't those that were written, at or soon after this one.
pub data Mismatch { step: Size }

// They aren't those that were written, but only their sum shows that.
pub data WrongSum {}

// A caller that's being timed does this with every step.
pub fn sum(steps: [BlockId]) -> u32 {
  var total = u32(0)
  for step in steps { total = total +% step }
  total
}

// Decodes a whole stream from pieces of 64 KB, and gives `use` each batch of its steps.
pub fn decode<E>(map: CodeMap, stream: [u8], use: fn([BlockId]) fails E) fails E | BadStream {
  var decoder = Decoder.new(map)
  for piece in stream.chunks(bytes_at_a_time) {
    decoder.push(piece)
    while decoder.next() is some(steps) { use(steps) }
  }

  decoder.finish()
}

pub fn decoded_sum(map: CodeMap, stream: [u8]) -> u32 {
  var total = u32(0)
  decode(map, stream, steps => { total = total +% sum(steps) })
  total
}

// A reader never has a reason to ask for bytes outside the stream. It gets none, so its call fails
// with `NotSupplied`, and so does the test that made it.
pub fn supplied(stream: [u8], at: Size, size: Size) -> List<u8>? {
  copy (try stream.slice(at, at + size))
}

pub fn open(map: CodeMap, stream: [u8]) -> Reader {
  Reader.open(map, stream.size, (at, size) => supplied(stream, at, size))
}

// Reads a range to its end, and gives `use` each piece of it.
pub fn read<E>(
  edit reader: Reader,
  first: Int,
  count: Int,
  fetch: fn(Size, Size) -> List<u8>? fails E,
  use: fn([BlockId]),
) fails E | BadStream | NotSupplied | PastTheEnd {
  reader.start_range(first, count)
  while reader.next(fetch) is some(piece) {
    if piece.is_empty() { panic("a reader gave a piece with no steps") }
    use(piece)
  }
}

pub fn range_sum(edit reader: Reader, stream: [u8], first: Int, count: Int) -> u32 {
  var total = u32(0)
  read(
    edit reader,
    first,
    count,
    (at, size) => supplied(stream, at, size),
    piece => { total = total +% sum(piece) },
  )

  total
}
