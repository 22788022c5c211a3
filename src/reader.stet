// Reads ranges of a path, from a stream whose bytes are fetched as they're needed.

import ./bad_stream { BadStream }
import ./code_map { CodeMap }
import ./frames { FrameReader, header_size, spaced_version }
import ./index { Index }
import ./supply { NotSupplied }

pub type Reader { index: Index }

// Opens a stream of `size` bytes that was made with `map`. `fetch(at, size)` has to return just
// that many of its bytes from that place, as `io.File.read_exact` does, or else none or a failure.
pub fn Reader.open<E>(
  take map: CodeMap,
  size: Size,
  fetch: fn(Size, Size) -> List<u8>? fails E,
) -> Reader fails E | BadStream | NotSupplied {
  if size < header_size { fail BadStream.cut_short }

  // This checks the header, and finds no frame yet.
  var input = FrameReader.new(map.fingerprint)
  input.push(supply.exactly(0, header_size, fetch))
  _ = input.next()

  index = if input.version == spaced_version {
    Index.from_trailer(map.fingerprint, size, fetch)
  } else {
    Index.from_frames(input, size, fetch)
  }

  Reader { index }
}

// Returns the number of steps in the path.
pub fn Reader.length(self) -> Size { @index.length }
