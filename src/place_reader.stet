// Fetches a place's frames, and checks them against its digest. Without that, frames from another
// run of the same program could pass for these.

import crc
import ./bad_stream { BadStream }
import ./frames { checksum_size, frame_head_size, frame_size }
import ./place { Place }
import ./supply { NotSupplied, max_fetch }

// The most checksums that are kept of one section, which is enough for 2 GB of it at a time.
const max_checksums = 1 << 16

// It keeps the checksums that the frames have to end with. Those may be fetched long after the
// place was opened, and the file may have been overwritten by then.
pub type PlaceReader {
  place: Place,
  // How many of the place's bytes it has given.
  given: Size = 0,
  // Those that were fetched on opening, until they're given.
  first_bytes: List<u8>,
  max_ahead: Size,
  // The checksums of the frame that's being read, and of the ones after it.
  ahead: Deque<u32> = Deque(),
  // How many of the place's bytes there are up to the last of those, and their digest.
  ahead_end: Size = 0,
  digest: u32 = 0,
}
  claim @place.is_sound() and @ahead_end <= @place.size and @ahead.size <= @max_ahead
  claim @given + @first_bytes.size <= @place.size

pub spec fn PlaceReader.bytes_left(self) -> Int { @place.size - @given }

// Fails unless the checksums of the place's frames have its digest.
pub fn PlaceReader.open<E>(
  place: Place,
  fetch: fn(Size, Size) -> List<u8>? fails E,
  max_ahead: Size = max_checksums,
) -> PlaceReader fails E | BadStream | NotSupplied {
  proved require place.is_sound()

  first_bytes = supply.exactly(place.start, min(place.size, max_fetch), fetch)
  var reader = PlaceReader { place, first_bytes, max_ahead }
  reader.look_ahead(fetch)
  reader
}

// Returns some more of the place's bytes, and fails if it has no more.
pub fn PlaceReader.next_bytes<E>(edit self, fetch: fn(Size, Size) -> List<u8>? fails E) -> List<u8>
    fails E | BadStream | NotSupplied {
  if @given >= @place.size { fail BadStream.damaged }
  var bytes = @first_bytes.take()
  if bytes.is_empty() {
    bytes = supply.exactly(@place.start + @given, min(@place.size - @given, max_fetch), fetch)
  }

  @given += bytes.size
  bytes
}

// Fails unless this is the checksum of the frame that was confirmed last, or of a later one.
pub fn PlaceReader.confirm<E>(edit self, checksum: u32, fetch: fn(Size, Size) -> List<u8>? fails E)
    fails E | BadStream | NotSupplied {
  while @ahead.first() != checksum {
    decreases (@place.size - @ahead_end, @ahead.size)

    if @ahead.pop_front() is none { fail BadStream.damaged }
    if @ahead.is_empty() { @look_ahead(fetch) }
  }
}

// Finds the next checksums, and follows the rest to the digest. It only looks at each frame's sizes
// and checksum, and the rest is checked against those when the frame is read.
fn PlaceReader.look_ahead<E>(edit self, fetch: fn(Size, Size) -> List<u8>? fails E)
    fails E | BadStream | NotSupplied {
  claim @place == old @place
  claim @ahead_end > old @ahead_end
    or (@ahead_end == old @ahead_end and @ahead.size == old @ahead.size)

  var at: Int = @ahead_end, digest = @digest
  while at < @place.size {
    sizes = @four_bytes(at + 1, fetch)
    surprises = Int(sizes.load_le16(0)) + sizes.load_le16(2)
    at += frame_head_size + surprises + checksum_size

    // This keeps a long run of zeros from being fetched a few bytes at a time.
    if at < @place.size and surprises < frame_size { fail BadStream.damaged }
    checksum = @four_bytes(at - checksum_size, fetch)
    digest = crc.crc32(digest, checksum)
    if @ahead.size < @max_ahead {
      @ahead.push_back(checksum.load_le32(0))
      (@ahead_end, @digest) = (at, digest)
    }
  }

  if digest != @place.digest { fail BadStream.damaged }
}

fn PlaceReader.four_bytes<E>(self, at: Int, fetch: fn(Size, Size) -> List<u8>? fails E) -> List<u8>
    fails E | BadStream | NotSupplied {
  if at + 4 > @place.size { fail BadStream.damaged }
  @first_bytes.slice(at, at + 4) else supply.exactly(@place.start + at, 4, fetch)
}
