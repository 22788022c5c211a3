// Says where some of a stream's frames are, and what tells them from any others.

import crc
import ./bad_stream { BadStream }
import ./frames { Frame }

pub const place_size = 24

// The frames of a section, or of a page of the index. The digest is the CRC-32 of their checksums.
pub data Place { start: Size, size: Size = 0, checksum_before: u32, digest: u32 = 0 }

pub fn Place.end(self) -> Int { @start + @size }

// Whether it has some bytes, and could be inside a stream.
pub spec fn Place.is_sound(self) -> Bool { @size > 0 and @start + @size <= 1 << 56 }

pub fn Place.add(edit self, frame: Frame, checksum: u32) {
  @size += frame.size()
  @digest = crc.crc32(@digest, checksum.le_bytes())
}

pub fn Place.bytes(self) -> List<u8> {
  concat([
    u64(@start).le_bytes(),
    u64(@size).le_bytes(),
    @checksum_before.le_bytes(),
    @digest.le_bytes(),
  ])
}

// Fails unless there's a place at `at`, which ends by `limit`.
pub fn Place.read(bytes: [u8], at: Size, limit: Size) -> Place fails BadStream {
  claim if succeeds { result.size > 0 and result.end() <= limit }

  fields = bytes.slice(at, at + place_size) else fail :damaged
  (start, size) = (fields.load_le64(0), fields.load_le64(8))
  if size == 0 or i128(start) + size > limit { fail :damaged }
  Place {
    start: Size(start),
    size: Size(size),
    checksum_before: fields.load_le32(16),
    digest: fields.load_le32(20),
  }
}
