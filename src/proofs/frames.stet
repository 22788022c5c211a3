part of frames

// A stream's frames are read back as they were written, and it ends with the one that's marked
// last.
pub fn frames_read_back(fingerprint: u64, version: Version, frames: [Frame]) -> Bool {
  require frames.size > 0, every i in 0..frames.size { frames[i].is_last == (i == frames.size - 1) }
  claim succeeds and result

  var writer = FrameWriter.new(fingerprint, version)
  for i, frame in frames {
    invariant writer.checksum == checksum_before(fingerprint, version, frames, i)
    invariant writer.output + codes_from(fingerprint, version, frames, i)
      == header_of(fingerprint, version) + codes_from(fingerprint, version, frames, 0)

    writer.put(frame)
  }

  var reader = FrameReader.new(fingerprint)
  reader.push(writer.take_bytes())
  for i, frame in frames {
    invariant if i == 0 {
      reader.stage is :header
        and reader.fingerprint == fingerprint
        and reader.unread()
          == header_of(fingerprint, version) + codes_from(fingerprint, version, frames, 0)
    } else {
      reader.stage == (if i == frames.size { Stage.ended } else { :frames })
        and reader.checksum == checksum_before(fingerprint, version, frames, i)
        and reader.unread() == codes_from(fingerprint, version, frames, i)
    }

    if reader.next() != frame { return false }
  }

  reader.next() is none and reader.has_ended()
}

spec fn checksum_before(fingerprint: u64, version: Version, frames: [Frame], n: Int) -> u32 {
  if 0 < n <= frames.size {
    frames[n - 1].checksum(checksum_before(fingerprint, version, frames, n - 1))
  } else {
    crc.crc32_of(0, header_of(fingerprint, version))
  }
}

// The bytes of all but the first `n`.
spec fn codes_from(fingerprint: u64, version: Version, frames: [Frame], n: Int) -> [u8] {
  decreases frames.size - n

  if not 0 <= n < frames.size { return [] }
  frames[n].code(checksum_before(fingerprint, version, frames, n))
    + codes_from(fingerprint, version, frames, n + 1)
}

// If one byte of a frame is changed, and it's not in the sizes of its payloads, no frame is read
// there, whatever comes after it.
pub proof fn damage_shows(
  frame: Frame,
  checksum: u32,
  at: Int,
  byte: u8,
  rest: [u8],
  other: Frame,
) {
  require at == 0 or 5 <= at < frame.code(checksum).size, byte != frame.code(checksum)[at]
  claim not other.code(checksum).is_prefix_of(frame.code(checksum).with_item_at(at, byte) + rest)

  damaged = frame.code(checksum).with_item_at(at, byte)
  if other.code(checksum).is_prefix_of(damaged + rest) {
    prove every i in 1..5 { other.body()[i] == frame.body()[i] }
    prove other.code(checksum) == damaged
    if at < frame.body().size {
      prove other.body() == frame.body().with_item_at(at, byte)
      crc.crc32_shows_change(checksum, frame.body(), at, byte)
    } else {
      prove other.body() == frame.body()
    }
  }
}
