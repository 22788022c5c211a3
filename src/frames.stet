// Wraps a stream in checksummed frames, so that it can be written and read a piece at a time.
// FORMAT.md has the layout.

part proofs/frames

import crc
import ./bad_stream { BadStream }

must not panic

// The versions that can be read. A stream is written in one of the last two.
pub type Version = u8 where 2 <= it <= spaced_version

pub const unspaced_version: u8 = 3
pub const spaced_version: u8 = 4

const signature: [u8; 3] = ['S', 'R', 'P']
pub const header_size = 12
pub const frame_head_size = 13
pub const checksum_size = 4

// A frame ends once its surprises take this many bytes, however many steps that is.
pub const frame_size = 32 * 1024

// A frame's turns or its detours. A frame of the index has its contents in place of turns.
pub type Payload = List<u8> where it.size < 1 << 16

// The surprises in one part of a path.
pub data Frame { steps: Size, turns: Payload, detours: Payload, is_last: Bool }

// Returns the number of bytes that it's written as.
pub fn Frame.size(self) -> Size {
  frame_head_size + @turns.size + @detours.size + checksum_size
}

// These are the bytes of a stream's header and its frames, as FORMAT.md has them.
spec fn header_of(fingerprint: u64, version: Version) -> [u8] {
  ['S', 'R', 'P', version] + fingerprint.le_bytes()
}

spec fn Frame.body(self) -> [u8] {
  claim result.size == 13 + @turns.size + @detours.size

  [u8(@is_last)]
    + u16(@turns.size).le_bytes()
    + u16(@detours.size).le_bytes()
    + u64(@steps).le_bytes()
    + @turns
    + @detours
}

spec fn Frame.checksum(self, before: u32) -> u32 { crc.crc32_of(before, @body()) }
spec fn Frame.code(self, before: u32) -> [u8] { @body() + @checksum(before).le_bytes() }

pub type FrameWriter { output: List<u8>, pub readonly checksum: u32 }

pub fn FrameWriter.new(fingerprint: u64, version: Version = unspaced_version) -> FrameWriter {
  claim result.output == header_of(fingerprint, version)
  claim result.checksum == crc.crc32_of(0, header_of(fingerprint, version))

  output = concat([signature, [version], fingerprint.le_bytes()])
  FrameWriter { checksum: crc.crc32(0, output), output }
}

// Each checksum carries on from the one before, so a frame only fits in its own place.
pub fn FrameWriter.put(edit self, frame: Frame) {
  claim @output == old @output + frame.code(old @checksum)
  claim @checksum == frame.checksum(old @checksum)

  start = @output.size
  @output.push(u8(frame.is_last))
  @output.put_le16(u16(frame.turns.size))
  @output.put_le16(u16(frame.detours.size))
  @output.put_le64(u64(frame.steps))
  @output.extend(frame.turns)
  @output.extend(frame.detours)
  @checksum = crc.crc32(@checksum, @output[start..])
  @output.put_le32(@checksum)
}

pub fn FrameWriter.take_bytes(edit self) -> List<u8> { @output.take() }

type Stage = header | frames | ended

// The bytes before `start` have been read.
pub type FrameReader {
  fingerprint: u64,
  input: List<u8> = [],
  start: Size = 0,
  stage: Stage = :header,
  pub readonly version: Version = unspaced_version,
  pub readonly checksum: u32 = 0,
} where start <= input.size
  claim if @stage is :header { @start == 0 }

pub spec fn FrameReader.unread(self) -> [u8] { @input[@start..] }

pub fn FrameReader.new(fingerprint: u64) -> FrameReader { FrameReader { fingerprint } }

// Starts at a frame inside a stream, given the checksum before it. That needs no fingerprint.
pub fn FrameReader.inside(version: Version, checksum: u32) -> FrameReader {
  FrameReader { fingerprint: 0, stage: :frames, version, checksum }
}

pub fn FrameReader.push(edit self, bytes: [u8]) {
  claim @unread() == (old self).unread() + bytes
  claim identical(self, FrameReader { ..old self, input: @input, start: @start })

  // Waiting until half has been read means that a byte is only moved once, on average.
  if @start >= @input.size / 2 {
    used = replace(edit @start, 0)
    @input.remove_range(0, used)
  }

  @input.extend(bytes)
}

// Returns the next frame, or none if it hasn't all arrived or the last one has been read.
pub fn FrameReader.next(edit self) -> Frame? fails BadStream {
  claim if succeeds and result is some(frame) {
    @unread().size <= (old self).unread().size - frame.size()
  } else {
    @unread().size <= (old self).unread().size and @has_ended() == (old self).has_ended()
  }

  if @stage is :header { @read_header() }
  match @stage {
    :header => none
    :frames => @read_frame()
    :ended => if @start < @input.size { fail :trailing_bytes } else { none }
  }
}

pub fn FrameReader.has_ended(self) -> Bool { @stage is :ended }

fn FrameReader.read_header(edit self) fails BadStream {
  proved require @stage is :header

  // It goes on to the frames exactly when it has the header for its own map.
  claim (@stage is :frames)
    == (header_of(@fingerprint, 2).is_prefix_of((old self).unread())
      or header_of(@fingerprint, 3).is_prefix_of((old self).unread())
      or header_of(@fingerprint, 4).is_prefix_of((old self).unread()))
  claim if @stage is :frames {
    succeeds
      and (old self).unread() == header_of(@fingerprint, @version) + @unread()
      and @checksum == crc.crc32_of(0, header_of(@fingerprint, @version))
  } else {
    identical(self, old self)
  }

  claim every version: Version {
    if (old self).unread().is_prefix_of(header_of(@fingerprint, version)) { succeeds }
  }

  claim @fingerprint == old @fingerprint

  if not signature.starts_with(@input.first_items(signature.size)) { fail :not_a_stream }
  version = Version.of(@input.get(signature.size) else return) else fail :not_a_stream
  header = @input.slice(0, header_size) else return
  if header.load_le64(signature.size + 1) != @fingerprint { fail :wrong_map }
  @version = version
  @checksum = crc.crc32(0, header)
  @start = header_size
  @stage = :frames
}

fn FrameReader.read_frame(edit self) -> Frame? fails BadStream {
  proved require @stage is :frames

  // A frame is only returned if the bytes are just those that it's written as, checksum and all.
  claim if succeeds and result is some(frame) {
    (old self).unread() == frame.code(old @checksum) + @unread()
      and @checksum == frame.checksum(old @checksum)
      and @stage == if frame.is_last { Stage.ended } else { :frames }
  } else {
    identical(self, old self)
  }

  // It's returned once it has all arrived, and until then it's waited for.
  claim every frame: Frame {
    if frame.code(old @checksum).is_prefix_of((old self).unread()) {
      succeeds and result == frame
    } else if (old self).unread().is_prefix_of(frame.code(old @checksum)) {
      succeeds and result is none
    } else {
      true
    }
  }

  rest = @input[@start..]
  if rest.size < frame_head_size { return none }
  turns_end = frame_head_size + Int(rest.load_le16(1))
  detours_end = turns_end + Int(rest.load_le16(3))
  checksum = try rest.le32(detours_end)
  if checksum != crc.crc32(@checksum, rest[..detours_end]) or rest[0] > 1 { fail :damaged }

  frame = Frame {
    steps: Size.of(rest.load_le64(5)) else fail :damaged,
    turns: rest[frame_head_size..turns_end],
    detours: rest[turns_end..detours_end],
    is_last: rest[0] == 1,
  }

  @checksum = checksum
  @start += detours_end + checksum_size
  if frame.is_last { @stage = :ended }
  frame
}
