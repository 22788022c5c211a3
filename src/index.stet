// Says where each section of a stream is, so that one can be read without those before it.
//
// The index is a tree of pages. Each page is written as soon as it's full, so the writer only keeps
// one for each level, and the stream ends with the place of the root. FORMAT.md has the layout.

import crc
import ./bad_stream { BadStream }
import ./frames { Frame, FrameReader, FrameWriter, Section }
import ./frames { checksum_size, frame_head_size, frame_size, header_size, spaced_version }
import ./supply { NotSupplied, max_fetch }

// How many steps each section has, apart from the last.
pub type Spacing = Int where it >= 1

const page_bits = 8
const places_per_page = 1 << page_bits
const place_size = 24
const trailer_size = frame_head_size + 24 + place_size + checksum_size

// The most checksums that are kept of one section, which is enough for 2 GB of it at a time.
const max_checksums = 1 << 16

// Where a section or a page is, and what tells its frames from any others. The digest is the CRC-32
// of their checksums.
pub data Place { start: Size, size: Size = 0, checksum_before: u32, digest: u32 = 0 }

pub fn Place.end(self) -> Int { @start + @size }

// Whether it has some bytes, and could be inside a stream.
pub spec fn Place.is_sound(self) -> Bool { @size > 0 and @start + @size <= 1 << 56 }

fn Place.add(edit self, frame: Frame, checksum: u32) {
  @size += frame.size()
  @digest = crc.crc32(@digest, checksum.le_bytes())
}

fn Place.bytes(self) -> List<u8> {
  concat([
    u64(@start).le_bytes(),
    u64(@size).le_bytes(),
    @checksum_before.le_bytes(),
    @digest.le_bytes(),
  ])
}

// Fails unless there's a place at `at`, which ends by `limit`.
fn Place.read(bytes: [u8], at: Size, limit: Size) -> Place fails BadStream {
  claim if succeeds { result.size > 0 and result.end() <= limit }

  fields = bytes.slice(at, at + place_size) else fail :damaged
  (start, size) = (fields.load_le64(0), fields.load_le64(8))
  if size == 0 or i128(start) + size > limit { fail :damaged }
  Place {
    start: Size(start),
    size: Size(size),
    checksum_before: fields.load_le32(16),
    digest: fields.load_le32(20),
  }
}

// Returns its first bytes and its frames' checksums, once it has found that those have its digest.
// Without that, frames from another run of the same program could pass for these.
pub fn Place.open<E>(
  self,
  fetch: fn(Size, Size) -> List<u8>? fails E,
  max_ahead: Size = max_checksums,
) -> (List<u8>, Checksums) fails E | BadStream | NotSupplied {
  proved require @is_sound()

  first_bytes = supply.exactly(@start, min(@size, max_fetch), fetch)
  var checksums = Checksums { place: self, max_ahead }
  checksums.look_ahead(first_bytes, fetch)
  (first_bytes, checksums)
}

// What a place's frames have to end with. They may be fetched long after it was opened, and the
// file may have been overwritten by then.
pub type Checksums {
  place: Place,
  max_ahead: Size,
  // Those of the frame that's being read, and of the ones after it.
  ahead: Deque<u32> = Deque(),
  // How many of the place's bytes there are up to the last of those, and their digest.
  at: Size = 0,
  digest: u32 = 0,
}
  claim @place.is_sound() and @at <= @place.size and @ahead.size <= @max_ahead

// Fails unless this is the checksum of the frame that was confirmed last, or of a later one.
pub fn Checksums.confirm<E>(edit self, checksum: u32, fetch: fn(Size, Size) -> List<u8>? fails E)
    fails E | BadStream | NotSupplied {
  while @ahead.first() != checksum {
    decreases (@place.size - @at, @ahead.size)

    if @ahead.pop_front() is none { fail BadStream.damaged }
    if @ahead.is_empty() { @look_ahead([], fetch) }
  }
}

// Finds the next checksums, and follows the rest to the digest. It only looks at each frame's sizes
// and checksum, and the rest is checked against those when the frame is read.
fn Checksums.look_ahead<E>(edit self, first_bytes: [u8], fetch: fn(Size, Size) -> List<u8>? fails E)
    fails E | BadStream | NotSupplied {
  claim @place == old @place
  claim @at > old @at or (@at == old @at and @ahead.size == old @ahead.size)

  var at: Int = @at, digest = @digest
  while at < @place.size {
    sizes = @place.four_bytes(at + 1, first_bytes, fetch)
    surprises = Int(sizes.load_le16(0)) + sizes.load_le16(2)
    at += frame_head_size + surprises + checksum_size

    // This keeps a long run of zeros from being fetched a few bytes at a time.
    if at < @place.size and surprises < frame_size { fail BadStream.damaged }
    checksum = @place.four_bytes(at - checksum_size, first_bytes, fetch)
    digest = crc.crc32(digest, checksum)
    if @ahead.size < @max_ahead {
      @ahead.push_back(checksum.load_le32(0))
      (@at, @digest) = (at, digest)
    }
  }

  if digest != @place.digest { fail BadStream.damaged }
}

fn Place.four_bytes<E>(
  self,
  at: Int,
  first_bytes: [u8],
  fetch: fn(Size, Size) -> List<u8>? fails E,
) -> List<u8> fails E | BadStream | NotSupplied {
  if at + 4 > @size { fail BadStream.damaged }
  first_bytes.slice(at, at + 4) else supply.exactly(@start + at, 4, fetch)
}

// The index is kept in frames that have no steps.
fn note(take contents: Section, is_last: Bool = false) -> Frame {
  Frame { steps: 0, turns: contents, detours: [], is_last }
}

// Returns the contents of the frame that these bytes start with, if its checksum is right.
fn read_note(bytes: [u8], checksum_before: u32) -> Section fails BadStream {
  var input = FrameReader.inside(spaced_version, checksum_before)
  input.push(bytes)
  frame = input.next() else fail :damaged
  frame.turns
}

pub type IndexWriter {
  fingerprint: u64,
  spacing: Spacing,
  length: Size = 0,
  // How many more steps the section can take.
  pub readonly room: Int,
  // The frames that have been written since the last section or page ended.
  latest: Place,
  // The places that aren't in a page yet, for each level from the sections up.
  waiting: List<List<u8>> = [],
}
  claim @room >= 0

// `output` has only the header so far.
pub fn IndexWriter.new(fingerprint: u64, spacing: Spacing, output: FrameWriter) -> IndexWriter {
  latest = Place { start: header_size, checksum_before: output.checksum }
  IndexWriter { fingerprint, spacing, room: spacing, latest }
}

// Counts as many of these steps as the section has room for, and returns how many that is.
pub fn IndexWriter.admit(edit self, steps: Size) -> Size {
  count = min(steps, @room)
  @room -= count
  @length += count
  count
}

// Every frame has to be written through this.
pub fn IndexWriter.put(edit self, frame: Frame, edit output: FrameWriter) {
  output.put(frame)
  @latest.add(frame, output.checksum)
}

// Ends the section whose frames have been put, and starts the next.
pub fn IndexWriter.start_section(edit self, edit output: FrameWriter) {
  @list_latest(0, output)
  for level in 0..@waiting.size {
    if @waiting[level].size == places_per_page * place_size { @put_page(level, edit output) }
  }

  // This is what tells a decoder to start afresh. No place includes it.
  @put(note([]), edit output)
  _ = @take_latest(output)
  @room = @spacing
}

// Ends the last section, and the stream.
pub fn IndexWriter.finish(take self, edit output: FrameWriter) {
  @list_latest(0, output)
  for level in 0..@waiting.size {
    is_root = level == @waiting.size - 1 and @waiting[level].size == place_size
    if not is_root and not @waiting[level].is_empty() { @put_page(level, edit output) }
  }

  trailer = concat([
    @fingerprint.le_bytes(),
    u64(@spacing).le_bytes(),
    u64(@length).le_bytes(),
    @waiting[@waiting.size - 1],
  ])

  output.put(note(trailer, is_last: true))
}

fn IndexWriter.put_page(edit self, level: Size, edit output: FrameWriter) {
  @put(note(@waiting[level].take()), edit output)
  @list_latest(level + 1, output)
}

fn IndexWriter.list_latest(edit self, level: Size, output: FrameWriter) {
  place = @take_latest(output)
  if level == @waiting.size { @waiting.push([]) }
  @waiting[level].append(place.bytes())
}

fn IndexWriter.take_latest(edit self, output: FrameWriter) -> Place {
  next = Place { start: @latest.end(), checksum_before: output.checksum }
  replace(edit @latest, next)
}

// What's known of a stream once it's open.
pub type Index {
  pub readonly spacing: Spacing,
  pub readonly length: Size,
  root: Place,
  // The pages that were used last, from the root down.
  pages: List<Page> = [],
}
  claim @root.is_sound()

type Page { place: Place, contents: Section }

// Opens a stream that has a spacing.
pub fn Index.from_trailer<E>(
  fingerprint: u64,
  size: Size,
  fetch: fn(Size, Size) -> List<u8>? fails E,
) -> Index fails E | BadStream | NotSupplied {
  start = size - trailer_size
  if start < header_size { fail BadStream.cut_short }
  bytes = supply.exactly(start - checksum_size, checksum_size + trailer_size, fetch)
  trailer = read_note(bytes[checksum_size..], bytes.load_le32(0))
  root = Place.read(trailer, 24, start)

  // A true trailer may have been moved, or may be that of another stream.
  if root.end() != start or trailer.load_le64(0) != fingerprint { fail BadStream.damaged }
  Index {
    spacing: Spacing.of(trailer.load_le64(8)) else fail BadStream.damaged,
    length: Size.of(trailer.load_le64(16)) else fail BadStream.damaged,
    root,
  }
}

// Opens a stream that has no spacing, as one section. It checks every frame, but decodes none.
// `input` has read just the header.
pub fn Index.from_frames<E>(
  take input: FrameReader,
  size: Size,
  fetch: fn(Size, Size) -> List<u8>? fails E,
) -> Index fails E | BadStream | NotSupplied {
  require size >= header_size
  proved require input.unread().is_empty(), not input.has_ended()

  var root = Place { start: header_size, checksum_before: input.checksum }, length: Size = 0
  var at = header_size
  while at < size {
    invariant root.start == header_size and root.end() + input.unread().size <= at <= size
    invariant root.size > 0 or not input.has_ended()

    bytes = supply.exactly(at, min(size - at, max_fetch), fetch)
    input.push(bytes)
    at += bytes.size
    while input.next() is some(frame) {
      invariant root.start == header_size and root.end() + input.unread().size <= at
      invariant root.size > 0 or not input.has_ended()
      decreases input.unread().size

      root.add(frame, input.checksum)
      length = Size.of(length + frame.steps) else fail BadStream.damaged
    }
  }

  if not input.has_ended() { fail BadStream.cut_short }
  Index { spacing: Int.max_value(), length, root }
}

// Returns the place of the section that has this step.
pub fn Index.find<E>(edit self, step: Size, fetch: fn(Size, Size) -> List<u8>? fails E) -> Place
    fails E | BadStream | NotSupplied {
  require step < @length
  claim @spacing == old @spacing and @length == old @length
  claim if succeeds { result.is_sound() }

  (number, last) = (step / @spacing, (@length - 1) / @spacing)
  levels = u64(last).bit_width().ceil_div(page_bits)
  var place = @root
  for depth in 0..levels {
    if @pages.get(depth)?.place != place {
      @pages.truncate(depth)
      @pages.push(Page.read(place, fetch))
    }

    position = (number >> (page_bits * (levels - 1 - depth))) % places_per_page
    place = Place.read(@pages[depth].contents, position * place_size, place.start)
  }

  place
}

fn Page.read<E>(place: Place, fetch: fn(Size, Size) -> List<u8>? fails E) -> Page
    fails E | BadStream | NotSupplied {
  proved require place.is_sound()

  Page { place, contents: read_note(place.open(fetch).0, place.checksum_before) }
}
