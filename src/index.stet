// Opens a stream's index and searches it, so that a section can be read without those before it.
//
// The index is a tree of pages, and the stream ends with the place of the root. FORMAT.md has the
// layout.

import ./bad_stream { BadStream }
import ./frames {
  FrameReader, Payload, checksum_size, frame_head_size, header_size, spaced_version,
}
import ./place { Place, place_size }
import ./place_reader { PlaceReader }
import ./supply { NotSupplied, max_fetch }

// How many steps each section has, apart from the last.
pub type Spacing = Int where it >= 1

const page_bits = 8
pub const places_per_page = 1 << page_bits
const trailer_size = frame_head_size + 24 + place_size + checksum_size

// What's known of a stream once it's open.
pub type Index {
  pub readonly spacing: Spacing,
  pub readonly length: Size,
  root: Place,
  // The pages that were used last, from the root down.
  pages: List<IndexPage> = [],
}
  claim @root.is_sound()

type IndexPage { place: Place, contents: Payload }

// Opens a stream that has a spacing.
pub fn Index.from_trailer<E>(
  fingerprint: u64,
  size: Size,
  fetch: fn(Size, Size) -> List<u8>? fails E,
) -> Index fails E | BadStream | NotSupplied {
  start = size - trailer_size
  if start < header_size { fail BadStream.cut_short }
  bytes = supply.exactly(start - checksum_size, checksum_size + trailer_size, fetch)
  trailer = read_index_frame(bytes[checksum_size..], bytes.load_le32(0))
  root = Place.read(trailer, 24, start)

  // A true trailer may have been moved, or may be that of another stream.
  if root.end() != start or trailer.load_le64(0) != fingerprint { fail BadStream.damaged }
  Index {
    spacing: Spacing.of(trailer.load_le64(8)) else fail BadStream.damaged,
    length: Size.of(trailer.load_le64(16)) else fail BadStream.damaged,
    root,
  }
}

// Opens a stream that has no spacing, as one section. It checks every frame, but decodes none.
// `input` has read just the header.
pub fn Index.from_frames<E>(
  take input: FrameReader,
  size: Size,
  fetch: fn(Size, Size) -> List<u8>? fails E,
) -> Index fails E | BadStream | NotSupplied {
  require size >= header_size
  proved require input.unread().is_empty(), not input.has_ended()

  var root = Place { start: header_size, checksum_before: input.checksum }, length: Size = 0
  var at = header_size
  while at < size {
    invariant root.start == header_size and root.end() + input.unread().size <= at <= size
    invariant root.size > 0 or not input.has_ended()

    bytes = supply.exactly(at, min(size - at, max_fetch), fetch)
    input.push(bytes)
    at += bytes.size
    while input.next() is some(frame) {
      invariant root.start == header_size and root.end() + input.unread().size <= at
      invariant root.size > 0 or not input.has_ended()
      decreases input.unread().size

      root.add(frame, input.checksum)
      length = Size.of(length + frame.steps) else fail BadStream.damaged
    }
  }

  if not input.has_ended() { fail BadStream.cut_short }
  Index { spacing: Int.max_value(), length, root }
}

// Returns the place of the section that has this step.
pub fn Index.find<E>(edit self, step: Size, fetch: fn(Size, Size) -> List<u8>? fails E) -> Place
    fails E | BadStream | NotSupplied {
  require step < @length
  claim @spacing == old @spacing and @length == old @length
  claim if succeeds { result.is_sound() }

  (number, last) = (step / @spacing, (@length - 1) / @spacing)
  levels = u64(last).bit_width().ceil_div(page_bits)
  var place = @root
  for depth in 0..levels {
    if @pages.get(depth)?.place != place {
      @pages.truncate(depth)
      @pages.push(IndexPage.read(place, fetch))
    }

    position = (number >> (page_bits * (levels - 1 - depth))) % places_per_page
    place = Place.read(@pages[depth].contents, position * place_size, place.start)
  }

  place
}

fn IndexPage.read<E>(place: Place, fetch: fn(Size, Size) -> List<u8>? fails E) -> IndexPage
    fails E | BadStream | NotSupplied {
  proved require place.is_sound()

  // A page is much shorter than one fetch.
  var input = PlaceReader.open(place, fetch)
  IndexPage { place, contents: read_index_frame(input.next_bytes(fetch), place.checksum_before) }
}

// Returns the contents of the frame that these bytes start with, if its checksum is right.
fn read_index_frame(bytes: [u8], checksum_before: u32) -> Payload fails BadStream {
  var input = FrameReader.inside(spaced_version, checksum_before)
  input.push(bytes)
  frame = input.next() else fail :damaged
  frame.turns
}
