// Writes the index that index.stet reads. Each page is written as soon as it's full, so only one is
// kept for each level.

import ./frames { Frame, FrameWriter, Payload, header_size }
import ./index { Spacing, places_per_page }
import ./place { Place, place_size }

pub type IndexWriter {
  fingerprint: u64,
  spacing: Spacing,
  length: Size = 0,
  // How many more steps the section can take.
  pub readonly room: Int,
  // The frames that have been written since the last section or page ended.
  latest: Place,
  // The places that aren't in a page yet, for each level from the sections up.
  waiting: List<List<u8>> = [],
}
  claim @room >= 0

// `output` has only the header so far.
pub fn IndexWriter.new(fingerprint: u64, spacing: Spacing, output: FrameWriter) -> IndexWriter {
  latest = Place { start: header_size, checksum_before: output.checksum }
  IndexWriter { fingerprint, spacing, room: spacing, latest }
}

// Counts as many of these steps as the section has room for, and returns how many that is.
pub fn IndexWriter.admit(edit self, steps: Size) -> Size {
  count = min(steps, @room)
  @room -= count
  @length += count
  count
}

// Every frame has to be written through this.
pub fn IndexWriter.put(edit self, frame: Frame, edit output: FrameWriter) {
  output.put(frame)
  @latest.add(frame, output.checksum)
}

// Ends the section whose frames have been put, and starts the next.
pub fn IndexWriter.start_section(edit self, edit output: FrameWriter) {
  @list_latest(0, output)
  for level in 0..@waiting.size {
    if @waiting[level].size == places_per_page * place_size { @put_page(level, edit output) }
  }

  // This is what tells a decoder to start afresh. No place includes it.
  @put(index_frame([]), edit output)
  _ = @take_latest(output)
  @room = @spacing
}

// Ends the last section, and the stream.
pub fn IndexWriter.finish(take self, edit output: FrameWriter) {
  @list_latest(0, output)
  for level in 0..@waiting.size {
    is_root = level == @waiting.size - 1 and @waiting[level].size == place_size
    if not is_root and not @waiting[level].is_empty() { @put_page(level, edit output) }
  }

  trailer = concat([
    @fingerprint.le_bytes(),
    u64(@spacing).le_bytes(),
    u64(@length).le_bytes(),
    @waiting[@waiting.size - 1],
  ])

  output.put(index_frame(trailer, is_last: true))
}

fn IndexWriter.put_page(edit self, level: Size, edit output: FrameWriter) {
  @put(index_frame(@waiting[level].take()), edit output)
  @list_latest(level + 1, output)
}

fn IndexWriter.list_latest(edit self, level: Size, output: FrameWriter) {
  place = @take_latest(output)
  if level == @waiting.size { @waiting.push([]) }
  @waiting[level].append(place.bytes())
}

fn IndexWriter.take_latest(edit self, output: FrameWriter) -> Place {
  next = Place { start: @latest.end(), checksum_before: output.checksum }
  replace(edit @latest, next)
}

// The index is kept in frames that have no steps.
fn index_frame(take contents: Payload, is_last: Bool = false) -> Frame {
  Frame { steps: 0, turns: contents, detours: [], is_last }
}
