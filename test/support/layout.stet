// Finds the parts of a stream that isn't damaged.

import surprises { BadStream }
import /src/frames { Frame, FrameReader, checksum_size, frame_head_size, header_size }

// A frame, and where it is in its stream.
pub data Span { start: Int, end: Int, frame: Frame }

pub fn Span.payloads_start(self) -> Int { @start + frame_head_size }
pub fn Span.checksum_start(self) -> Int { @end - checksum_size }

// It's the end of the header.
pub fn fingerprint_of(stream: [u8]) -> u64 {
  stream.le64(header_size - 8) else fail BadStream.cut_short
}

pub fn spans_of(stream: [u8]) -> List<Span> {
  var input = FrameReader.new(fingerprint_of(stream)), spans = List<Span>(), start = header_size
  input.push(stream)
  while input.next() is some(frame) {
    end = start + frame.size()
    spans.push(Span { start, end, frame })
    start = end
  }

  spans
}

pub fn first_frame(stream: [u8]) -> Frame {
  spans_of(stream).first()?.frame else fail BadStream.cut_short
}

// Returns where each section starts, and then the stream's size.
pub fn section_starts(stream: [u8], spacing: Int) -> List<Int> {
  var starts = List<Int>(), step = 0
  for span in spans_of(stream) {
    if span.frame.steps > 0 and step % spacing == 0 { starts.push(span.start) }
    step += span.frame.steps
  }

  starts + [stream.size]
}
