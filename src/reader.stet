// Reads ranges of a path, from a stream whose bytes are fetched as they're needed.

part proofs/reader

import ./bad_stream { BadStream }
import ./code_map { BlockId, CodeMap }
import ./decoder { Decoder, batch_size }
import ./frames { FrameReader, Version, header_size, spaced_version }
import ./index { Index }
import ./memory { Memory }
import ./place_reader { PlaceReader }
import ./supply { NotSupplied }

// A range may be asked for with any numbers that aren't negative, however large.
pub type Steps = Int where it >= 0

pub data PastTheEnd { length: Size }

PastTheEnd is Shown {
  fn text(self) -> Text {
    "the range starts past the end of the path, which has {@length} steps"
  }
}

// How far the decoder has got through a section. Its steps that are left go from `step` up to
// `step_end`.
type Cursor {
  // The decoder's batch has the steps from `batch_start` up to `batch_end`. Those before `step` may
  // have been lent to the caller, who's free to change them, so they're never used again.
  batch_start: Size,
  step: Size,
  batch_end: Size,
  step_end: Size,
  input: PlaceReader,
}
  claim @batch_start <= @step <= @batch_end <= min(@step_end, @batch_start + batch_size)

pub type Reader {
  index: Index,
  version: Version,
  decoder: Decoder,
  // The steps that the range has yet to give.
  step: Size = 0,
  end: Size = 0,
  // It's kept from one range to the next.
  cursor: Cursor? = none,
  memory: Memory = Memory.new(),
  // The caller is lent this copy of the steps that are remembered, so as not to change those.
  recalled: List<BlockId> = [],
}
  claim @step <= @end <= @index.length
  claim @memory.can_go_on(@step, @end)

// Opens a stream of `size` bytes that was made with `map`. `fetch(at, size)` has to return just
// that many of its bytes from that place, as `io.File.read_exact` does, or else none or a failure.
pub fn Reader.open<E>(
  take map: CodeMap,
  size: Size,
  fetch: fn(Size, Size) -> List<u8>? fails E,
) -> Reader fails E | BadStream | NotSupplied {
  if size < header_size { fail BadStream.cut_short }

  // This checks the header, and finds no frame yet.
  var input = FrameReader.new(map.fingerprint)
  input.push(supply.exactly(0, header_size, fetch))
  _ = input.next()

  index = if input.version == spaced_version {
    Index.from_trailer(map.fingerprint, size, fetch)
  } else {
    Index.from_frames(input, size, fetch)
  }

  Reader { index, version: input.version, decoder: Decoder.new(map) }
}

// Returns the number of steps in the path.
pub fn Reader.length(self) -> Size { @index.length }

// Starts a range of `count` steps from `first`, or of as many as the path has left. The range
// before it is abandoned, even if this fails.
pub fn Reader.start_range(edit self, first: Steps, count: Steps) fails PastTheEnd {
  claim never panics
  claim terminates
  claim identical(self, Reader { ..old self, step: @step, end: @end, memory: @memory })
  claim identical(@memory, (old @memory).caught_up())
  claim @length() == (old self).length()
  claim if first > @length() {
    fails PastTheEnd and @step == @end
  } else {
    succeeds and @step == first and @end == min(first + count, @length())
  }

  @memory.catch_up()
  (@step, @end) = (0, 0)
  if first > @length() { fail PastTheEnd { length: @length() } }
  (@step, @end) = (first, first + min(count, @length() - first))
}

// Returns the range's next steps, or none once it has given them all. `fetch` is as for `open`.
// After a failure, the next call tries the same steps again.
pub fn Reader.next<E>(edit self, fetch: fn(Size, Size) -> List<u8>? fails E) -> edit [BlockId]?
    fails E | BadStream | NotSupplied {
  if @step == @end { return none }
  match @take_piece(fetch) {
    :recalled => @recalled[..]
    :decoded(from, to) => @decoder.batch[from..to]
  }
}

// Where a piece of a range is, which is either all of `recalled` or a part of the decoder's batch.
type Piece = recalled | decoded(Size, Size)

// Recalls or decodes the range's next steps, and moves on past them. It's apart from `next` for the
// proofs, which can't use the reader's claims in a method that lends its steps.
fn Reader.take_piece<E>(edit self, fetch: fn(Size, Size) -> List<u8>? fails E) -> Piece
    fails E | BadStream | NotSupplied {
  require @step < @end

  match @memory.recall(@step, @end) {
    :found(steps) => {
      @step += steps.size
      @recalled = steps
      :recalled
    }
    :missing(missing_end) => {
      (from, to) = @decode_piece(missing_end, fetch)
      @memory.add(@step, @decoder.batch[from..to], missing_end, @decoder)
      @step += to - from
      :decoded(from, to)
    }
  }
}

// Decodes until the decoder's batch has the range's next step. Returns where that is in the batch,
// and where the steps after it stop, which is by `end` in the path.
fn Reader.decode_piece<E>(
  edit self,
  end: Size,
  fetch: fn(Size, Size) -> List<u8>? fails E,
) -> (Size, Size) fails E | BadStream | NotSupplied {
  require @step < end <= @end

  // The cursor is only put back if all goes well, so after a failure the section is started again.
  var cursor = match @cursor.take() {
    some(last) if last.step <= @step < last.step_end => last
    else => @enter_section(fetch)
  }

  while cursor.batch_end <= @step {
    decreases (cursor.step_end - cursor.batch_end, cursor.input.bytes_left())

    cursor.advance(edit @decoder, fetch)
  }

  cursor.step = min(cursor.batch_end, end)
  piece = (@step - cursor.batch_start, cursor.step - cursor.batch_start)
  @cursor = cursor
  piece
}

// Takes the decoder to the start of the section that has the range's next step.
fn Reader.enter_section<E>(edit self, fetch: fn(Size, Size) -> List<u8>? fails E) -> Cursor
    fails E | BadStream | NotSupplied {
  require @step < @end

  // It's the section that has this step, so no other is decoded.
  claim if succeeds {
    result.step == @step / @index.spacing * @index.spacing
      and result.step <= @step < result.step_end <= result.step + @index.spacing
  }

  place = @index.find(@step, fetch)
  input = PlaceReader.open(place, fetch)
  @decoder.restart(@version, place.checksum_before)
  step = @step - @step % @index.spacing
  step_end = step + min(@index.spacing, @length() - step)
  Cursor { batch_start: step, step, batch_end: step, step_end, input }
}

// Decodes the section's next batch, or else gives the decoder more of its bytes.
fn Cursor.advance<E>(edit self, edit decoder: Decoder, fetch: fn(Size, Size) -> List<u8>? fails E)
    fails E | BadStream | NotSupplied {
  count = decoder.fill_batch()
  if count > @step_end - @batch_end { fail BadStream.damaged }
  (@batch_start, @step, @batch_end) = (@batch_end, @batch_end, @batch_end + count)
  if count == 0 {
    decoder.push(@input.next_bytes(fetch))
  } else {
    @input.confirm(decoder.checksum(), fetch)
  }
}
