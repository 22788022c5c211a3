// Times each job on a run, for the scripts that compare one time with another. The times leave out
// making an encoder or a decoder and opening a stream, and the caller adds up every step.

import surprises { BlockId, CodeMap, Decoder, Encoder, Reader }
import /bench/caller { Mismatch, WrongSum, range_sum, sum }
import ./ranges

const steps_at_a_time = 4000

// A busy machine can slow any job, so the quickest of up to this many tries is what counts.
const tries = 9

pub type Job =
  // This leaves out `finish`, which also drops the encoder's copy of the map.
  | pushing
  | writing
  | decoding
  // Reads this many steps from each of these, in one open stream.
  | reading(Size, List<Size>)

// A path that goes round a lap until it has `length` steps, and its stream.
pub type Run {
  map: CodeMap,
  // The lap, as many times over as it takes to fill a push.
  piece: List<BlockId>,
  length: Size,
  spacing: Int?,
  pub readonly stream: List<u8> = [],
}

// Fails unless the path comes back from its stream.
pub fn Run.new(take map: CodeMap, lap: [BlockId], length: Size, spacing: Int? = none) -> Run {
  var run = Run { map, piece: lap.repeat(steps_at_a_time.ceil_div(lap.size)), length, spacing }
  var encoder = Encoder.new(run.map, spacing)
  run.push_to(edit encoder)
  run.stream = encoder.finish()

  var decoder = Decoder.new(run.map), step = 0
  decoder.push(run.stream)
  while decoder.next() is some(steps) {
    run.check(step, steps)
    step += steps.size
  }

  decoder.finish()
  if step != length { fail Mismatch { step } }
  run
}

fn Run.push_to(self, edit encoder: Encoder) {
  for start in 0..@length by @piece.size {
    for steps in @piece.first_items(@length - start).chunks(steps_at_a_time) { encoder.push(steps) }
  }
}

// Fails unless these are its steps from `first` on.
pub fn Run.check(self, first: Size, steps: [BlockId]) fails Mismatch {
  var done = 0
  while done < steps.size {
    expected = @piece[(first + done) % @piece.size..].first_items(steps.size - done)
    if not steps[done..].starts_with(expected) { fail Mismatch { step: first + done } }
    done += expected.size
  }
}

// Returns the sum of its steps before this one.
fn Run.total(self, step: Size) -> u32 {
  sum(@piece) *% u32.wrap(step / @piece.size) +% sum(@piece[..step % @piece.size])
}

pub fn Run.open(self) -> Reader { caller.open(@map, @stream) }

pub fn Run.range(self, first: Size, count: Size) -> List<BlockId> {
  var reader = @open()
  ranges.range(edit reader, @stream, first, count)
}

pub fn Run.time(self, job: Job) -> Duration {
  match job {
    :pushing | :writing => @time_writing(job is :writing)
    :decoding => @time_decoding()
    :reading(count, firsts) => @time_reading(count, firsts)
  }
}

fn Run.time_writing(self, finishes: Bool) -> Duration {
  var encoder = Encoder.new(@map, @spacing), began = Clock.monotonic()
  @push_to(edit encoder)
  if finishes { _ = encoder.finish() }
  Clock.monotonic() - began
}

fn Run.time_decoding(self) -> Duration {
  var decoder = Decoder.new(@map), total = u32(0), began = Clock.monotonic()
  decoder.push(@stream)
  while decoder.next() is some(steps) { total = total +% sum(steps) }
  time = Clock.monotonic() - began
  if total != @total(@length) { fail WrongSum {} }
  decoder.finish()
  time
}

fn Run.time_reading(self, count: Size, firsts: [Size]) -> Duration {
  var reader = @open(), time = 0s
  for first in firsts {
    began = Clock.monotonic()
    total = range_sum(edit reader, @stream, first, count)
    time += Clock.monotonic() - began
    if @total(first) +% total != @total(min(first + count, @length)) { fail WrongSum {} }
  }

  time
}

// Whether a job takes at most this percentage of its baseline's time. If not, it prints both.
pub fn is_within<E>(
  percent: Int,
  name: Str,
  job: fn() -> Duration fails E,
  baseline: fn() -> Duration fails E,
) -> Bool fails E {
  var usual = 24h, best = 24h
  for _ in 0..tries {
    (usual, best) = (min(usual, baseline()), min(best, job()))
    if best * 100 <= usual * percent { return true }
  }

  Console.print("{name} took {best}, against {usual}")
  false
}

// Whether each of these jobs takes at most three times as long as it does on the baseline.
pub fn Run.keeps_up(self, baseline: Run, name: Str, jobs: [Job]) -> Bool {
  jobs.all(
    job => is_within(300, "{name}: {job.verb()}", () => @time(job), () => baseline.time(job))
  )
}

table Job.verb(self) -> Str {
  :pushing or :writing => "writing"
  :decoding            => "decoding"
  :reading(_, _)       => "reading"
}
