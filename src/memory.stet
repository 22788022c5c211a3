// What a reader remembers of the steps that it has given, and when.
//
// A reader asks `recall` for each piece of a range. If that's missing, it decodes the piece and
// passes it to `add`. Before it starts another range, it calls `catch_up`.
//
// - Every step that's given is remembered, even if its range is then abandoned. Steps that are
//   only decoded on the way to a range aren't.
// - It's stored in a slot as it's given. When the slots are full, the one that was used longest
//   ago is forgotten. seen.stet keeps the slots.
// - A long run of laps is the exception. Copying each of its steps would take longer than
//   decoding it does, and all but the last would be forgotten before anyone could ask for them. So
//   they wait in a backlog, which is stored when the run ends or another range starts. A range only
//   goes forward, so nobody can ask for them before that.

import ./code_map { BlockId }
import ./decoder { Decoder }
import ./seen { Recall, Seen, SlotCount, is_at }

// These take 1 MB. Keeping every step would take memory that grows with the path.
const usual_slots = 1024

// The steps from `first` up to `end`, which go round and round `lap`. Those before `next` have been
// given.
type Backlog { first: Size, next: Size, end: Size, lap: List<BlockId> } where lap.size > 0

pub type Memory { seen: Seen, backlog: Backlog? = none }
  // None of the backlog's steps is in a slot.
  claim if @backlog is some(backlog) {
    @seen.gap.start <= backlog.first <= backlog.next < backlog.end <= @seen.gap.end
  }

pub spec fn Memory.has_stored(self, step: Int) -> Bool { @seen.has(step) }

// Whether a range can go on from `step` up to `end` without catching up first.
pub spec fn Memory.can_go_on(self, step: Size, end: Size) -> Bool {
  if @backlog is some(backlog) { backlog.next == step and backlog.end <= end } else { true }
}

// What it is once its backlog has been stored.
pub spec fn Memory.caught_up(self) -> Memory {
  var seen = @seen
  if @backlog is some(backlog) { backlog.store(edit seen) }
  Memory { seen }
}

// Whether none of the steps from `first` up to `end` is in a slot, and `recall` has found that.
pub spec fn Memory.is_missing(self, first: Size, end: Size) -> Bool {
  @seen.gap.start <= first < end <= @seen.gap.end
}

pub fn Memory.new(slots: SlotCount = usual_slots) -> Memory { Memory { seen: Seen.new(slots) } }

// Returns a copy of the first few steps from `first` up to `end`, or else says how far they're
// missing.
pub fn Memory.recall(edit self, first: Size, end: Size) -> Recall {
  require first < end
  proved require @can_go_on(first, end)

  @seen.recall(first, end)
}

// Remembers steps that `recall` has just found to be missing up to `missing_end`. They're from the
// decoder's batch, and it may know that laps come next.
pub fn Memory.add(edit self, first: Size, steps: [BlockId], missing_end: Size, decoder: Decoder) {
  proved require @can_go_on(first, missing_end), @is_missing(first, missing_end)
  proved require first + steps.size <= missing_end
  claim never panics
  claim terminates
  claim @can_go_on(first + steps.size, missing_end)

  next = first + steps.size
  if edit @backlog is some(backlog) and next < backlog.end {
    backlog.next = next
    return
  }

  @catch_up()
  @seen.add(first, steps)
  @backlog = Backlog.ahead(next, missing_end, decoder, @seen.capacity())
}

// Stores the backlog's steps that have been given, and drops the rest.
pub fn Memory.catch_up(edit self) {
  claim identical(self, (old self).caught_up())
  claim if old @backlog is some(backlog) {
    @seen.gap.start <= backlog.next and @seen.gap.end == old @seen.gap.end
  }

  if @backlog.take() is some(backlog) { backlog.store(edit @seen) }
}

// Returns the steps from `first` that are sure to go round a lap, if it pays to put them off. They
// stop by `missing_end`. If that's after `first`, the decoder's batch has been given to its end, so
// the decoder's next step is `first` too.
fn Backlog.ahead(first: Size, missing_end: Size, decoder: Decoder, capacity: Size) -> Backlog? {
  claim never panics
  claim if result is some(backlog) {
    backlog.first == first and backlog.next == first and first < backlog.end <= missing_end
  }

  size = min(missing_end - first, decoder.lap_steps_ahead())

  // The last `capacity` steps are copied to the slots in the end anyway, so only the rest are
  // saved. The price is a copy of the lap, which mustn't be longer than that.
  copies_saved = size - capacity
  lap = try decoder.lap_ahead(most: copies_saved)
  Backlog { first, next: first, end: first + size, lap }
}

spec fn Backlog.is_in(self, path: [BlockId]) -> Bool {
  @end <= path.size
    and every step in @first..@end { path[step] == @lap[(step - @first) % @lap.size] }
}

// Stores the steps that have been given, or as many of the last as the slots can hold.
fn Backlog.store(self, edit seen: Seen) {
  proved require seen.gap.start <= @first <= @next < seen.gap.end, @next <= @end
  claim never panics
  claim terminates
  claim seen.gap.start <= @next and seen.gap.end == old seen.gap.end

  // Each is stored under its own number.
  claim every path: [BlockId] {
    if (old seen).agrees_with(path) and @is_in(path) { seen.agrees_with(path) }
  }

  var step = max(@first, @next - seen.capacity())
  while step < @next {
    decreases @next - step

    steps = @lap[(step - @first) % @lap.size..].first_items(@next - step)

    prove every path: [BlockId] {
      if @is_in(path) { is_at(steps, step, path) }
    }

    seen.add(step, steps)
    step += steps.size
  }
}
