// Puts off remembering a long run of laps. Copying each step would take longer than decoding it
// does, and all but the last would be forgotten again before anyone could ask for them.

import ./code_map { BlockId }
import ./seen { Seen }

// The steps from `first` up to `end`, which go round and round `lap`.
pub data Backlog { first: Size, end: Size, lap: List<BlockId> } where lap.size > 0

// Remembers its steps before `stop`, or as many of the last as there's room for.
pub fn Backlog.store(self, stop: Size, edit seen: Seen) {
  proved require seen.gap_start <= @first <= stop < seen.gap_end
  claim never panics
  claim terminates
  claim seen.gap_start <= stop and seen.gap_end == old seen.gap_end

  var step = max(@first, stop - seen.room())
  while step < stop {
    invariant seen.gap_start <= step <= stop and seen.gap_end == old seen.gap_end
    decreases stop - step

    steps = @lap[(step - @first) % @lap.size..].first_items(stop - step)
    seen.add(step, steps)
    step += steps.size
  }
}
