// Puts off remembering a long run of laps. Copying each step would take longer than decoding it
// does, and all but the last would be forgotten again before anyone could ask for them.

import ./code_map { BlockId }
import ./seen { Seen, is_at }

// The steps from `first` up to `end`, which go round and round `lap`.
pub data Backlog { first: Size, end: Size, lap: List<BlockId> } where lap.size > 0

spec fn Backlog.is_in(self, path: [BlockId]) -> Bool {
  @end <= path.size
    and every step in @first..@end { path[step] == @lap[(step - @first) % @lap.size] }
}

// Remembers its steps before `stop`, or as many of the last as there's room for.
pub fn Backlog.store(self, stop: Size, edit seen: Seen) {
  proved require seen.gap_start <= @first <= stop < seen.gap_end, stop <= @end
  claim never panics
  claim terminates
  claim seen.gap_start <= stop and seen.gap_end == old seen.gap_end

  // Each is stored under its own number.
  claim every path: [BlockId] {
    if (old seen).agrees_with(path) and @is_in(path) { seen.agrees_with(path) }
  }

  var step = max(@first, stop - seen.room())
  while step < stop {
    decreases stop - step

    steps = @lap[(step - @first) % @lap.size..].first_items(stop - step)

    prove every path: [BlockId] {
      if @is_in(path) { is_at(steps, step, path) }
    }

    seen.add(step, steps)
    step += steps.size
  }
}
