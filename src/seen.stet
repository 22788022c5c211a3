// Remembers the steps that a reader has given lately, so that they needn't be decoded again.

import ./code_map { BlockId }

// An excerpt's own record is charged as this many steps, which also keeps their list short.
const overhead = 32

// Small pieces that are added in a row share an excerpt, up to this many steps.
const max_joined = 1024

type Excerpt { first: Size, steps: List<BlockId> }

fn Excerpt.end(self) -> Int { @first + @steps.size }

spec fn Excerpt.is_part_of(self, path: [BlockId]) -> Bool {
  @first + @steps.size <= path.size and @steps == path[@first..@first + @steps.size]
}

pub type Seen {
  // How many steps there's room for, and how much of that is taken.
  capacity: Size,
  used: Int = 0,
  // The one that was used last comes last.
  excerpts: Deque<Excerpt> = Deque(),
  // It has none of the steps between these, which saves a search for each piece of a long read.
  pub readonly gap_start: Size = 0,
  pub readonly gap_end: Size = 0,
}
  claim @used == @excerpts.map(excerpt => excerpt.steps.size + overhead).sum()
  claim 0 <= @used <= @capacity
  claim every excerpt in @excerpts { excerpt.end() <= @gap_start or @gap_end <= excerpt.first }
  claim every method { @capacity == old @capacity }

pub spec fn Seen.has(self, step: Int) -> Bool {
  any excerpt in @excerpts { excerpt.first <= step < excerpt.first + excerpt.steps.size }
}

// Whether every step that it has is the one that this path has at that number.
pub spec fn Seen.agrees_with(self, path: [BlockId]) -> Bool {
  every excerpt in @excerpts { excerpt.is_part_of(path) }
}

pub fn Seen.new(capacity: Size) -> Seen { Seen { capacity } }

// Returns a copy of some of the steps from `first` up to `end`. If it lacks the first of them, it
// returns none, and has no others before `gap_end`.
pub fn Seen.recall(edit self, first: Size, end: Size) -> List<BlockId>? {
  require first < end
  claim never panics
  claim terminates
  claim (result is not none) == (old self).has(first)
  claim every step: Int { @has(step) == (old self).has(step) }
  claim match result {
    some(steps) => 0 < steps.size <= end - first
    none => @gap_start <= first < @gap_end
  }

  claim every path: [BlockId] {
    if (old self).agrees_with(path) {
      @agrees_with(path)
        and if result is some(steps) {
          first + steps.size <= path.size and steps == path[first..first + steps.size]
        } else {
          true
        }
    }
  }

  if @gap_start <= first < @gap_end { return none }
  var gap_end: Size = 1 << 56
  for position in reverse 0..@excerpts.size {
    // None of the excerpts so far has a step from `first` up to `gap_end`.
    invariant first < gap_end
    invariant every i in position..@excerpts.size {
      @excerpts[i].end() <= first or gap_end <= @excerpts[i].first
    }

    if first < @excerpts[position].first {
      gap_end = min(gap_end, @excerpts[position].first)
    } else if first < @excerpts[position].end() {
      excerpt = @excerpts.remove(position)
      steps = copy excerpt.steps[first - excerpt.first..].first_items(end - first)
      @excerpts.push_back(excerpt)
      return steps
    }
  }

  (@gap_start, @gap_end) = (first, gap_end)
  none
}

// Adds steps that `recall` has just found to be missing. To make room, it forgets those that were
// used longest ago.
pub fn Seen.add(edit self, first: Size, steps: [BlockId]) {
  require @gap_start <= first, first + steps.size <= @gap_end
  claim never panics
  claim terminates
  claim every path: [BlockId] {
    if (old self).agrees_with(path)
        and first + steps.size <= path.size
        and steps == path[first..first + steps.size] {
      @agrees_with(path)
    }
  }

  // Nothing is forgotten while there's room.
  claim every step: Int {
    if old @used + steps.size + overhead <= @capacity {
      @has(step) == ((old self).has(step) or first <= step < first + steps.size)
    }
  }

  @gap_start = first + steps.size
  if edit @excerpts.last() is some(last)
      and last.end() == first
      and last.steps.size + steps.size <= max_joined {
    last.steps.extend(steps)
    @used += steps.size
  } else {
    @excerpts.push_back(Excerpt { first, steps })
    @used += steps.size + overhead
  }

  while @used > @capacity {
    decreases @excerpts.size

    @used -= @excerpts.remove(0).steps.size + overhead
  }
}
