// Remembers the steps that a reader has given lately, so that they needn't be decoded again.

import ./code_map { BlockId }

// The steps are kept in one list, which is divided into slots of this size. With a list for each
// excerpt, the allocator would hold on to several times as much memory.
const slot_size = 256

// How many slots there are.
pub type Capacity = Size where 0 < it <= 1 << 32

// Some steps in a row, which are at the start of a slot.
type Excerpt { first: Size, size: Size, slot: Size }

fn Excerpt.end(self) -> Int { @first + @size }
fn Excerpt.start(self) -> Int { @slot * slot_size }

pub type Seen {
  capacity: Capacity,
  slots: List<BlockId> = [],
  // The one that was used last comes last.
  excerpts: Deque<Excerpt> = Deque(),
  // The slots that have been emptied.
  spare: List<Size> = [],
  // It has none of the steps between these, which saves a search for each piece of a long read.
  pub readonly gap_start: Size = 0,
  pub readonly gap_end: Size = 0,
}
  claim @excerpts.size + @spare.size <= @capacity
  claim @slots.size == (@excerpts.size + @spare.size) * slot_size
  claim every excerpt in @excerpts {
    excerpt.size <= slot_size and excerpt.slot < @excerpts.size + @spare.size
  }
  claim every slot in @spare { slot < @excerpts.size + @spare.size }
  claim every slot: Size {
    @excerpts.count(excerpt => excerpt.slot == slot) + @spare.count(other => other == slot) <= 1
  }
  claim every excerpt in @excerpts { excerpt.end() <= @gap_start or @gap_end <= excerpt.first }
  claim every method { @capacity == old @capacity }

pub spec fn Seen.has(self, step: Int) -> Bool {
  any excerpt in @excerpts { excerpt.first <= step < excerpt.first + excerpt.size }
}

pub spec fn is_at(steps: [BlockId], first: Size, path: [BlockId]) -> Bool {
  first + steps.size <= path.size and every i in 0..steps.size { steps[i] == path[first + i] }
}

// Whether it has just the steps that it had before, at the same numbers.
spec fn Seen.has_same_steps(self, before: Seen) -> Bool {
  (every step: Int { @has(step) == before.has(step) }) and every path: [BlockId] {
    if before.agrees_with(path) { @agrees_with(path) }
  }
}

// Whether every step that it has is the one that this path has at that number.
pub spec fn Seen.agrees_with(self, path: [BlockId]) -> Bool {
  every excerpt in @excerpts {
    excerpt.end() <= path.size
      and every i in 0..excerpt.size { @slots[excerpt.start() + i] == path[excerpt.first + i] }
  }
}

pub fn Seen.new(capacity: Capacity) -> Seen { Seen { capacity } }

// Returns the most steps that it can have.
pub fn Seen.room(self) -> Size { @capacity * slot_size }

// Returns a copy of some of the steps from `first` up to `end`. If it lacks the first of them, it
// returns none, and has no others before `gap_end`.
pub fn Seen.recall(edit self, first: Size, end: Size) -> List<BlockId>? {
  require first < end
  claim never panics
  claim terminates
  claim (result is not none) == (old self).has(first)
  claim every step: Int { @has(step) == (old self).has(step) }
  claim match result {
    some(steps) => 0 < steps.size <= end - first
    none => @gap_start <= first < @gap_end
  }

  claim every path: [BlockId] {
    if (old self).agrees_with(path) {
      @agrees_with(path) and if result is some(steps) { is_at(steps, first, path) } else { true }
    }
  }

  claim if old @gap_start <= first < old @gap_end { identical(self, old self) }

  if @gap_start <= first < @gap_end { return none }
  var gap_end: Size = 1 << 56
  for position in reverse 0..@excerpts.size {
    // None of the excerpts so far has a step from `first` up to `gap_end`.
    invariant every i in position..@excerpts.size {
      @excerpts[i].end() <= first or gap_end <= @excerpts[i].first
    }

    if first < @excerpts[position].first {
      gap_end = min(gap_end, @excerpts[position].first)
    } else if first < @excerpts[position].end() {
      excerpt = @excerpts.remove(position)
      @excerpts.push_back(excerpt)
      from = excerpt.start() + first - excerpt.first
      return copy @slots[from..from + min(excerpt.end(), end) - first]
    }
  }

  (@gap_start, @gap_end) = (first, gap_end)
  none
}

// Adds steps that `recall` has just found to be missing. To make room, it forgets those that were
// used longest ago.
pub simd fn Seen.add(edit self, first: Size, steps: [BlockId]) {
  require @gap_start <= first, first + steps.size <= @gap_end
  claim never panics
  claim terminates
  claim every path: [BlockId] {
    if (old self).agrees_with(path) and is_at(steps, first, path) { @agrees_with(path) }
  }

  // Nothing is forgotten while there's room.
  claim every step: Int {
    if old @excerpts.size + steps.size.ceil_div(slot_size) <= @capacity {
      @has(step) == ((old self).has(step) or first <= step < first + steps.size)
    }
  }

  // The rest of the gap is still known.
  claim @gap_start <= first + steps.size
  claim @gap_end == old @gap_end or first + steps.size == old @gap_end

  // Steps in a row share slots, whichever of them were given first.
  if first == @gap_start { _ = @bring_last(excerpt => excerpt.end() == first) }
  var done = 0
  while done < steps.size {
    invariant @excerpts.size + (steps.size - done).ceil_div(slot_size)
      <= old @excerpts.size + steps.size.ceil_div(slot_size)
    invariant every step: Int {
      if old @excerpts.size + steps.size.ceil_div(slot_size) <= @capacity {
        @has(step) == ((old self).has(step) or first <= step < first + done)
      }
    }

    decreases steps.size - done

    done += @add_some(first + done, steps[done..])
  }

  end = first + steps.size
  if end == @gap_end and @bring_last(excerpt => excerpt.first == end) { @close_up() }
}

// Counts the excerpt that's wanted as the one used last, and says whether there is one.
inline fn Seen.bring_last(edit self, is_wanted: fn(Excerpt) -> Bool) -> Bool {
  claim @has_same_steps(old self) and @excerpts.size == old @excerpts.size
  claim @gap_start == old @gap_start and @gap_end == old @gap_end

  for position in reverse 0..@excerpts.size {
    if is_wanted(@excerpts[position]) {
      excerpt = @excerpts.remove(position)
      @excerpts.push_back(excerpt)
      return true
    }
  }

  false
}

// Packs the latest excerpts toward their end, for as long as they're in a row. That leaves any room
// in the first of them, which is where paging backward will add more.
fn Seen.close_up(edit self) {
  claim never panics
  claim terminates
  claim @has_same_steps(old self) and @gap_start == 0

  // An excerpt may come to lie across the gap that has just been filled.
  (@gap_start, @gap_end) = (0, 0)
  for position in reverse 1..@excerpts.size {
    if @excerpts[position - 1].end() != @excerpts[position].first { return }
    @top_up(position)
  }
}

// Fills an excerpt from the end of the one before it, and drops that one if it's left empty.
fn Seen.top_up(edit self, position: Size) {
  proved require 0 < position < @excerpts.size, @gap_end == 0
  proved require @excerpts[position - 1].end() == @excerpts[position].first
  claim never panics
  claim terminates
  claim @has_same_steps(old self) and @gap_end == 0 and @excerpts.size >= old @excerpts.size - 1

  (earlier, later) = (@excerpts[position - 1], @excerpts[position])
  prove every at, other in @excerpts { other.slot != later.slot or at == position }
  count = min(earlier.size, slot_size - later.size)
  @slots.copy_items(later.start(), later.start() + count, later.size)
  @slots.copy_items(earlier.start() + earlier.size - count, later.start(), count)
  @excerpts[position] = Excerpt { ..later, first: later.first - count, size: later.size + count }
  if count < earlier.size {
    @excerpts[position - 1].size -= count
  } else {
    @excerpts.remove(position - 1)
    @spare.push(earlier.slot)
  }
}

// Adds as many of these as fit in one excerpt, and returns how many that is.
inline fn Seen.add_some(edit self, first: Size, steps: [BlockId]) -> Size {
  proved require steps.size > 0, @gap_start <= first, first + steps.size <= @gap_end
  claim never panics
  claim terminates
  claim 0 < result <= steps.size and @gap_start == first + result and @gap_end == old @gap_end
  claim @excerpts.size + (steps.size - result).ceil_div(slot_size)
    <= old @excerpts.size + steps.size.ceil_div(slot_size)
  claim every path: [BlockId] {
    if (old self).agrees_with(path) and is_at(steps, first, path) { @agrees_with(path) }
  }

  claim every step: Int {
    if old @excerpts.size < @capacity {
      @has(step) == ((old self).has(step) or first <= step < first + result)
    }
  }

  var excerpt = Excerpt { first, size: 0, slot: @excerpts.size }
  if @excerpts.last() is some(last) and last.end() == first and last.size < slot_size {
    excerpt = last
    @excerpts.pop_back()
  } else if @spare.pop() is some(slot) {
    excerpt.slot = slot
  } else if @excerpts.size < @capacity {
    @slots.reserve_exact(@capacity * slot_size - @slots.size)
    @slots.grow_by(slot_size, 0)
  } else {
    excerpt.slot = @excerpts[0].slot
    @excerpts.pop_front()
  }

  prove every other in @excerpts { other.slot != excerpt.slot }
  (to, count) = (excerpt.start() + excerpt.size, min(steps.size, slot_size - excerpt.size))

  // For so few steps, a loop is quicker than `copy_from`.
  for i in 0..count { @slots[to + i] = steps[i] }

  excerpt.size += count
  @excerpts.push_back(excerpt)
  @gap_start = first + count
  count
}
