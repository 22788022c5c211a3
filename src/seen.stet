// The slots of a reader's memory. memory.stet says which steps are stored here, and when.

import ./code_map { BlockId }

// The steps are kept in one list, which is divided into slots of this size. With a list for each
// excerpt, the allocator would hold on to several times as much memory.
const slot_size = 256

pub type SlotCount = Size where 0 < it <= 1 << 32

// Some steps in a row, which are at the start of a slot.
type Excerpt { first: Size, size: Size, slot: Size }

fn Excerpt.end(self) -> Int { @first + @size }
fn Excerpt.start(self) -> Int { @slot * slot_size }

// Steps that no slot has. `recall` finds a gap whenever it lacks a step, and three things rely on
// it.
// - Steps can only be added inside it, so none is ever stored twice. Adding moves its start on.
// - Its end is where a reader stops decoding, and goes back to steps that are remembered.
// - Asking for a step inside it needs no search and changes nothing, so a backlog can wait there.
pub data Gap { start: Size = 0, end: Size = 0 }

// Some steps, or the number of the step that they're missing up to.
pub type Recall = found(List<BlockId>) | missing(Size)

pub type Seen {
  max_slots: SlotCount,
  slots: List<BlockId> = [],
  // The one that was used last comes last.
  excerpts: Deque<Excerpt> = Deque(),
  // The slots that have been emptied.
  spare: List<Size> = [],
  pub readonly gap: Gap = Gap {},
}
  claim @excerpts.size + @spare.size <= @max_slots
  claim @slots.size == (@excerpts.size + @spare.size) * slot_size
  claim every excerpt in @excerpts {
    excerpt.size <= slot_size and excerpt.slot < @excerpts.size + @spare.size
  }
  claim every slot in @spare { slot < @excerpts.size + @spare.size }
  claim every slot: Size {
    @excerpts.count(excerpt => excerpt.slot == slot) + @spare.count(other => other == slot) <= 1
  }
  claim every excerpt in @excerpts { excerpt.end() <= @gap.start or @gap.end <= excerpt.first }
  claim every method { @max_slots == old @max_slots }

pub spec fn Seen.has(self, step: Int) -> Bool {
  any excerpt in @excerpts { excerpt.first <= step < excerpt.first + excerpt.size }
}

pub spec fn is_at(steps: [BlockId], first: Size, path: [BlockId]) -> Bool {
  first + steps.size <= path.size and every i in 0..steps.size { steps[i] == path[first + i] }
}

// Whether it has just the steps that it had before, at the same numbers.
spec fn Seen.has_same_steps(self, before: Seen) -> Bool {
  (every step: Int { @has(step) == before.has(step) }) and every path: [BlockId] {
    if before.agrees_with(path) { @agrees_with(path) }
  }
}

// Whether every step that it has is the one that this path has at that number.
pub spec fn Seen.agrees_with(self, path: [BlockId]) -> Bool {
  every excerpt in @excerpts {
    excerpt.end() <= path.size
      and every i in 0..excerpt.size { @slots[excerpt.start() + i] == path[excerpt.first + i] }
  }
}

pub fn Seen.new(max_slots: SlotCount) -> Seen { Seen { max_slots } }

// Returns the most steps that it can have.
pub fn Seen.capacity(self) -> Size { @max_slots * slot_size }

// Returns a copy of some of the steps from `first` up to `end`. If it lacks the first of them, that
// starts its gap, and it says how many more are missing.
pub fn Seen.recall(edit self, first: Size, end: Size) -> Recall {
  require first < end
  claim never panics
  claim terminates
  claim (result is :found(_)) == (old self).has(first)
  claim every step: Int { @has(step) == (old self).has(step) }
  claim match result {
    :found(steps) => 0 < steps.size <= end - first
    :missing(until) => @gap.start <= first < @gap.end and until == min(@gap.end, end)
  }

  claim every path: [BlockId] {
    if (old self).agrees_with(path) {
      @agrees_with(path) and if result is :found(steps) { is_at(steps, first, path) } else { true }
    }
  }

  claim if old @gap.start <= first < old @gap.end { identical(self, old self) }

  if not @gap.start <= first < @gap.end {
    match @find(first) {
      :in_excerpt(position) => {
        excerpt = @bring_last(position)
        from = excerpt.start() + first - excerpt.first
        return :found(copy @slots[from..from + min(excerpt.end(), end) - first])
      }
      :in_gap(gap) => @gap = gap
    }
  }

  :missing(min(@gap.end, end))
}

type Location = in_excerpt(Size) | in_gap(Gap)

// Returns the position of the excerpt that has this step, or else the gap that starts with it.
inline fn Seen.find(self, step: Size) -> Location {
  claim match result {
    :in_excerpt(at) => at < @excerpts.size and @excerpts[at].first <= step < @excerpts[at].end()
    :in_gap(gap) => gap.start == step
      and (step < gap.end or step == 1 << 56)
      and every excerpt in @excerpts { excerpt.end() <= gap.start or gap.end <= excerpt.first }
  }

  var end: Size = 1 << 56
  for position in reverse 0..@excerpts.size {
    // None of the excerpts so far has a step from `step` up to `end`.
    invariant every i in position..@excerpts.size {
      @excerpts[i].end() <= step or end <= @excerpts[i].first
    }

    if step < @excerpts[position].first {
      end = min(end, @excerpts[position].first)
    } else if step < @excerpts[position].end() {
      return :in_excerpt(position)
    }
  }

  :in_gap(Gap { start: step, end })
}

// Adds steps that `recall` has just found to be missing. To make room, it forgets those that were
// used longest ago.
pub simd fn Seen.add(edit self, first: Size, steps: [BlockId]) {
  require @gap.start <= first, first + steps.size <= @gap.end
  claim never panics
  claim terminates
  claim every path: [BlockId] {
    if (old self).agrees_with(path) and is_at(steps, first, path) { @agrees_with(path) }
  }

  // Nothing is forgotten while there's room.
  claim every step: Int {
    if old @excerpts.size + steps.size.ceil_div(slot_size) <= @max_slots {
      @has(step) == ((old self).has(step) or first <= step < first + steps.size)
    }
  }

  // The rest of the gap is still known.
  claim @gap.start <= first + steps.size
  claim @gap.end == old @gap.end or first + steps.size == old @gap.end

  // Steps in a row share slots, whichever of them were given first.
  if 0 < first and first == @gap.start and @find(first - 1) is :in_excerpt(before) {
    @bring_last(before)
  }

  var done = 0
  while done < steps.size {
    invariant @excerpts.size + (steps.size - done).ceil_div(slot_size)
      <= old @excerpts.size + steps.size.ceil_div(slot_size)
    invariant every step: Int {
      if old @excerpts.size + steps.size.ceil_div(slot_size) <= @max_slots {
        @has(step) == ((old self).has(step) or first <= step < first + done)
      }
    }

    decreases steps.size - done

    done += @add_some(first + done, steps[done..])
  }

  end = first + steps.size
  if end == @gap.end and @find(end) is :in_excerpt(after) {
    @bring_last(after)
    @close_up()
  }
}

// Counts an excerpt as the one that was used last, and returns it.
inline fn Seen.bring_last(edit self, position: Size) -> ignorable Excerpt {
  proved require position < @excerpts.size
  claim @has_same_steps(old self) and @excerpts.size == old @excerpts.size
  claim @gap == old @gap and @slots == old @slots and result == old @excerpts[position]

  excerpt = @excerpts.remove(position)
  @excerpts.push_back(excerpt)
  excerpt
}

// Packs the latest excerpts toward their end, for as long as they're in a row. That leaves any room
// in the first of them, which is where paging backward will add more.
fn Seen.close_up(edit self) {
  claim never panics
  claim terminates
  claim @has_same_steps(old self) and @gap.start == 0

  // An excerpt may come to lie across the gap that has just been filled.
  @gap = Gap {}
  for position in reverse 1..@excerpts.size {
    if @excerpts[position - 1].end() != @excerpts[position].first { return }
    @top_up(position)
  }
}

// Fills an excerpt from the end of the one before it, and drops that one if it's left empty.
fn Seen.top_up(edit self, position: Size) {
  proved require 0 < position < @excerpts.size, @gap.end == 0
  proved require @excerpts[position - 1].end() == @excerpts[position].first
  claim never panics
  claim terminates
  claim @has_same_steps(old self) and @gap.end == 0 and @excerpts.size >= old @excerpts.size - 1

  (earlier, later) = (@excerpts[position - 1], @excerpts[position])
  prove every at, other in @excerpts { other.slot != later.slot or at == position }
  count = min(earlier.size, slot_size - later.size)
  @slots.copy_items(later.start(), later.start() + count, later.size)
  @slots.copy_items(earlier.start() + earlier.size - count, later.start(), count)
  @excerpts[position] = Excerpt { ..later, first: later.first - count, size: later.size + count }
  if count < earlier.size {
    @excerpts[position - 1].size -= count
  } else {
    @excerpts.remove(position - 1)
    @spare.push(earlier.slot)
  }
}

// Adds as many of these as fit in one excerpt, and returns how many that is.
inline fn Seen.add_some(edit self, first: Size, steps: [BlockId]) -> Size {
  proved require steps.size > 0, @gap.start <= first, first + steps.size <= @gap.end
  claim never panics
  claim terminates
  claim 0 < result <= steps.size and @gap.start == first + result and @gap.end == old @gap.end
  claim @excerpts.size + (steps.size - result).ceil_div(slot_size)
    <= old @excerpts.size + steps.size.ceil_div(slot_size)
  claim every path: [BlockId] {
    if (old self).agrees_with(path) and is_at(steps, first, path) { @agrees_with(path) }
  }

  claim every step: Int {
    if old @excerpts.size < @max_slots {
      @has(step) == ((old self).has(step) or first <= step < first + result)
    }
  }

  var excerpt = Excerpt { first, size: 0, slot: @excerpts.size }
  if @excerpts.last() is some(last) and last.end() == first and last.size < slot_size {
    excerpt = last
    @excerpts.pop_back()
  } else if @spare.pop() is some(slot) {
    excerpt.slot = slot
  } else if @excerpts.size < @max_slots {
    @slots.reserve_exact(@max_slots * slot_size - @slots.size)
    @slots.grow_by(slot_size, 0)
  } else {
    excerpt.slot = @excerpts[0].slot
    @excerpts.pop_front()
  }

  prove every other in @excerpts { other.slot != excerpt.slot }
  (to, count) = (excerpt.start() + excerpt.size, min(steps.size, slot_size - excerpt.size))

  // For so few steps, a loop is quicker than `copy_from`.
  for i in 0..count { @slots[to + i] = steps[i] }

  excerpt.size += count
  @excerpts.push_back(excerpt)
  @gap.start = first + count
  count
}
