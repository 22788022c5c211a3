// Notices when the path as a whole is going round in laps, and then guesses that each branch will
// make the choice that was made one period before.
//
// The history tables and the loop counters each know some shapes of loop, but this works for any.
// It keeps the latest choices of all forks and switches, and after a wrong guess it looks for a
// period, which is a distance at which they repeat. That's followed until the next wrong guess.

import ./frames { Version }
import ./lap_search { escape, max_depth, max_period, searches }

// The most choices that can be noted between two calls of `make_room`.
pub const max_room = 120_000

// The most choices that `note_run` takes. It always stores one more than that.
pub const max_run = 63
const run_size = max_run + 1

const log_size = max_depth + max_room + run_size

// The log's end doesn't get past this, if room has been made.
pub const last_end = log_size - run_size

// How many choices have to be guessed right before a first rehearsal, with a lap and without one.
const lap_patience = 512
const calm_patience = 4096

// No frame has as many steps as this, so there's no use in waiting longer.
const max_patience = 1 << 57

pub type Laps {
  // The latest choices, up to `end`. A path is taken to come after endless choices of 0.
  log: Box<[u8; log_size]> = Box.of([u8(0); log_size]),
  pub readonly end: Size = max_depth,
  // Where the log has an `escape`, the choice is at the same place here. It's empty until a
  // choice has needed it.
  wide: List<u32> = [],
  // What `end` has to reach before each search is made again, and the least of those.
  due: [Int; searches.size] = [0; searches.size],
  first_due: Int = 0,
  // The period of the lap that's being followed, or 0 if there's none.
  pub readonly period: Size = 0,
  // What `end` has to reach before the next rehearsal, and how many choices that waited for.
  rehearsal_due: Int = max_depth + calm_patience,
  patience: Int = calm_patience,
  // Whether its searches miss the periods that version 2 of the format did.
  may_miss: Bool = false,
}
  claim max_depth <= @end <= last_end and @period <= max_period
  claim @wide.size == log_size or (@wide.is_empty() and every byte in @log { byte != escape })
  claim 0 <= @patience <= max_patience and 0 <= @rehearsal_due <= last_end + max_patience
  claim @first_due >= 0 and every due in @due { due >= 0 }

// Whether they're the same, apart from what's in their logs past the end.
pub spec fn Laps.is_like(self, other: Laps) -> Bool {
  @end == other.end
    and @log[..@end] == other.log[..@end]
    and (@wide, @due, @first_due, @period) == (other.wide, other.due, other.first_due, other.period)
    and (@rehearsal_due, @patience, @may_miss)
      == (other.rehearsal_due, other.patience, other.may_miss)
}

pub fn Laps.new() -> Laps {
  var laps = Laps {}
  for i, search in searches { laps.due[i] = laps.end + search.rest() }
  laps
}

// Makes it find just the periods that the writer of a stream in this version did.
pub fn Laps.follow_version(edit self, version: Version) { @may_miss = version == 2 }

// Drops the choices that are too old to be searched, if that's needed to fit this many more.
pub inline fn Laps.make_room(edit self, choices: Size) {
  require choices <= max_room
  claim @end + choices <= last_end and @period == old @period

  if @end > last_end - choices { @drop_oldest() }
}

fn Laps.drop_oldest(edit self) {
  dropped = @end - max_depth
  @log.copy_items(dropped, 0, max_depth)
  if not @wide.is_empty() { @wide.copy_items(dropped, 0, max_depth) }
  @end = max_depth
  @bring_forward(dropped)
}

// Counts these choices toward what's due, though `end` doesn't include them.
fn Laps.bring_forward(edit self, choices: Int) {
  proved require choices >= 0

  for edit due in @due { due -= min(choices, due) }
  @first_due -= min(choices, @first_due)
  @rehearsal_due -= min(choices, @rehearsal_due)
}

pub inline fn Laps.is_following(self) -> Bool { @period != 0 }

// Returns the lap's guess for a branch whose successors are numbered from 0 up to `choices`.
pub inline fn Laps.guess(self, choices: Int) -> u32? {
  claim if result is some(guess) { guess < choices }

  if @period == 0 { return none }

  // If the path has strayed, this may be the choice of a branch that has more successors.
  byte = @log[@end - @period]
  before = if byte == escape and choices > escape { @wide[@end - @period] } else { u32(byte) }
  if before < choices { before } else { none }
}

// Notes the choice of a fork or a switch, whoever guessed it.
pub inline fn Laps.note(edit self, choice: u32) {
  proved require @end < last_end
  claim @end == old @end + 1 and @period == old @period
  claim @log[..@end] == (old @log)[..old @end] + [u8(min(choice, escape))]

  if choice >= escape { @note_wide(choice) }
  @log[@end] = u8(min(choice, escape))
  @end += 1
}

fn Laps.note_wide(edit self, choice: u32) {
  @wide.grow_to(log_size, 0)
  @wide[@end] = choice
}

// Notes several choices of a fork that are all the same.
pub inline fn Laps.note_run(edit self, is_high: Bool, size: Int) {
  require 0 <= size <= max_run
  proved require @end + size <= last_end
  claim @end == old @end + size and @period == old @period
  claim @log[..@end] == (old @log)[..old @end] + repeated_byte(u8(is_high), size)

  @log[@end..@end + run_size].copy_from([u8(is_high); run_size])
  @end += size
}

// Call this after noting a choice that was guessed wrong.
pub inline fn Laps.note_miss(edit self) {
  claim never panics
  claim terminates
  claim @end == old @end

  @period = if @end < @first_due { 0 } else { @find_period() else 0 }
  @schedule_rehearsal()
}

fn Laps.find_period(edit self) -> Size? {
  claim @end == old @end
  claim if result is some(period) { period <= max_period }

  var period: Size? = none
  for i, search in searches {
    if period is none and @end >= @due[i] {
      @due[i] = @end + search.rest()
      period = search.shortest_period(@log[..@end], @wide, @may_miss)
    }
  }

  @first_due = @due.min() else panic("there are searches")
  period
}

inline fn Laps.schedule_rehearsal(edit self) {
  @patience = if @period == 0 { calm_patience } else { max(@period, lap_patience) }
  @rehearsal_due = @end + @patience
}

// What a rehearsal is to try: choices that repeat with this period, with up to `max_choices` in a
// lap and `budget` in all.
pub data Plan { period: Size, max_choices: Size, budget: Int }
  where 0 < period <= max_period, max_choices <= max_room

pub inline fn Laps.is_rehearsal_due(self) -> Bool { @end >= @rehearsal_due }

// Returns none if the latest choices don't repeat. Each rehearsal waits longer than the last, so
// those that come to nothing take little of the time.
pub fn Laps.plan_rehearsal(edit self) -> Plan? {
  claim never panics
  claim terminates
  claim @end == old @end

  waited = @patience
  @patience = min(3 * waited, max_patience)
  @rehearsal_due = @end + @patience

  // A path that's never guessed wrong has no lap to follow, but may repeat all the same.
  search = searches.first_where(search => search.rest() <= max(waited, calm_patience))
    else panic("the shortest search rests for less than that")
  period = if @period != 0 { @period } else { try search.shortest_period(@log[..@end], @wide) }
  budget = period + waited / 8
  Plan { period, max_choices: min(budget, max_room), budget }
}

// Whether each of the latest `size` choices is the one from a period before it.
pub fn Laps.has_repeated(self, period: Size, size: Size) -> Bool {
  proved require period + size <= @end
  claim never panics
  claim terminates

  start = @end - size
  for at in start..@end {
    if @log[at] != @log[at - period] { return false }
    if @log[at] == escape and @wide[at] != @wide[at - period] { return false }
  }

  true
}

// Forgets the choices since the log had this end, which has to be since room was last made.
pub fn Laps.rewind(edit self, end: Size) {
  proved require max_depth <= end <= @end

  @end = end
}

// Notes that the latest `period` choices have been made again and again, for this many in all.
pub fn Laps.skip(edit self, period: Size, choices: Int) {
  require 0 < period <= max_room, choices >= 0, choices % period == 0
  claim never panics
  claim terminates

  // Only the latest of them can ever be searched.
  kept = min(choices, max_depth.round_up(period))
  @bring_forward(choices - kept)

  // Each copy is of whole periods, so the next can be twice as long.
  var done = 0
  while done < kept {
    decreases kept - done

    size = min(kept - done, min(done + period, max_room / period * period))
    @make_room(size)
    @log.copy_items(@end - size, @end, size)
    if not @wide.is_empty() { @wide.copy_items(@end - size, @end, size) }
    @end += size
    done += size
  }

  // That was worth a rehearsal, so another may be.
  if choices >= @patience { @schedule_rehearsal() }
}
