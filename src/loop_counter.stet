// Guesses when a loop ends, by counting its passes. Unlike a history table, it works at any length.
//
// Every branch has a counter. To it, a loop is any run of the branch's usual successor that's ended
// by another, and a trip is the length of that run. Trips may be all alike, grow or shrink by a
// fixed stride, or go round in a cycle.

import ./trip_table { TripTable }

// A counter is only listened to while it has this much evidence, in bits, that it's not right by
// luck.
const enough_evidence = 8
const max_evidence = 63

type Evidence = u8 where it <= max_evidence

// The counts wrap, so a very long trip costs a wrong guess for each 2^32 passes.
pub type LoopCounter {
  passes: u32 = 0,
  expected_trip: u32 = 0,
  last_trip: u32 = 0,
  last_stride: u32 = 0,
  // A digest of the last three trips.
  recent_trips: u32 = 0,
  evidence: Evidence = 0,
  // Whether it's certain, and its latest trips have been so alike that another teaches it nothing.
  is_settled: Bool = false,
}

pub fn LoopCounter.new() -> LoopCounter { LoopCounter {} }

pub inline fn LoopCounter.is_trusted(self) -> Bool { @evidence >= enough_evidence }

// Whether it has been right for so long that nothing else needs to be asked.
pub inline fn LoopCounter.is_certain(self) -> Bool { @evidence == max_evidence }

pub inline fn LoopCounter.expects_exit(self) -> Bool { @passes == @expected_trip }

// The number of passes that it expects before the exit.
pub inline fn LoopCounter.passes_left(self) -> u32 { @expected_trip -% @passes }

pub inline fn LoopCounter.add_passes(edit self, passes: u32) { @passes = @passes +% passes }

// Ends a trip quickly if nothing would be learned from it, and says whether it did.
pub inline fn LoopCounter.repeats_trip(edit self, owner: u32, trips: TripTable) -> Bool {
  if not @is_settled or @passes != @expected_trip { return false }
  if not trips.is_content(@key(owner), @passes) { return false }
  @passes = 0
  true
}

// Several exits in a row suggest that the exit is really the usual successor. If this returns true,
// the counter has started again with that as its first pass. If not, call `end_trip`.
pub inline fn LoopCounter.turns_around(edit self) -> Bool {
  if @passes | @last_trip != 0 { return false }
  self = LoopCounter { passes: 1 }
  true
}

// `owner` sets this counter's keys in the TripTable apart from those of others.
pub inline fn LoopCounter.end_trip(
  edit self,
  owner: u32,
  is_same_exit: Bool,
  edit trips: TripTable,
) {
  trip = replace(edit @passes, 0)

  // A long trip is harder to match by luck than a short one. One odd trip doesn't undo a long
  // record.
  (raised, lowered) = (min(@evidence + u8(trip.bit_width()), max_evidence), @evidence / 2)
  @evidence = if (trip == @expected_trip) & is_same_exit { raised } else { lowered }

  trips.learn(@key(owner), trip, trip == @expected_trip)
  @recent_trips = (@recent_trips <<% 11) +% trip

  stride = trip -% @last_trip
  (kept, strided) = (@expected_trip, trip +% stride)
  unsteady = if @is_trusted() { kept } else { trip }
  @expected_trip =
    trips.guess_or(@key(owner), if stride == @last_stride { strided } else { unsteady })
  (@last_trip, @last_stride) = (trip, stride)
  @is_settled = @is_certain()
    and stride == 0
    and @expected_trip == trip
    and (@recent_trips <<% 11) +% trip == @recent_trips
}

// The key in the TripTable that its trip will be learned under.
pub inline fn LoopCounter.key(self, owner: u32) -> u32 { (owner *% 0x85eb_ca6b) ^ @recent_trips }

// Compares it with what it was so many visits ago. Returns the passes that have been added, which
// are all of those visits or none, or returns none if it has changed in any other way.
pub fn LoopCounter.passes_since(self, before: LoopCounter, visits: Int) -> u32? {
  require 0 <= visits <= u32.max_value()
  claim never panics

  if self == before { return 0 }
  passes = try u32.of(before.passes + visits)
  if self == (LoopCounter { ..before, passes }) { u32(visits) } else { none }
}
