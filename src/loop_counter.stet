// Guesses when a loop ends, by counting its passes. Unlike a history table, it works at any length.
//
// Every branch has a counter. To it, a loop is any run of one successor that's ended by another,
// and a trip is the length of that run. Trips may be all alike, grow or shrink by a fixed stride,
// or go round in a cycle.

import ./trip_table { TripTable }

// A counter is only listened to while it has this much evidence, in bits, that it's not right by
// luck.
const enough_evidence = 8
const max_evidence = 63

type Evidence = u8 where it <= max_evidence

// The counts wrap, so a very long trip costs a wrong guess for each 2^32 passes.
pub type LoopCounter {
  // Sets this counter's keys in the TripTable apart from those of others.
  salt: u32,
  usual: u32 = 0,
  exit: u32 = 0,
  passes: u32 = 0,
  expected_trip: u32 = 0,
  last_trip: u32 = 0,
  last_stride: u32 = 0,
  // A digest of the last three trips.
  recent_trips: u32 = 0,
  evidence: Evidence = 0,
}

pub fn LoopCounter.new(number: Int) -> LoopCounter {
  LoopCounter { salt: u32.wrap(number) *% 0x85eb_ca6b }
}

pub inline fn LoopCounter.is_trusted(self) -> Bool { @evidence >= enough_evidence }

// Whether it has been right for so long that nothing else needs to be asked.
pub inline fn LoopCounter.is_certain(self) -> Bool { @evidence == max_evidence }

pub inline fn LoopCounter.guess(self) -> u32 {
  if @passes == @expected_trip { @exit } else { @usual }
}

pub inline fn LoopCounter.learn(edit self, choice: u32, edit trips: TripTable) {
  if choice == @usual { @passes = @passes +% 1 } else { @end_trip(choice, edit trips) }
}

inline fn LoopCounter.end_trip(edit self, choice: u32, edit trips: TripTable) {
  trip = replace(edit @passes, 0)
  if trip == 0 and @last_trip == 0 {
    // Several exits in a row suggest that this successor is the usual one.
    self = LoopCounter { salt: @salt, usual: choice, passes: 1 }
    return
  }

  // A long trip is harder to match by luck than a short one. One odd trip doesn't undo a long
  // record.
  if trip == @expected_trip and choice == @exit {
    @evidence = min(@evidence + u8(trip.bit_width()), max_evidence)
  } else {
    @evidence /= 2
  }

  trips.learn(@salt ^ @recent_trips, trip, trip == @expected_trip)
  @recent_trips = (@recent_trips <<% 11) +% trip

  stride = trip -% @last_trip
  if trips.guess(@salt ^ @recent_trips) is some(remembered) {
    @expected_trip = remembered
  } else if stride == @last_stride {
    @expected_trip = trip +% stride
  } else if not @is_trusted() {
    @expected_trip = trip
  }

  (@exit, @last_trip, @last_stride) = (choice, trip, stride)
}
