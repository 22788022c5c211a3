// Remembers which trip came after a loop's last few, for loops whose counts go round in a cycle.
// That's the case in a function that's called with different sizes, or a triangle that's walked
// many times.

must not panic

const slot_bits = 14

// A trip is confirmed once it has come twice running after the same ones.
type Slot { key: u32 = 0, trip: u32 = 0, is_confirmed: Bool = false }

pub type TripTable { slots: Box<[Slot; 1 << slot_bits]> }

pub fn TripTable.new() -> TripTable { TripTable { slots: Box.of([Slot {}; 1 << slot_bits]) } }

pub inline fn TripTable.guess(self, key: u32) -> u32? {
  slot = @slots[position(key)]
  if slot.key == key and slot.is_confirmed { slot.trip } else { none }
}

// A trip that was expected anyway isn't given a slot, which leaves room for those that need one.
pub inline fn TripTable.learn(edit self, key: u32, trip: u32, was_expected: Bool) {
  edit slot = @slots[position(key)]
  if slot.key != key {
    if not was_expected { slot = Slot { key, trip } }
  } else if slot.trip == trip {
    slot.is_confirmed = true
  } else if slot.is_confirmed {
    slot.is_confirmed = false
  } else {
    slot.trip = trip
  }
}

inline fn position(key: u32) -> Int { Int((key *% 0x9e37_79b1) >> (32 - slot_bits)) }
