// Remembers which trip came after a loop's last few, for loops whose counts go round in a cycle.
// That's the case in a function that's called with different sizes, or a triangle that's walked
// many times.

must not panic

const slot_bits = 14

// A trip is confirmed once it has come twice running after the same ones, which adds this to its
// tag.
const confirmed = 1

// An empty slot has a tag of 0.
pub type Slot { tag: u32 = 0, trip: u32 = 0 }

pub type Position = Int where 0 <= it < 1 << slot_bits

pub type TripTable { pub slots: Box<[Slot; 1 << slot_bits]> }

// The key 0 starts out with a trip of 0.
pub fn TripTable.new() -> TripTable {
  var trips = TripTable { slots: Box.of([Slot {}; 1 << slot_bits]) }
  trips.slots[position(0)].tag = tag(0)
  trips
}

pub inline fn TripTable.guess_or(self, key: u32, other: u32) -> u32 {
  slot = @slots[position(key)]
  if slot.tag == tag(key) | confirmed { slot.trip } else { other }
}

// Whether it has no other guess than this trip, and would learn nothing if that was expected.
pub inline fn TripTable.is_content(self, key: u32, trip: u32) -> Bool {
  slot = @slots[position(key)]
  slot.tag | confirmed != tag(key) | confirmed or (slot.tag != tag(key) and slot.trip == trip)
}

// A trip that was expected anyway isn't given a slot, which leaves room for those that need one.
// Trips that go by chance would defeat the processor's own guesses, so this has no branches.
pub inline fn TripTable.learn(edit self, key: u32, trip: u32, was_expected: Bool) {
  edit slot = @slots[position(key)]
  (old_tag, old_trip) = (slot.tag, slot.trip)
  is_own = old_tag | confirmed == tag(key) | confirmed
  is_left_alone = (not is_own) & was_expected

  // A confirmed trip that's wrong only loses its confirmation.
  new_tag = tag(key) | u32(is_own & (old_trip == trip))
  slot.tag = if is_left_alone { old_tag } else { new_tag }
  slot.trip = if is_left_alone | (old_tag == tag(key) | confirmed) { old_trip } else { trip }
}

// No two keys have the same hash, and a key's position and tag hold all of that between them.
inline fn hash(key: u32) -> u32 { key *% 0x9e37_79b1 }
pub inline fn position(key: u32) -> Position { Int(hash(key) >> (32 - slot_bits)) }
inline fn tag(key: u32) -> u32 { (hash(key) <<% 2) | 2 }
