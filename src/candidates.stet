// The history tables' guesses for switches. Each slot has the choice that it expects, and how
// steadily that has been right.

import ./history { Slot, Slots, slot_count }

pub data Candidate { choice: u32 = 0, confidence: Confidence = 0 }

type Confidence = u8 where it <= max_confidence

const max_confidence = 15

// Returns what it becomes once the switch has made this choice.
pub inline fn Candidate.after(self, choice: u32) -> Candidate {
  (raised, lowered) = (min(@confidence + 1, max_confidence), @confidence / 2)
  Candidate {
    choice: if @confidence == 0 { choice } else { @choice },
    confidence: if choice == @choice { raised } else { lowered },
  }
}

const low_bits = 12

// A slot has the low 12 bits of its choice. The rest are at the same place in `high`, which is
// empty until a choice has needed them.
pub type Candidates { slots: Box<[u16; slot_count]>, high: List<u32> }
  claim @high.is_empty() or (@high.size == slot_count and every bits in @high { bits < 1 << 20 })

pub fn Candidates.new() -> Candidates {
  Candidates { slots: Box.of([u16(0); slot_count]), high: [] }
}

pub inline fn Candidates.get(self, slot: Slot) -> Candidate {
  low = u32(@slots[slot] % (1 << low_bits))
  choice = if @high.is_empty() { low } else { low | (@high[slot] << low_bits) }
  Candidate { choice, confidence: u8(@slots[slot] >> low_bits) }
}

pub inline fn Candidates.set(edit self, slot: Slot, candidate: Candidate) {
  @slots[slot] = (u16(candidate.confidence) << low_bits) | u16(candidate.choice % (1 << low_bits))
  if candidate.choice >= 1 << low_bits or not @high.is_empty() { @set_high(slot, candidate.choice) }
}

fn Candidates.set_high(edit self, slot: Slot, choice: u32) {
  @high.grow_to(slot_count, 0)
  @high[slot] = choice >> low_bits
}

// Returns the choice that these slots all have with full confidence, if choices fit in a slot.
pub inline fn Candidates.unanimous(self, slots: Slots) -> u32? {
  (a, b, c) = (@slots[slots[0]], @slots[slots[1]], @slots[slots[2]])
  if (a ^ b) | (a ^ c) != 0 or a < max_confidence << low_bits or not @high.is_empty() {
    return none
  }

  u32(a % (1 << low_bits))
}
