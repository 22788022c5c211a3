// The history tables' guesses for switches. Each slot has the choice that it expects, and how
// steadily that has been right.

pub data Candidate { choice: u32 = 0, confidence: Confidence = 0 }

type Confidence = u8 where it <= max_confidence

const max_confidence = 15

// Returns what it becomes once the switch has made this choice.
pub inline fn Candidate.after(self, choice: u32) -> Candidate {
  (raised, lowered) = (min(@confidence + 1, max_confidence), @confidence / 2)
  Candidate {
    choice: if @confidence == 0 { choice } else { @choice },
    confidence: if choice == @choice { raised } else { lowered },
  }
}

// A slot's low 12 bits are its choice, unless a switch in the map has more successors than that
// allows. Then the rest of the bits are at the same place in `high`, which is otherwise empty.
pub type Candidates { slots: List<u16>, high: List<u32> }

const low_bits = 12

// `most_choices` is the largest number of successors that a switch has, or 0 if there are none.
pub fn Candidates.new(size: Size, most_choices: Int) -> Candidates {
  Candidates {
    slots: List.filled(if most_choices > 0 { size } else { 0 }, u16(0)),
    high: List.filled(if most_choices > 1 << low_bits { size } else { 0 }, u32(0)),
  }
}

pub inline fn Candidates.get(self, slot: Int) -> Candidate {
  low = u32(@slots[slot] % (1 << low_bits))
  choice = if @high.is_empty() { low } else { low | (@high[slot] << low_bits) }
  Candidate { choice, confidence: u8(@slots[slot] >> low_bits) }
}

pub inline fn Candidates.set(edit self, slot: Int, candidate: Candidate) {
  @slots[slot] = (u16(candidate.confidence) << low_bits) | u16(candidate.choice % (1 << low_bits))
  if not @high.is_empty() { @high[slot] = candidate.choice >> low_bits }
}
