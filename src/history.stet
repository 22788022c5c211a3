// The branch history tables, which guess that a branch will do what it did before in the same
// context.
//
// A branch has three contexts: its own latest outcomes, and a short and a long run of the latest
// outcomes of all branches. Each context is hashed to a slot in a table of its own. Slots have no
// tags, so branches may share one, which can only make a guess worse.

import ./candidates { Candidate, Candidates }

const slot_bits = 16
const table_size = 1 << slot_bits
const context_count = 3

type Slot = Int where 0 <= it < context_count * table_size

// A fork is guessed by adding up weights, which are positive for its higher successor.
type Weight = i8 where -64 <= it <= 63

// Weights keep learning until they're right by more than this.
const margin = 6

// What's remembered about one branch.
pub type ForkRecord { outcomes: u16 = 0, bias: Weight = 0 }
pub type SwitchRecord { outcomes: u16 = 0, usual: Candidate = Candidate {} }

pub fn ForkRecord.new() -> ForkRecord { ForkRecord {} }

pub fn SwitchRecord.new() -> SwitchRecord { SwitchRecord {} }

pub type History {
  // The newest is in the lowest bits. A fork's outcome takes one bit, and a switch's takes four.
  pub outcomes: u64,
  weights: Box<[Weight; context_count * table_size]>,
  candidates: Candidates,
}

// `most_choices` is the largest number of successors that a switch has, or 0 if there are none.
pub fn History.new(most_choices: Int) -> History {
  History {
    outcomes: 0,
    weights: Box.of([Weight(0); context_count * table_size]),
    candidates: Candidates.new(context_count * table_size, most_choices),
  }
}

// Guesses which way a fork goes, as 0 or 1. `settle` is given the guess and returns the truth,
// which is learned and returned. Call `note_fork` afterward.
pub inline fn History.fork<E>(
  edit self,
  number: u32,
  edit record: ForkRecord,
  settle: fn(u32) -> u32 fails E,
) -> u32 fails E {
  slots = @slots(number, record.outcomes)
  var sum = 2 * Int(record.bias)
  for slot in slots { sum += @weights[slot] }

  choice = settle(u32(sum > 0))
  is_high = choice == 1
  if (if is_high { sum } else { -sum }) <= margin {
    record.bias = nudged(record.bias, is_high)
    for slot in slots { @weights[slot] = nudged(@weights[slot], is_high) }
  }

  choice
}

// Adds a fork's outcome to the contexts, whoever guessed it.
pub inline fn History.note_fork(edit self, edit record: ForkRecord, choice: u32) {
  record.outcomes = (record.outcomes <<% 1) | u16.wrap(choice)
  @outcomes = (@outcomes <<% 1) | u64(choice)
}

// Guesses a switch, whose successors are numbered from 0 up to `choices`, by the candidate that has
// been right most steadily. It notes its outcome too.
pub inline fn History.switch<E>(
  edit self,
  number: u32,
  edit record: SwitchRecord,
  choices: Int,
  settle: fn(u32) -> u32 fails E,
) -> u32 fails E {
  slots = @slots(number, record.outcomes)
  var best = record.usual
  candidates = [@candidates.get(slots[0]), @candidates.get(slots[1]), @candidates.get(slots[2])]
  for candidate in candidates {
    // A slot may have been filled by a switch that has more successors.
    if candidate.confidence >= best.confidence and candidate.choice < choices { best = candidate }
  }

  choice = settle(best.choice)
  record.usual = record.usual.after(choice)
  for i, slot in slots { @candidates.set(slot, candidates[i].after(choice)) }

  record.outcomes = (record.outcomes <<% 4) ^ u16.wrap(choice)
  @outcomes = (@outcomes <<% 4) ^ u64(choice)
  choice
}

inline fn History.slots(self, number: u32, own_outcomes: u16) -> [Slot; context_count] {
  salt = u64(number) *% 0xd6e8_feb8_6659_fd93
  [
    hash(salt +% u64(own_outcomes)),
    hash(salt +% (@outcomes & 0xfff)) + table_size,
    hash(salt +% (@outcomes & 0xffff_ffff_ffff)) + 2 * table_size,
  ]
}

inline fn hash(key: u64) -> Int { Int((key *% 0x9e37_79b9_7f4a_7c15) >> (64 - slot_bits)) }

inline fn nudged(weight: Weight, is_up: Bool) -> Weight {
  Weight((Int(weight) + 2 * Int(is_up) - 1).clamp(-64, 63))
}
