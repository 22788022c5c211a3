// The branch history tables, which guess that a branch will do what it did before in the same
// context.
//
// A branch has three contexts: its own latest outcomes, and a short and a long run of the latest
// outcomes of all branches. Each context is hashed to a slot in a table of its own. Slots have no
// tags, so branches may share one, which can only make a guess worse.

import ./candidates { Candidate, Candidates }

const slot_bits = 16
const table_size = 1 << slot_bits
const context_count = 3

pub const slot_count = context_count * table_size

pub type Slot = Int where 0 <= it < slot_count
pub type Slots = [Slot; context_count]

// A fork is guessed by adding up weights, which are positive for its higher successor.
pub type Weight = i8 where -64 <= it <= 63

// Weights keep learning until they're right by more than this.
const margin = 6

const max_lead = 7

type Lead = u8 where it <= max_lead

// What's remembered about one branch.
pub type Record {
  outcomes: u16 = 0,
  bias: Weight = 0,
  // How far the tables are ahead of its loop counter, in the guesses that they've disagreed on.
  lead: Lead = 0,
}

pub fn Record.new() -> Record { Record {} }

// Whether the tables' guess stands when the loop counter has another.
pub inline fn Record.is_ahead(self) -> Bool { @lead > max_lead / 2 }

pub inline fn Record.win(edit self) { @lead = min(@lead + 1, max_lead) }
pub inline fn Record.lose(edit self) { @lead /= 2 }

// Notes the latest `visits` outcomes that another record of this fork has, so many times over.
pub fn Record.repeat(edit self, other: Record, visits: Int, times: Int) {
  width = min(visits, 16)
  latest = Int(other.outcomes) % (1 << width)
  for _ in 0..min(times, 16) { @outcomes = u16.wrap((Int(@outcomes) << width) + latest) }
}

pub type History {
  // The newest is in the lowest bits. A fork's outcome takes one bit, and a switch's takes four.
  pub outcomes: u64,
  pub weights: Box<[Weight; slot_count]>,
  pub candidates: Candidates,
}

pub fn History.new() -> History {
  History { outcomes: 0, weights: Box.of([Weight(0); slot_count]), candidates: Candidates.new() }
}

// The tables' opinion of a fork, which is for its higher successor if `sum` is positive.
pub type Weighing { slots: Slots, pub readonly sum: Int }
  claim -5 * 64 <= @sum <= 5 * 63

pub inline fn History.weigh(self, number: u32, record: Record) -> Weighing {
  slots = @slots(number, record)
  var sum = 2 * Int(record.bias)
  for slot in slots { sum += @weights[slot] }
  Weighing { slots, sum }
}

// Whether it's for this successor, by so much that it would learn nothing from being right.
pub inline fn Weighing.is_sure_of(self, is_high: Bool) -> Bool {
  (2 * Int(is_high) - 1) * @sum > margin
}

pub inline fn History.learn_fork(
  edit self,
  weighing: Weighing,
  edit record: Record,
  is_high: Bool,
) {
  sign = 2 * Int(is_high) - 1
  if not weighing.is_sure_of(is_high) {
    record.bias = nudged(record.bias, sign)
    for slot in weighing.slots { @weights[slot] = nudged(@weights[slot], sign) }
  }
}

// Adds a fork's outcome to the contexts, whoever guessed it.
pub inline fn History.push_outcome(edit self, edit record: Record, is_high: Bool) {
  record.outcomes = (record.outcomes <<% 1) +% u16(is_high)
  @outcomes = (@outcomes <<% 1) +% u64(is_high)
}

// Does that for several outcomes that are all the same.
pub inline fn History.push_outcomes(edit self, edit record: Record, is_high: Bool, size: Int) {
  require 0 <= size < 64
  claim identical(self, History { ..old self, outcomes: with_run(old @outcomes, is_high, size) })
  claim record
    == Record { ..old record, outcomes: u16.wrap(with_run(old record.outcomes, is_high, size)) }

  proof run_is_ored(@outcomes, is_high, size)
  run = (u64(is_high) <<% size) -% u64(is_high)
  record.outcomes = u16.wrap((u64(record.outcomes) <<% size) | run)
  @outcomes = (@outcomes <<% size) | run
}

spec fn with_run(outcomes: u64, is_high: Bool, size: Int) -> u64 {
  if size <= 0 {
    outcomes
  } else {
    (with_run(outcomes, is_high, size - 1) <<% 1) +% u64(is_high)
  }
}

proof fn run_is_ored(outcomes: u64, is_high: Bool, size: Int) {
  spec bit = u64(is_high)

  require 0 <= size < 64

  claim with_run(outcomes, is_high, size) == (outcomes <<% size) | ((bit <<% size) -% bit)

  if size > 0 { run_is_ored(outcomes, is_high, size - 1) }
}

// The tables' opinion of a switch.
pub type Vote {
  slots: Slots,
  pub readonly choice: u32,
  // Whether the candidates are all as sure of that choice as they can be.
  is_unanimous: Bool,
}

// Guesses a switch, whose successors are numbered from 0 up to `choices`, by the candidate that has
// been right most steadily. `own` is the one that it has whatever the context.
pub inline fn History.vote(
  self,
  number: u32,
  record: Record,
  own: Candidate,
  choices: Int,
) -> Vote {
  claim result.choice < choices or result.choice == own.choice

  slots = @slots(number, record)
  if @candidates.unanimous(slots) is some(choice) and choice < choices {
    return Vote { slots, choice, is_unanimous: true }
  }

  var best = own
  for slot in slots {
    // A slot may have been filled by a switch that has more successors.
    candidate = @candidates.get(slot)
    if candidate.confidence >= best.confidence and candidate.choice < choices { best = candidate }
  }

  Vote { slots, choice: best.choice, is_unanimous: false }
}

// This adds its outcome to the contexts too.
pub inline fn History.learn_switch(edit self, vote: Vote, edit record: Record, choice: u32) {
  if not vote.is_unanimous or choice != vote.choice {
    for slot in vote.slots { @candidates.set(slot, @candidates.get(slot).after(choice)) }
  }

  record.outcomes = (record.outcomes <<% 4) ^ u16.wrap(choice)
  @outcomes = (@outcomes <<% 4) ^ u64(choice)
}

pub inline fn History.slots(self, number: u32, record: Record) -> Slots {
  salt = u64(number) *% 0xd6e8_feb8_6659_fd93
  [
    hash(salt +% u64(record.outcomes)),
    hash(salt +% (@outcomes & 0xfff)) + table_size,
    hash(salt +% (@outcomes & 0xffff_ffff_ffff)) + 2 * table_size,
  ]
}

inline fn hash(key: u64) -> Int { Int((key *% 0x9e37_79b9_7f4a_7c15) >> (64 - slot_bits)) }

inline fn nudged(weight: Weight, sign: Int) -> Weight {
  Weight((Int(weight) + sign).clamp(-64, 63))
}
