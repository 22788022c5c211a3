// Skips over laps that teach the predictor nothing new.
//
// Once a lap has been followed for a while, each round of it usually leaves the tables as it found
// them. A rehearsal finds that out by walking one round ahead and putting everything back. The ends
// then only copy or compare that round's steps, and the walk is moved on by many rounds at once.
// None of this shows in the stream.

import ./candidates { Candidate }
import ./code_map { BlockId }
import ./graph { JunctionId, Kind }
import ./history { Record }
import ./predictor { Junction, Predictor, Switch }
import ./trip_table
import ./walk { Glide, Walk }

// A round with more steps than this is walked as usual, to save memory.
const max_steps = 1 << 20

// A short round's steps are kept several times over, so that they're copied in long pieces.
const min_steps = 2048

// Whole laps that bring the walk back to where it was.
pub type Repeat {
  // The steps of one or more rounds.
  steps: List<BlockId>,
  // What one round has. Its guesses are its choices and those of its returns.
  pub readonly size: Int,
  pub readonly guesses: Int,
  choices: Int,
  branches: List<Branch>,
  // A switch's counter may change its mind after this many.
  pub readonly max_rounds: Int,
} where size > 0, guesses > 0

// The little that a round does to a branch. It adds to the count of a loop that's still running,
// and to a fork's own outcomes, which aren't asked while there's a lap.
type Branch { id: JunctionId, visits: Int, passes: u32, record_after: Record? }

// Returns some of the steps that come after the first `done`, and at most `most` of them.
pub fn Repeat.steps_after(self, done: Int, most: Int) -> [BlockId] {
  @steps[done % @steps.size..].first_items(most)
}

// Moves a walk on by whole rounds, from where the repeat was found.
pub fn Repeat.skip(self, edit walk: Walk, rounds: Int) {
  require 0 <= rounds <= @max_rounds

  for branch in @branches {
    edit junction = walk.junctions[branch.id]
    junction.counter.add_passes(branch.passes *% u32.wrap(rounds))
    if branch.record_after is some(after) { junction.record.repeat(after, branch.visits, rounds) }
  }

  walk.predictor.laps.skip(rounds * @choices)
}

// Returns the round that the walk would keep repeating if all its guesses were right. It leaves the
// walk as it was, and returns none at once unless a rehearsal is due.
pub fn find(edit walk: Walk) -> Repeat? {
  max_choices = try walk.predictor.laps.start_rehearsal()
  walk.predictor.laps.make_room(max_choices)
  var rehearsal = Rehearsal { places: List.filled(walk.junctions.size, u32(0)) }
  (outcomes, returns, log_end) =
    (walk.predictor.history.outcomes, copy walk.returns, walk.predictor.laps.end)

  var repeat: Repeat? = none
  if rehearsal.walk_round(edit walk, max_choices)
      and walk.predictor.history.outcomes == outcomes
      and walk.returns == returns
      and rehearsal.tables_are_same(walk) {
    repeat = rehearsal.repeat(walk, walk.predictor.laps.end - log_end)
  }

  rehearsal.restore(edit walk)
  (walk.predictor.history.outcomes, walk.returns) = (outcomes, returns)
  walk.predictor.laps.rewind(log_end)
  repeat
}

// What a rehearsal has done, and what it may have changed as that was before.
type Rehearsal {
  steps: List<BlockId> = [],
  guesses: Int = 0,
  branches: List<Visited> = [],
  // For each junction that's in `branches`, one more than its place there.
  places: List<u32>,
  trips: Map<trip_table.Position, trip_table.Slot> = Map(),
  candidates: Map<history.Slot, Candidate> = Map(),
}

type Visited { id: JunctionId, junction: Junction, switch: Switch?, visits: Int = 0 }

// Follows the lap until it's back where it started after whole laps, and says whether it got there.
fn Rehearsal.walk_round(edit self, edit walk: Walk, max_choices: Int) -> Bool {
  var block = walk.block
  while walk.graph.kind(block) is :straight {
    block = walk.graph.links[block]
    @steps.push(block)
  }

  kind = walk.graph.kind(block)
  if kind is :dead_end { return false }
  (start, depth, log_start) = (walk.graph.links[block], walk.returns.top, walk.predictor.laps.end)
  lead_in = @steps.size
  var glide = Glide { junction: start, kind, at: lead_in, guesses: max_steps }
  while glide.at <= max_steps and walk.predictor.laps.end - log_start < max_choices {
    if not @prepare(walk, glide.junction, glide.kind) { return false }
    walk.glide(edit glide, glide.at + 1, true, (at, row, size) => {
      @steps.extend(row)
      @steps.truncate(at + size)
      true
    })

    choices = walk.predictor.laps.end - log_start
    if glide.junction == start
        and walk.returns.top == depth
        and choices > 0
        and choices % walk.predictor.laps.lap == 0 {
      // The round has to end at the walk's block, which may be short of that junction.
      @steps.truncate(glide.at - lead_in)
      @guesses = max_steps - glide.guesses
      return @steps.last() == walk.block
    }
  }

  false
}

// Saves all that leaving a junction may change. It returns false if the lap can't go on from there.
inline fn Rehearsal.prepare(edit self, walk: Walk, id: JunctionId, kind: Kind) -> Bool {
  if kind is :fork | :loop_fork {
    junction = walk.junctions[id]
    choice = walk.predictor.laps.guess(2) else return false
    if @places[id] == 0 { @save_branch(id, junction, none) }
    if choice != u32(junction.first.is_high) { @save_trip(walk.predictor, junction, false) }
  } else if kind is :switch | :indirect_call {
    junction = walk.junctions[id]
    switch = walk.predictor.switches[junction.number]
    if walk.predictor.laps.guess(switch.choices) is none { return false }
    if @places[id] == 0 { @save_branch(id, junction, switch) }
    @save_trip(walk.predictor, junction, true)
    for slot in walk.predictor.history.slots(junction.number, junction.record) {
      _ = @candidates.get_or_insert(slot, walk.predictor.history.candidates.get(slot))
    }
  } else {
    return kind is not :dead_end
  }

  @branches[@places[id] - 1].visits += 1
  true
}

fn Rehearsal.save_branch(edit self, id: JunctionId, junction: Junction, switch: Switch?) {
  @branches.push(Visited { id, junction, switch })
  @places[id] = u32(@branches.size)
}

fn Rehearsal.save_trip(edit self, predictor: Predictor, junction: Junction, is_switch: Bool) {
  position = trip_table.position(junction.counter.key(junction.owner(is_switch)))
  _ = @trips.get_or_insert(position, predictor.trips.slots[position])
}

fn Rehearsal.tables_are_same(self, walk: Walk) -> Bool {
  @trips.all((position, slot) => walk.predictor.trips.slots[position] == slot)
    and @candidates.all(
      (slot, candidate) => walk.predictor.history.candidates.get(slot) == candidate
    )
}

// Returns none if the round has changed a branch by more than a Branch can say.
fn Rehearsal.repeat(edit self, walk: Walk, choices: Int) -> Repeat? {
  size = @steps.size
  var branches = List<Branch>(), max_rounds = Int.max_value() / size
  for visited in @branches {
    (before, after) = (visited.junction, walk.junctions[visited.id])
    passes = try after.counter.passes_since(before.counter, visited.visits)
    if visited.switch is some(switch) {
      if switch != walk.predictor.switches[after.number] or before.record != after.record {
        return none
      }

      if passes > 0 {
        max_rounds = min(max_rounds, Int(before.counter.passes_left() / passes))
      }
    } else if before.first != after.first {
      return none
    }

    record_after = if visited.switch is none { some(after.record) } else { none }
    branches.push(Branch { id: visited.id, visits: visited.visits, passes, record_after })
  }

  var steps = @steps.take()
  if size < min_steps { steps = steps.repeat(min_steps.ceil_div(size)) }
  Repeat { steps, size, guesses: @guesses, choices, branches, max_rounds }
}

fn Rehearsal.restore(self, edit walk: Walk) {
  for visited in @branches {
    walk.junctions[visited.id] = visited.junction
    if visited.switch is some(switch) { walk.predictor.switches[visited.junction.number] = switch }
  }

  for position, slot in @trips { walk.predictor.trips.slots[position] = slot }
  for slot, candidate in @candidates { walk.predictor.history.candidates.set(slot, candidate) }
}
