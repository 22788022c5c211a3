// Skips over laps that teach the predictor nothing new.
//
// Once a path has been going round a lap for a while, the tables repeat too. The laps that they
// take to do that are a round. It's usually one, but a switch's guesses can go through a cycle of
// several. A rehearsal finds a round by walking it ahead and putting everything back. The ends then
// only copy or compare the lap's steps, and the walk is moved on by many rounds at once. None of
// this shows in the stream.

import ./candidates { Candidate }
import ./code_map { BlockId }
import ./graph { Graph, JunctionId, Kind, max_stretch }
import ./history { Record, Weight }
import ./lap_search { max_depth, max_period }
import ./laps { Plan, max_room }
import ./predictor { Junction, Predictor, Switch }
import ./return_stack { ReturnStack }
import ./trip_table
import ./walk { Glide, Walk }

// A lap with more steps than this is walked as usual, to save memory.
const max_steps = 1 << 20

// This keeps a branch's visits in a round within 32 bits. Rounds seldom have more than six.
const max_laps = 1000

// Guesses can lead round a circle that has no choices, so a rehearsal counts its junctions too.
const junctions_per_choice = 16
const max_junctions = junctions_per_choice * max_room

// A short lap's steps are kept several times over, so that they're copied in long pieces.
const min_steps = 2048

// The laps that bring the walk back to where it was, tables and all.
pub type Round {
  // The steps of its lap, one or more times over.
  steps: List<BlockId>,
  // How many steps it has. Its guesses are its choices and those of its returns.
  pub readonly size: Int,
  pub readonly guesses: Int,
  choices: Int,
  // The distance at which its choices repeat.
  period: Size,
  changes: List<Change>,
  // A loop counter may change its mind after this many rounds.
  pub readonly max_rounds: Int,
} where size > 0, guesses > 0
  claim @steps.size > 0 and @max_rounds >= 0
  claim 0 < @period <= max_period and 0 < @choices <= @guesses and @choices % @period == 0
  claim every change in @changes { change.visits >= 0 }

// Whether its branches are all in a graph.
pub spec fn Round.fits(self, graph: Graph) -> Bool {
  every change in @changes { change.id < graph.sites.size }
}

// The little that a round does to a branch. It adds to the count of a loop that's still running,
// and to a fork's own outcomes, which aren't asked while there's a lap.
type Change { id: JunctionId, visits: Int, passes: u32, record_after: Record? }

// Returns some of the steps that come after the first `done`, and at most `most` of them.
pub fn Round.steps_after(self, done: Int, most: Int) -> [BlockId] {
  @steps[done % @steps.size..].first_items(most)
}

// Returns the steps that come round and round after the first `done`, unless that's over `most`.
pub fn Round.lap_after(self, done: Int, most: Int) -> List<BlockId>? {
  claim if result is some(lap) { 0 < lap.size <= most }

  if @steps.size > most { return none }
  var lap = List<BlockId>()
  lap.reserve_exact(@steps.size)
  lap.extend(@steps[done % @steps.size..])
  lap.extend(@steps[..done % @steps.size])
  lap
}

// Moves a walk on by whole rounds, from where this one was found.
pub fn Round.skip(self, edit walk: Walk, rounds: Int) {
  require 0 <= rounds <= @max_rounds, rounds * @guesses <= Int.max_value()
  proved require @fits(walk.graph)
  proved require walk.is_sound()
  claim never panics
  claim terminates
  claim walk.is_sound() and walk.graph == old walk.graph

  for change in @changes {
    var junction = copy walk.junctions[change.id]
    junction.counter.add_passes(change.passes *% u32.wrap(rounds))
    if change.record_after is some(after) { junction.record.repeat(after, change.visits, rounds) }
    walk.revise(change.id, junction)
  }

  walk.predictor.laps.skip(@period, rounds * @choices)
}

// Returns the round that the walk would keep repeating if all its guesses were right, and leaves
// the walk as it was. Call it when `Laps.is_rehearsal_due`.
pub fn rehearse(edit walk: Walk) -> Round? {
  proved require walk.is_sound()
  claim never panics
  claim terminates
  claim walk.is_sound() and walk.graph == old walk.graph
  claim if result is some(round) { round.fits(walk.graph) }

  plan = try walk.predictor.laps.plan_rehearsal()
  walk.predictor.laps.make_room(plan.max_choices)
  var rehearsal = Rehearsal.new(walk), round: Round? = none
  for done in 0..max_laps {
    invariant walk.is_sound() and walk.graph == old walk.graph and rehearsal.fits(walk.graph)

    // This is why a branch's visits fit in 32 bits.
    invariant rehearsal.is_tidy(done * max_junctions) and round is none
    invariant walk.predictor.laps.end == rehearsal.log_end

    is_back = rehearsal.walk_lap(edit walk, plan, proof_only(done * max_junctions))
      and rehearsal.context_is_same(walk)
    if not is_back { break }

    // The log ends with the same period as it did, so the next lap can use the same room.
    (laps, choices) = (done + 1, walk.predictor.laps.end - rehearsal.log_end)
    walk.predictor.laps.rewind(rehearsal.log_end)
    if rehearsal.tables_are_same(walk) { round = rehearsal.round(walk, plan.period, choices, laps) }

    if round is not none or (laps + 1) * choices > plan.budget { break }
  }

  rehearsal.restore(edit walk)
  round
}

// What a rehearsal has done, and what it may have changed as that was before. One may be made every
// few thousand choices, so nothing here can be as large as the map.
type Rehearsal {
  // Those of the latest lap.
  steps: List<BlockId> = [],
  guesses: Int = 0,
  // `restore` puts back all the rest. These are saved at the start.
  outcomes: u64,
  returns: ReturnStack,
  log_end: Size,
  // And these by `prepare`, just before they first change.
  branches: Map<JunctionId, Visited> = Map(),
  trips: Map<trip_table.Position, trip_table.Slot> = Map(),
  weights: Map<history.Slot, Weight> = Map(),
  candidates: Map<history.Slot, Candidate> = Map(),
}
  claim @log_end >= max_depth

fn Rehearsal.new(walk: Walk) -> Rehearsal {
  Rehearsal {
    outcomes: walk.predictor.history.outcomes,
    returns: walk.returns,
    log_end: walk.predictor.laps.end,
  }
}

type Visited { junction: Junction, switch: Switch?, visits: Int = 0 }

// Whether its counts are in order, after it has left at most this many junctions.
spec fn Rehearsal.is_tidy(self, visits: Int) -> Bool {
  every _, visited in @branches { 0 <= visited.visits <= visits }
}

// Whether it's safe to put back all that has been saved.
spec fn Rehearsal.fits(self, graph: Graph) -> Bool {
  (every call in @returns.calls() { graph.is_call(call) }) and every id, visited in @branches {
    visited.junction.fits(graph, id)
      and if visited.switch is some(switch) {
        switch.fits(graph, visited.junction.number) and graph.is_switch(id)
      } else {
        true
      }
  }
}

// Whether it has walked a lap that had this many choices.
spec fn Rehearsal.is_lap(self, period: Size, choices: Int) -> Bool {
  0 < @steps.size <= max_steps + max_stretch
    and 0 < period <= max_period
    and 0 < choices <= @guesses <= max_steps
    and choices % period == 0
    and every _, visited in @branches { 0 <= visited.visits <= u32.max_value() }
}

// Follows its guesses until it's back where it started after whole periods, and says whether it got
// there. No branch has had more than `visits` in the laps before this one.
fn Rehearsal.walk_lap(edit self, edit walk: Walk, plan: Plan, visits: ProofOnly<Int>) -> Bool {
  proved require walk.is_sound(), @fits(walk.graph)
  proved require 0 <= visits <= max_laps * max_junctions, @is_tidy(visits)
  claim never panics
  claim terminates
  claim walk.is_sound() and walk.graph == old walk.graph and @fits(walk.graph)
  claim walk.predictor.laps.end >= old walk.predictor.laps.end
  claim if result {
    @is_lap(plan.period, walk.predictor.laps.end - old walk.predictor.laps.end)
      and @is_tidy(visits + max_junctions)
  }

  @steps.clear()
  var block = walk.block
  for _ in 0..max_stretch {
    if walk.graph.kind(block) is not :straight { break }
    block = walk.graph.links[block]
    @steps.push(block)
  }

  kind = walk.graph.kind(block)
  if kind is :dead_end | :straight { return false }
  (start, depth, log_start) = (walk.graph.links[block], walk.returns.top, walk.predictor.laps.end)
  lead_in = @steps.size
  var glide = Glide { junction: start, kind, at: lead_in, guesses: max_steps }
  for _done in 0..junctions_per_choice * plan.max_choices {
    invariant walk.can_glide(glide) and walk.graph == old walk.graph and @fits(walk.graph)
    invariant walk.predictor.laps.end >= log_start
    invariant @is_tidy(visits + _done) and glide.at >= lead_in
    invariant walk.predictor.laps.end - log_start <= max_steps - glide.guesses

    is_too_long = glide.at >= max_steps or walk.predictor.laps.end - log_start >= plan.max_choices
    if is_too_long or glide.kind is :dead_end { return false }
    @prepare(walk, glide.junction, glide.kind)
    walk.glide(edit glide, glide.at + 1, true, (at, row, size) => {
      @steps.extend(row)
      @steps.truncate(at + size)
      true
    })

    choices = walk.predictor.laps.end - log_start
    if glide.junction == start
        and walk.returns.top == depth
        and choices > 0
        and choices % plan.period == 0 {
      // The lap has to end at the walk's block, which may be short of that junction.
      @steps.truncate(glide.at - lead_in)
      @guesses = max_steps - glide.guesses
      return @steps.last() == walk.block and walk.predictor.laps.has_repeated(plan.period, choices)
    }
  }

  false
}

// Saves all that leaving a junction may change.
inline fn Rehearsal.prepare(edit self, walk: Walk, id: JunctionId, kind: Kind) {
  proved require walk.is_sound(), walk.graph.has_junction(id, kind), @fits(walk.graph)
  proved require any visits in 0..1 << 31 { @is_tidy(visits) }
  claim never panics
  claim terminates
  claim @fits(walk.graph)
  claim every visits in 0..1 << 31 {
    if (old self).is_tidy(visits) { @is_tidy(visits + 1) }
  }

  (junction, predictor) = (walk.junctions[id], walk.predictor)
  if kind is :fork | :loop_fork {
    @branches.get_or_insert(id, Visited { junction, switch: none }).visits += 1
    if not predictor.is_easy(junction, predictor.laps.is_following()) {
      @save_fork(predictor, junction)
    }
  } else if kind is :switch | :indirect_call {
    switch = predictor.switches[junction.number]
    @branches.get_or_insert(id, Visited { junction, switch }).visits += 1
    @save_switch(predictor, junction)
  }
}

fn Rehearsal.save_fork(edit self, predictor: Predictor, fork: Junction) {
  @save_trip(predictor, fork, false)
  if fork.counter.is_certain() or predictor.laps.guess(2) is not none { return }
  for slot in predictor.history.slots(fork.number, fork.record) {
    _ = @weights.get_or_insert(slot, predictor.history.weights[slot])
  }
}

fn Rehearsal.save_switch(edit self, predictor: Predictor, switch: Junction) {
  @save_trip(predictor, switch, true)
  for slot in predictor.history.slots(switch.number, switch.record) {
    _ = @candidates.get_or_insert(slot, predictor.history.candidates.get(slot))
  }
}

fn Rehearsal.save_trip(edit self, predictor: Predictor, junction: Junction, is_switch: Bool) {
  position = trip_table.position(junction.counter.key(junction.owner(is_switch)))
  _ = @trips.get_or_insert(position, predictor.trips.slots[position])
}

// From the same place and the same calls, the same choices take the same steps.
fn Rehearsal.context_is_same(self, walk: Walk) -> Bool {
  walk.predictor.history.outcomes == @outcomes and walk.returns == @returns
}

fn Rehearsal.tables_are_same(self, walk: Walk) -> Bool {
  @trips.all((position, slot) => walk.predictor.trips.slots[position] == slot)
    and @weights.all((slot, weight) => walk.predictor.history.weights[slot] == weight)
    and @candidates.all(
      (slot, candidate) => walk.predictor.history.candidates.get(slot) == candidate
    )
}

// Returns none if the round has changed a branch by more than a Change can say.
fn Rehearsal.round(edit self, walk: Walk, period: Size, choices: Int, laps: Int) -> Round? {
  proved require walk.is_sound(), @fits(walk.graph), @is_lap(period, choices)
  proved require 1 <= laps <= max_laps
  claim never panics
  claim terminates
  claim @branches == old @branches
  claim if result is some(round) { round.fits(walk.graph) }

  size = laps * @steps.size
  var changes = List<Change>(), max_rounds = Int.max_value() / size
  for id, visited in @branches {
    (before, after) = (visited.junction, walk.junctions[id])
    passes = try after.counter.passes_since(before.counter, visited.visits)
    if before.first != after.first { return none }
    if visited.switch is some(switch) and switch != walk.predictor.switches[after.number] {
      return none
    }

    // A fork that a lap guesses is never asked for its outcomes or its count.
    is_asked = visited.switch is not none or not walk.predictor.laps.is_following()
    if is_asked and before.record != after.record { return none }
    if is_asked and passes > 0 {
      max_rounds = min(max_rounds, Int(before.counter.passes_left() / passes))
    }

    record_after = if is_asked { none } else { some(after.record) }
    changes.push(Change { id, visits: visited.visits, passes, record_after })
  }

  var steps = @steps.take()
  while steps.size < min_steps { steps.append(copy steps) }
  Round {
    steps,
    size,
    guesses: laps * @guesses,
    choices: laps * choices,
    period,
    changes,
    max_rounds,
  }
}

// Leaves the walk as it was when the rehearsal began.
fn Rehearsal.restore(self, edit walk: Walk) {
  proved require walk.is_sound(), @fits(walk.graph), @log_end <= walk.predictor.laps.end
  claim never panics
  claim terminates
  claim walk.is_sound() and walk.graph == old walk.graph
  claim walk.predictor.laps.end == @log_end

  (walk.predictor.history.outcomes, walk.returns) = (@outcomes, @returns)
  walk.predictor.laps.rewind(@log_end)
  for id, visited in @branches {
    walk.revise(id, visited.junction)
    if visited.switch is some(switch) { walk.predictor.switches[visited.junction.number] = switch }
  }

  for position, slot in @trips { walk.predictor.trips.slots[position] = slot }
  for slot, weight in @weights { walk.predictor.history.weights[slot] = weight }
  for slot, candidate in @candidates { walk.predictor.history.candidates.set(slot, candidate) }
}
