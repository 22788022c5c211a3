// Says plainly what's guessed at a junction, and what's learned from the step that leaves it. Both
// ends claim to do just this, by whichever short way they take.

import ./code_map { BlockId }
import ./graph { Graph, JunctionId, Stretch }
import ./laps { last_end }
import ./predictor { Junction, Predictor }
import ./return_stack { ReturnStack }

// All that a walk has learned.
pub spec data Knowledge { predictor: Predictor, junctions: List<Junction>, returns: ReturnStack }

// Whether every guess that it could make is a stretch of this graph.
pub spec fn Knowledge.fits(self, graph: Graph) -> Bool {
  @junctions.size == graph.sites.size
    and (every id, junction in @junctions { junction.fits(graph, id) })
    and @predictor.fits(graph)
    and every call in @returns.calls() { graph.is_call(call) }
}

spec fn Knowledge.can_leave(self, graph: Graph, id: JunctionId) -> Bool {
  graph.is_valid() and @fits(graph) and 0 < id < graph.sites.size
}

spec fn Knowledge.has_room(self, graph: Graph, id: JunctionId) -> Bool {
  @predictor.laps.end < last_end or not (graph.is_fork(id) or graph.is_switch(id))
}

// The block that's guessed to come after a junction, or none at a dead end.
pub spec fn Knowledge.guess(self, graph: Graph, id: JunctionId) -> BlockId? {
  require @can_leave(graph, id)

  junction = @junctions[id]
  match graph.sites[id].kind {
    :straight | :dead_end => none
    :waypoint | :direct_call | :fixed_return => graph.first_step(junction.first)
    :open_return => graph.first_step(@junctions[@returns.guess()].second)
    :fork | :loop_fork => graph.first_step(
      if @predictor.guesses_exit(junction) { junction.second } else { junction.first }
    )
    :switch | :indirect_call =>
      graph.list(junction.number)[@predictor.guess_switch(junction, true).choice]
  }
}

// What's known once the path has gone from a junction to `next`.
pub spec fn Knowledge.after(self, graph: Graph, id: JunctionId, next: BlockId) -> Knowledge {
  require @can_leave(graph, id), @has_room(graph, id)

  kind = graph.sites[id].kind
  var predictor = @predictor, junction = @junctions[id], returns = @returns
  if kind is :fork | :loop_fork {
    (predictor, junction) =
      predictor.after_fork(junction, next == graph.first_step(junction.second))
  }

  if kind is :switch | :indirect_call {
    guess = predictor.guess_switch(junction, true)
    choice = graph.list(junction.number).find(next) else 0
    predictor.learn_switch(edit junction, guess, u32(choice))
  }

  if kind is :fork | :loop_fork | :switch | :indirect_call and next != @guess(graph, id) {
    predictor.laps.note_miss()
  }

  if kind is :direct_call | :indirect_call { returns.push(id) }
  if kind is :fixed_return | :open_return { returns.pop() }
  Knowledge { predictor, junctions: @junctions.with_item_at(id, junction), returns }
}

// Whether it comes from taking the stretch that was guessed, and learning from that.
pub spec fn Knowledge.has_guessed(
  self,
  before: Knowledge,
  graph: Graph,
  id: JunctionId,
  stretch: Stretch,
) -> Bool {
  opaque
  before.can_leave(graph, id)
    and before.has_room(graph, id)
    and graph.has_stretch(stretch)
    and before.guess(graph, id) == graph.first_step(stretch)
    and identical(self, before.after(graph, id, graph.first_step(stretch)))
}

// At either end, the block that a call resumes at is then the guess for the next return.
pub proof fn a_call_is_expected_back(
  known: Knowledge,
  graph: Graph,
  id: JunctionId,
  next: BlockId,
) {
  require known.can_leave(graph, id), known.has_room(graph, id), graph.is_call(id)

  spec after = known.after(graph, id, next)
  claim graph.first_step(after.junctions[after.returns.guess()].second) == graph.sites[id].resume
}
