// A walk along the map, with all that has been learned on it.

part leaving

import ./code_map { BlockId, nowhere }
import ./graph { Graph, JunctionId, Kind, Row, Stretch, max_stretch, row_size }
import ./laps { last_end, max_run }
import ./lessons { Knowledge }
import ./predictor { Junction, Predictor, SwitchGuess }
import ./return_stack { ReturnStack }
import ./visits { Visits }

// Where a path was when it left the map, and what its branches had just done.
type Bookmark { block: BlockId = nowhere, outcomes: u64 = 0 }

pub type Walk {
  pub readonly graph: Graph,
  pub block: BlockId = nowhere,
  // Nothing can be learned at a branch without changing its junction. So this is read-only, and
  // other modules have to go through leaving.stet.
  pub readonly junctions: List<Junction>,
  pub predictor: Predictor,
  // It holds the junctions that made the calls.
  pub returns: ReturnStack = ReturnStack.new(),
  bookmark: Bookmark = Bookmark {},
  pub readonly visits: Visits,
}
  claim @graph.is_valid()

pub spec fn Walk.knowledge(self) -> Knowledge { knows(@predictor, @junctions, @returns) }

spec fn knows(predictor: Predictor, junctions: [Junction], returns: ReturnStack) -> Knowledge {
  Knowledge { predictor, junctions, returns }
}

// A walk is sound wherever it is, even outside the map.
pub spec fn Walk.is_sound(self) -> Bool { @knowledge().fits(@graph) and @visits.fits(@graph) }

// Whether it has learned from this step just what it should have, and is otherwise as it was.
pub spec fn Walk.has_learned(self, before: Walk, id: JunctionId, next: BlockId) -> Bool {
  require before.is_sound(), 0 < id < before.junctions.size, before.predictor.laps.end < last_end

  identical(@knowledge(), before.knowledge().after(before.graph, id, next))
    and @bookmark == before.bookmark
}

pub fn Walk.new(take graph: Graph) -> Walk {
  proved require graph.is_valid(), graph.has_exits(graph.sites.size)
  claim result.is_sound()
  claim every block: BlockId { result.graph.resume_of(block) == graph.resume_of(block) }
  claim every block: BlockId { result.graph.next_of(block) == graph.next_of(block) }

  junctions = graph.take_exits().map(exit => Junction.new(exit))
  Walk { visits: Visits.new(junctions.size), junctions, predictor: Predictor.new(graph), graph }
}

// Forgets where it is and all that it has learned, which leaves it as a new walk would be.
pub fn Walk.restart(edit self) {
  proved require @is_sound()
  claim never panics
  claim terminates
  claim @is_sound() and @graph == old @graph

  for id in @visits.forks {
    edit fork = @junctions[id]
    fork.forget()
    if fork.first.is_high { swap(edit fork.first, edit fork.second) }
  }

  for id in @visits.switches {
    @junctions[id].forget()
    @predictor.switches[@junctions[id].number].forget()
  }

  @visits.clear()
  @predictor.forget_tables()
  @returns = ReturnStack.new()
  @block = nowhere
  @bookmark = Bookmark {}
}

// Notes that the path is leaving the map from its block, before that block's exit has been taken.
// There's nothing to come back to at a dead end, so that leaves the last bookmark as it is.
pub fn Walk.interrupt(edit self) {
  if @graph.kind(@block) is not :dead_end {
    @bookmark = Bookmark { block: @block, outcomes: replace(edit @predictor.history.outcomes, 0) }
  }
}

// Changes places with the bookmark, so doing this twice does nothing.
pub fn Walk.resume(edit self) {
  swap(edit @block, edit @bookmark.block)
  swap(edit @predictor.history.outcomes, edit @bookmark.outcomes)
}

pub inline fn Walk.return_guess(self) -> Stretch { @junctions[@returns.guess()].second }

// How far a glide has got: the junction that it's at, its place among the caller's steps, and how
// many more guesses it may make.
pub data Glide { junction: JunctionId, kind: Kind, at: Size, guesses: Int }

// Whether it has come from `start` to a junction, and has noted no more choices than it has made
// guesses or taken steps.
pub spec fn Glide.is_after(self, start: Glide, graph: Graph, choices: Int) -> Bool {
  graph.has_junction(@junction, @kind)
    and 0 <= choices <= min(@at - start.at, start.guesses - @guesses)
    and @guesses >= 0
}

pub spec fn Walk.can_glide(self, glide: Glide) -> Bool {
  @is_sound() and @graph.has_junction(glide.junction, glide.kind) and 0 <= glide.guesses <= 1 << 56
}

// Whether it's still sound, and a glide from `start` has brought it from `before`.
pub spec fn Walk.has_glided(self, before: Walk, glide: Glide, start: Glide, limit: Int) -> Bool {
  @is_sound()
    and @block == before.block
    and @graph == before.graph
    and glide.is_after(start, @graph, @predictor.laps.end - before.predictor.laps.end)
    and (glide.at == start.at or glide.at < limit + max_stretch)
}

// Leaves the inner loop from wherever a guess turns out not to be wanted.
type Stop {}

// Goes from junction to junction by its own guesses, as long as they're right. This is the inner
// loop of both ends. `has_lap` says whether a lap is being followed, and should be a constant.
//
// `lay` is given a place, a row, and how many steps there are from that row on. If it returns
// false, the glide stops at the junction before that stretch. It also stops at a dead end, when it
// needs a guess and has none left, or once it has come to `limit`.
//
// It's one long function so that its place and its slices of the walk stay in registers. Calling
// the walk's own methods instead took up to 8% more instructions. It leaves every branch through
// leaving.stet, and only decides which way to do that.
pub inline fn Walk.glide(
  edit self,
  edit glide: Glide,
  limit: Size,
  has_lap: Bool,
  lay: fn(Size, Row, Size) -> Bool,
) {
  proved require @can_glide(glide), has_lap or @predictor.laps.period == 0
  claim terminates
  claim @has_glided(old self, glide, old glide, limit)

  // The log of choices counts the guesses, apart from those of returns.
  var stop = min(@predictor.laps.end + glide.guesses, last_end)
  spare = glide.guesses - (stop - @predictor.laps.end)
  spec (first_end, first_stop) = (@predictor.laps.end, stop)
  var id = glide.junction, kind = glide.kind, at = glide.at
  rows = @graph.rows[..]
  arms = @graph.arms[..]
  edit junctions = @junctions[..]
  _ = {
    while at < limit {
      invariant knows(@predictor, junctions, @returns).fits(@graph) and @visits.fits(@graph)
      invariant @graph.has_junction(id, kind) and (at == glide.at or at < limit + max_stretch)
      invariant 0 <= @predictor.laps.end - first_end <= at - glide.at
      invariant @predictor.laps.end <= stop <= first_stop
        and @predictor.laps.period == old @predictor.laps.period
      decreases limit + max_stretch - at

      spec from = at

      // Most junctions are easy forks, which keep to registers in a loop of their own.
      while kind is :fork {
        invariant knows(@predictor, junctions, @returns).fits(@graph) and @visits.fits(@graph)
        invariant @graph.has_junction(id, kind) and from <= at < limit
        invariant 0 <= @predictor.laps.end - first_end <= at - glide.at
        invariant @predictor.laps.end <= stop <= first_stop
          and @predictor.laps.period == old @predictor.laps.period
        decreases limit - at

        spec before = knows(@predictor, junctions, @returns)
        edit fork = junctions[id]
        if @predictor.laps.end >= stop { fail Stop {} }
        if not @predictor.is_easy(fork, has_lap) { break }

        // The proof that `confirm` can't panic needs this step and those like it.
        prove @graph.has_stretch(fork.first)
        _ = confirm(rows, fork.first, at, lay)
        stretch = learn_easy_fork(edit @predictor, edit @visits, edit fork, id, has_lap)

        // README.md relies on this step and the two like it, though no other proof does.
        prove knows(@predictor, junctions, @returns).has_guessed(before, @graph, id, stretch)
        (id, kind, at) = (stretch.end, stretch.end_kind, at + stretch.size)
        if at >= limit { fail Stop {} }
      }

      spec var before = knows(@predictor, junctions, @returns)
      edit junction = junctions[id]
      if not has_lap and kind is :loop_fork and junction.can_spin() {
        at = spin(edit @predictor, edit junction, rows, at, limit, stop, lay)
        spec before = knows(@predictor, junctions, @returns)
        if at >= limit or @predictor.laps.end >= stop { fail Stop {} }
        if junction.counter.expects_exit() {
          prove @graph.has_stretch(junction.second)
          _ = confirm(rows, junction.second, at, lay)
          stretch = learn_loop_exit(edit @predictor, edit junction)

          // The loop's exit is guessed and learned as it would be with no spin.
          prove knows(@predictor, junctions, @returns).has_guessed(before, @graph, id, stretch)
          (id, kind, at) = (stretch.end, stretch.end_kind, at + stretch.size)
          continue
        }
      }

      var stretch = Stretch {}
      if kind is :fork | :loop_fork {
        if @predictor.laps.end >= stop { fail Stop {} }
        prove @graph.has_stretch(junction.first) and @graph.has_stretch(junction.second)
        stretch = learn_fork(edit @predictor, edit @visits, edit junction, id, has_lap, guess => {
          confirm(rows, guess, at, lay)
        })
      } else if kind is :switch | :indirect_call {
        if @predictor.laps.end >= stop { fail Stop {} }
        guess = @predictor.guess_switch(junction, has_lap)
        stretch = arms[guess.first_arm + guess.choice]
        prove @graph.has_stretch(stretch)
        _ = confirm(rows, stretch, at, lay)
        learn_switch(edit @predictor, edit @visits, edit junction, id, guess, guess.choice)
        if kind is :indirect_call { @returns.push(id) }
      } else if kind is :open_return {
        if @predictor.laps.end >= stop { fail Stop {} }
        stretch = junctions[@returns.guess()].second
        prove @graph.has_stretch(stretch)
        _ = confirm(rows, stretch, at, lay)
        stop -= 1
        @returns.pop()
      } else {
        if kind is :dead_end { fail Stop {} }
        stretch = junction.first
        prove @graph.has_stretch(stretch)
        _ = confirm(rows, stretch, at, lay)
        if kind is :direct_call { @returns.push(id) }
        if kind is :fixed_return { @returns.pop() }
      }

      // Whatever the junction was, it has guessed and learned as lessons.stet says.
      prove knows(@predictor, junctions, @returns).has_guessed(before, @graph, id, stretch)
      (id, kind, at) = (stretch.end, stretch.end_kind, at + stretch.size)
    }
  } catch _ {}

  glide = Glide { junction: id, kind, at, guesses: spare + stop - @predictor.laps.end }
}

// Lays a stretch that has been guessed, and says that the guess is right unless it fails.
inline fn confirm(rows: [Row], guess: Stretch, at: Size, lay: fn(Size, Row, Size) -> Bool) -> Bool
    fails Stop {
  if not lay(at, rows[guess.row], guess.size) { fail Stop {} }
  if guess.size > row_size and not lay(at + row_size, rows[guess.row + 1], guess.size - row_size) {
    fail Stop {}
  }

  true
}
