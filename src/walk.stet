// A walk along the map, with all that has been learned on it.

import ./code_map { BlockId, nowhere }
import ./graph { Graph, JunctionId, Kind, Stretch, max_stretch }
import ./predictor { Junction, Predictor }
import ./return_stack { ReturnStack }

// Where a path was when it left the map, and what its branches had just done.
type Bookmark { block: BlockId = nowhere, outcomes: u64 = 0 }

pub type Walk {
  pub readonly graph: Frozen<Graph>,
  pub block: BlockId = nowhere,
  pub junctions: List<Junction>,
  pub predictor: Predictor,
  // It holds the junctions that made the calls.
  pub returns: ReturnStack = ReturnStack.new(),
  bookmark: Bookmark = Bookmark {},
}

pub fn Walk.new(take graph: Frozen<Graph>) -> Walk {
  Walk {
    junctions: graph.exits.map(exit => Junction.new(exit)),
    predictor: Predictor.new(graph),
    graph,
  }
}

// Notes that the path is leaving the map from its block, before that block's exit has been taken.
// There's nothing to come back to at a dead end, so that leaves the last bookmark as it is.
pub fn Walk.interrupt(edit self) {
  if @graph.kind(@block) is not :dead_end {
    @bookmark = Bookmark { block: @block, outcomes: replace(edit @predictor.history.outcomes, 0) }
  }
}

// Changes places with the bookmark, so doing this twice does nothing.
pub fn Walk.resume(edit self) {
  swap(edit @block, edit @bookmark.block)
  swap(edit @predictor.history.outcomes, edit @bookmark.outcomes)
}

pub inline fn Walk.return_guess(self) -> Stretch { @junctions[@returns.guess()].second }

// How far a glide has got: the junction that it's at, its place among the caller's steps, and how
// many more guesses it may make.
pub data Glide { junction: JunctionId, kind: Kind, at: Size, guesses: Int }

type Stop {}

// Goes from junction to junction by its own guesses, as long as they're right. This is the inner
// loop of both ends.
//
// `lay` is given a place and the steps that would go there, which are the first so many of a row of
// `max_stretch`. If it returns false, the glide stops at the junction before them. It also stops at
// a dead end, when it needs a guess and has none left, or once it has come to `limit`.
pub inline fn Walk.glide(
  edit self,
  start: Glide,
  limit: Size,
  lay: fn(Size, [BlockId], Size) -> Bool,
) -> Glide {
  var glide = start
  while glide.at < limit {
    if glide.kind is :fork and @junctions[glide.junction].first.stride != 0 {
      @spin(edit glide, limit, lay)
      if glide.at >= limit { break }
    }

    at = glide.at
    stretch = @take_guess(glide.junction, glide.kind, edit glide.guesses, (steps, guess) => {
      if not lay(at, steps[guess.start..guess.start + max_stretch], guess.size) { fail Stop {} }
    }) catch _ {
      break
    }

    (glide.junction, glide.kind) = (stretch.end, stretch.end_kind)
    glide.at += stretch.size
  }

  glide
}

// Makes many passes at once of a loop whose only junction is its fork.
inline fn Walk.spin(
  edit self,
  edit glide: Glide,
  limit: Size,
  lay: fn(Size, [BlockId], Size) -> Bool,
) {
  edit fork = @junctions[glide.junction]
  Stretch { start, size, stride, .. } = fork.first
  row = @graph.steps[start..start + max_stretch]
  var passes = min(@predictor.sure_passes(fork), glide.guesses)
  if passes * size > limit - glide.at { passes = (limit - glide.at) / size }

  end = glide.at + passes * size
  var at = glide.at
  while at < end and lay(at, row, min(stride, end - at)) { at += stride }
  if at < end { passes = (at - glide.at) / size }

  @predictor.take_passes(edit fork, passes)
  glide.at += passes * size
  glide.guesses -= passes
}

// Leaves a junction by the stretch that it guesses, unless `confirm` fails on that.
inline fn Walk.take_guess(
  edit self,
  id: JunctionId,
  kind: Kind,
  edit guesses: Int,
  confirm: fn([BlockId], Stretch) fails Stop,
) -> Stretch fails Stop {
  edit junction = @junctions[id]

  // Most junctions are forks, and testing for one is quicker than the jump table of a match.
  if kind is :fork {
    if guesses <= 0 { fail Stop {} }
    stretch = @predictor.fork(edit junction, guess => {
      confirm(@graph.steps, guess)
      true
    })

    guesses -= 1
    return stretch
  }

  match kind {
    :fork | :straight | :dead_end => fail Stop {}
    :waypoint | :direct_call | :fixed_return => {
      confirm(@graph.steps, junction.first)
      if kind is :direct_call { @returns.push(id) }
      if kind is :fixed_return { @returns.pop() }
      junction.first
    }
    :switch | :indirect_call => {
      if guesses <= 0 { fail Stop {} }
      number = junction.number
      choice = @predictor.switch(edit junction, @graph.list(number).size, guess => {
        confirm(@graph.steps, @graph.arm(number, guess))
        guess
      })

      guesses -= 1
      if kind is :indirect_call { @returns.push(id) }
      @graph.arm(number, choice)
    }
    :open_return => {
      if guesses <= 0 { fail Stop {} }
      stretch = @return_guess()
      confirm(@graph.steps, stretch)
      guesses -= 1
      @returns.pop()
      stretch
    }
  }
}
