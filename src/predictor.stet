// Guesses forks and switches. Both ends call the same methods here in the same order, which is what
// keeps their guesses alike.

part proofs/predictor

import ./candidates { Candidate }
import ./graph { Exit, Graph, Stretch }
import ./history { History, Record, Vote }
import ./laps { Laps, last_end, max_run }
import ./loop_counter { LoopCounter }
import ./trip_table { TripTable }

// A junction's exit and what has been learned about it, in 64 bytes. A fork's stretches change
// places as needed, so that the first is the usual one.
pub data Junction {
  first: Stretch,
  second: Stretch,
  number: u32,
  record: Record = Record.new(),
  counter: LoopCounter = LoopCounter.new(),
}

pub fn Junction.new(exit: Exit) -> Junction {
  Junction { first: exit.first, second: exit.second, number: exit.number }
}

pub fn Junction.forget(edit self) {
  self = Junction { first: @first, second: @second, number: @number }
}

pub spec fn Junction.fits(self, graph: Graph, id: Int) -> Bool {
  graph.fits(id, @first, @second, @number)
}

// Whether it has the same ways out as it had before, in either order.
pub spec fn Junction.has_ways_of(self, before: Junction) -> Bool {
  @number == before.number
    and ((@first == before.first and @second == before.second)
      or (@first == before.second and @second == before.first))
}

// Sets its loop counter apart from all others.
pub inline fn Junction.owner(self, is_switch: Bool) -> u32 { @number *% 2 +% u32(is_switch) }

// A switch's part of `Graph.arms`, and what else has been learned about it. `usual` and `exit` are
// its loop counter's choices.
pub data Switch {
  first_arm: Size,
  choices: u32,
  usual: u32 = 0,
  exit: u32 = 0,
  candidate: Candidate = Candidate {},
}

pub fn Switch.forget(edit self) { self = Switch { first_arm: @first_arm, choices: @choices } }

// Whether it's that of this list, and can only guess a block that's in it.
pub spec fn Switch.fits(self, graph: Graph, number: Int) -> Bool {
  graph.list_starts.get(number) == @first_arm
    and @choices == graph.list_size(number)
    and @is_sound()
}

spec fn Switch.is_sound(self) -> Bool {
  max(@usual, max(@exit, @candidate.choice)) < max(@choices, 1)
}

pub data Predictor { history: History, trips: TripTable, laps: Laps, switches: List<Switch> }

pub spec fn Predictor.fits(self, graph: Graph) -> Bool {
  @switches.size == graph.list_starts.size - 1
    and every number, switch in @switches { switch.fits(graph, number) }
}

// Whether it has noted this many more choices, on the same lap.
pub spec fn Predictor.has_noted(self, choices: Int, before: Predictor) -> Bool {
  @laps.end == before.laps.end + choices and @laps.period == before.laps.period
}

pub fn Predictor.new(graph: Graph) -> Predictor {
  proved require graph.is_valid()
  claim result.fits(graph)

  Predictor {
    history: History.new(),
    trips: TripTable.new(),
    laps: Laps.new(),
    switches: List.filled_by(graph.list_count(), n => Switch {
      first_arm: graph.list_starts[n],
      choices: u32(graph.list(u32(n)).size),
    }),
  }
}

// Forgets all that it has learned, apart from what's in `switches`.
pub fn Predictor.forget_tables(edit self) {
  @history = History.new()
  @trips = TripTable.new()
  @laps = Laps.new()
}

// These say what `fork` guesses and learns, without its short ways.
pub spec fn Predictor.guesses_exit(self, fork: Junction) -> Bool {
  if @laps.guess(2) is some(by_lap) { return by_lap != u32(fork.first.is_high) }
  if fork.counter.is_certain() or (fork.counter.is_trusted() and not fork.record.is_ahead()) {
    return fork.counter.expects_exit()
  }

  (@history.weigh(fork.number, fork.record).sum > 0) != fork.first.is_high
}

pub spec fn Predictor.after_fork(self, before: Junction, is_exit: Bool) -> (Predictor, Junction) {
  opaque

  require @laps.end < last_end

  var predictor = self, fork = before
  if @laps.guess(2) is none and not fork.counter.is_certain() {
    weighing = @history.weigh(fork.number, fork.record)
    by_history = (weighing.sum > 0) != fork.first.is_high
    if fork.counter.is_trusted() and fork.counter.expects_exit() != by_history {
      if is_exit == by_history { fork.record.win() } else { fork.record.lose() }
    }

    is_high = if is_exit { fork.second.is_high } else { fork.first.is_high }
    predictor.history.learn_fork(weighing, edit fork.record, is_high)
  }

  if is_exit { _ = predictor.take_exit(edit fork) } else { _ = predictor.take_usual(edit fork) }
  (predictor, fork)
}

pub spec fn Predictor.after_passes(self, before: Junction, passes: Int) -> (Predictor, Junction) {
  opaque

  require 0 <= passes <= max_run, @laps.end + passes <= last_end

  var predictor = self, fork = before
  predictor.take_passes(edit fork, passes)
  (predictor, fork)
}

// Guesses which way a fork goes. `is_right` is given the guess and says whether it is, which the
// encoder knows from the path and the decoder from the stream. The truth is learned and returned.
// If `is_right` fails, nothing has changed. leaving.stet does the rest of leaving a fork.
//
// Passing false for `has_lap` is quicker, if no lap is being followed.
pub inline fn Predictor.fork<E>(
  edit self,
  edit fork: Junction,
  has_lap: Bool,
  is_right: fn(Stretch) -> Bool fails E,
) -> Stretch fails E {
  proved require @laps.end < last_end
  claim if succeeds {
    @has_noted(1, old self)
      and @switches == old @switches
      and fork.has_ways_of(old fork)
      and (result == old fork.first or result == old fork.second)
  } else {
    identical(self, old self) and fork == old fork
  }

  claim if succeeds
      and (has_lap or not (old @laps).is_following())
      and old fork.first != old fork.second {
    identical((self, fork), (old self).after_fork(old fork, result == old fork.second))
  }

  if has_lap and @laps.guess(2) is some(by_lap) {
    return @settle(edit fork, by_lap != u32(fork.first.is_high), is_right)
  }

  if fork.counter.is_certain() {
    return @settle(edit fork, fork.counter.expects_exit(), is_right)
  }

  weighing = @history.weigh(fork.number, fork.record)
  by_history = (weighing.sum > 0) != fork.first.is_high
  var is_exit = false
  if fork.counter.is_trusted() and fork.counter.expects_exit() != by_history {
    is_exit = takes_exit(fork, by_history == fork.record.is_ahead(), is_right)
    if is_exit == by_history { fork.record.win() } else { fork.record.lose() }
  } else {
    is_exit = takes_exit(fork, by_history, is_right)
  }

  if is_exit {
    @history.learn_fork(weighing, edit fork.record, fork.second.is_high)
    @take_exit(edit fork)
  } else {
    @history.learn_fork(weighing, edit fork.record, fork.first.is_high)
    @take_usual(edit fork)
  }
}

inline fn Predictor.settle<E>(
  edit self,
  edit fork: Junction,
  guesses_exit: Bool,
  is_right: fn(Stretch) -> Bool fails E,
) -> Stretch fails E {
  proved require @laps.end < last_end

  if takes_exit(fork, guesses_exit, is_right) {
    @take_exit(edit fork)
  } else {
    @take_usual(edit fork)
  }
}

// Returns the truth, given the guess.
inline fn takes_exit<E>(
  fork: Junction,
  guesses_exit: Bool,
  is_right: fn(Stretch) -> Bool fails E,
) -> Bool fails E {
  if guesses_exit { is_right(fork.second) } else { not is_right(fork.first) }
}

// Whether it's sure of a loop that has no other junction, unless a lap overrules it.
pub inline fn Junction.can_spin(self) -> Bool { @first.stride != 0 and @counter.is_certain() }

// Does what `take_usual` does, several times over.
pub inline fn Predictor.take_passes(edit self, edit fork: Junction, passes: Int) {
  require 0 <= passes <= max_run
  proved require @laps.end + passes <= last_end
  claim @has_noted(passes, old self) and @switches == old @switches and fork.has_ways_of(old fork)

  @history.push_outcomes(edit fork.record, fork.first.is_high, passes)
  @laps.note_run(fork.first.is_high, passes)
  fork.counter.add_passes(u32(passes))
}

// Whether the fork would be guessed to go its usual way, and `take_usual` is all there is to learn
// if it does. Most forks are like that. It may say false of one that is.
pub inline fn Predictor.is_easy(self, fork: Junction, has_lap: Bool) -> Bool {
  if has_lap { return @laps.guess(2) == u32(fork.first.is_high) }
  not fork.counter.expects_exit()
    and (fork.counter.is_certain()
      or @history.weigh(fork.number, fork.record).is_sure_of(fork.first.is_high))
}

// This and the next learn which way a fork has gone, and return that stretch. They leave the
// history tables' weights as they are.
pub inline fn Predictor.take_usual(edit self, edit fork: Junction) -> Stretch {
  proved require @laps.end < last_end
  claim never panics
  claim @has_noted(1, old self) and @switches == old @switches and fork.has_ways_of(old fork)
  claim result == old fork.first

  @log_choice(edit fork.record, fork.first.is_high)
  fork.counter.add_passes(1)
  fork.first
}

pub inline fn Predictor.take_exit(edit self, edit fork: Junction) -> Stretch {
  proved require @laps.end < last_end
  claim never panics
  claim @has_noted(1, old self) and @switches == old @switches and fork.has_ways_of(old fork)
  claim result == old fork.second

  @log_choice(edit fork.record, fork.second.is_high)
  if fork.counter.repeats_trip(fork.owner(false), @trips) { return fork.second }
  if fork.counter.turns_around() {
    swap(edit fork.first, edit fork.second)
    return fork.first
  }

  // With two successors, a trip that's as long as expected always has the expected exit.
  fork.counter.end_trip(fork.owner(false), true, edit @trips)
  fork.second
}

// Adds a fork's choice to the history tables' contexts, and to the log that laps are found in.
inline fn Predictor.log_choice(edit self, edit record: Record, is_high: Bool) {
  proved require @laps.end < last_end

  @history.push_outcome(edit record, is_high)
  @laps.note(u32(is_high))
}

// A guess of a switch, and what its loop counter and the history tables each said. The choices are
// counted from `first_arm` in `Graph.arms`.
pub type SwitchGuess {
  pub readonly choice: u32,
  pub readonly first_arm: Size,
  vote: Vote,
  by_counter: u32,
  is_disputed: Bool,
}

// This and the next do what `fork` does, for a switch.
pub inline fn Predictor.guess_switch(self, junction: Junction, has_lap: Bool) -> SwitchGuess {
  proved require junction.number < @switches.size, @switches[junction.number].is_sound()
  claim never panics
  claim result.first_arm == @switches[junction.number].first_arm
  claim result.choice < max(@switches[junction.number].choices, 1)

  switch = @switches[junction.number]
  vote = @history.vote(junction.number, junction.record, switch.candidate, switch.choices)
  by_counter = if junction.counter.expects_exit() { switch.exit } else { switch.usual }
  is_disputed = junction.counter.is_trusted() and by_counter != vote.choice
  guess = if is_disputed and not junction.record.is_ahead() { by_counter } else { vote.choice }
  choice = if has_lap { @laps.guess(switch.choices) else guess } else { guess }
  SwitchGuess { choice, first_arm: switch.first_arm, vote, by_counter, is_disputed }
}

pub inline fn Predictor.learn_switch(
  edit self,
  edit junction: Junction,
  guess: SwitchGuess,
  choice: u32,
) {
  proved require junction.number < @switches.size, choice < @switches[junction.number].choices
  proved require @laps.end < last_end
  claim never panics
  claim @has_noted(1, old self) and junction.has_ways_of(old junction)
  claim junction.second == old junction.second
  claim every graph: Graph {
    if (old self).fits(graph) { @fits(graph) }
  }

  SwitchGuess { vote, by_counter, is_disputed, .. } = guess
  edit switch = @switches[junction.number]
  if is_disputed and choice == vote.choice { junction.record.win() }
  if is_disputed and choice == by_counter { junction.record.lose() }
  switch.candidate = switch.candidate.after(choice)
  @history.learn_switch(vote, edit junction.record, choice)
  @laps.note(choice)
  if choice == switch.usual {
    junction.counter.add_passes(1)
  } else if junction.counter.turns_around() {
    (switch.usual, switch.exit) = (choice, 0)
  } else {
    junction.counter.end_trip(junction.owner(true), choice == switch.exit, edit @trips)
    switch.exit = choice
  }
}
