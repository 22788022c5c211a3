// Guesses forks and switches. Both ends call the same methods here in the same order, which is what
// keeps their guesses alike.

import ./candidates { Candidate }
import ./graph { Exit, Graph, Stretch }
import ./history { History, Record }
import ./laps { Laps, max_run }
import ./loop_counter { LoopCounter }
import ./trip_table { TripTable }

// A junction's exit and what has been learned about it, in 64 bytes. A fork's stretches change
// places as needed, so that the first is the usual one.
pub data Junction {
  first: Stretch,
  second: Stretch,
  number: u32,
  record: Record = Record.new(),
  counter: LoopCounter = LoopCounter.new(),
}

pub fn Junction.new(exit: Exit) -> Junction {
  Junction { first: exit.first, second: exit.second, number: exit.number }
}

// Sets its loop counter apart from all others.
pub inline fn Junction.owner(self, is_switch: Bool) -> u32 { @number *% 2 +% u32(is_switch) }

// A switch's part of `Graph.arms`, and what else has been learned about it. `usual` and `exit` are
// its loop counter's choices.
pub data Switch {
  first_arm: Size,
  choices: u32,
  usual: u32 = 0,
  exit: u32 = 0,
  candidate: Candidate = Candidate {},
}

pub data Predictor { history: History, trips: TripTable, laps: Laps, switches: List<Switch> }

pub fn Predictor.new(graph: Graph) -> Predictor {
  Predictor {
    history: History.new(graph.most_choices),
    trips: TripTable.new(),
    laps: Laps.new(graph.most_choices),
    switches: List.filled_by(graph.list_count(), n => Switch {
      first_arm: graph.list_starts[n],
      choices: u32(graph.list(u32(n)).size),
    }),
  }
}

// Guesses which way a fork goes. `is_right` is given the guess and says whether it is, which the
// encoder knows from the path and the decoder from the stream. The truth is learned and returned.
// If `is_right` fails, nothing has changed. After a wrong guess, call `laps.note_miss`.
//
// Passing false for `has_lap` is quicker, if no lap is being followed.
pub inline fn Predictor.fork<E>(
  edit self,
  edit fork: Junction,
  has_lap: Bool,
  is_right: fn(Stretch) -> Bool fails E,
) -> Stretch fails E {
  if has_lap and @laps.guess(2) is some(by_lap) {
    return @settle(edit fork, by_lap != u32(fork.first.is_high), is_right)
  }

  if fork.counter.is_certain() {
    return @settle(edit fork, fork.counter.expects_exit(), is_right)
  }

  weighing = @history.weigh(fork.number, fork.record)
  by_history = (weighing.sum > 0) != fork.first.is_high
  var is_exit = false
  if fork.counter.is_trusted() and fork.counter.expects_exit() != by_history {
    is_exit = takes_exit(fork, by_history == fork.record.is_ahead(), is_right)
    if is_exit == by_history { fork.record.win() } else { fork.record.lose() }
  } else {
    is_exit = takes_exit(fork, by_history, is_right)
  }

  if is_exit {
    @history.learn_fork(weighing, edit fork.record, fork.second.is_high)
    @take_exit(edit fork)
  } else {
    @history.learn_fork(weighing, edit fork.record, fork.first.is_high)
    @take_usual(edit fork)
  }
}

inline fn Predictor.settle<E>(
  edit self,
  edit fork: Junction,
  guesses_exit: Bool,
  is_right: fn(Stretch) -> Bool fails E,
) -> Stretch fails E {
  if takes_exit(fork, guesses_exit, is_right) {
    @take_exit(edit fork)
  } else {
    @take_usual(edit fork)
  }
}

// Returns the truth, given the guess.
inline fn takes_exit<E>(
  fork: Junction,
  guesses_exit: Bool,
  is_right: fn(Stretch) -> Bool fails E,
) -> Bool fails E {
  if guesses_exit { is_right(fork.second) } else { not is_right(fork.first) }
}

// Whether it's sure of a loop that has no other junction, unless a lap overrules it.
pub inline fn Junction.can_spin(self) -> Bool { @first.stride != 0 and @counter.is_certain() }

// Does what `take_usual` does, several times over.
pub inline fn Predictor.take_passes(edit self, edit fork: Junction, passes: Int) {
  require 0 <= passes <= max_run

  @history.note_run(edit fork.record, fork.first.is_high, passes)
  @laps.note_run(fork.first.is_high, passes)
  fork.counter.add_passes(u32(passes))
}

// Whether the fork would be guessed to go its usual way, and `take_usual` is all there is to learn
// if it does. Most forks are like that. It may say false of one that is.
pub inline fn Predictor.is_easy(self, fork: Junction, has_lap: Bool) -> Bool {
  if has_lap { return @laps.guess(2) == u32(fork.first.is_high) }
  not fork.counter.expects_exit()
    and (fork.counter.is_certain()
      or @history.weigh(fork.number, fork.record).is_sure_of(fork.first.is_high))
}

// This and the next learn which way a fork has gone, and return that stretch. They leave the
// history tables' weights as they are.
pub inline fn Predictor.take_usual(edit self, edit fork: Junction) -> Stretch {
  @note_fork(edit fork.record, fork.first.is_high)
  fork.counter.add_passes(1)
  fork.first
}

pub inline fn Predictor.take_exit(edit self, edit fork: Junction) -> Stretch {
  @note_fork(edit fork.record, fork.second.is_high)
  if fork.counter.repeats_trip(fork.owner(false), @trips) { return fork.second }
  if fork.counter.turns_around() {
    swap(edit fork.first, edit fork.second)
    return fork.first
  }

  // With two successors, a trip that's as long as expected always has the expected exit.
  fork.counter.end_trip(fork.owner(false), true, edit @trips)
  fork.second
}

inline fn Predictor.note_fork(edit self, edit record: Record, is_high: Bool) {
  @history.note_fork(edit record, is_high)
  @laps.note(u32(is_high))
}

// Does what `fork` does for a switch. `correct` is given the place of its first successor in
// `Graph.arms` and the guess, which is counted from there. It returns the truth.
pub inline fn Predictor.switch<E>(
  edit self,
  edit junction: Junction,
  has_lap: Bool,
  correct: fn(Size, u32) -> u32 fails E,
) -> u32 fails E {
  edit switch = @switches[junction.number]
  vote = @history.vote(junction.number, junction.record, switch.candidate, switch.choices)
  by_counter = if junction.counter.expects_exit() { switch.exit } else { switch.usual }
  is_disputed = junction.counter.is_trusted() and by_counter != vote.choice
  guess = if is_disputed and not junction.record.is_ahead() { by_counter } else { vote.choice }
  choice =
    correct(switch.first_arm, if has_lap { @laps.guess(switch.choices) else guess } else { guess })

  if is_disputed and choice == vote.choice { junction.record.win() }
  if is_disputed and choice == by_counter { junction.record.lose() }
  switch.candidate = switch.candidate.after(choice)
  @history.learn_switch(vote, edit junction.record, choice)
  @laps.note(choice)
  if choice == switch.usual {
    junction.counter.add_passes(1)
  } else if junction.counter.turns_around() {
    (switch.usual, switch.exit) = (choice, 0)
  } else {
    junction.counter.end_trip(junction.owner(true), choice == switch.exit, edit @trips)
    switch.exit = choice
  }

  choice
}
