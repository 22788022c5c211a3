// Guesses forks and switches. Both ends call the same methods here in the same order, which is what
// keeps their guesses alike.

import ./candidates { Candidate }
import ./graph { Exit, Graph, Stretch }
import ./history { History, Record }
import ./laps { Laps, max_run }
import ./loop_counter { LoopCounter }
import ./trip_table { TripTable }

// A junction's exit and what has been learned about it, in 64 bytes. A fork's stretches change
// places as needed, so that the first is the usual one.
pub data Junction {
  first: Stretch,
  second: Stretch,
  number: u32,
  record: Record = Record.new(),
  counter: LoopCounter = LoopCounter.new(),
}

pub fn Junction.new(exit: Exit) -> Junction {
  Junction { first: exit.first, second: exit.second, number: exit.number }
}

// What else has been learned about a switch. `usual` and `exit` are its loop counter's choices.
pub data Switch { usual: u32 = 0, exit: u32 = 0, candidate: Candidate = Candidate {} }

pub data Predictor { history: History, trips: TripTable, laps: Laps, switches: List<Switch> }

pub fn Predictor.new(graph: Graph) -> Predictor {
  Predictor {
    history: History.new(graph.most_choices),
    trips: TripTable.new(),
    laps: Laps.new(),
    switches: List.filled(graph.list_count(), Switch {}),
  }
}

// Guesses which way a fork goes. `is_right` is given the guess and says whether it is, which the
// encoder knows from the path and the decoder from the stream. The truth is learned and returned.
// If `is_right` fails, nothing has changed. After a wrong guess, call `laps.note_miss`.
pub inline fn Predictor.fork<E>(
  edit self,
  edit fork: Junction,
  is_right: fn(Stretch) -> Bool fails E,
) -> Stretch fails E {
  var is_exit = false
  if @laps.guess(2) is some(by_lap) {
    is_exit = settle(fork, by_lap != u32(fork.first.is_high), is_right)
  } else if fork.counter.is_certain() {
    is_exit = settle(fork, fork.counter.expects_exit(), is_right)
  } else {
    weighing = @history.weigh(fork.number, fork.record)
    by_history = (weighing.sum > 0) != fork.first.is_high
    is_disputed = fork.counter.is_trusted() and fork.counter.expects_exit() != by_history
    is_exit = settle(fork, by_history != (is_disputed and not fork.record.is_ahead()), is_right)
    if is_disputed {
      if is_exit == by_history { fork.record.win() } else { fork.record.lose() }
    }

    @history.learn_fork(weighing, edit fork.record, fork.first.is_high != is_exit)
  }

  if is_exit { @take_exit(edit fork) } else { @take_usual(edit fork) }
}

// Returns how many times running the fork would be guessed to go its usual way, if no other branch
// came between. It may say fewer, and at most `max_run`.
pub inline fn Predictor.sure_passes(self, fork: Junction) -> Int {
  if fork.counter.is_certain() and not @laps.is_following() {
    Int(min(fork.counter.passes_left(), max_run))
  } else {
    0
  }
}

// Learns that up to that many of those guesses were right.
pub inline fn Predictor.take_passes(edit self, edit fork: Junction, passes: Int) {
  require 0 <= passes <= max_run

  @history.note_run(edit fork.record, fork.first.is_high, passes)
  @laps.note_run(fork.first.is_high, passes)
  fork.counter.add_passes(u32(passes))
}

// Returns whether the fork takes its exit.
inline fn settle<E>(
  fork: Junction,
  guesses_exit: Bool,
  is_right: fn(Stretch) -> Bool fails E,
) -> Bool fails E {
  if guesses_exit { is_right(fork.second) } else { not is_right(fork.first) }
}

inline fn Predictor.take_usual(edit self, edit fork: Junction) -> Stretch {
  @note_fork(edit fork.record, fork.first.is_high)
  fork.counter.add_passes(1)
  fork.first
}

inline fn Predictor.take_exit(edit self, edit fork: Junction) -> Stretch {
  @note_fork(edit fork.record, fork.second.is_high)
  if fork.counter.turns_around() {
    swap(edit fork.first, edit fork.second)
    return fork.first
  }

  fork.counter.end_trip(fork.number *% 2, true, edit @trips)
  fork.second
}

inline fn Predictor.note_fork(edit self, edit record: Record, is_high: Bool) {
  @history.note_fork(edit record, is_high)
  @laps.note(u32(is_high))
}

// Does the same for a switch, whose successors are numbered from 0 up to `choices`. `correct` is
// given the guess, and returns the truth.
pub inline fn Predictor.switch<E>(
  edit self,
  edit junction: Junction,
  choices: Int,
  correct: fn(u32) -> u32 fails E,
) -> u32 fails E {
  edit switch = @switches[junction.number]
  vote = @history.vote(junction.number, junction.record, switch.candidate, choices)
  by_counter = if junction.counter.expects_exit() { switch.exit } else { switch.usual }
  is_disputed = junction.counter.is_trusted() and by_counter != vote.choice
  guess = if is_disputed and not junction.record.is_ahead() { by_counter } else { vote.choice }
  choice = correct(@laps.guess(choices) else guess)

  if is_disputed and choice == vote.choice { junction.record.win() }
  if is_disputed and choice == by_counter { junction.record.lose() }
  switch.candidate = switch.candidate.after(choice)
  @history.learn_switch(vote, edit junction.record, choice)
  @laps.note(choice)
  if choice == switch.usual {
    junction.counter.add_passes(1)
  } else if junction.counter.turns_around() {
    (switch.usual, switch.exit) = (choice, 0)
  } else {
    junction.counter.end_trip(junction.number *% 2 +% 1, choice == switch.exit, edit @trips)
    switch.exit = choice
  }

  choice
}
