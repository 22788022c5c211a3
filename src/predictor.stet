// All that's learned along a path. Both ends call the same methods here in the same order, which is
// what keeps their guesses alike.

import ./code_map { BlockId, CodeMap, ListId, nowhere }
import ./history { ForkRecord, History, SwitchRecord }
import ./laps { Laps }
import ./loop_counter { LoopCounter }
import ./return_stack { ReturnStack }
import ./trip_table { TripTable }

const max_lead = 7

type Lead = u8 where it <= max_lead

type Branch<Record> {
  record: Record,
  counter: LoopCounter,
  // How far the history tables are ahead of the counter, in the guesses that they've disagreed on.
  history_lead: Lead = 0,
}

// Where a path was when it left the map, and what its branches had just done.
type Bookmark { block: BlockId = nowhere, outcomes: u64 = 0 }

pub type Predictor {
  pub returns: ReturnStack,
  history: History,
  trips: TripTable,
  pub laps: Laps,
  forks: List<Branch<ForkRecord>>,
  switches: List<Branch<SwitchRecord>>,
  bookmark: Bookmark = Bookmark {},
}

pub fn Predictor.new(map: CodeMap) -> Predictor {
  Predictor {
    returns: ReturnStack.new(),
    history: History.new(map.most_choices),
    trips: TripTable.new(),
    laps: Laps.new(),
    forks: List.filled_by(map.fork_count, n => Branch {
      record: ForkRecord.new(),
      counter: LoopCounter.new(2 * n),
    }),
    switches: List.filled_by(map.list_count(), n => Branch {
      record: SwitchRecord.new(),
      counter: LoopCounter.new(2 * n + 1),
    }),
  }
}

// Guesses which way a fork goes, as 0 for its lower successor or 1 for its higher. `settle` is
// given the guess and returns the truth, which is learned and returned. The encoder has the truth
// from the path, and the decoder from the stream.
pub inline fn Predictor.fork<E>(edit self, number: u32, settle: fn(u32) -> u32 fails E) -> u32
    fails E {
  edit branch = @forks[number]
  choice = if @laps.guess(2) is some(by_lap) {
    @laps.watch(by_lap, settle)
  } else if branch.counter.is_certain() {
    @laps.watch(branch.counter.guess(), settle)
  } else {
    @history.fork(number, edit branch.record, by_history => {
      arbitrate(
        by_history,
        branch.counter,
        edit branch.history_lead,
        guess => @laps.watch(guess, settle),
      )
    })
  }

  @history.note_fork(edit branch.record, choice)
  branch.counter.learn(choice, edit @trips)
  choice
}

// Does the same for a switch, whose successors are numbered from 0 up to `choices`.
pub inline fn Predictor.switch<E>(
  edit self,
  list: ListId,
  choices: Int,
  settle: fn(u32) -> u32 fails E,
) -> u32 fails E {
  edit branch = @switches[list]
  choice = @history.switch(list, edit branch.record, choices, by_history => {
    arbitrate(
      by_history,
      branch.counter,
      edit branch.history_lead,
      guess => @laps.watch(@laps.guess(choices) else guess, settle),
    )
  })

  branch.counter.learn(choice, edit @trips)
  choice
}

// Notes that the path is leaving the map from `block`, before that block's exit has been taken.
// There's nothing to come back to at a dead end, so that leaves the last bookmark as it is.
pub fn Predictor.interrupt(edit self, map: CodeMap, block: BlockId) {
  if map.exit(block) is not :dead_end {
    @bookmark = Bookmark { block, outcomes: replace(edit @history.outcomes, 0) }
  }
}

// Changes places with the bookmark, so doing this twice does nothing.
pub fn Predictor.resume(edit self, edit block: BlockId) {
  swap(edit block, edit @bookmark.block)
  swap(edit @history.outcomes, edit @bookmark.outcomes)
}

// Settles the history tables' guess, or the counter's if it has the better record.
inline fn arbitrate<E>(
  by_history: u32,
  counter: LoopCounter,
  edit history_lead: Lead,
  settle: fn(u32) -> u32 fails E,
) -> u32 fails E {
  by_counter = counter.guess()
  if not counter.is_trusted() or by_counter == by_history { return settle(by_history) }

  choice = settle(if history_lead > max_lead / 2 { by_history } else { by_counter })
  if choice == by_history {
    history_lead = min(history_lead + 1, max_lead)
  } else if choice == by_counter {
    history_lead /= 2
  }

  choice
}
