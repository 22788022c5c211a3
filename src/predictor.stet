// All that's learned along a path. Both ends call the same methods here in the same order, which is
// what keeps their guesses alike.

import ./code_map { CodeMap, ListId }
import ./history { ForkRecord, History, SwitchRecord }
import ./return_stack { ReturnStack }

pub type Predictor {
  pub returns: ReturnStack,
  history: History,
  forks: List<ForkRecord>,
  switches: List<SwitchRecord>,
}

pub fn Predictor.new(map: CodeMap) -> Predictor {
  Predictor {
    returns: ReturnStack.new(),
    history: History.new(),
    forks: List.filled(map.fork_count, ForkRecord.new()),
    switches: List.filled(map.list_count(), SwitchRecord.new()),
  }
}

// Guesses whether a fork takes its higher successor. `settle` is given the guess and returns the
// truth, which is learned and returned. The encoder has the truth from the path, and the decoder
// from the stream.
pub inline fn Predictor.fork<E>(edit self, number: u32, settle: fn(Bool) -> Bool fails E) -> Bool
    fails E {
  @history.fork(number, edit @forks[number], settle)
}

// Does the same for a switch, whose successors are numbered from 0 up to `choices`.
pub inline fn Predictor.switch<E>(
  edit self,
  list: ListId,
  choices: Int,
  settle: fn(u32) -> u32 fails E,
) -> u32 fails E {
  @history.switch(list, edit @switches[list], choices, settle)
}
