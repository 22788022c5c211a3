part of predictor

// Together, these two say that making passes all at once is the same as guessing and learning each.
pub proof fn no_passes_change_nothing(predictor: Predictor, fork: Junction) {
  spec after = predictor.after_passes(fork, 0)
  claim after.0.is_like(predictor) and after.1 == fork
}

pub proof fn each_pass_is_guessed(predictor: Predictor, fork: Junction, passes: Int) {
  require predictor.laps.period == 0, fork.counter.is_certain()
  require 0 <= passes < min(max_run, fork.counter.passes_left())
  require predictor.laps.end + passes < last_end

  spec fewer = predictor.after_passes(fork, passes)
  spec stepped = fewer.0.after_fork(fewer.1, false)
  spec at_once = predictor.after_passes(fork, passes + 1)
  claim not fewer.0.guesses_exit(fewer.1)
  claim at_once.0.is_like(stepped.0) and at_once.1 == stepped.1

  unfold predictor.after_passes(fork, passes + 1)
  unfold fewer.0.after_fork(fewer.1, false)
  prove fewer.1.counter.is_certain() and fewer.0.laps.period == 0
  prove at_once.1.record == stepped.1.record
}

spec fn Predictor.is_like(self, other: Predictor) -> Bool {
  @laps.is_like(other.laps)
    and identical((@history, @trips, @switches), (other.history, other.trips, other.switches))
}
