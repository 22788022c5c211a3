// Every way to leave a fork or a switch. Besides teaching the predictor, there are two duties.
// - The branch is added to the walk's visits, or `Walk.restart` wouldn't forget what was learned.
// - The laps are told of a miss, which is when they look for another period.
//
// The encoder and the decoder call the methods, which do both. A glide never misses, and has
// borrowed the junctions, so it calls the functions behind those with just the fields they change.

part of walk

// Leaves a fork, and returns the stretch that it takes. `is_right` is given the block that's
// guessed, and says whether the path goes there.
pub inline fn Walk.leave_fork(edit self, id: JunctionId, is_right: fn(BlockId) -> Bool) -> Stretch {
  proved require @is_sound(), @graph.is_fork(id), @predictor.laps.end < last_end

  var was_right = true
  stretch = learn_fork(edit @predictor, edit @visits, edit @junctions[id], id, true, guess => {
    was_right = is_right(@graph.first_step(guess))
    was_right
  })

  if not was_right { @predictor.laps.note_miss() }
  stretch
}

// Leaves a switch by this choice. `guess` is from `Predictor.guess_switch`.
pub inline fn Walk.leave_switch(edit self, id: JunctionId, guess: SwitchGuess, choice: u32) {
  proved require @is_sound(), @graph.is_switch(id), @predictor.laps.end < last_end
  proved require choice < @graph.list_size(@junctions[id].number)

  learn_switch(edit @predictor, edit @visits, edit @junctions[id], id, guess, choice)
  if choice != guess.choice { @predictor.laps.note_miss() }
}

// Replaces what's known of a branch that a rehearsal has left, and so is already among the visits.
pub inline fn Walk.revise(edit self, id: JunctionId, junction: Junction) {
  @junctions[id] = junction
}

// This and the next are the general ways. `has_lap` and `is_right` are as for `Predictor.fork`.
inline fn learn_fork<E>(
  edit predictor: Predictor,
  edit visits: Visits,
  edit fork: Junction,
  id: JunctionId,
  has_lap: Bool,
  is_right: fn(Stretch) -> Bool fails E,
) -> Stretch fails E {
  visits.add_fork(id)
  predictor.fork(edit fork, has_lap, is_right)
}

inline fn learn_switch(
  edit predictor: Predictor,
  edit visits: Visits,
  edit switch: Junction,
  id: JunctionId,
  guess: SwitchGuess,
  choice: u32,
) {
  visits.add_switch(id)
  predictor.learn_switch(edit switch, guess, choice)
}

// The rest are a glide's short ways. For speed, they don't add a fork to the visits if its loop
// counter shows that it's there. A new counter isn't certain and expects the exit, and each of
// these requires one that's otherwise.

// Takes the usual way out of a fork that `Predictor.is_easy`.
inline fn learn_easy_fork(
  edit predictor: Predictor,
  edit visits: Visits,
  edit fork: Junction,
  id: JunctionId,
  has_lap: Bool,
) -> Stretch {
  proved require has_lap or not fork.counter.expects_exit()

  if has_lap { visits.add_fork(id) }
  predictor.take_usual(edit fork)
}

// Takes the exit that a loop's counter expects, after a spin.
inline fn learn_loop_exit(edit predictor: Predictor, edit fork: Junction) -> Stretch {
  proved require fork.counter.is_certain()

  predictor.take_exit(edit fork)
}

// Makes many passes at once of a loop whose only junction is its fork, and returns the place after
// them.
inline fn spin(
  edit predictor: Predictor,
  edit fork: Junction,
  rows: [Row],
  from: Size,
  limit: Size,
  stop: Int,
  lay: fn(Size, Row, Size) -> Bool,
) -> Size {
  proved require predictor.laps.period == 0, fork.counter.is_certain()
  proved require from < limit, predictor.laps.end <= stop <= last_end
  proved require fork.first.size > 0, fork.first.stride > 0, fork.first.row + 1 < rows.size
  claim terminates
  claim predictor.has_noted(predictor.laps.end - old predictor.laps.end, old predictor)
  claim old predictor.laps.end <= predictor.laps.end <= stop and result <= limit
  claim predictor.laps.end - old predictor.laps.end <= result - from
  claim predictor.switches == old predictor.switches and fork.has_ways_of(old fork)

  // It only makes passes that the loop counter expects.
  claim predictor.laps.end - old predictor.laps.end
    <= min(max_run, (old fork).counter.passes_left())
  claim identical(
    (predictor, fork),
    (old predictor).after_passes(old fork, predictor.laps.end - old predictor.laps.end),
  )

  Stretch { row, size, stride, .. } = fork.first
  front = rows[row]
  back = rows[row + 1]
  var passes = Int(fork.counter.passes_left()), end = from + passes * size
  if passes > max_run or end > limit or predictor.laps.end + passes > stop {
    passes = min(min(passes, max_run), min(stop - predictor.laps.end, (limit - from) / size))
    end = from + passes * size
  }

  var at = from
  while at < end {
    if not (lay(at, front, end - at) and lay(at + row_size, back, max(end - at - row_size, 0))) {
      (passes, end) = ((at - from) / size, at)
      break
    }

    at += stride
  }

  predictor.take_passes(edit fork, passes)
  end
}
