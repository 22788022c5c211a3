// Walks the map by its own guesses, apart from where the stream says that they're wrong.

import ./bad_stream { BadStream }
import ./code_map { BlockId, CodeMap, Exit, Fork, ListId, nowhere }
import ./detours { Detour, DetourReader }
import ./frames { Frame, FrameReader }
import ./predictor { Predictor }
import ./stretches { Stretch, max_stretch, stretches_of }
import ./turns { Choices, Distance, TurnReader }

// The most steps that are returned at once. They fit in a processor's first cache.
const batch_size = 4096

// How far the decoder has got through a frame.
type Script {
  steps: Size,
  steps_done: Size = 0,
  // Before the next wrong guess, or the end of the frame.
  right_guesses: Distance,
  turns: TurnReader,
  next_detour: Detour?,
  detours: DetourReader,
}

// A walk along the map, which carries on from one frame to the next.
type Walk {
  map: CodeMap,
  stretches: List<Stretch>,
  predictor: Predictor,
  block: BlockId = nowhere,
  // It has room for a whole stretch to be copied to its last place. As an array, it needs no guards
  // in the inner loop.
  batch: [BlockId; batch_size + max_stretch] = [0; batch_size + max_stretch],
}

pub type Decoder {
  input: FrameReader,
  walk: Walk,
  script: Script? = none,
  failure: BadStream? = none,
}

// Starts to read a stream that was made with `map`.
pub fn Decoder.new(take map: CodeMap) -> Decoder {
  Decoder {
    input: FrameReader.new(map.fingerprint),
    walk: Walk { stretches: stretches_of(map), predictor: Predictor.new(map), map },
  }
}

// Adds the stream's next bytes, which may be any number of them.
pub fn Decoder.push(edit self, bytes: [u8]) { @input.push(bytes) }

// Returns the path's next steps, or none if the bytes so far have no more. Once it has failed, it
// always fails.
pub fn Decoder.next(edit self) -> edit [BlockId]? fails BadStream {
  if @failure is some(failure) { fail failure }
  count = @fill_batch() catch failure {
    @failure = failure
    fail failure
  }

  if count == 0 { none } else { @walk.batch[..count] }
}

// Fails unless the whole path has been read. Call it when the bytes run out, since nothing else
// tells a stream that was cut short from one that's still arriving.
pub fn Decoder.finish(take self) fails BadStream {
  if @next() is not none { fail :unread_steps }
  if not @input.has_ended() { fail :cut_short }
}

// Returns how many steps it put in the batch. They all come from one frame, so a damaged frame
// doesn't take the steps before it with it.
fn Decoder.fill_batch(edit self) -> Size fails BadStream {
  loop {
    if edit @script is some(script) {
      count = min(script.steps - script.steps_done, batch_size)
      @walk.play(edit script, count)
      if count > 0 { return count }
    }

    frame = @input.next() else return 0
    @script = Script.new(frame)
  }
}

// Puts the script's next `count` steps in the batch.
fn Walk.play(edit self, edit script: Script, count: Size) fails BadStream {
  @predictor.laps.make_room(count)
  start = script.steps_done
  var filled = 0
  while script.next_detour is some(detour) and detour.at < start + count {
    at = detour.at - start
    if at < filled { fail :damaged }
    @follow(edit script, filled, at)
    filled = at
    match detour.route {
      :resume => @predictor.resume(edit @block)
      :go_to(target) => {
        @predictor.interrupt(@map, @block)
        @block = target
        @batch[at] = target
        filled += 1
      }
    }

    script.next_detour = script.detours.next()
  }

  @follow(edit script, filled, count)
  script.steps_done += count
  if script.steps_done == script.steps and not script.is_used_up() { fail :damaged }
}

// Fills a part of the batch with steps that stay on the map. This is the decoder's inner loop.
fn Walk.follow(edit self, edit script: Script, from: Size, to: Size) fails BadStream {
  require to <= batch_size

  if from == to { return }

  var exit = @map.exit(@block), filled: Int = from
  while filled < to {
    // Most exits are forks, and testing for one is quicker than the jump table of a match.
    stretch = if exit is :fork(fork) {
      @follow_fork(edit script, fork)
    } else {
      @take_exit(edit script, exit)
    }

    @batch[filled..filled + max_stretch].copy_from(stretch.blocks)
    filled += stretch.size
    exit = stretch.exit
  }

  // The last stretch may go on past `to`. That's harmless, since nothing is learned inside one.
  @block = @batch[to - 1]
}

// Returns the stretch that the exit leads to.
inline fn Walk.take_exit(edit self, edit script: Script, exit: Exit) -> Stretch fails BadStream {
  next = match exit {
    :dead_end => fail :damaged
    :straight(target) => target
    :fork(fork) => return @follow_fork(edit script, fork)
    :switch(list) => @follow_switch(edit script, list)
    :direct_call(target, resume) => {
      @predictor.returns.push(resume)
      target
    }
    :indirect_call(list, resume) => {
      @predictor.returns.push(resume)
      @follow_switch(edit script, list)
    }
    :fixed_return(target) => {
      @predictor.returns.pop()
      target
    }
    :open_return(list) => {
      guess = @predictor.returns.guess()
      @predictor.returns.pop()
      if script.is_guess_right() { guess } else { correct_return(@map.targets(list), edit script) }
    }
  }

  @stretches[next]
}

inline fn Walk.follow_fork(edit self, edit script: Script, fork: Fork) -> Stretch fails BadStream {
  choice = @predictor.fork(fork.number, guess => {
    if script.is_guess_right() { return guess }
    _ = script.correction(1)
    guess ^ 1
  })

  // A lookup in each arm keeps this a real branch, which the processor can run ahead of while the
  // guess is still being worked out. That's a third faster than choosing the block first.
  if choice == 1 { @stretches[fork.high] } else { @stretches[fork.low] }
}

fn Walk.follow_switch(edit self, edit script: Script, list: ListId) -> BlockId fails BadStream {
  targets = @map.targets(list)
  choice = @predictor.switch(list, targets.size, guess => {
    if script.is_guess_right() { return guess }

    // The wrong guess is left out of the choices.
    other = script.correction(targets.size - 1)
    u32(other + Int(other >= guess))
  })

  targets[choice]
}

fn correct_return(callers: [BlockId], edit script: Script) -> BlockId fails BadStream {
  if callers.is_empty() { fail :damaged }
  callers[script.correction(callers.size)]
}

fn Script.new(take frame: Frame) -> Script fails BadStream {
  var turns = TurnReader.new(take frame.turns), detours = DetourReader.new(take frame.detours)
  right_guesses = turns.distance()
  next_detour = detours.next()
  Script { steps: frame.steps, right_guesses, turns, next_detour, detours }
}

// Moves past the next guess if it's right. If it's wrong, `correction` does that.
inline fn Script.is_guess_right(edit self) -> Bool {
  if @right_guesses == 0 { return false }
  @right_guesses -= 1
  true
}

fn Script.correction(edit self, choices: Choices) -> Int fails BadStream {
  choice = @turns.choice(choices)
  @right_guesses = @turns.distance()
  choice
}

fn Script.is_used_up(self) -> Bool {
  @right_guesses == 0 and @turns.is_at_end() and @next_detour is none
}
