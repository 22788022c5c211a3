// Walks the map by its own guesses, apart from where the stream says that they're wrong.

import ./bad_stream { BadStream }
import ./code_map { BlockId, CodeMap, Fork, ListId, nowhere }
import ./detours { Detour, DetourReader }
import ./frames { Frame, FrameReader }
import ./predictor { Predictor }
import ./turns { Choices, Distance, TurnReader }

// The most steps that are returned at once. They fit in a processor's first cache.
const batch_size = 4096

// How far the decoder has got through a frame.
type Script {
  steps: Size,
  steps_done: Size = 0,
  // Before the next wrong guess, or the end of the frame.
  right_guesses: Distance,
  turns: TurnReader,
  next_detour: Detour?,
  detours: DetourReader,
}

// A walk along the map, which carries on from one frame to the next.
type Walk { block: BlockId = nowhere, predictor: Predictor }

pub type Decoder {
  map: CodeMap,
  input: FrameReader,
  walk: Walk,
  script: Script? = none,
  batch: List<BlockId> = List.filled(batch_size, BlockId(0)),
  failure: BadStream? = none,
}

// Starts to read a stream that was made with `map`.
pub fn Decoder.new(take map: CodeMap) -> Decoder {
  Decoder {
    input: FrameReader.new(map.fingerprint),
    walk: Walk { predictor: Predictor.new(map) },
    map,
  }
}

// Adds the stream's next bytes, which may be any number of them.
pub fn Decoder.push(edit self, bytes: [u8]) { @input.push(bytes) }

// Returns the path's next steps, or none if the bytes so far have no more. Once it has failed, it
// always fails.
pub fn Decoder.next(edit self) -> edit [BlockId]? fails BadStream {
  if @failure is some(failure) { fail failure }
  count = @fill_batch() catch failure {
    @failure = failure
    fail failure
  }

  if count == 0 { none } else { @batch[..count] }
}

// Fails unless the whole path has been read. Call it when the bytes run out, since nothing else
// tells a stream that was cut short from one that's still arriving.
pub fn Decoder.finish(take self) fails BadStream {
  if @next() is not none { fail :unread_steps }
  if not @input.has_ended() { fail :cut_short }
}

// Returns how many steps it put in the batch. They all come from one frame, so a damaged frame
// doesn't take the steps before it with it.
fn Decoder.fill_batch(edit self) -> Size fails BadStream {
  loop {
    if edit @script is some(script) {
      count = min(script.steps - script.steps_done, batch_size)
      @walk.play(@map, edit script, edit @batch[..count])
      if count > 0 { return count }
    }

    frame = @input.next() else return 0
    @script = Script.new(frame)
  }
}

// Fills `steps` with the script's next steps.
fn Walk.play(edit self, map: CodeMap, edit script: Script, edit steps: [BlockId]) fails BadStream {
  start = script.steps_done
  var filled = 0
  while script.next_detour is some(detour) and detour.at < start + steps.size {
    at = detour.at - start
    if at < filled { fail :damaged }
    @follow(map, edit script, edit steps[filled..at])
    filled = at
    match detour.route {
      :resume => @predictor.resume(edit @block)
      :go_to(target) => {
        @predictor.interrupt(map, @block)
        @block = target
        steps[at] = target
        filled += 1
      }
    }

    script.next_detour = script.detours.next()
  }

  @follow(map, edit script, edit steps[filled..])
  script.steps_done += steps.size
  if script.steps_done == script.steps and not script.is_used_up() { fail :damaged }
}

// Fills `steps` with steps that stay on the map.
fn Walk.follow(edit self, map: CodeMap, edit script: Script, edit steps: [BlockId])
    fails BadStream {
  for edit step in steps {
    @block = match map.exit(@block) {
      :dead_end => fail :damaged
      :straight(target) => target
      :fork(fork) => @follow_fork(edit script, fork)
      :switch(list) => @follow_switch(map, edit script, list)
      :direct_call(target, resume) => {
        @predictor.returns.push(resume)
        target
      }
      :indirect_call(list, resume) => {
        @predictor.returns.push(resume)
        @follow_switch(map, edit script, list)
      }
      :fixed_return(target) => {
        @predictor.returns.pop()
        target
      }
      :open_return(list) => {
        guess = @predictor.returns.guess()
        @predictor.returns.pop()
        if script.is_guess_right() { guess } else { correct_return(map.targets(list), edit script) }
      }
    }

    step = @block
  }
}

inline fn Walk.follow_fork(edit self, edit script: Script, fork: Fork) -> BlockId fails BadStream {
  choice = @predictor.fork(fork.number, guess => {
    if script.is_guess_right() { return guess }
    _ = script.correction(1)
    guess ^ 1
  })

  if choice == 1 { fork.high } else { fork.low }
}

fn Walk.follow_switch(edit self, map: CodeMap, edit script: Script, list: ListId) -> BlockId
    fails BadStream {
  targets = map.targets(list)
  choice = @predictor.switch(list, targets.size, guess => {
    if script.is_guess_right() { return guess }

    // The wrong guess is left out of the choices.
    other = script.correction(targets.size - 1)
    u32(other + Int(other >= guess))
  })

  targets[choice]
}

fn correct_return(callers: [BlockId], edit script: Script) -> BlockId fails BadStream {
  if callers.is_empty() { fail :damaged }
  callers[script.correction(callers.size)]
}

fn Script.new(take frame: Frame) -> Script fails BadStream {
  var turns = TurnReader.new(take frame.turns), detours = DetourReader.new(take frame.detours)
  right_guesses = turns.distance()
  next_detour = detours.next()
  Script { steps: frame.steps, right_guesses, turns, next_detour, detours }
}

// Moves past the next guess if it's right. If it's wrong, `correction` does that.
inline fn Script.is_guess_right(edit self) -> Bool {
  if @right_guesses == 0 { return false }
  @right_guesses -= 1
  true
}

fn Script.correction(edit self, choices: Choices) -> Int fails BadStream {
  choice = @turns.choice(choices)
  @right_guesses = @turns.distance()
  choice
}

fn Script.is_used_up(self) -> Bool {
  @right_guesses == 0 and @turns.is_at_end() and @next_detour is none
}
