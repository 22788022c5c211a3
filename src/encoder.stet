// Walks the map along a path, and writes down where the path wasn't what it guessed.

import ./code_map { BlockId, CodeMap, Fork, ListId, nowhere }
import ./detours { Detour, DetourWriter, Route }
import ./frames { Frame, FrameWriter }
import ./predictor { Predictor }
import ./turns { Distance, TurnWriter }

// A frame ends once its surprises take this many bytes, however many steps that is.
const frame_size = 32 * 1024

// What has been noted for the frame that's being written.
type Draft {
  steps: Size = 0,
  // Since the last wrong guess.
  right_guesses: Distance = 0,
  turns: TurnWriter = TurnWriter.new(),
  detours: DetourWriter = DetourWriter.new(),
}

pub type Encoder {
  map: CodeMap,
  block: BlockId = nowhere,
  predictor: Predictor,
  draft: Draft = Draft {},
  output: FrameWriter,
}

// Starts a stream for one path through `map`.
pub fn Encoder.new(take map: CodeMap) -> Encoder {
  Encoder { output: FrameWriter.new(map.fingerprint), predictor: Predictor.new(map), map }
}

// Adds the path's next steps. The stream doesn't depend on how the path is split between calls.
pub fn Encoder.push(edit self, steps: [BlockId]) {
  for next in steps {
    @predictor.laps.make_room(1)
    if not @follow(next) { @leave_map(next) }

    @block = next
    @draft.steps += 1
    if @draft.is_full() { @end_frame(false) }
  }
}

// Returns the bytes that are ready to be saved, and forgets them. There are often none.
pub fn Encoder.take_bytes(edit self) -> List<u8> { @output.take_bytes() }

// Ends the stream, and returns all of its bytes that haven't been taken.
pub fn Encoder.finish(take self) -> List<u8> {
  @end_frame(true)
  @output.take_bytes()
}

// If the step carries on from where the path was last interrupted, it's guessed from there as
// usual. That way, the loop counters and the return stack don't miss it.
fn Encoder.leave_map(edit self, next: BlockId) {
  @predictor.resume(edit @block)
  var route = Route.resume
  if not @follow(next) {
    @predictor.resume(edit @block)
    @predictor.interrupt(@map, @block)
    route = :go_to(next)
  }

  @draft.detours.put(Detour { at: @draft.steps, route })
}

// Takes one step along the map. It returns false, and changes nothing, if the map has no such step.
inline fn Encoder.follow(edit self, next: BlockId) -> Bool {
  match @map.exit(@block) {
    :dead_end => return false
    :straight(target) => if next != target { return false }
    :fork(fork) => if not @follow_fork(fork, next) { return false }
    :switch(list) => if not @follow_switch(list, next) { return false }
    :direct_call(target, resume) => {
      if next != target { return false }
      @predictor.returns.push(resume)
    }
    :indirect_call(list, resume) => {
      if not @follow_switch(list, next) { return false }
      @predictor.returns.push(resume)
    }
    :fixed_return(target) => {
      if next != target { return false }
      @predictor.returns.pop()
    }
    :open_return(list) => {
      if not @follow_return(list, next) { return false }
      @predictor.returns.pop()
    }
  }

  true
}

inline fn Encoder.follow_fork(edit self, fork: Fork, next: BlockId) -> Bool {
  if next != fork.low and next != fork.high { return false }

  choice = u32(next == fork.high)
  _ = @predictor.fork(fork.number, guess => {
    // There's only one other way to go, so a wrong guess needs no correction.
    @draft.note_guess(guess == choice)
    choice
  })

  true
}

fn Encoder.follow_switch(edit self, list: ListId, next: BlockId) -> Bool {
  choice = @map.find_target(list, next) else return false
  choices = @map.targets(list).size
  _ = @predictor.switch(list, choices, guess => {
    @draft.note_guess(guess == choice)

    // The wrong guess is left out of the choices.
    if guess != choice {
      @draft.turns.put_choice(choice - Int(choice > guess), choices - 1)
    }

    u32(choice)
  })

  true
}

inline fn Encoder.follow_return(edit self, list: ListId, next: BlockId) -> Bool {
  if next == @predictor.returns.guess() {
    @draft.note_guess(true)
  } else {
    choice = @map.find_target(list, next) else return false
    @draft.note_guess(false)
    @draft.turns.put_choice(choice, @map.targets(list).size)
  }

  true
}

fn Encoder.end_frame(edit self, is_last: Bool) {
  var draft = replace(edit @draft, Draft {})
  draft.turns.put_distance(draft.right_guesses)
  @output.put(Frame {
    steps: draft.steps,
    turns: draft.turns.finish(),
    detours: draft.detours.finish(),
    is_last,
  })
}

inline fn Draft.note_guess(edit self, is_right: Bool) {
  if is_right { @right_guesses += 1 } else { @turns.put_distance(replace(edit @right_guesses, 0)) }
}

inline fn Draft.is_full(self) -> Bool { @turns.bit_count() / 8 + @detours.size() >= frame_size }
