// Walks the map along a path, and writes down where the path wasn't what it guessed.

import ./code_map { BlockId, CodeMap }
import ./detours { Detour, DetourWriter, Route }
import ./frames { Frame, FrameWriter, frame_size, spaced_version, unspaced_version }
import ./graph { JunctionId, Kind, Row, max_stretch, row_size }
import ./index { Spacing }
import ./index_writer { IndexWriter }
import ./laps { last_end }
import ./rounds { Round, rehearse }
import ./turns { Distance, TurnWriter }
import ./walk { Glide, Walk }

// After each piece of this many steps, it looks for a round that can be skipped.
const piece_size = 8192

// What has been noted for the frame that's being written.
type Draft {
  steps: Size = 0,
  // Since the last wrong guess.
  right_guesses: Distance = 0,
  turns: TurnWriter = TurnWriter.new(),
  detours: DetourWriter = DetourWriter.new(),
}

// Whether it has counted the guess at a junction if that was `next`, and otherwise ended the count.
spec fn Draft.has_noted(self, before: Draft, walk: Walk, id: JunctionId, next: BlockId) -> Bool {
  require walk.is_sound(), 0 < id < walk.junctions.size

  if walk.knowledge().guess(walk.graph, id) == next {
    @right_guesses == before.right_guesses + 1 and identical(@turns, before.turns)
  } else {
    @right_guesses == 0 and @turns.bit_count() > before.turns.bit_count()
  }
}

// Steps that have only been compared with a round so far. The walk is still where they started.
type Echo { round: Round, steps: Int = 0 }

pub type Encoder {
  walk: Walk,
  draft: Draft = Draft {},
  echo: Echo? = none,
  output: FrameWriter,
  // Only a stream with a spacing has one.
  index: IndexWriter?,
}
  claim @walk.is_sound()
  claim if @echo is some(echo) { echo.round.fits(@walk.graph) }

// How many more choices its log has room for.
spec fn Encoder.room(self) -> Int { last_end - @walk.predictor.laps.end }

// Starts a stream for one path through `map`. With a spacing, a section starts at each step whose
// number is a multiple of it, and can be read without those before it.
pub fn Encoder.new(take map: CodeMap, spacing: Spacing? = none) -> Encoder {
  version = if spacing is none { unspaced_version } else { spaced_version }
  output = FrameWriter.new(map.fingerprint, version)
  index = spacing.map(steps => IndexWriter.new(map.fingerprint, steps, output))
  Encoder { output, index, walk: Walk.new(map.graph) }
}

// Adds the path's next steps. The stream doesn't depend on how the path is split between calls.
pub fn Encoder.push(edit self, steps: [BlockId]) {
  claim terminates

  if @index is none { @push_in_section(steps) } else { @push_across_sections(steps) }
}

fn Encoder.push_across_sections(edit self, steps: [BlockId]) {
  claim terminates

  var rest = steps
  while edit @index is some(index) {
    decreases 2 * rest.size + Int(@index?.room == 0)

    // A full section is left open until another step comes, so the path never ends in an empty one.
    count = index.admit(rest.size)
    if count == rest.size { break }
    @push_in_section(rest[..count])
    @start_section()
    rest = rest[count..]
  }

  @push_in_section(rest)
}

fn Encoder.start_section(edit self) {
  claim terminates

  @end_echo()
  @end_frame(false)
  @walk.restart()
  if edit @index is some(index) { index.start_section(edit @output) }
}

fn Encoder.push_in_section(edit self, steps: [BlockId]) {
  claim terminates

  var rest = steps
  while not rest.is_empty() {
    decreases 2 * rest.size + Int(@echo is not none)

    if edit @echo is some(echo) {
      rest = rest[echo.hear(rest)..]
      if not rest.is_empty() { @end_echo() }
    } else {
      piece = rest.first_items(piece_size)
      @push_piece(piece)
      rest = rest[piece.size..]
      if @walk.predictor.laps.is_rehearsal_due() and rehearse(edit @walk) is some(round) {
        @echo = Echo { round }
      }
    }
  }
}

// Returns the bytes that are ready to be saved, and forgets them. There are often none.
pub fn Encoder.take_bytes(edit self) -> List<u8> { @output.take_bytes() }

// Ends the stream, and returns all of its bytes that haven't been taken.
pub fn Encoder.finish(take self) -> List<u8> {
  claim terminates

  @end_echo()
  @end_frame(@index is none)
  if @index.take() is some(index) { index.finish(edit @output) }
  @output.take_bytes()
}

// Counts the first steps that go on with the round, and returns how many there are.
simd fn Echo.hear(edit self, steps: [BlockId]) -> Size {
  most = min(steps.size, @round.max_rounds * @round.size - @steps)
  var at = 0
  while at < most {
    expected = @round.steps_after(@steps + at, most - at)
    real = steps[at..at + expected.size]
    if real != expected {
      at += real.common_prefix(expected).size
      break
    }

    at += real.size
  }

  @steps += at
  at
}

// Brings the walk up to date, by skipping the whole rounds and then walking the rest.
fn Encoder.end_echo(edit self) {
  claim terminates
  claim @echo is none

  Echo { round, steps } = @echo.take() else return
  rounds = steps / round.size
  round.skip(edit @walk, rounds)
  @draft.right_guesses += rounds * round.guesses
  @draft.steps += rounds * round.size
  var done = rounds * round.size
  while done < steps {
    piece = round.steps_after(done, min(steps - done, piece_size))
    @push_piece(piece)
    done += piece.size
  }
}

// Glides over the steps that are as it guesses, and takes the rest one at a time.
inline fn Encoder.push_piece(edit self, steps: [BlockId]) {
  claim terminates
  claim identical(@echo, old @echo)

  @walk.predictor.laps.make_room(steps.size)

  // Where one surprise follows another, it doesn't pay to start a glide until there's a gap.
  var at: Size = 0, is_rough = false
  while at < steps.size {
    // A step makes at most one choice, so the room that was made lasts.
    invariant @room() >= steps.size - at
    decreases steps.size - at

    if at < glide_limit(steps) and not is_rough {
      end = @glide(steps, at)
      (at, is_rough) = (end, end == at)
    }

    is_surprise = @step(steps[at])
    is_rough = is_rough and is_surprise
    at += 1
    if at < steps.size and @walk.graph.kind(@walk.block) is :straight {
      at += @go_straight_on(steps[at..])
    }
  }
}

// Takes the steps from `at` that are as it guesses, if it's at a junction. Returns where it
// stopped.
inline fn Encoder.glide(edit self, steps: [BlockId], at: Size) -> Size {
  proved require at < glide_limit(steps)
  claim terminates
  claim at <= result < steps.size and @room() >= (old self).room() - (result - at)

  kind = @walk.graph.kind(@walk.block)
  if kind is :straight | :dead_end { return at }

  var glide = Glide { junction: @walk.graph.links[@walk.block], kind, at, guesses: steps.size }
  if @walk.predictor.laps.is_following() {
    glide_on_lap(edit @walk, edit glide, steps)
  } else {
    glide_off_lap(edit @walk, edit glide, steps)
  }

  @draft.right_guesses += steps.size - glide.guesses
  @draft.steps += glide.at - at
  if glide.at > at { @walk.block = steps[glide.at - 1] }
  glide.at
}

// A glide reads whole rows of steps, so it has to stop short of the end.
inline fn glide_limit(steps: [BlockId]) -> Size { max(steps.size - max_stretch, 0) }

simd fn glide_on_lap(edit walk: Walk, edit glide: Glide, steps: [BlockId]) {
  proved require walk.can_glide(glide)
  claim terminates
  claim walk.has_glided(old walk, glide, old glide, glide_limit(steps))

  walk.glide(
    edit glide,
    glide_limit(steps),
    true,
    (at, row, size) => has_steps(steps, at, row, size),
  )
}

simd fn glide_off_lap(edit walk: Walk, edit glide: Glide, steps: [BlockId]) {
  proved require walk.can_glide(glide), walk.predictor.laps.period == 0
  claim terminates
  claim walk.has_glided(old walk, glide, old glide, glide_limit(steps))

  walk.glide(
    edit glide,
    glide_limit(steps),
    false,
    (at, row, size) => has_steps(steps, at, row, size),
  )
}

// Whether the steps at this place are those of the row, or at least its first `size`.
inline fn has_steps(steps: [BlockId], at: Size, row: Row, size: Size) -> Bool {
  real = steps[at..at + row_size]
  var differences = u32(0)
  for k in 0..row_size {
    differences |= if real[k] != row[k] { u32(1) << k } else { 0 }
  }

  differences == 0 or differences.trailing_zeros() >= size
}

// Takes the first steps that leave straight blocks as the map says, and returns how many it took.
inline fn Encoder.go_straight_on(edit self, steps: [BlockId]) -> Size {
  var block = @walk.block, count = 0
  for next in steps {
    if @walk.graph.kind(block) is not :straight or @walk.graph.links[block] != next { break }
    block = next
    count += 1
  }

  @walk.block = block
  @draft.steps += count
  count
}

// Takes any step, and says whether it was a surprise.
inline fn Encoder.step(edit self, next: BlockId) -> Bool {
  proved require @room() > 0
  claim terminates
  claim @room() >= (old self).room() - 1

  // Going on from a block with one successor only adds to the count of steps.
  claim if (old @walk).graph.next_of(old @walk.block) == next {
    identical(@draft, Draft { ..old @draft, steps: @draft.steps })
      and identical(@output, old @output)
  }

  bits = @draft.turns.bit_count()
  is_on_map = @follow(next)
  if not is_on_map { @leave_map(next) }
  @walk.block = next
  @draft.steps += 1
  if is_on_map and @draft.turns.bit_count() == bits { return false }

  if @draft.is_full() { @end_frame(false) }
  true
}

// If the step carries on from where the path was last interrupted, it's guessed from there as
// usual. That way, the loop counters and the return stack don't miss it.
inline fn Encoder.leave_map(edit self, next: BlockId) {
  proved require @room() > 0
  claim @room() >= (old self).room() - 1

  @walk.resume()
  var route = Route.resume
  if not @follow(next) {
    @walk.resume()
    @walk.interrupt()
    route = :go_to(next)
  }

  @draft.detours.put(Detour { at: @draft.steps, route })
}

// Takes one step along the map. It returns false, and changes nothing, if the map has no such step.
inline fn Encoder.follow(edit self, next: BlockId) -> Bool {
  proved require @room() > 0
  claim terminates
  claim if result { @room() >= (old self).room() - 1 } else { identical(self, old self) }
  claim @walk.graph == old @walk.graph and @walk.block == old @walk.block

  // Once a call has been taken, the block that it resumes at is the guess for the next return.
  claim if result and @walk.graph.resume_of(@walk.block) is some(resume) {
    @walk.graph.first_step(@walk.return_guess()) == resume
  }

  claim if @walk.graph.next_of(@walk.block) == next {
    result and identical((@draft, @output), (old @draft, old @output))
  }

  // It learns what the decoder does.
  claim if result and @walk.graph.kind(@walk.block) is not :straight {
    @walk.has_learned(old @walk, @walk.graph.links[@walk.block], next)
  }

  // It guesses what the decoder does, and only writes anything if that's wrong.
  claim if result and @walk.graph.kind(@walk.block).needs_guess() {
    @draft.has_noted(old @draft, old @walk, @walk.graph.links[@walk.block], next)
  }

  link = @walk.graph.links.get(@walk.block) else return false
  kind = @walk.graph.kind(@walk.block)
  is_allowed = match kind {
    :dead_end => false
    :straight => next == link
    :waypoint | :direct_call | :fixed_return =>
      next == @walk.graph.first_step(@walk.junctions[link].first)
    :fork | :loop_fork => @follow_fork(link, next)
    :switch | :indirect_call => @follow_switch(link, kind, next)
    :open_return => @follow_return(link, next)
  }

  if is_allowed and kind is :direct_call { @walk.returns.push(link) }
  if is_allowed and kind is :fixed_return | :open_return { @walk.returns.pop() }
  is_allowed
}

fn Encoder.follow_fork(edit self, id: JunctionId, next: BlockId) -> Bool {
  proved require @room() > 0
  proved require @walk.graph.is_fork(id)
  claim terminates
  claim if result { @room() >= (old self).room() - 1 } else { identical(self, old self) }
  claim @walk.graph == old @walk.graph and @walk.block == old @walk.block
  claim if result { @walk.has_learned(old @walk, id, next) }
  claim if result { @draft.has_noted(old @draft, old @walk, id, next) }

  fork = @walk.junctions[id]
  if next != @walk.graph.first_step(fork.first) and next != @walk.graph.first_step(fork.second) {
    return false
  }

  var is_right = true
  _ = @walk.leave_fork(id, guess => {
    is_right = guess == next
    is_right
  })

  // There's only one other way to go, so a wrong guess needs no correction.
  @draft.note_guess(is_right)
  true
}

fn Encoder.follow_switch(edit self, id: JunctionId, kind: Kind, next: BlockId) -> Bool {
  proved require @room() > 0
  proved require @walk.graph.has_junction(id, kind), kind is :switch | :indirect_call
  claim terminates
  claim if result { @room() >= (old self).room() - 1 } else { identical(self, old self) }
  claim @walk.graph == old @walk.graph and @walk.block == old @walk.block
  claim if result { @walk.has_learned(old @walk, id, next) }
  claim if result { @draft.has_noted(old @draft, old @walk, id, next) }

  number = @walk.junctions[id].number
  choice = @walk.graph.find_target(number, next) else return false
  choices = @walk.graph.list(number).size
  guess = @walk.predictor.guess_switch(@walk.junctions[id], true)
  @walk.leave_switch(id, guess, u32(choice))
  @draft.note_guess(guess.choice == choice)
  if guess.choice != choice {
    // The wrong guess is left out of the choices.
    @draft.turns.put_choice(choice - Int(choice > guess.choice), choices - 1)
  }

  if kind is :indirect_call { @walk.returns.push(id) }
  true
}

fn Encoder.follow_return(edit self, id: JunctionId, next: BlockId) -> Bool {
  proved require @walk.graph.has_junction(id, :open_return)
  claim if result { @draft.has_noted(old @draft, old @walk, id, next) }

  if next == @walk.graph.first_step(@walk.return_guess()) {
    @draft.note_guess(true)
  } else {
    number = @walk.junctions[id].number
    choice = @walk.graph.find_target(number, next) else return false
    @draft.note_guess(false)
    @draft.turns.put_choice(choice, @walk.graph.list(number).size)
  }

  true
}

fn Encoder.end_frame(edit self, is_last: Bool) {
  var draft = replace(edit @draft, Draft {})
  draft.turns.put_distance(draft.right_guesses)
  frame = Frame {
    steps: draft.steps,
    turns: draft.turns.finish(),
    detours: draft.detours.finish(),
    is_last,
  }

  if edit @index is some(index) { index.put(frame, edit @output) } else { @output.put(frame) }
}

inline fn Draft.note_guess(edit self, is_right: Bool) {
  if is_right { @right_guesses += 1 } else { @turns.put_distance(replace(edit @right_guesses, 0)) }
}

inline fn Draft.is_full(self) -> Bool { @turns.bit_count() / 8 + @detours.size() >= frame_size }
