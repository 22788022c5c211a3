// Walks the map by its own guesses, apart from where the stream says that they're wrong.

part proofs/decoder

import ./bad_stream { BadStream }
import ./code_map { BlockId, CodeMap }
import ./detours { Detour, DetourReader }
import ./frames { Frame, FrameReader, Version, spaced_version }
import ./graph { Row, Stretch, max_stretch, row_size }
import ./laps { last_end }
import ./rounds { Round, rehearse }
import ./turns { Distance, TurnReader }
import ./walk { Glide, Walk }

// The most steps that are returned at once. They fit in a processor's first cache.
pub const batch_size = 4096

// A rehearsal and the wait for it take about as long as walking this many periods.
const min_periods = 5

// How far the decoder has got through a frame.
type Script {
  steps: Size,
  steps_done: Size = 0,
  // Before the next wrong guess, or the end of the frame.
  right_guesses: Distance,
  turns: TurnReader,
  next_detour: Detour?,
  detours: DetourReader,
  echo: Echo? = none,
}
  claim @steps_done <= @steps

// Rounds that the walk has skipped, whose steps have yet to be given out.
type Echo { round: Round, steps: Int, steps_done: Int = 0 }
  claim 0 <= @steps_done <= @steps

// It has room for a whole stretch to be copied to its last place.
type Batch = [BlockId; batch_size + max_stretch]

pub type Decoder {
  input: FrameReader,
  walk: Walk,
  internal batch: Batch = [0; batch_size + max_stretch],
  script: Script? = none,
  failure: BadStream? = none,
}
  claim @walk.is_sound()

// Starts to read a stream that was made with `map`.
pub fn Decoder.new(take map: CodeMap) -> Decoder {
  Decoder { input: FrameReader.new(map.fingerprint), walk: Walk.new(map.graph) }
}

// Forgets all that it has read, and waits for the first frame of a section.
internal fn Decoder.restart(edit self, version: Version, checksum_before: u32) {
  @input = FrameReader.inside(version, checksum_before)
  @walk.restart()
  @script = none
  @failure = none
}

// Returns the checksum of the frame that the batch's steps came from.
internal fn Decoder.checksum(self) -> u32 { @input.checksum }

// Returns how many of the steps after the batch are sure to go round a lap.
internal fn Decoder.lap_steps_ahead(self) -> Int {
  echo = @script?.echo else return 0
  echo.steps - echo.steps_done
}

// Returns a copy of that lap from its next step on, if that takes at most this many steps.
internal fn Decoder.lap_ahead(self, most: Int) -> List<BlockId>? {
  echo = try @script?.echo
  echo.round.lap_after(echo.steps_done, most)
}

// Adds the stream's next bytes, which may be any number of them.
pub fn Decoder.push(edit self, bytes: [u8]) {
  claim never panics
  claim terminates

  @input.push(bytes)
}

// Returns the path's next steps, or none if the bytes so far have no more. Once it has failed, it
// always fails.
pub fn Decoder.next(edit self) -> edit [BlockId]? fails BadStream {
  if @failure is some(failure) { fail failure }
  count = @fill_batch() catch failure {
    @failure = failure
    fail failure
  }

  if count == 0 { none } else { @batch[..count] }
}

// Fails unless the whole path has been read. Call it when the bytes run out, since nothing else
// tells a stream that was cut short from one that's still arriving.
pub fn Decoder.finish(take self) fails BadStream {
  claim never panics
  claim terminates

  if @next() is not none { fail :unread_steps }
  if not @input.has_ended() { fail :cut_short }
}

// Returns how many steps it put in the batch. They all come from one frame, so a damaged frame
// doesn't take the steps before it with it.
internal fn Decoder.fill_batch(edit self) -> Size fails BadStream {
  claim never panics
  claim terminates
  claim if succeeds { result <= batch_size }

  loop {
    decreases @input.unread().size

    if edit @script is some(script) {
      count = min(script.steps - script.steps_done, batch_size)
      script.play(edit @walk, edit @batch, count)
      if count > 0 { return count }
    }

    frame = @input.next() else return 0
    if frame.steps == 0 and @input.version == spaced_version {
      // One or more of these come after each section.
      if @script.take() is not none { @walk.restart() }
    } else {
      @walk.predictor.laps.follow_version(@input.version)
      @script = Script.new(frame)
    }
  }
}

// Puts the next `count` steps in the batch.
fn Script.play(edit self, edit walk: Walk, edit batch: Batch, count: Size) fails BadStream {
  proved require walk.is_sound()
  claim never panics
  claim terminates
  claim walk.is_sound() and walk.graph == old walk.graph
  proved require count <= batch_size, @steps_done + count <= @steps

  var filled = 0
  while @next_detour is some(detour) and detour.at < @steps_done + count {
    decreases @detours.bytes_left() + Int(@next_detour is not none)

    at = detour.at - @steps_done
    if at < filled { fail :damaged }
    if at > filled { @follow(edit walk, edit batch, filled, at) }
    filled = at
    match detour.route {
      :resume => walk.resume()
      :go_to(target) => {
        walk.interrupt()
        walk.block = target
        batch[at] = target
        filled += 1
      }
    }

    @next_detour = @detours.next()
  }

  @follow(edit walk, edit batch, filled, count)
  @steps_done += count
  if @steps_done == @steps and not @is_used_up() { fail :damaged }
}

// Fills a part of the batch with steps that stay on the map.
fn Script.follow(edit self, edit walk: Walk, edit batch: Batch, from: Size, to: Size)
    fails BadStream {
  require to <= batch_size
  proved require walk.is_sound()
  claim never panics
  claim terminates
  claim walk.is_sound() and walk.graph == old walk.graph
  claim identical(@detours, old @detours)
  proved require from <= to, @steps_done + to <= min(@next_detour?.at else @steps, @steps)
  claim @steps_done == old @steps_done and @steps == old @steps and @next_detour == old @next_detour

  if @echo is none and walk.predictor.laps.is_rehearsal_due() {
    @skip_rounds(edit walk, @steps_done + from)
  }

  var at = from + @play_echo(edit batch[from..to])
  walk.predictor.laps.make_room(batch_size)
  while at < to and walk.graph.kind(walk.block) is :straight {
    walk.block = walk.graph.links[walk.block]
    batch[at] = walk.block
    at += 1
  }

  if at >= to { return }
  kind = walk.graph.kind(walk.block)
  if kind is :dead_end { fail :damaged }

  var glide = Glide { junction: walk.graph.links[walk.block], kind, at, guesses: @right_guesses }
  while glide.at < to {
    invariant walk.can_glide(glide) and walk.graph == old walk.graph
    invariant glide.at >= to or walk.predictor.laps.end + to - glide.at <= last_end
    decreases to + max_stretch - glide.at

    if walk.predictor.laps.is_following() {
      glide_on_lap(edit walk, edit glide, edit batch, to)
    } else {
      glide_off_lap(edit walk, edit glide, edit batch, to)
    }

    if glide.at >= to { break }

    stretch = @correct(edit walk, glide)
    _ = copy_row(edit batch, glide.at, walk.graph.rows[stretch.row])
    if stretch.size > row_size {
      _ = copy_row(edit batch, glide.at + row_size, walk.graph.rows[stretch.row + 1])
    }

    glide = Glide {
      junction: stretch.end,
      kind: stretch.end_kind,
      at: glide.at + stretch.size,
      guesses: @turns.distance(),
    }
  }

  // The last stretch may go on past `to`. That's harmless, since nothing is learned inside one.
  walk.block = batch[to - 1]
  @right_guesses = glide.guesses
}

// Skips as many rounds as come before the next surprise, if that's worth a rehearsal.
fn Script.skip_rounds(edit self, edit walk: Walk, step: Size) {
  proved require walk.is_sound()
  claim never panics
  claim terminates
  claim walk.is_sound() and walk.graph == old walk.graph
  proved require step <= min(@next_detour?.at else @steps, @steps)

  calm_steps = min(@next_detour?.at else @steps, @steps) - step
  if min(@right_guesses, calm_steps) < min_periods * walk.predictor.laps.period { return }
  round = rehearse(edit walk) else return
  rounds = min(round.max_rounds, min(@right_guesses / round.guesses, calm_steps / round.size))
  round.skip(edit walk, rounds)
  @right_guesses -= rounds * round.guesses
  @echo = Echo { steps: rounds * round.size, round }
}

// Returns how many steps it has put at the start of `steps`.
fn Script.play_echo(edit self, edit steps: [BlockId]) -> Size {
  claim never panics
  claim terminates
  claim result <= steps.size

  edit echo = @echo else return 0
  count = min(steps.size, echo.steps - echo.steps_done)
  var at = 0
  while at < count {
    piece = echo.round.steps_after(echo.steps_done + at, count - at)
    steps[at..at + piece.size].copy_from(piece)
    at += piece.size
  }

  echo.steps_done += count
  if echo.steps_done == echo.steps { @echo = none }
  count
}

// Each copy of the inner loop is a function of its own, which leaves it the most registers.
simd fn glide_on_lap(edit walk: Walk, edit glide: Glide, edit batch: Batch, to: Size) {
  require to <= batch_size
  proved require walk.can_glide(glide)
  claim never panics
  claim terminates
  claim walk.has_glided(old walk, glide, old glide, to)
  claim glide.at >= to or glide.kind.needs_guess() or glide.kind is :dead_end

  // Where it stops, and which places it writes, depend on the closure.
  proof unfold Walk.glide
  walk.glide(edit glide, to, true, (at, row, _) => copy_row(edit batch, at, row))
}

simd fn glide_off_lap(edit walk: Walk, edit glide: Glide, edit batch: Batch, to: Size) {
  require to <= batch_size
  proved require walk.can_glide(glide), walk.predictor.laps.period == 0
  claim never panics
  claim terminates
  claim walk.has_glided(old walk, glide, old glide, to)
  claim glide.at >= to or glide.kind.needs_guess() or glide.kind is :dead_end

  // Where it stops, and which places it writes, depend on the closure.
  proof unfold Walk.glide
  walk.glide(edit glide, to, false, (at, row, _) => copy_row(edit batch, at, row))
}

// Copying a whole row is quicker than stopping where its stretch does, and the rest is overwritten.
inline fn copy_row(edit batch: Batch, at: Size, row: Row) -> Bool {
  batch[at..at + row_size].copy_from(row)
  true
}

// Leaves the junction that a glide has stopped at, by another way than the one that's guessed.
inline fn Script.correct(edit self, edit walk: Walk, glide: Glide) -> Stretch fails BadStream {
  proved require walk.can_glide(glide), walk.predictor.laps.end < last_end
  proved require glide.kind.needs_guess() or glide.kind is :dead_end
  claim never panics
  claim terminates
  claim walk.is_sound() and walk.graph == old walk.graph
  claim walk.predictor.laps.end <= old walk.predictor.laps.end + 1
  claim if succeeds { walk.graph.has_stretch(result) }
  claim if succeeds {
    walk.has_learned(old walk, glide.junction, walk.graph.first_step(result))
  }

  claim if succeeds and glide.kind is not :open_return {
    (old walk).knowledge().guess(walk.graph, glide.junction) != walk.graph.first_step(result)
  }

  if glide.kind is :fork | :loop_fork {
    // There's only one other way to go, so it needs no correction.
    return walk.leave_fork(glide.junction, _ => false)
  }

  if glide.kind is :dead_end { fail :damaged }
  number = walk.junctions[glide.junction].number
  choices = walk.graph.list(number).size
  if glide.kind is :open_return {
    if choices == 0 { fail :damaged }
    walk.returns.pop()
    return walk.graph.arm(number, @turns.choice(choices))
  }

  // The wrong guess is left out of the choices.
  other = @turns.choice(choices - 1)
  guess = walk.predictor.guess_switch(walk.junctions[glide.junction], true)
  choice = u32(other + Int(other >= guess.choice))
  walk.leave_switch(glide.junction, guess, choice)
  if glide.kind is :indirect_call { walk.returns.push(glide.junction) }
  walk.graph.arm(number, choice)
}

fn Script.new(take frame: Frame) -> Script fails BadStream {
  var turns = TurnReader.new(take frame.turns), detours = DetourReader.new(take frame.detours)
  right_guesses = turns.distance()
  next_detour = detours.next()
  Script { steps: frame.steps, right_guesses, turns, next_detour, detours }
}

fn Script.is_used_up(self) -> Bool {
  @right_guesses == 0 and @turns.is_at_end() and @next_detour is none
}
