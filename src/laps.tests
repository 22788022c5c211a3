import random

// Returns what has been learned from these choices. Only the last is guessed wrong.
fn after(choices: [u32]) -> Laps {
  var laps = Laps.new()
  for choice in choices {
    laps.make_room(1)
    laps.note(choice)
  }

  laps.note_miss()
  laps
}

fn coin_tosses(count: Size) -> List<u32> {
  var rng = random.new(count)
  List.filled_by(count, _ => u32(rng.below(2)))
}

test "any period of up to 102,400 choices is found, and no longer one" {
  size = each(1, 19, 20, 21, 400, 401, 1600, 1601, 25_601, 102_399, 102_400, 102_401)
  laps = after(coin_tosses(size).repeat(300_000 / size + 1))
  expect laps.period == if size <= 102_400 { size } else { 0 }
}

test "the shortest search needs a period to have guessed the last 420 choices" {
  matched = each(419, 420)
  var choices = coin_tosses(100).repeat(10)
  choices[choices.size - matched - 101] = 2
  expect after(choices).period == if matched == 420 { 100 } else { 0 }
}

// Returns all the choices that a search may read.
fn Laps.latest(self) -> List<u32> {
  start = @end - max_depth
  List.filled_by(max_depth, i => if @log[start + i] == escape {
    @wide[start + i]
  } else {
    u32(@log[start + i])
  })
}

test "skipping laps is the same as noting their choices" {
  (period, times) = each((1, 5), (7, 100), (400, 600), (102_400, 3))
  choices = coin_tosses(period).map(toss => 300 * toss)
  var skipped = Laps.new()
  skipped.make_room(period)
  for choice in choices { skipped.note(choice) }

  var noted = copy skipped
  skipped.skip(period, times * period)
  for choice in choices.repeat(times) {
    noted.make_room(1)
    noted.note(choice)
  }

  expect skipped.latest() == noted.latest()
  for i in 0..searches.size {
    expect max(skipped.due[i] - skipped.end, 0) == max(noted.due[i] - noted.end, 0)
  }
}

test "skipped choices count toward the next rehearsal, though the log doesn't keep them" {
  // Rehearsals that come to nothing make it wait for more choices than are skipped.
  var laps = Laps.new()
  while laps.patience < 4 * max_depth { _ = laps.plan_rehearsal() }

  wait = laps.rehearsal_due - laps.end
  laps.skip(1, 3 * max_depth)
  expect laps.rehearsal_due - laps.end == wait - 3 * max_depth
}

test "choices have only repeated if they're the same in full, even those that don't fit in a byte" {
  last = each(u32(0), 255, 256, 300)
  var laps = Laps.new()
  for choice in [u32(1), 256, 1, last] { laps.note(choice) }
  expect laps.has_repeated(2, 2) == (last == 256)
}

// Whether they'd make the same guesses, and the same searches.
pub fn are_alike(a: Laps, b: Laps) -> Bool {
  a.period == b.period
    and a.log[..a.end].last_items(max_depth) == b.log[..b.end].last_items(max_depth)
    and (a.wide.is_empty() or a.latest() == b.latest())
    and a.waits() == b.waits()
}

// Returns how many more choices each search is waiting for.
fn Laps.waits(self) -> List<Int> { @due.map(due => max(due - @end, 0)) }
