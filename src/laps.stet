// Notices when the path as a whole is going round in laps, and then guesses that each branch will
// make the choice that was made one lap before.
//
// The history tables and the loop counters each know some shapes of loop, but this works for any.
// It keeps the latest choices of all forks and switches, and after a wrong guess it looks for a
// distance at which they repeat. That lap is followed until the next wrong guess.

// The longest search reads two of its laps and a stride, which have to fit in the ring.
const ring_size = 1 << 18

const multiplier: u32 = 0x2c92_77b5

// A search finds laps of up to `reach` choices. `shift` is `multiplier` to the power of `reach`.
type Search { stride: Int, reach: Int, shift: u32 } where stride > 0, 2 * reach + stride < ring_size

fn Search.new(stride: Int) -> Search {
  var shift = u32(1)
  for _ in 0..stride * stride { shift = shift *% multiplier }
  Search { stride, reach: stride * stride, shift }
}

// The short ones find a short lap without waiting for it to fill the longest one's reach. The
// longest goes first, so that something that repeats inside a lap can't hide the lap itself.
const searches = [Search(320), Search(160), Search(80), Search(40), Search(20)]

pub type Laps {
  // A ring with a running hash for each choice: the hash before it times `multiplier`, plus the
  // choice. So any two give the hash of the choices between them, and two neighbors give back a
  // choice. A path is taken to come after endless choices of 0.
  hashes: Box<[u32; ring_size]> = Box.of([u32(0); ring_size]),
  latest_hash: u32 = 0,
  // The number of choices so far, and what that was when each search was last made.
  count: Int = 0,
  searched_at: [Int; searches.size] = [0; searches.size],
  // The number of choices in the lap that's being followed.
  lap: Int? = none,
}

pub fn Laps.new() -> Laps { Laps {} }

// Returns the lap's guess for a branch whose successors are numbered from 0 up to `choices`.
pub inline fn Laps.guess(self, choices: Int) -> u32? {
  claim if result is some(guess) { guess < choices }

  // If the path has strayed, this may be the choice of a branch that has more successors.
  before = @choice((try @lap) - 1)
  if before < choices { before } else { none }
}

// Settles the guess for a fork or a switch, whoever made it, and learns from the truth.
pub inline fn Laps.watch<E>(edit self, guess: u32, settle: fn(u32) -> u32 fails E) -> u32 fails E {
  choice = settle(guess)
  @latest_hash = @latest_hash *% multiplier +% choice
  @count += 1
  @hashes[@count & (ring_size - 1)] = @latest_hash
  if choice != guess { @lap = @find_lap() }
  choice
}

// Each search rests for twice its reach, which keeps it cheap however often the guesses are wrong.
fn Laps.find_lap(edit self) -> Int? {
  for i, search in searches {
    if @count - @searched_at[i] < 2 * search.reach { continue }
    @searched_at[i] = @count
    if @shortest_lap(search) is some(lap) { return lap }
  }

  none
}

// Returns the shortest lap within reach that would have guessed the latest `reach + stride`
// choices.
//
// Every lap is a multiple of the stride, less a remainder. So in place of trying each one, this
// matches the windows whose ages are those multiples against those whose ages are the remainders.
fn Laps.shortest_lap(self, search: Search) -> Int? {
  Search { stride, reach, shift } = search
  var remainders = Map<u32, Int>()
  remainders.reserve(stride)
  for age in 0..stride { remainders[@window(age, reach, shift)] = age }
  for age in stride..=reach by stride {
    remainder = remainders.get(@window(age, reach, shift)) else continue
    if @would_have_guessed(age - remainder, reach + stride) { return age - remainder }
  }

  none
}

fn Laps.would_have_guessed(self, lap: Int, size: Int) -> Bool {
  for age in 0..size {
    if @choice(age) != @choice(age + lap) { return false }
  }

  true
}

// A choice's age is the number that have been made since.
inline fn Laps.choice(self, age: Int) -> u32 { @window(age, 1, multiplier) }

// Returns the hash of `size` choices, of which the newest has this age. `shift` is `multiplier` to
// the power of `size`.
inline fn Laps.window(self, age: Int, size: Int, shift: u32) -> u32 {
  @hash(age) -% @hash(age + size) *% shift
}

inline fn Laps.hash(self, age: Int) -> u32 { @hashes[(@count - age) & (ring_size - 1)] }
