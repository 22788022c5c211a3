// A slow, plain encoder, which follows FORMAT.md a step and a bit at a time and shares no code with
// the real one. Comparing the two catches a mistake that the real encoder and decoder would agree
// on.

import crc
import leb128
import surprises { Block, BlockId }
import xxh

type Plain {
  blocks: List<Block>,
  block: Int = -1,
  bookmark: (Int, u64) = (-1, 0),
  calls: Map<Int, Int> = Map(),
  depth: Int = 0,
  outcomes: u64 = 0,
  branches: Map<Int, Branch> = Map(),
  weights: Map<(Int, u64), Int> = Map(),
  candidates: Map<(Int, u64), Candidate> = Map(),
  trips: Map<u32, Trip> = Map(),
  choices: List<Int> = [],
  searched_at: Map<Int, Int> = Map(),
  period: Int? = none,
  frame: Frame = Frame {},
}

type Branch {
  outcomes: u16 = 0,
  bias: Int = 0,
  usual: Candidate = Candidate {},
  lead: Int = 0,
  counter: Counter = Counter {},
}

type Candidate { choice: Int = 0, confidence: Int = 0 }
type Trip { key: u32 = 0, trip: Int = 0, is_confirmed: Bool = false }

type Counter {
  usual: Int = 0,
  exit: Int = 0,
  passes: Int = 0,
  expected: Int = 0,
  trip: Int = 0,
  stride: Int = 0,
  recent: u32 = 0,
  evidence: Int = 0,
}

type Frame {
  steps: Int = 0,
  right: Int = 0,
  scale: Int = 768,
  bits: List<Int> = [],
  detours: List<u8> = [],
  detour_at: Int = 0,
  target: Int = 0,
}

// `checked` is its bytes without their checksums.
type Stream { bytes: List<u8>, checked: List<u8> }

fn Stream.new(blocks: [Block], version: u8) -> Stream {
  header = concat(["SRP", [version], fingerprint(blocks).le_bytes()])
  Stream { bytes: header, checked: header }
}

// Returns the place of these frames.
fn Stream.add(edit self, frames: [List<u8>]) -> List<u8> {
  (start, before) = (@bytes.size, crc.crc32(0, @checked))
  var checksums = List<u8>()
  for frame in frames {
    @checked.extend(frame)
    @bytes.extend(frame)
    @bytes.put_le32(crc.crc32(0, @checked))
    checksums.extend(@bytes.last_items(4))
  }

  concat([
    u64(start).le_bytes(),
    u64(@bytes.size - start).le_bytes(),
    before.le_bytes(),
    crc.crc32(0, checksums).le_bytes(),
  ])
}

pub fn encode(blocks: [Block], path: [BlockId]) -> List<u8> {
  var stream = Stream.new(blocks, 3)
  _ = stream.add(frames_of(blocks, path, 1))
  stream.bytes
}

pub fn encode_spaced(blocks: [Block], path: [BlockId], spacing: Int) -> List<u8> {
  count = max(path.size.ceil_div(spacing), 1)
  var stream = Stream.new(blocks, 4), levels: List<List<List<u8>>> = [[]]
  while 256.pow(levels.size - 1) < count { levels.push([]) }

  for number in 0..count {
    if number > 0 { _ = stream.add([stepless(0, [])]) }
    levels[0].push(stream.add(frames_of(blocks, path[number * spacing..].first_items(spacing), 0)))
    for level in 1..levels.size {
      if (number + 1) % 256.pow(level) == 0 or number + 1 == count {
        places = levels[level - 1][256 * levels[level].size..].flatten()
        levels[level].push(stream.add([stepless(0, places)]))
      }
    }
  }

  numbers = [fingerprint(blocks), u64(spacing), u64(path.size)].flat_map(n => n.le_bytes().list())
  _ = stream.add([stepless(1, numbers + levels[levels.size - 1][0])])
  stream.bytes
}

fn stepless(last: u8, contents: [u8]) -> List<u8> {
  concat([[last], u16(contents.size).le_bytes(), [0; 10], contents])
}

// `last` is the first byte of the last frame.
fn frames_of(blocks: [Block], path: [BlockId], last: u8) -> List<List<u8>> {
  var plain = Plain { blocks }, frames = List<List<u8>>()
  for next in path {
    plain.step(next)
    if plain.frame.bits.size / 8 + plain.frame.detours.size >= 32_768 {
      frames.push(replace(edit plain.frame, Frame {}).bytes(0))
    }
  }

  frames.push(plain.frame.bytes(last))
  frames
}

fn fingerprint(blocks: [Block]) -> u64 {
  var bytes = List<u8>()
  for block in blocks {
    named = successors(block) + if block is :call(_, resume) { [Int(resume)] } else { [] }
    bytes.push(match block {
      :jump(_) => 0
      :call(_, _) => 1
      :return_to(_) => 2
    })

    bytes.put_le64(u64(named.size))
    for id in named { bytes.put_le32(u32(id)) }
  }

  xxh.xxh64(bytes)
}

fn successors(block: Block) -> List<Int> {
  match block {
    :jump(ids) | :call(ids, _) | :return_to(ids) => Set.of(ids.map(id => Int(id))).keys().sorted()
  }
}

fn Plain.step(edit self, next: Int) {
  if @allows(@block, next) {
    @follow(next)
  } else if @allows(@bookmark.0, next) {
    @frame.put_detour(1)
    (@block, @outcomes) = replace(edit @bookmark, (@block, @outcomes))
    @follow(next)
  } else {
    @frame.put_detour(0)
    leb128.put_zigzag(edit @frame.detours, next - replace(edit @frame.target, next))
    if @blocks.get(@block) is some(block)
        and (block is :return_to(_) or successors(block).size > 0) {
      @bookmark = (@block, replace(edit @outcomes, 0))
    }
  }

  @block = next
  @frame.steps += 1
}

fn Plain.allows(self, from: Int, next: Int) -> Bool {
  block = @blocks.get(from) else return false
  ids = successors(block)
  ids.has(next) or (block is :return_to(_) and ids.size != 1 and next == @last_call())
}

fn Plain.last_call(self) -> Int { @calls.get(@depth.floor_mod(1024)) else 0 }

fn Plain.follow(edit self, next: Int) {
  block = copy @blocks[@block]
  ids = successors(block)
  if block is :return_to(_) {
    if ids.size != 1 { @frame.put_guess(next == @last_call(), ids, next) }
    @depth -= 1
  } else if ids.size > 1 {
    guess = ids[@guess_and_learn(ids.find(next) else panic("it's allowed"), ids.size)]
    @frame.put_guess(next == guess, ids.filter(id => id != guess), next)
  }

  if block is :call(_, resume) {
    @depth += 1
    @calls[@depth.floor_mod(1024)] = resume
  }
}

fn is_fork(block: Block) -> Bool { block is :jump(_) and successors(block).size == 2 }

fn has_list(block: Block) -> Bool {
  size = successors(block).size
  if block is :return_to(_) { size != 1 } else { size > 1 and not is_fork(block) }
}

fn Plain.guess_and_learn(edit self, choice: Int, choices: Int) -> Int {
  forks = is_fork(@blocks[@block])
  number = @blocks[..@block].count(block => if forks { is_fork(block) } else { has_list(block) })
  var branch = @branches.get(@block) else Branch {}
  contexts = [u64(branch.outcomes), @outcomes % (1 << 12), @outcomes % (1 << 48)]
  slots = List.filled_by(
    3,
    i => (
      i,
      ((u64(number) *% 0xd6e8_feb8_6659_fd93 +% contexts[i]) *% 0x9e37_79b9_7f4a_7c15) >> 48,
    ),
  )

  counter = copy branch.counter
  by_counter = if counter.passes == counter.expected { counter.exit } else { counter.usual }
  var guess = by_counter
  by_lap = if @period is some(period) and @choice_before(period) < choices {
    some(@choice_before(period))
  } else {
    none
  }

  if not (forks and (counter.evidence == 63 or by_lap is not none)) {
    by_history = if forks {
      @weigh(edit branch, slots, choice)
    } else {
      @vote(edit branch, slots, choice, choices)
    }

    if counter.evidence < 8 or branch.lead > 3 { guess = by_history }
    if counter.evidence >= 8 and by_history != by_counter {
      if choice == by_history { branch.lead = min(branch.lead + 1, 7) }
      if choice == by_counter { branch.lead /= 2 }
    }
  }

  shift = if forks { 1 } else { 4 }
  branch.outcomes = (branch.outcomes <<% shift) ^ u16.wrap(choice)
  @outcomes = (@outcomes <<% shift) ^ u64(choice)
  @count(edit branch.counter, u32(2 * number + Int(not forks)) *% 0x85eb_ca6b, choice)
  @branches[@block] = branch
  guess = by_lap else guess
  @choices.push(choice)
  if guess != choice { @period = @find_period() }
  guess
}

fn Plain.choice_before(self, distance: Int) -> Int { @choices.get(@choices.size - distance) else 0 }

// This tries every period, so it also checks that the real encoder's hashes don't miss one.
fn Plain.find_period(edit self) -> Int? {
  for stride in [320, 160, 80, 40, 20] {
    reach = stride * stride
    if @choices.size < (@searched_at.get(stride) else 0) + 2 * reach { continue }
    @searched_at[stride] = @choices.size
    for period in 1..=reach {
      var back = 1
      while back <= reach + stride and @choice_before(back) == @choice_before(back + period) {
        back += 1
      }

      if back > reach + stride { return period }
    }
  }

  none
}

fn Plain.weigh(edit self, edit branch: Branch, slots: [(Int, u64)], choice: Int) -> Int {
  sum = 2 * branch.bias + slots.sum(slot => @weights.get(slot) else 0)
  sign = 2 * choice - 1
  if sum * sign <= 6 {
    branch.bias = (branch.bias + sign).clamp(-64, 63)
    for slot in slots {
      @weights[slot] = ((@weights.get(slot) else 0) + sign).clamp(-64, 63)
    }
  }

  Int(sum > 0)
}

fn Plain.vote(
  edit self,
  edit branch: Branch,
  slots: [(Int, u64)],
  choice: Int,
  choices: Int,
) -> Int {
  var best = branch.usual
  branch.usual = branch.usual.after(choice)
  for slot in slots {
    candidate = @candidates.get(slot) else Candidate {}
    if candidate.choice < choices and candidate.confidence >= best.confidence { best = candidate }
    @candidates[slot] = candidate.after(choice)
  }

  best.choice
}

fn Candidate.after(self, choice: Int) -> Candidate {
  if choice == @choice {
    return Candidate { choice, confidence: min(@confidence + 1, 15) }
  }

  Candidate { choice: if @confidence == 0 { choice } else { @choice }, confidence: @confidence / 2 }
}

fn Plain.count(edit self, edit counter: Counter, salt: u32, choice: Int) {
  trip = counter.passes
  if choice == counter.usual {
    counter.passes += 1
    return
  }

  if trip == 0 and counter.trip == 0 {
    counter = Counter { usual: choice, passes: 1 }
    return
  }

  was_right = trip == counter.expected and choice == counter.exit
  evidence = if was_right {
    min(counter.evidence + u64(trip).bit_width(), 63)
  } else {
    counter.evidence / 2
  }

  @remember(salt ^ counter.recent, trip, trip == counter.expected)
  recent = (counter.recent <<% 11) +% u32(trip)
  slot = @trip_slot(salt ^ recent)
  stride = trip - counter.trip
  expected = if slot.key == salt ^ recent and slot.is_confirmed {
    slot.trip
  } else if stride == counter.stride {
    trip + stride
  } else if evidence < 8 {
    trip
  } else {
    counter.expected
  }

  counter = Counter { usual: counter.usual, exit: choice, expected, trip, stride, recent, evidence }
}

fn Plain.trip_slot(self, key: u32) -> Trip { @trips.get((key *% 0x9e37_79b1) >> 18) else Trip {} }

fn Plain.remember(edit self, key: u32, trip: Int, was_expected: Bool) {
  slot = @trip_slot(key)
  if slot.key != key and was_expected { return }
  is_same = slot.key == key and slot.trip == trip
  kept = if slot.key == key and slot.is_confirmed { slot.trip } else { trip }
  @trips[(key *% 0x9e37_79b1) >> 18] = Trip { key, trip: kept, is_confirmed: is_same }
}

fn Frame.put_detour(edit self, kind: Int) {
  leb128.put(edit @detours, u64(2 * (@steps - @detour_at) + kind))
  @detour_at = @steps
}

fn Frame.put_guess(edit self, is_right: Bool, others: [Int], next: Int) {
  if is_right {
    @right += 1
    return
  }

  @put_distance()
  position = others.find(next) else panic("it's allowed")
  width = u64(others.size).bit_width() - 1
  short = 2.pow(width + 1) - others.size
  if position < short {
    @put(position, width)
  } else {
    @put((position + short) / 2, width)
    @put(position + short, 1)
  }
}

fn Frame.put_distance(edit self) {
  low_width = @scale / 256
  high = @right >> low_width
  width = if high <= 5 { 0 } else { u64(high - 5).bit_width() }
  @put(0, min(high, 5) + width)
  @put(1, 1)
  if width > 0 { @put(high - 5, width - 1) }
  @put(@right, low_width)
  @scale += 16 * u64(@right).bit_width() - @scale / 16
  @right = 0
}

fn Frame.put(edit self, value: Int, width: Int) {
  for bit in 0..width { @bits.push((value >> bit) % 2) }
}

fn Frame.bytes(take self, last: u8) -> List<u8> {
  @put_distance()
  var turns = List.filled(@bits.size.ceil_div(8), u8(0))
  for at, bit in @bits { turns[at / 8] += u8(bit << (at % 8)) }
  concat([
    [last],
    u16(turns.size).le_bytes(),
    u16(@detours.size).le_bytes(),
    u64(@steps).le_bytes(),
    turns,
    @detours,
  ])
}
