import random
import surprises { Block, BlockId, CodeMap }
import /src/return_stack
import /test/support/layout { first_frame }
import ./plain
import ./samples { round_trip }

// Block 0 calls the function at block 2. That calls itself from block 3 or 5, or returns at once.
fn recursive_map(lists_callers: Bool) -> CodeMap {
  CodeMap.new([
    :call([2], 1),
    :jump([0]),
    :jump([3, 5, 7]),
    :call([2], 4),
    :jump([7]),
    :call([2], 6),
    :jump([7]),
    :return_to(if lists_callers { [1, 4, 6] } else { [] }),
  ])
}

// Returns the way down, through calls that are picked at random, and then the way back.
fn dive(depth: Size) -> (List<BlockId>, List<BlockId>) {
  var rng = random.new(depth)
  callers = List.filled_by(depth, _ => BlockId(3 + 2 * rng.below(2)))
  down = [0, 2] + callers.flat_map(caller => [caller, 2]) + [7]
  (down, callers.reversed().flat_map(caller => [caller + 1, 7]) + [1])
}

test "calls nested deeper than the return stack come back" {
  limit = return_stack.depth
  (down, up) = dive(each(limit - 2, limit - 1, limit, limit + 1, 10 * limit))
  _ = round_trip(recursive_map(each(true, false)), (down + up).repeat(2))
}

// Each function has four blocks: a switch, two calls that resume at the switch or at the return,
// and the return. That lists all of the blocks that calls resume at, or else any few of them.
fn functions(lists_all: Bool, edit rng: random.Rng) -> List<Block> {
  count = rng.between(1, 5)
  resumes = List.filled_by(2 * count, n => BlockId(n / 2 * 4 + n % 2 * 3))
  var blocks = List<Block>()
  for entry in List.filled_by(count, n => BlockId(4 * n)) {
    blocks.push(:jump([entry + 1, entry + 2, entry + 3]))
    for _ in 0..2 {
      callees = List.filled_by(rng.between(1, 3), _ => BlockId(4 * rng.below(count)))
      blocks.push(:call(callees, if rng.chance(0.5) { entry } else { entry + 3 }))
    }

    blocks.push(:return_to(resumes.filter(_ => lists_all or rng.chance(0.3))))
  }

  blocks
}

// Returns a run that calls until it's this deep, and then mostly returns until it's back.
fn plunge(blocks: [Block], depth: Int, edit rng: random.Rng) -> List<BlockId> {
  var path: List<BlockId> = [0], stack = List<BlockId>(), block = BlockId(0), is_rising = false
  while not (is_rising and stack.is_empty()) {
    is_rising = is_rising or stack.size == depth
    block = match blocks[block] {
      :jump(ways) => ways[if is_rising and rng.chance(0.9) { 2 } else { rng.below(2) }]
      :call(callees, resume) => {
        stack.push(resume)
        callees[rng.below(callees.size)]
      }
      :return_to(_) => stack.pop() else panic("it stops once it's back")
    }

    path.push(block)
  }

  path
}

test "deep calls of any functions come back, and have the plain version's stream" (
  seed: Int,
  lists_all: Bool,
) {
  set_time_limit(120s)
  var rng = random.new(seed)
  blocks = functions(lists_all, edit rng)
  path = plunge(blocks, return_stack.depth + rng.below(1 << rng.below(12)), edit rng)
  map = CodeMap.new(blocks)
  stream = surprises.encode(map, path)
  expect surprises.decode(map, stream) == path
  expect stream == plain.encode(blocks, path)

  // A return that the stack has forgotten is no detour, if it's listed. The only one is the start.
  if lists_all { expect first_frame(stream).detours.size == 2 }
}

test "returns cost next to nothing while the stack holds them" {
  map = recursive_map(each(true, false))
  (down, up) = dive(return_stack.depth - 1)
  expect round_trip(map, down + up) <= round_trip(map, down) + 3
}

test "a path can return more often than it calls, or to the wrong caller" {
  map = recursive_map(each(true, false))
  returns: List<BlockId> = [7, 4, 7, 6]
  _ = round_trip(map, returns.repeat(return_stack.depth) + [7, 1, 0, 2, 3, 2, 7, 6, 7, 1])
}

test "a return that lists just one of its two callers costs more than one that lists neither" {
  (callers, size) = each(([BlockId(1), 2].list(), 35), ([], 35), ([1], 20_032))
  map = CodeMap.new([:call([3], 1), :call([3], 2), :jump([0]), :return_to(callers)])
  expect round_trip(map, [BlockId(0), 3, 1, 3, 2].repeat(10_000)) == size
}

test "a lap that skips a return costs bytes each time, and more if its callers aren't listed" {
  (callers, size) = each(([BlockId(1), 5].list(), 2535), ([], 20_032))
  map = CodeMap.new([
    :call([2], 1),
    :jump([0]),
    :call([4], 3),
    :return_to(callers),
    :jump([5]),
    :jump([3]),
  ])
  expect round_trip(map, [BlockId(0), 2, 4, 5, 3, 1].repeat(10_000)) == size
}
