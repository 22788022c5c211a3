import random
import surprises { BlockId, CodeMap }
import /src/return_stack
import ./samples { round_trip }

// Block 0 calls the function at block 2. That calls itself from block 3 or 5, or returns at once.
fn recursive_map(lists_callers: Bool) -> CodeMap {
  CodeMap.new([
    :call([2], 1),
    :jump([0]),
    :jump([3, 5, 7]),
    :call([2], 4),
    :jump([7]),
    :call([2], 6),
    :jump([7]),
    :return_to(if lists_callers { [1, 4, 6] } else { [] }),
  ])
}

// Returns the way down, through calls that are picked at random, and then the way back.
fn dive(depth: Size) -> (List<BlockId>, List<BlockId>) {
  var rng = random.new(depth)
  callers = List.filled_by(depth, _ => BlockId(3 + 2 * rng.below(2)))
  down = [0, 2] + callers.flat_map(caller => [caller, 2]) + [7]
  (down, callers.reversed().flat_map(caller => [caller + 1, 7]) + [1])
}

test "calls nested deeper than the return stack come back" {
  limit = return_stack.depth
  (down, up) = dive(each(limit - 2, limit - 1, limit, limit + 1, 10 * limit))
  _ = round_trip(recursive_map(each(true, false)), (down + up).repeat(2))
}

test "returns cost next to nothing while the stack holds them" {
  map = recursive_map(each(true, false))
  (down, up) = dive(return_stack.depth - 1)
  expect round_trip(map, down + up) <= round_trip(map, down) + 3
}

test "a path can return more often than it calls, or to the wrong caller" {
  map = recursive_map(each(true, false))
  returns: List<BlockId> = [7, 4, 7, 6]
  _ = round_trip(map, returns.repeat(return_stack.depth) + [7, 1, 0, 2, 3, 2, 7, 6, 7, 1])
}
