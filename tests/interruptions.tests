import surprises { BlockId, CodeMap }
import ./samples { round_trip }

// Blocks 0 to 4 are a loop that calls a function. Nothing leads to the handlers at 5 and 8, one of
// which ends in a return, and the other in a dead end.
fn map_with_handlers() -> CodeMap {
  CodeMap.new([
    :call([3], 1),
    :jump([0, 2]),
    :jump([0]),
    :jump([4]),
    :return_to([]),
    :jump([6]),
    :jump([5, 7]),
    :return_to([]),
    :jump([]),
  ])
}

fn calm_path() -> List<BlockId> {
  pass: List<BlockId> = [0, 3, 4, 1]
  (pass.repeat(100) + [2]).repeat(50)
}

// Runs a handler after every 103 steps, which comes to follow every kind of block.
fn interrupted(path: [BlockId], handler: [BlockId]) -> List<BlockId> {
  path.chunks(103).list().flat_map(piece => piece.list() + handler.list())
}

test "an interruption costs a few bytes, and doesn't upset the loop or the call that it's in" {
  handlers: List<List<BlockId>> = [[8], [5, 6, 5, 6, 7], [1000]]
  (map, path) = (map_with_handlers(), calm_path())
  count = path.size.ceil_div(103)

  // Leaving takes three bytes, and coming back takes one. The handler's loop has to be learned.
  cost = round_trip(map, interrupted(path, handlers[each(0..3)])) - round_trip(map, path)
  expect cost <= 4 * count + 10
}

test "interruptions can nest, repeat a block, or never come back" {
  handlers: List<List<BlockId>> = [
    [5, 8, 6, 7],
    [5, 6, 5, 1000, 1001, 6, 7],
    [8, 0],
    [5, 6, 7, 4, 4, 4],
  ]
  _ = round_trip(map_with_handlers(), interrupted(calm_path(), handlers[each(0..4)]))
}
