import ./code_map

fn Graph.blocks(self, stretch: Stretch) -> List<BlockId> {
  List.filled_by(stretch.size, at => @rows[stretch.row + at / row_size][at % row_size])
}

fn Graph.exit(self, block: BlockId) -> Exit { @exits[@links[block]] }

test "each block's exit depends on how many different successors it has" {
  graph = Graph.new([
    :jump([]),
    :jump([2, 2]),
    :jump([3, 0]),
    :jump([4, 0, 2, 4]),
    :call([], 0),
    :call([1], 6),
    :call([2, 1], 7),
    :return_to([6]),
    :return_to([]),
    :jump([9, 1]),
  ])

  expect graph.kinds == [
    :dead_end,
    :straight,
    :fork,
    :switch,
    :dead_end,
    :direct_call,
    :indirect_call,
    :fixed_return,
    :open_return,
    :loop_fork,
  ]
  expect graph.kind(10) == :dead_end and graph.kind(code_map.nowhere) == :dead_end
  expect graph.links[1] == 2
  expect [2, 9, 3, 6, 8].map(block => graph.exit(BlockId(block)).number) == [0, 1, 0, 1, 2]
  expect List.filled_by(graph.list_count(), n => graph.list(u32(n)).list())
    == [[0, 2, 4], [1, 2], []]
  expect [2, 5, 7, 9].map(block => graph.blocks(graph.exit(BlockId(block)).first))
    == [[0], [1, 2], [6], [1, 2]]
  expect [2, 5, 6, 9].map(block => graph.blocks(graph.exit(BlockId(block)).second))
    == [[3], [6], [7], [9]]
  expect graph.blocks(graph.arm(1, 0)) == [1, 2]
}

test "a target is found by its position in the sorted list" {
  graph = Graph.new([:jump([4, 1, 3]), :jump([]), :jump([]), :jump([]), :jump([])])
  found = List.filled_by(6, block => graph.find_target(0, u32(block)))
  expect found == [none, 0, none, 1, 2, none]
}

test "a stretch from any block follows the map to a junction" (nexts: List<u8>, chain: u8) {
  // The long chain leads into straight blocks that may merge and go round in circles.
  var blocks = List.filled_by(chain, id => Block.jump([BlockId(id + 1)]))
  for next in nexts {
    blocks.push(:jump([BlockId(Int(next) % (chain + nexts.size + 1))]))
  }

  blocks.push(:jump([]))

  var graph = Graph.new(blocks)
  for first in 0..blocks.size {
    stretch = graph.add_stretch(BlockId(first))
    steps = graph.blocks(stretch)
    for i in 1..steps.size { expect blocks[steps[i - 1]] == :jump([steps[i]]) }
    last = steps[steps.size - 1]
    expect steps[0] == first and stretch.end == graph.links[last]
    expect stretch.end_kind == graph.kind(last) and stretch.end_kind != :straight
  }
}
