test "each block's exit depends on how many different successors it has" {
  map = CodeMap.new([
    :jump([]),
    :jump([2, 2]),
    :jump([3, 0]),
    :jump([4, 0, 2, 4]),
    :call([], 0),
    :call([1], 6),
    :call([2, 1], 7),
    :return_to([6]),
    :return_to([]),
    :jump([9, 1]),
  ])

  expect map.exits == [
    :dead_end,
    :straight(2),
    :fork(Fork { number: 0, low: 0, high: 3 }),
    :switch(0),
    :dead_end,
    :direct_call(1, 6),
    :indirect_call(1, 7),
    :fixed_return(6),
    :open_return(2),
    :fork(Fork { number: 1, low: 1, high: 9 }),
  ]

  expect map.lists == [[0, 2, 4], [1, 2], []]
  expect map.exit(10) == :dead_end and map.exit(nowhere) == :dead_end
}

test "a target is found by its position in the sorted list" {
  map = CodeMap.new([:jump([4, 1, 3]), :jump([]), :jump([]), :jump([]), :jump([])])
  found = List.filled_by(6, block => map.find_target(0, u32(block)))
  expect found == [none, 0, none, 1, 2, none]
}

test "a map that leads past its own end is refused" {
  expect CodeMap.new([:jump([0, 1])]) fails BadMap { block: 0, missing: 1 }
  expect CodeMap.new([:jump([]), :call([0], 2)]) fails BadMap { block: 1, missing: 2 }
  expect CodeMap.new([:call([7], 0)]) fails BadMap { block: 0, missing: 7 }
  expect CodeMap.new([:return_to([9])]) fails BadMap { block: 0, missing: 9 }
}

fn fingerprint_with(first: Block) -> u64 { CodeMap.new([first, :jump([])]).fingerprint }

test "the fingerprint ignores order and repeats, and nothing else" {
  expect fingerprint_with(:jump([0, 1])) == fingerprint_with(:jump([1, 0, 1]))

  firsts: List<Block> = [
    :jump([]),
    :jump([0]),
    :jump([1]),
    :jump([0, 1]),
    :call([0], 1),
    :call([1], 0),
    :call([0], 0),
    :return_to([0]),
    :return_to([0, 1]),
  ]

  expect Set.of(firsts.map(first => fingerprint_with(first))).size == firsts.size
}
