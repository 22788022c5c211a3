test "a map that leads past its own end is refused" {
  expect CodeMap.new([:jump([0, 1])]) fails BadMap { block: 0, missing: 1 }
  expect CodeMap.new([:jump([]), :call([0], 2)]) fails BadMap { block: 1, missing: 2 }
  expect CodeMap.new([:call([7], 0)]) fails BadMap { block: 0, missing: 7 }
  expect CodeMap.new([:return_to([9])]) fails BadMap { block: 0, missing: 9 }
}

fn fingerprint_with(first: Block) -> u64 { CodeMap.new([first, :jump([])]).fingerprint }

test "the fingerprint ignores order and repeats, and nothing else" {
  expect fingerprint_with(:jump([0, 1])) == fingerprint_with(:jump([1, 0, 1]))

  firsts: List<Block> = [
    :jump([]),
    :jump([0]),
    :jump([1]),
    :jump([0, 1]),
    :call([0], 1),
    :call([1], 0),
    :call([0], 0),
    :return_to([0]),
    :return_to([0, 1]),
  ]

  expect Set.of(firsts.map(first => fingerprint_with(first))).size == firsts.size
}
