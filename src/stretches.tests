test "a stretch stops at a block that does more than go on, or when it's full" {
  map = CodeMap.new([:jump([2]), :jump([1]), :jump([3]), :call([4], 0), :return_to([0])])
  stretches = stretches_of(map)
  expect stretches.map(stretch => stretch.blocks[..stretch.size].list())
    == [[0, 2, 3], [1, 1, 1, 1], [2, 3], [3], [4]]
  expect stretches[0].exit == :direct_call(4, 0) and stretches[1].exit == :straight(1)
}
