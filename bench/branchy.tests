import surprises { CodeMap }

test "runs of branchy programs stay on their maps, and come back step for step" {
  var program = Program.new(each(Style.all), 4, 1), path = List.filled(50_000, BlockId(0))
  program.run(edit path)
  map = CodeMap.new(program.blocks())
  stream = surprises.encode(map, path)
  expect stream.load_le16(15) <= 3  // The only detour is the first step.
  expect surprises.decode(map, stream) == path
}
