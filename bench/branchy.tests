import surprises { CodeMap }
import /test/support/layout { first_frame }

test "runs of branchy programs stay on their maps, and come back step for step" {
  var program = Program.new(each(Style.all), 4, 1), path = List.filled(50_000, BlockId(0))
  program.run(edit path)
  map = CodeMap.new(program.blocks())
  stream = surprises.encode(map, path)
  expect first_frame(stream).detours.size <= 3  // The only detour is the first step.
  expect surprises.decode(map, stream) == path
}
