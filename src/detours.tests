fn written(detours: [Detour]) -> List<u8> {
  var writer = DetourWriter.new()
  for detour in detours { writer.put(detour) }
  writer.finish()
}

fn detours_of(bytes: [u8]) -> List<Detour> {
  var reader = DetourReader.new(bytes), detours = List<Detour>()
  while reader.next() is some(detour) { detours.push(detour) }
  detours
}

test "each detour is written as its difference from the one before" {
  detours = [
    Detour { at: 0, route: :go_to(5) },
    Detour { at: 3, route: :resume },
    Detour { at: 68, route: :go_to(4) },
  ]
  expect written(detours) == [0, 10, 7, 0x82, 1, 1]
}

test "detours are read back" (unsorted: List<Detour>) {
  detours = unsorted.sorted_by(detour => detour.at)
  expect detours_of(written(detours)) == detours
}

test "a detour that's incomplete or out of range is refused" {
  huge = List.filled(9, u8(0xff)) + [1]
  expect detours_of([0]) fails :damaged
  expect detours_of([0, 0x80]) fails :damaged
  expect detours_of([0, 1]) fails :damaged
  expect detours_of(concat([[0], huge])) fails :damaged
  expect detours_of(huge + [0]) fails :damaged
}
