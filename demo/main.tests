import system { FakeDisk }

with Fs, Disk, FileInfo, FileControl = FakeDisk.new()

test "a saved run is read back" {
  save("run.path", 3)
  expect count_visits("run.path") == [3, 3000, 3000, 3, 3000, 60, 3000, 0]
}

test "a range of a saved run is read back" {
  save("run.path", 300)
  expect read_range("run.path", 299 * run_lap(0).size - 1, 4) == [3, 0, 1, 4]
}

test "a file that was cut short is refused" {
  save("run.path", 1)
  io.save("short.path", io.read("run.path")[..20])
  expect count_visits("short.path") fails surprises.BadStream.cut_short
}
