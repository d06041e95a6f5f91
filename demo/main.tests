import system { FakeDisk, FakeLog, FakeStdout }

with Fs, Disk, FileInfo, FileControl = FakeDisk.new()

test "the demo sorts out one strip, and reports the doubt about the other" {
  set_time_limit(120s)
  var stdout = FakeStdout.new()
  code = with Console = edit stdout, Log = FakeLog.new() { main() }
  expect code == 0
  expect stdout.out.utf8_lossy().lines() == [
    "The strip is back:turned_180 bottom:turned_90 front left:turned_270 top:turned_90 right",
    "Under a blank sky:",
    "4 arrangements fit equally well",
    "Tile 4 may be top or top:turned_90 or top:turned_180 or top:turned_270",
  ]

  expect Fs.files.get("cross.ppm") is some(cross) and cross.starts_with("P6 1040 780 255\n")
}
