import system { FakeStdout }

test "the demo gets its text back, and then reports what it can't" {
  var stdout = FakeStdout.new()
  with Console = edit stdout { expect main() == 0 }
  printed = stdout.out.utf8_lossy()
  expect printed.contains("Everything is rebuilt:\n|Friday:| one dr|ive die|s, and |   P   |\n")
  expect printed.contains("5 sectors are beyond recovery")
  expect printed.contains(
    "A scrub blames row 0 of drive 3, and a heal rebuilds it:\n|Friday:| one dr|ive die|s, and |"
  )
  expect printed.contains("A scrub says that the group is damaged")
}
