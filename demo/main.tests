import system { FakeLog, FakeStdout }

test "the demo logs one fill, and refuses two" with fills {
  var stdout = FakeStdout.new()
  code = with Console = edit stdout, Log = FakeLog.new() { main() }
  expect code == 0
  expect stdout.out.utf8_lossy().lines() == [
    "Accepted AL-1001",
    "Refused AL-1001: 33.1% oxygen is more than one point from the planned 32.0%",
    "Refused ST-2002: the cylinder's test expired on 2024-06-01",
    "AL-1001 got 32.4% from Ann on 2027-01-07",
    "ST-2002 is due. It was last tested on 2019-06-01",
  ]

  expect fills.Files.log.lines().size == 1
}

test "an importer's test can have the log give no answer" with fills {
  fills.Files.append.answer_next(:timed_out)
  code = with Console = FakeStdout.new(), Log = FakeLog.new() { main() }
  expect code == 1
  expect fills.Files.log == ""
}
