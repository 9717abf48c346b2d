import system { FakeLog, FakeStdout }

test "the demo logs one fill, and refuses three" with fills {
  fills.Files.register = fills.sample_service_register
  var stdout = FakeStdout.new()
  code = with Console = edit stdout, Log = FakeLog.new() { main() }
  expect code == 0
  expect stdout.out.utf8_lossy().lines() == [
    "No 50% in AL-1001: no oxygen cleaning is recorded for the cylinder",
    "No 50% in ST-2002: the cylinder's test expired on 2024-06-01",
    "No 50% in ST-2002: no visual inspection is recorded for the cylinder",
    "Go ahead with 50% in AL-3003",
    "Accepted AL-1001",
    "Refused AL-1001: 33.1% oxygen is more than one point from the planned 32.0%",
    "Refused ST-2002: the cylinder's test expired on 2024-06-01",
    "Refused AL-1001: no oxygen cleaning is recorded for the cylinder",
    "AL-1001 got 32.4% from Ann on 2027-01-07",
    "ST-2002 is due. It was last tested on 2019-06-01",
    "Test ST-2002: the cylinder's test expired on 2024-06-01",
    "Inspect ST-2002: no visual inspection is recorded for the cylinder",
    "Clean ST-2002: the test that's due will undo the cylinder's oxygen cleaning",
  ]

  expect fills.Files.log.lines().size == 1
}

test "an importer's test can have the log give no answer" with fills {
  fills.Files.register = fills.sample_service_register
  fills.Files.append.answer_next(:timed_out)
  code = with Console = FakeStdout.new(), Log = FakeLog.new() { main() }
  expect code == 1
  expect fills.Files.append.calls.size == 1
  expect fills.Files.log == ""
}

test "an importer's test can let an inspection expire, and tell that from other causes" with fills {
  fills.Files.register = fills.sample_service_register.replace("2026-08-31", "2025-08-31")
  shop = Shop { register: "cylinders.csv", log: "fills.jsonl", inspection_months: 12 }
  expect shop.check(Date { year: 2027, month: 1, day: 7 }, "AL-1001", 32.0, 200)
    == [:inspection(:expired(Date { year: 2026, month: 8, day: 31 }))]
}
