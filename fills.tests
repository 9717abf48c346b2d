import ./helpers {
  day, due_on, fill_of, good_fill, open_shop, open_strict_shop, plain_shop, refusal_of, today,
  upkeep_register,
}

with fills

test "oxygen is read in tenths of a percent, and never rounded" {
  expect parse_oxygen("32.4")?.units == 324
  expect parse_oxygen("32")?.units == 320
  expect parse_oxygen(each("32.45", "0.32", "100.1", "-1", "")) is none
}

test "the fake files have one cylinder that's in test, and one that isn't" {
  plain_shop().record(good_fill())
  expect plain_shop().record(Fill { ..good_fill(), serial: "ST-2002" }) fails :test_expired(_)
  expect plain_shop().fills_of("AL-1001") == [good_fill()]
  expect Files.log == entries.line_for(good_fill())
  expect due_on(plain_shop(), "2027-01-07") == ["ST-2002"]
}

test "a bad register stops every fill, and says where it's bad" {
  Files.register = sample_register + "AL-1001,207,2019-01-01\n"
  plain_shop().record(good_fill()) catch e {
    expect "{e}" == "line 4 of the cylinder register: AL-1001 is listed twice"
  }

  expect Files.append never called
}

test "a damaged log is reported by a listing and by a fill" {
  Files.log = "oops\n"
  expect plain_shop().fills_of("AL-1001") fails DamagedLog.at_line(1)
  expect plain_shop().record(good_fill()) fails DamagedLog.at_end
}

test "a file that gives no answer is never taken for an empty one, or for a saved fill" {
  Files.append.answer_next(each(:timed_out, :canceled, :malformed))
  expect plain_shop().record(good_fill()) fails io.Error { path: "fills.jsonl", .. }
  Files.read_log.answer_next(each(:timed_out, :canceled, :malformed))
  expect plain_shop().fills_of("AL-1001") fails io.Error { path: "fills.jsonl", .. }
  Files.read_register.answer_next(each(:timed_out, :canceled, :malformed))
  expect plain_shop().due_for_test(today()) fails io.Error { path: "cylinders.csv", .. }
}

test "a register that gives no answer is never taken for a go-ahead, or for no work to do" {
  Files.read_register.answer_next(each(:timed_out, :canceled, :malformed))
  expect plain_shop().check(today(), "AL-1001", 32.0, 200) fails io.Error {
    path: "cylinders.csv",
    ..,
  }

  Files.read_register.answer_next(each(:timed_out, :canceled, :malformed))
  expect plain_shop().service_list(today()) fails io.Error { path: "cylinders.csv", .. }
}

test "a wait that ends with no answer is a file error that says how it ended" {
  shop = plain_shop()
  Files.append.answer_next(:timed_out)
  expect shop.record(good_fill()) fails io.Error { path: "fills.jsonl", reason: :busy, .. }
  Files.read_log.answer_next(:canceled)
  expect shop.fills_of("A") fails io.Error { path: "fills.jsonl", reason: :canceled, .. }
  Files.read_register.answer_next(:malformed)
  expect shop.cylinders() fails io.Error { path: "cylinders.csv", reason: :other, .. }
}

// Each attempt lands close to the limits of AL-1001, on one side or the other.
type Offset = Int where -12 <= it <= 12
data Attempt { days_past_expiry: Offset, tenths_off: Offset, over_pressure: Offset }

test "after any attempts, the log has just the safe ones" (attempts: List<Attempt>) {
  var accepted = List<Fill>()
  for attempt in attempts {
    fill = Fill {
      ..good_fill(),
      date: day("2029-03-15").plus_days(attempt.days_past_expiry) else panic("that's a date"),
      analyzed_oxygen: Percent.units(320 + attempt.tenths_off),
      pressure: 207 + attempt.over_pressure,
    }

    before = Files.log
    if attempt.days_past_expiry < 0
        and attempt.tenths_off.abs() <= 10
        and attempt.over_pressure <= 0 {
      plain_shop().record(fill)
      accepted.push(fill)
      expect Files.log.starts_with(before)
    } else {
      expect plain_shop().record(fill) fails Refusal(_)
      expect Files.log == before
    }
  }

  expect plain_shop().fills_of("AL-1001") == accepted
}

test "listed cylinders show the dates of the rules that are on" {
  shop = open_strict_shop(upkeep_register)
  expect shop.cylinders()[0].last_visual == day("2026-01-31")
  expect shop.due_for_test(today())[0].oxygen_cleaned == day("2026-12-01")
  expect Shop { ..shop, inspection_months: none }.cylinders()[0].last_visual is none
  expect Shop { ..shop, cleaning: none }.cylinders()[0].oxygen_cleaned is none
}

test "serials are compared exactly, and the same fill twice is two entries" {
  shop = open_shop("serial,working_pressure,last_test\nal-1,232,2019-01-01\nAL-1,207,2024-03-15\n")
  for _ in 0..2 { shop.record(fill_of("AL-1")) }
  expect refusal_of(shop, fill_of("al-1")) == :test_expired(day("2024-01-01"))
  expect refusal_of(shop, fill_of("AL-1 ")) == :unknown_cylinder
  expect shop.fills_of("AL-1") == [fill_of("AL-1"), fill_of("AL-1")]
  expect shop.fills_of("al-1").is_empty()
  expect due_on(shop, "2027-01-07") == ["al-1"]
}
