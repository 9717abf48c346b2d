import ./helpers { blend_in, day, good_fill }

fn judge(fill: Fill, tested: Str = "2024-03-15", test_years: TestYears = 5) -> Refusal? {
  cylinder = Cylinder { serial: "AL-1001", working_pressure: 207, last_test: day(tested) }
  refusal(fill, [cylinder], Policy { test_years })
}

fn eve_of(date: Str) -> Date { day(date).plus_days(-1) else panic("that's a date") }

fn fill_on(date: Str) -> Fill { Fill { ..good_fill(), date: day(date) } }

test "a cylinder may be filled from the day of its test until the day before it expires" {
  expect judge(fill_on("2024-03-14")) == :tested_after_fill(day("2024-03-15"))
  expect judge(fill_on(each("2024-03-15", "2029-03-14"))) is none
  expect judge(fill_on(each("2029-03-15", "9999-12-31"))) == :test_expired(day("2029-03-15"))
}

test "a test on a leap day expires on February 28, unless that year has a leap day too" {
  expect judge(fill_on("2029-02-27"), "2024-02-29") is none
  expect judge(fill_on("2029-02-28"), "2024-02-29") == :test_expired(day("2029-02-28"))
  expect judge(fill_on("2028-02-28"), "2024-02-29", test_years: 4) is none
}

test "a test may outlast the calendar" { expect judge(fill_on("9999-12-31"), "9998-01-01") is none }

fn lapse_of_inspection(done: Str, months: Months, on: Date) -> Lapse? {
  cylinder = Cylinder { serial: "A", working_pressure: 207, last_test: on, last_visual: day(done) }
  cylinder.inspection_lapse(on, Policy { test_years: 5, inspection_months: months })
}

test "work lasts until the same day of a later month, or that month's last day" {
  (done, months, expiry) = each(
    ("2026-03-15", 1, "2026-04-15"),
    ("2026-03-31", 1, "2026-04-30"),
    ("2026-02-28", 1, "2026-03-28"),
    ("2027-12-31", 2, "2028-02-29"),
    ("2024-02-29", 120, "2034-02-28"),
  )

  expect lapse_of_inspection(done, months, eve_of(done)) == :dated_later(day(done))
  expect lapse_of_inspection(done, months, each(day(done), eve_of(expiry))) is none
  expect lapse_of_inspection(done, months, day(each(expiry, "9999-12-31"))) == :expired(day(expiry))
}

test "an inspection may outlast the calendar" {
  expect lapse_of_inspection("9999-01-01", 12, day("9999-12-31")) is none
}

test "a cleaning counts only once it can't be older than a test that's given as a month" {
  (too_early, late_enough) = each(
    ("2026-09-29", "2026-09-30"),
    ("2026-12-30", "2026-12-31"),
    ("2027-02-27", "2027-02-28"),
    ("2028-02-28", "2028-02-29"),
  )

  stamped = Cylinder.stamped("A", 207, day(too_early).year_month())
  first = day(too_early).with_day(1)
  today = day("2028-03-01")
  cleaned = each(eve_of("{first}"), first, day(too_early))
  expect Cylinder { ..stamped, oxygen_cleaned: cleaned }.cleaning_lapse(today, 120)
    == :older_than_test(cleaned, first)

  clean = Cylinder { ..stamped, oxygen_cleaned: each(day(late_enough), today) }
  expect clean.cleaning_lapse(today, 120) is none
}

test "the oxygen may miss the plan by one point either way, and no more" {
  expect judge(blend_in("AL-1001", 32.0, 31.0)) is none
  expect judge(blend_in("AL-1001", 32.0, 33.0)) is none
  expect judge(blend_in("AL-1001", 100.0, 99.0)) is none
  expect judge(blend_in("AL-1001", 32.0, 30.9)) == :oxygen_off_plan(32.0, 30.9)
  expect judge(blend_in("AL-1001", 32.0, 33.1)) == :oxygen_off_plan(32.0, 33.1)
  expect judge(blend_in("AL-1001", 0.0, 100.0)) == :oxygen_off_plan(0.0, 100.0)
}

test "a cylinder may be filled to its working pressure, and no further" {
  expect judge(Fill { ..good_fill(), pressure: 207 }) is none
  expect judge(Fill { ..good_fill(), pressure: 208 }) == :over_pressure(207)
}

test "a fill needs a known cylinder and a filler" {
  expect judge(Fill { ..good_fill(), serial: each("AL-1002", "al-1001", "") }) == :unknown_cylinder
  expect refusal(good_fill(), [], Policy { test_years: 5 }) == :unknown_cylinder
  expect judge(Fill { ..good_fill(), filled_by: each("", " \t") }) == :no_filler
}

test "the test is the first reason that's given" {
  fill = Fill { ..blend_in("AL-1001", 32.0, 36.0), pressure: 300, filled_by: "" }
  expect judge(fill, "2020-01-01") == :test_expired(day("2025-01-01"))
}

test "a refusal says why in words" {
  reasons: List<Refusal> = [
    :unknown_cylinder,
    :test_expired(day("2025-01-01")),
    :tested_after_fill(day("2062-01-01")),
    :inspection(:not_recorded),
    :inspection(:dated_later(day("2062-01-01"))),
    :inspection(:expired(day("2025-01-01"))),
    :oxygen_off_plan(32.0, 33.1),
    :cleaning(:not_recorded),
    :cleaning(:dated_later(day("2062-01-01"))),
    :cleaning(:expired(day("2025-01-01"))),
    :cleaning(:older_than_test(day("2026-09-09"), day("2026-09-10"))),
    :cleaning(:older_than_test(day("2026-09-01"), day("2026-09-01"))),
    :cleaning(:older_than_test(day("2026-09-09"), day("2026-09-01"))),
    :over_pressure(207),
    :no_filler,
  ]

  expect reasons.map(reason => "{reason}") == [
    "the cylinder isn't in the register",
    "the cylinder's test expired on 2025-01-01",
    "the cylinder's last test, 2062-01-01, is after the fill",
    "no visual inspection is recorded for the cylinder",
    "the cylinder's last visual inspection, 2062-01-01, is after the fill",
    "the cylinder's visual inspection expired on 2025-01-01",
    "33.1% oxygen is more than one point from the planned 32.0%",
    "no oxygen cleaning is recorded for the cylinder",
    "the cylinder's last oxygen cleaning, 2062-01-01, is after the fill",
    "the cylinder's oxygen cleaning expired on 2025-01-01",
    "the cylinder's oxygen cleaning of 2026-09-09 is older than its test of 2026-09-10",
    "the cylinder's oxygen cleaning of 2026-09-01 may be older than its test of 2026-09",
    "the cylinder's oxygen cleaning of 2026-09-09 may be older than its test of 2026-09",
    "the pressure is over the cylinder's working pressure of 207",
    "the fill doesn't say who filled it",
  ]
}
