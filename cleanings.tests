// The rule that a fill with much oxygen needs a current cleaning.

import ./fills { BadRegister, CleaningRule, Files, Fill, Shop }
import ./helpers { blend_in, day, fill_of, open_strict_shop, refusal_of, upkeep_register }

with fills

test "a cleaning is needed if either the plan or the analysis is above the limit" {
  shop = open_strict_shop(upkeep_register)
  shop.record(blend_in("B", 40.0, 40.0))
  expect refusal_of(shop, blend_in("B", 40.0, 40.1)) == :cleaning(:not_recorded)
  expect refusal_of(shop, blend_in("B", 40.1, 40.0)) == :cleaning(:not_recorded)
}

test "the cleaning comes after the analysis, and before the pressure and the filler" {
  shop = open_strict_shop(upkeep_register)
  expect refusal_of(shop, blend_in("B", 40.0, 41.1)) == :oxygen_off_plan(40.0, 41.1)
  expect refusal_of(shop, Fill { ..fill_of("B", 50.0), pressure: 900, filled_by: "" })
    == :cleaning(:not_recorded)
}

test "a test undoes an earlier cleaning, but not one on the same day" {
  shop = open_strict_shop(upkeep_register)
  shop.record(fill_of("A", 50.0))
  shop.record(fill_of("E", 50.0))
  expect refusal_of(shop, fill_of("C", 50.0))
    == :cleaning(:older_than_test(day("2026-09-09"), day("2026-09-10")))
  shop.record(fill_of("C"))
}

test "a cleaning that's both expired and older than the test is refused as expired" {
  expect refusal_of(open_strict_shop(upkeep_register), fill_of("C", 50.0, on: "2027-09-09"))
    == :cleaning(:expired(day("2027-09-09")))
}

test "a cleaning counts from its date, for its own number of months" {
  shop = Shop {
    ..open_strict_shop(upkeep_register),
    cleaning: CleaningRule { oxygen_limit: 23.5, months: 1 },
  }

  expect refusal_of(shop, fill_of("A", on: "2026-05-31"))
    == :cleaning(:dated_later(day("2026-06-01")))
  shop.record(fill_of("A", on: each("2026-06-01", "2026-06-30")))
  expect refusal_of(shop, fill_of("A", on: "2026-07-01")) == :cleaning(:expired(day("2026-07-01")))
}

test "the cleaning rule needs its column for any fill, but not for a listing of fills" {
  shop = Shop { ..open_strict_shop(upkeep_register), inspection_months: none }
  shop.record(fill_of("A"))
  Files.register = "serial,working_pressure,last_test\nA,207,2024-03-15\n"
  expect shop.record(fill_of("A")) fails BadRegister {
    line_number: 1,
    problem: "the column oxygen_cleaned is missing",
  }

  expect shop.fills_of("A") == [fill_of("A")]
}
