// The rule that a fill needs a current visual inspection.

import ./fills { BadRegister, Files, Fill, Shop }
import ./helpers { day, fill_of, open_strict_shop, refusal_of, today, upkeep_register }

with fills

test "a cylinder may be filled until the day before its inspection expires" {
  shop = open_strict_shop(upkeep_register)
  shop.record(fill_of("A", on: "2027-01-30"))
  expect refusal_of(shop, fill_of("A", on: "2027-01-31"))
    == :inspection(:expired(day("2027-01-31")))
}

test "an inspection expires on the last day of a month that's too short" {
  shop = Shop { ..open_strict_shop(upkeep_register), inspection_months: 6 }
  shop.record(fill_of("B", on: "2027-02-27"))
  expect refusal_of(shop, fill_of("B", on: "2027-02-28"))
    == :inspection(:expired(day("2027-02-28")))
}

test "a hydrostatic test isn't an inspection, and doesn't cancel one" {
  shop = open_strict_shop(upkeep_register)
  Files.register = upkeep_register + "G,207,2027-01-06,,\nH,207,2027-01-06,2026-06-01,\n"
  expect shop.record(fill_of("G")) fails :inspection(:not_recorded)
  shop.record(fill_of("H"))
}

test "the inspection comes after the test, and before the analysis" {
  shop = open_strict_shop(upkeep_register)
  expect shop.record(fill_of("D")) fails :test_expired(_)
  expect shop.record(Fill { ..fill_of("F"), analyzed_oxygen: 36.0 }) fails :inspection(
    :dated_later(_)
  )
}

test "a bad inspection date stops every fill, but only while that rule is on" {
  shop = open_strict_shop(upkeep_register)
  Files.register = upkeep_register.replace("2026-08-31", "sticker lost")
  expect shop.record(fill_of("A")) fails BadRegister { line_number: 3, .. }
  expect shop.check(today(), "A", 32.0, 200) fails BadRegister { line_number: 3, .. }
  Shop { ..shop, inspection_months: none, cleaning: none }.record(fill_of("B", 100.0))

  cleaning_only = Shop { ..shop, inspection_months: none }
  cleaning_only.record(fill_of("B"))
  expect refusal_of(cleaning_only, fill_of("B", 100.0)) == :cleaning(:not_recorded)
}
