// Checking a fill before the gas goes in.

import ./fills { Files, Fill, Refusal }
import ./helpers { day, fill_of, open_strict_shop, refusal_of, today, upkeep_register }

with fills

test "a check gives every reason, in order, and recording gives only the first" {
  shop = open_strict_shop(upkeep_register)
  expect shop.check(today(), "D", 50.0, 210)
    == [:test_expired(today()), :inspection(:not_recorded), :over_pressure(207)]
  expect refusal_of(shop, Fill { ..fill_of("D", 50.0), pressure: 210 }) == :test_expired(today())
  expect shop.check(day("2027-12-01"), "D", 50.0, 210) == [
    :test_expired(today()),
    :inspection(:not_recorded),
    :cleaning(:expired(day("2027-12-01"))),
    :over_pressure(207),
  ]
}

test "a check asks for a cleaning only if the plan is above the limit" {
  shop = open_strict_shop(upkeep_register)
  inspection = Refusal.inspection(:dated_later(day("2027-02-01")))
  expect shop.check(today(), "F", 50.0, 200) == [inspection, :cleaning(:expired(today()))]
  expect shop.check(today(), "F", each(32.0, 40.0), 200) == [inspection]
}

test "an unknown cylinder has only that reason" {
  expect open_strict_shop(upkeep_register).check(today(), "Z", 50.0, 900) == [:unknown_cylinder]
}

test "a fill is checked afresh when it's recorded" {
  shop = open_strict_shop(upkeep_register)
  expect shop.check(today(), "A", 50.0, 200).is_empty()
  Files.register = upkeep_register.replace("2026-06-01", "")
  expect refusal_of(shop, fill_of("A", 50.0)) == :cleaning(:not_recorded)
}
