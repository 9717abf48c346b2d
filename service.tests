// The list of cylinders that need work.

import ./fills { Files, Shop }
import ./helpers { day, open_strict_shop, today, work_on, upkeep_register }

with fills

test "the service list has each cylinder once, with all that it needs" {
  shop = open_strict_shop(upkeep_register)
  work: List<(Text, List<Need>)> = [
    ("C", [:cleaning(:older_than_test(day("2026-09-09"), day("2026-09-10")))]),
    ("D", [:test(:expired(today())), :inspection(:not_recorded), :cleaning(:undone_by_due_test)]),
    ("F", [:inspection(:dated_later(day("2027-02-01"))), :cleaning(:expired(today()))]),
  ]

  expect work_on(shop, "2027-01-07") == work

  later = work_on(shop, "2027-01-31")
  expect later[0] == ("A", [:inspection(:expired(day("2027-01-31")))])
  expect later[1..] == work

  due = shop.due_for_test(day(each("2027-01-07", "2027-01-31")))
  expect due.map(cylinder => cylinder.serial) == ["D"]
}

test "rules that are off add nothing to the service list" {
  shop = Shop { ..open_strict_shop(upkeep_register), inspection_months: none, cleaning: none }
  Files.register = upkeep_register.replace("2026-08-31", "sticker lost")
  expect work_on(shop, "2027-01-07") == [("D", [:test(:expired(today()))])]
}

test "a cylinder that was never cleaned isn't listed for cleaning, even with its test" {
  shop = Shop { ..open_strict_shop(upkeep_register), inspection_months: none }
  expect work_on(shop, "2029-03-15")[1] == ("B", [:test(:expired(day("2029-03-15")))])
}

test "a test that's dated in the future is listed, with the cleaning that it outdates" {
  shop = open_strict_shop(upkeep_register)
  Files.register = upkeep_register.replace("A,207,2024", "A,207,2042")
  tested = day("2042-03-15")
  expect work_on(shop, "2027-01-07")[0]
    == ("A", [:test(:dated_later(tested)), :cleaning(:older_than_test(day("2026-06-01"), tested))])
}

test "the service list says why in words" {
  needs = open_strict_shop(upkeep_register).service_list(today()).flat_map(service => service.needs)
  expect needs.map(need => "{need}") == [
    "the cylinder's oxygen cleaning of 2026-09-09 is older than its test of 2026-09-10",
    "the cylinder's test expired on 2027-01-07",
    "no visual inspection is recorded for the cylinder",
    "the test that's due will undo the cylinder's oxygen cleaning",
    "the cylinder's last visual inspection, 2027-02-01, is after that day",
    "the cylinder's oxygen cleaning expired on 2027-01-07",
  ]
}
