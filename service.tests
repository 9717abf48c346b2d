// The list of cylinders that need work.

import ./fills { Files, Shop }
import ./helpers { day, due_on, open_shop, open_strict_shop, today, work_on, upkeep_register }

with fills

test "the service list has each cylinder once, with all that it needs" {
  shop = open_strict_shop(upkeep_register)
  work: List<(Text, List<Need>)> = [
    ("C", [:cleaning(:older_than_test(day("2026-09-09"), day("2026-09-10")))]),
    ("D", [:test(:expired(today())), :inspection(:not_recorded), :cleaning(:undone_by_due_test)]),
    ("F", [:inspection(:dated_later(day("2027-02-01"))), :cleaning(:expired(today()))]),
  ]

  expect work_on(shop, "2027-01-07") == work

  later = work_on(shop, "2027-01-31")
  expect later[0] == ("A", [:inspection(:expired(day("2027-01-31")))])
  expect later[1..] == work

  due = shop.due_for_test(day(each("2027-01-07", "2027-01-31")))
  expect due.map(cylinder => cylinder.serial) == ["D"]
}

test "rules that are off add nothing to the service list" {
  shop = Shop { ..open_strict_shop(upkeep_register), inspection_months: none, cleaning: none }
  Files.register = upkeep_register.replace("2026-08-31", "sticker lost")
  expect work_on(shop, "2027-01-07") == [("D", [:test(:expired(today()))])]
}

test "a cylinder that was never cleaned isn't listed for cleaning, even with its test" {
  shop = Shop { ..open_strict_shop(upkeep_register), inspection_months: none }
  expect work_on(shop, "2029-03-15")[1] == ("B", [:test(:expired(day("2029-03-15")))])
}

test "a test that's dated in the future is listed, with the cleaning that it outdates" {
  shop = open_strict_shop(upkeep_register)
  Files.register = upkeep_register.replace("A,207,2024", "A,207,2042")
  tested = day("2042-03-15")
  expect work_on(shop, "2027-01-07")[0]
    == ("A", [:test(:dated_later(tested)), :cleaning(:older_than_test(day("2026-06-01"), tested))])
}

fn needs_in_words(shop: Shop, date: Str) -> List<Text> {
  shop.service_list(day(date)).flat_map(service => service.needs).map(need => "{need}")
}

test "the service list says why in words" {
  expect needs_in_words(open_strict_shop(upkeep_register), "2027-01-07") == [
    "the cylinder's oxygen cleaning of 2026-09-09 is older than its test of 2026-09-10",
    "the cylinder's test expired on 2027-01-07",
    "no visual inspection is recorded for the cylinder",
    "the test that's due will undo the cylinder's oxygen cleaning",
    "the cylinder's last visual inspection, 2027-02-01, is after that day",
    "the cylinder's oxygen cleaning expired on 2027-01-07",
  ]
}

test "a leap day's test is due on February 28, in the same words as a check gives" {
  shop = open_shop("serial,working_pressure,last_test\nA,207,2024-02-29\n")
  expect shop.check(day("2029-02-27"), "A", 32.0, 200).is_empty()
  expect due_on(shop, "2029-02-27").is_empty() and work_on(shop, "2029-02-27").is_empty()

  expiry = day("2029-02-28")
  words = "the cylinder's test expired on 2029-02-28"
  expect due_on(shop, "2029-02-28") == ["A"]
  expect shop.check(expiry, "A", 32.0, 200).map(reason => "{reason}") == [words]
  expect needs_in_words(shop, "2029-02-28") == [words]
}

test "a test that outlasts the calendar is due only before it's done" {
  register = "serial,working_pressure,last_test\nA,207,2024-03-15\nB,207,2042-03\n"
  shop = Shop { ..open_shop(register), test_years: 9999 }
  expect due_on(shop, "2027-01-07") == ["B"]
  expect shop.check(today(), "B", 32.0, 200).map(reason => "{reason}")
    == ["the cylinder's last test, 2042-03-01, is after the fill"]
  expect needs_in_words(shop, "2027-01-07")
    == ["the cylinder's last test, 2042-03-01, is after that day"]

  expect shop.check(day("9999-12-31"), each("A", "B"), 32.0, 200).is_empty()
  expect due_on(shop, "9999-12-31").is_empty() and work_on(shop, "9999-12-31").is_empty()
}
