// Tests that are given as a year and a month, through the calls that an importer makes.

import ./fills { BadRegister, Files, Shop }
import ./helpers { day, due_on, fill_of, open_shop, open_strict_shop, refusal_of, today, work_on }

with fills

const register = """
  serial,working_pressure,last_test
  A,207,2022-03
  B,232,2022-03-15
  C,207,2027-01
  D,207,2027-02
  E,207,2022-02-28

  """

const service_register = """
  serial,working_pressure,last_test,last_visual,oxygen_cleaned
  G,207,2024-03,2026-08-31,2026-06-01
  H,207,2022-01,2026-08-31,

  """

test "a month's test expires on the first, and a full date's on its anniversary" {
  shop = open_shop(register)
  shop.record(fill_of("A", on: "2027-02-28"))
  log = Files.log
  expect refusal_of(shop, fill_of("A", on: "2027-03-01")) == :test_expired(day("2027-03-01"))
  expect Files.log == log

  shop.record(fill_of("B", on: "2027-03-14"))
  expect refusal_of(shop, fill_of("B", on: "2027-03-15")) == :test_expired(day("2027-03-15"))
}

test "a cylinder may be filled on any day of its stamped month, but not before" {
  shop = open_shop(register)
  shop.record(fill_of("C", on: each("2027-01-01", "2027-01-07", "2027-01-31")))
  expect refusal_of(shop, fill_of("D", on: each("2027-01-07", "2027-01-31")))
    == :tested_after_fill(day("2027-02-01"))
}

test "the due list orders a month by its first day" {
  shop = open_shop(register)
  expect due_on(shop, "2027-01-07") == ["D"]
  expect due_on(shop, "2027-03-01") == ["E", "A"]
  expect due_on(shop, "2027-03-15") == ["E", "A", "B"]
  expect shop.due_for_test(today())[0].last_test == day("2027-02-01")
}

test "a month and its first day tie on the due list, and keep the register's order" {
  shop = open_shop(register)
  Files.register = register + "F,207,2022-03-01\nG,207,2022-03\n"
  expect due_on(shop, "2027-03-15") == ["E", "A", "F", "G", "B"]
}

test "a check counts the shop's number of years from the stamped month" {
  shop = Shop { ..open_shop(register), test_years: 1 }
  expect shop.check(day("2027-12-31"), "C", 32.0, 200).is_empty()
  expect shop.check(day("2028-01-01"), "C", 32.0, 200) == [:test_expired(day("2028-01-01"))]
}

test "another short form, or a month that doesn't exist, stops every fill" {
  shop = open_shop(register)
  cell = each("2022-13", "2022-00", "2022-3", "03/22", "2022")
  Files.register = register.replace("A,207,2022-03", "A,207,{cell}")
  expect shop.record(fill_of("B")) fails BadRegister { line_number: 2, .. }

  Files.register = register.replace("A,207,2022-03", "A,207, 2022-03 ")
  shop.record(fill_of("B"))
}

test "a shop with every rule on takes months for its tests" {
  shop = open_strict_shop(service_register)
  shop.record(fill_of("G", 50.0))
  expect work_on(shop, "2027-01-07") == [("H", [:test(:expired(day("2027-01-01")))])]
}

test "an inspection or a cleaning still needs a full date" {
  shop = open_strict_shop(service_register)
  (date, month) = each(("2026-08-31", "2026-08"), ("2026-06-01", "2026-06"))
  Files.register = service_register.replace(date, month)
  expect shop.check(today(), "G", 32.0, 200) fails BadRegister { line_number: 2, .. }
}

test "a cleaning that the test may have undone allows no rich fill, and is listed" {
  shop = open_strict_shop(service_register)
  cleaned = each("2026-06-01", "2026-06-15", "2026-06-29")
  Files.register = service_register + "J,207,2026-06,2026-08-31,{cleaned}\n"
  cause = fills.Lapse.older_than_test(day(cleaned), day("2026-06-01"))
  expect refusal_of(shop, fill_of("J", 50.0)) == :cleaning(cause)
  expect shop.check(today(), "J", 50.0, 200) == [:cleaning(cause)]
  expect work_on(shop, "2027-01-07")[1..] == [("J", [:cleaning(cause)])]
  shop.record(fill_of("J"))

  // Writing the test's true day settles it.
  Files.register = service_register + "J,207,{cleaned},2026-08-31,{cleaned}\n"
  shop.record(fill_of("J", 50.0))
}

test "a cleaning on the stamped month's last day counts" {
  shop = open_strict_shop(service_register)
  Files.register = service_register + "J,207,2026-06,2026-08-31,2026-06-30\n"
  shop.record(fill_of("J", 50.0))
  expect work_on(shop, "2027-01-07")[1..].is_empty()
}
