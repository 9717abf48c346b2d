// Dates that have a time zone after them, through the calls that an importer makes.

import ./fills { BadRegister, CleaningRule, Cylinder, Files, Shop }
import ./helpers { day, due_on, fill_of, open_shop, open_strict_shop, refusal_of, work_on }
import ./register { bad_test, header }

with fills

// What's wrong with the register, as a fill of A reports it.
fn fault_in(register: Str) -> BadRegister? {
  open_shop(register).record(fill_of("A")) catch BadRegister(bad) { return bad }
  none
}

test "a test with a zone is a known day, and is listed without the zone" {
  cell = each("2024-03-15Z", `"2024-03-15Z"`, " 2024-03-15Z ")
  shop = open_shop("{header}A,207,{cell}\n")
  expect refusal_of(shop, fill_of("A")) is none
  expect shop.cylinders()
    == [Cylinder { serial: "A", working_pressure: 207, last_test: day("2024-03-15") }]
}

test "an offset never moves the day that a test expires" {
  offset = each("+00:00", "-05:00", "+05:30", "+23:59", "-23:59")
  shop = open_shop("{header}A,207,2024-03-15{offset}\n")
  expect shop.check(day("2029-03-14"), "A", 32.0, 200).is_empty()
  expect due_on(shop, "2029-03-15") == ["A"]
  expect refusal_of(shop, fill_of("A", on: "2029-03-15")).map(reason => "{reason}")
    == "the cylinder's test expired on 2029-03-15"
}

test "an expired test with a zone stops only its own cylinder" {
  shop = open_shop("{header}A,207,2024-03-15\nB,207,2019-06-01+01:00\n")
  expect refusal_of(shop, fill_of("A")) is none
  expect due_on(shop, "2027-01-07") == ["B"]
  expect work_on(shop, "2027-01-07") == [("B", [:test(:expired(day("2024-06-01")))])]
  expect refusal_of(shop, fill_of("B")).map(reason => "{reason}")
    == "the cylinder's test expired on 2024-06-01"
}

test "a zone is refused in any other form, and after anything but a full date" {
  cell = each(
    "2024-03Z",
    "2024-03+01:00",
    "2024-03-15z",
    "2024-03-15 Z",
    "2024-03-15+24:00",
    "2024-03-15+00:60",
    "2024-03-15+0100",
    "2024-03-15T00:00:00Z",
    "2023-02-29Z",
  )

  expect fault_in("{header}A,207,{cell}\n") == BadRegister { line_number: 2, problem: bad_test }
}

test "a cleaning is compared with the test by the days that are written, whatever their zones" {
  register = """
    serial,working_pressure,last_test,last_visual,oxygen_cleaned
    A,207,2024-03-15-05:00,2026-06-01Z,2024-03-15+01:00

    """
  cleaning = CleaningRule { oxygen_limit: 40.0, months: 60 }
  shop = Shop { ..open_strict_shop(register), cleaning }
  expect refusal_of(shop, fill_of("A", 50.0)) is none

  Files.register = register.replace("2024-03-15+01:00", "2024-03-14Z")
  expect refusal_of(shop, fill_of("A", 50.0))
    == :cleaning(:older_than_test(day("2024-03-14"), day("2024-03-15")))
}

test "a test with a zone doesn't hide a later fault" {
  (register, line_number) = each(
    ("{header}A,207,2024-03-15Z\nB,0,2024-03-15\n", 3),
    ("last_test,serial,working_pressure\n2024-03-15Z,A,0\n", 2),
  )

  expect fault_in(register)
    == BadRegister { line_number, problem: "working_pressure: must be at least 1" }
}
