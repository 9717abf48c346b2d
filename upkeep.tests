// Visual inspections and oxygen cleaning, through the calls that an importer makes.

import ./fills { BadRegister, CleaningRule, Files, Fill, Need, Refusal, Shop }
import ./helpers { blend_in, day, fill_of, open_strict_shop, refusal_of, today, work_on }

with fills

const register = """
  serial,working_pressure,last_test,last_visual,oxygen_cleaned
  A,207,2024-03-15,2026-01-31,2026-06-01
  B,232,2024-03-15,2026-08-31,
  C,207,2026-09-10,2026-09-10,2026-09-09
  D,207,2022-01-07,,2026-12-01
  E,207,2026-09-10,2026-09-10,2026-09-10
  F,207,2024-03-15,2027-02-01,2026-01-07

  """

test "a cylinder may be filled until the day before its inspection expires" {
  shop = open_strict_shop(register)
  shop.record(fill_of("A", on: "2027-01-30"))
  expect refusal_of(shop, fill_of("A", on: "2027-01-31"))
    == :inspection(:expired(day("2027-01-31")))
}

test "an inspection expires on the last day of a month that's too short" {
  shop = Shop { ..open_strict_shop(register), inspection_months: 6 }
  shop.record(fill_of("B", on: "2027-02-27"))
  expect refusal_of(shop, fill_of("B", on: "2027-02-28"))
    == :inspection(:expired(day("2027-02-28")))
}

test "a hydrostatic test isn't an inspection, and doesn't cancel one" {
  shop = open_strict_shop(register)
  Files.register = register + "G,207,2027-01-06,,\nH,207,2027-01-06,2026-06-01,\n"
  expect shop.record(fill_of("G")) fails :inspection(:not_recorded)
  shop.record(fill_of("H"))
}

test "the inspection comes after the test, and before the analysis" {
  shop = open_strict_shop(register)
  expect shop.record(fill_of("D")) fails :test_expired(_)
  expect shop.record(Fill { ..fill_of("F"), analyzed_oxygen: 36.0 }) fails :inspection(
    :dated_later(_)
  )
}

test "a bad inspection date stops every fill, but only while that rule is on" {
  shop = open_strict_shop(register)
  Files.register = register.replace("2026-08-31", "sticker lost")
  expect shop.record(fill_of("A")) fails BadRegister { line_number: 3, .. }
  expect shop.check(today(), "A", 32.0, 200) fails BadRegister { line_number: 3, .. }
  Shop { ..shop, inspection_months: none, cleaning: none }.record(fill_of("B", 100.0))

  cleaning_only = Shop { ..shop, inspection_months: none }
  cleaning_only.record(fill_of("B"))
  expect refusal_of(cleaning_only, fill_of("B", 100.0)) == :cleaning(:not_recorded)
}

test "a cleaning is needed if either the plan or the analysis is above the limit" {
  shop = open_strict_shop(register)
  shop.record(blend_in("B", 40.0, 40.0))
  expect refusal_of(shop, blend_in("B", 40.0, 40.1)) == :cleaning(:not_recorded)
  expect refusal_of(shop, blend_in("B", 40.1, 40.0)) == :cleaning(:not_recorded)
}

test "the cleaning comes after the analysis, and before the pressure and the filler" {
  shop = open_strict_shop(register)
  expect refusal_of(shop, blend_in("B", 40.0, 41.1)) == :oxygen_off_plan(40.0, 41.1)
  expect refusal_of(shop, Fill { ..fill_of("B", 50.0), pressure: 900, filled_by: "" })
    == :cleaning(:not_recorded)
}

test "a test undoes an earlier cleaning, but not one on the same day" {
  shop = open_strict_shop(register)
  shop.record(fill_of("A", 50.0))
  shop.record(fill_of("E", 50.0))
  expect refusal_of(shop, fill_of("C", 50.0))
    == :cleaning(:older_than_test(day("2026-09-09"), day("2026-09-10")))
  shop.record(fill_of("C"))
}

test "a cleaning that's both expired and older than the test is refused as expired" {
  expect refusal_of(open_strict_shop(register), fill_of("C", 50.0, on: "2027-09-09"))
    == :cleaning(:expired(day("2027-09-09")))
}

test "a cleaning counts from its date, for its own number of months" {
  shop = Shop {
    ..open_strict_shop(register),
    cleaning: CleaningRule { oxygen_limit: 23.5, months: 1 },
  }

  expect refusal_of(shop, fill_of("A", on: "2026-05-31"))
    == :cleaning(:dated_later(day("2026-06-01")))
  shop.record(fill_of("A", on: each("2026-06-01", "2026-06-30")))
  expect refusal_of(shop, fill_of("A", on: "2026-07-01")) == :cleaning(:expired(day("2026-07-01")))
}

test "the cleaning rule needs its column for any fill, but not for a listing of fills" {
  shop = Shop { ..open_strict_shop(register), inspection_months: none }
  shop.record(fill_of("A"))
  Files.register = "serial,working_pressure,last_test\nA,207,2024-03-15\n"
  expect shop.record(fill_of("A")) fails BadRegister {
    line_number: 1,
    problem: "the column oxygen_cleaned is missing",
  }

  expect shop.fills_of("A") == [fill_of("A")]
}

test "listed cylinders show the dates of the rules that are on" {
  shop = open_strict_shop(register)
  expect shop.cylinders()[0].last_visual == day("2026-01-31")
  expect shop.due_for_test(today())[0].oxygen_cleaned == day("2026-12-01")
  expect Shop { ..shop, inspection_months: none }.cylinders()[0].last_visual is none
  expect Shop { ..shop, cleaning: none }.cylinders()[0].oxygen_cleaned is none
}

test "a check gives every reason, in order, and recording gives only the first" {
  shop = open_strict_shop(register)
  expect shop.check(today(), "D", 50.0, 210)
    == [:test_expired(today()), :inspection(:not_recorded), :over_pressure(207)]
  expect refusal_of(shop, Fill { ..fill_of("D", 50.0), pressure: 210 }) == :test_expired(today())
  expect shop.check(day("2027-12-01"), "D", 50.0, 210) == [
    :test_expired(today()),
    :inspection(:not_recorded),
    :cleaning(:expired(day("2027-12-01"))),
    :over_pressure(207),
  ]
}

test "a check asks for a cleaning only if the plan is above the limit" {
  shop = open_strict_shop(register)
  inspection = Refusal.inspection(:dated_later(day("2027-02-01")))
  expect shop.check(today(), "F", 50.0, 200) == [inspection, :cleaning(:expired(today()))]
  expect shop.check(today(), "F", each(32.0, 40.0), 200) == [inspection]
}

test "an unknown cylinder has only that reason" {
  expect open_strict_shop(register).check(today(), "Z", 50.0, 900) == [:unknown_cylinder]
}

test "a fill is checked afresh when it's recorded" {
  shop = open_strict_shop(register)
  expect shop.check(today(), "A", 50.0, 200).is_empty()
  Files.register = register.replace("2026-06-01", "")
  expect refusal_of(shop, fill_of("A", 50.0)) == :cleaning(:not_recorded)
}

test "the service list has each cylinder once, with all that it needs" {
  shop = open_strict_shop(register)
  work: List<(Text, List<Need>)> = [
    ("C", [:cleaning(:older_than_test(day("2026-09-09"), day("2026-09-10")))]),
    ("D", [:test(:expired(today())), :inspection(:not_recorded), :cleaning(:undone_by_due_test)]),
    ("F", [:inspection(:dated_later(day("2027-02-01"))), :cleaning(:expired(today()))]),
  ]

  expect work_on(shop, "2027-01-07") == work

  later = work_on(shop, "2027-01-31")
  expect later[0] == ("A", [:inspection(:expired(day("2027-01-31")))])
  expect later[1..] == work

  due = shop.due_for_test(day(each("2027-01-07", "2027-01-31")))
  expect due.map(cylinder => cylinder.serial) == ["D"]
}

test "rules that are off add nothing to the service list" {
  shop = Shop { ..open_strict_shop(register), inspection_months: none, cleaning: none }
  Files.register = register.replace("2026-08-31", "sticker lost")
  expect work_on(shop, "2027-01-07") == [("D", [:test(:expired(today()))])]
}

test "a cylinder that was never cleaned isn't listed for cleaning, even with its test" {
  shop = Shop { ..open_strict_shop(register), inspection_months: none }
  expect work_on(shop, "2029-03-15")[1] == ("B", [:test(:expired(day("2029-03-15")))])
}

test "a test that's dated in the future is listed, with the cleaning that it outdates" {
  shop = open_strict_shop(register)
  Files.register = register.replace("A,207,2024", "A,207,2042")
  tested = day("2042-03-15")
  expect work_on(shop, "2027-01-07")[0]
    == ("A", [:test(:dated_later(tested)), :cleaning(:older_than_test(day("2026-06-01"), tested))])
}

test "the service list says why in words" {
  needs = open_strict_shop(register).service_list(today()).flat_map(service => service.needs)
  expect needs.map(need => "{need}") == [
    "the cylinder's oxygen cleaning of 2026-09-09 is older than its test of 2026-09-10",
    "the cylinder's test expired on 2027-01-07",
    "no visual inspection is recorded for the cylinder",
    "the test that's due will undo the cylinder's oxygen cleaning",
    "the cylinder's last visual inspection, 2027-02-01, is after that day",
    "the cylinder's oxygen cleaning expired on 2027-01-07",
  ]
}
