// Recording, checking and listing on a simulated disk that works.

import ./disk_helpers { disk_with_register, register }
import ./helpers { day, fill_by, good_fill, line_by, plain_shop, strict_shop, today }

with Fs, Disk, FileInfo, FileControl = disk_with_register()

test "the first fill creates the log, and each one after it adds a line" {
  long_name = "Bo".repeat(5000)
  for name in ["Ann", long_name, "Cy"] { plain_shop().record(fill_by(name)) }
  expect io.read_text("fills.jsonl") == line_by("Ann") + line_by(long_name) + line_by("Cy")
  expect io.read_text("cylinders.csv") == register
}

test "a refused fill changes no file, and creates none" {
  if each(false, true) { plain_shop().record(good_fill()) }
  files = Fs.files
  too_rich = Fill { ..good_fill(), analyzed_oxygen: 33.1 }
  expect plain_shop().record(too_rich) fails :oxygen_off_plan(_, _)
  expect Fs.files == files
}

test "a check changes no file, creates no log, and doesn't mind a damaged one" {
  io.save(
    "cylinders.csv",
    "serial,working_pressure,last_test,last_visual,oxygen_cleaned\n"
      + "A,207,2024-03-15,2026-01-31,2026-06-01\n",
  )
  if each(false, true) { io.save("fills.jsonl", "oops\n") }
  files = Fs.files
  expect strict_shop().check(today(), "A", 50.0, 207).is_empty()
  expect Fs.files == files
}

test "a change to the register counts from the next fill" {
  plain_shop().record(good_fill())
  io.save("cylinders.csv", register.replace("2024", "2020"))
  expect plain_shop().record(good_fill()) fails :test_expired(_)
}

test "no fill is accepted without the register" {
  io.remove("cylinders.csv")
  expect plain_shop().record(good_fill()) fails io.Error {
    path: "cylinders.csv",
    reason: :missing,
    ..,
  }

  expect not io.exists("fills.jsonl")
}

test "a cylinder's fills are listed as they were recorded, whatever their dates" {
  io.save("cylinders.csv", register + "ST-2,232,2025-01-01\n")
  late = Fill { ..fill_by("Cy"), date: day("2026-12-24") }
  other = Fill { ..good_fill(), serial: "ST-2" }
  for fill in [good_fill(), other, late] { plain_shop().record(fill) }

  io.remove("cylinders.csv")
  expect plain_shop().fills_of("AL-1001") == [good_fill(), late]
  expect plain_shop().fills_of("ST-2") == [other]
  expect plain_shop().fills_of("AL-100").is_empty()
}
