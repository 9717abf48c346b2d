import system { FakeDisk }
import ./fills { Shop }
import ./rules { day, good_fill }

const register = "serial,working_pressure,last_test\nAL-1001,207,2024-03-15\n"

fn disk_with_register() -> FakeDisk {
  var disk = FakeDisk.new()
  disk.write_file("cylinders.csv", register)
  disk
}

with Fs, Disk, FileInfo, FileControl = disk_with_register()

fn shop() -> Shop { Shop { register: "cylinders.csv", log: "fills.jsonl" } }

fn fill_by(name: Str) -> Fill { Fill { ..good_fill(), filled_by: name } }

fn line_by(name: Str) -> Text { entries.line_for(fill_by(name)) }

fn fillers() -> List<Text> { shop().fills_of("AL-1001").map(fill => fill.filled_by) }

test "the first fill creates the log, and each one after it adds a line" {
  long_name = "Bo".repeat(5000)
  for name in ["Ann", long_name, "Cy"] { shop().record(fill_by(name)) }
  expect io.read_text("fills.jsonl") == line_by("Ann") + line_by(long_name) + line_by("Cy")
  expect io.read_text("cylinders.csv") == register
}

test "a refused fill changes no file, and creates none" {
  if each(false, true) { shop().record(good_fill()) }
  files = Fs.files
  expect shop().record(Fill { ..good_fill(), analyzed_oxygen: 33.1 }) fails :oxygen_off_plan(_, _)
  expect Fs.files == files
}

test "a change to the register counts from the next fill" {
  shop().record(good_fill())
  io.save("cylinders.csv", register.replace("2024", "2020"))
  expect shop().record(good_fill()) fails :test_expired(_)
}

test "no fill is accepted without the register" {
  io.remove("cylinders.csv")
  expect shop().record(good_fill()) fails io.Error { path: "cylinders.csv", reason: :missing, .. }
  expect not io.exists("fills.jsonl")
}

test "the register is left alone if it's given as the log" {
  mistaken = Shop { ..shop(), log: "cylinders.csv" }
  expect mistaken.record(good_fill()) fails DamagedLog.at_end
  expect io.read_text("cylinders.csv") == register
}

test "a line that a crash cut short is marked, and kept" {
  io.save("fills.jsonl", line_by("Ann") + `{"date":"20`)
  shop().record(fill_by("Bo"))
  expect io.read_text("fills.jsonl")
    == line_by("Ann") + `{"date":"20{unfinished}` + "\n" + line_by("Bo")
}

test "a full disk is reported, and leaves the log as it was" {
  shop().record(fill_by("Ann"))
  Fs.free_bytes = 10
  expect shop().record(fill_by("Bo")) fails io.Error { reason: :full, .. }
  expect io.read_text("fills.jsonl") == line_by("Ann")
}

test "a cylinder's fills are listed as they were recorded, whatever their dates" {
  io.save("cylinders.csv", register + "ST-2,232,2025-01-01\n")
  late = Fill { ..fill_by("Cy"), date: day("2026-12-24") }
  other = Fill { ..good_fill(), serial: "ST-2" }
  for fill in [good_fill(), other, late] { shop().record(fill) }

  io.remove("cylinders.csv")
  expect shop().fills_of("AL-1001") == [good_fill(), late]
  expect shop().fills_of("ST-2") == [other]
  expect shop().fills_of("AL-100").is_empty()
}

test "a missing log has no fills, but one that can't be read is an error" {
  expect fillers().is_empty()
  expect not io.exists("fills.jsonl")

  shop().record(good_fill())
  Fs.denied = ["fills.jsonl"]
  expect fillers() fails io.Error { reason: :denied, .. }
}

fn serials_due(date: Str, test_years: fills.TestYears = 5) -> List<Text> {
  Shop { ..shop(), test_years }.due_for_test(day(date)).map(cylinder => cylinder.serial)
}

test "a cylinder is due from the day that its test expires, and the oldest test comes first" {
  io.save("cylinders.csv", register + "C,232,2022-01-08\nB,232,2019-05-05\nA,232,2022-01-08\n")
  expect serials_due("2027-01-07") == ["B"]
  expect serials_due("2027-01-08") == ["B", "C", "A"]
  expect serials_due("2027-01-07", test_years: 1) == ["B", "C", "A", "AL-1001"]
}

test "a cylinder whose test date was mistyped into the future is refused, and listed as due" {
  io.save("cylinders.csv", register.replace("2024", "2042"))
  expect shop().record(good_fill()) fails :tested_after_fill(_)
  expect serials_due("2027-01-07") == ["AL-1001"]
}
