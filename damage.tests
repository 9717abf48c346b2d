// Logs that were damaged or edited, and files of other kinds that are given as the log.

import codec
import io
import ./disk_helpers { disk_with_register, fillers, register }
import ./fills { DamagedLog, Shop }
import ./helpers { fill_by, good_fill, line_by, plain_shop, zeros }

with Fs, Disk, FileInfo, FileControl = disk_with_register()

test "the register is left alone if it's given as the log" {
  mistaken = Shop { ..plain_shop(), log: "cylinders.csv" }
  expect mistaken.record(good_fill()) fails DamagedLog.at_end
  expect io.read_text("cylinders.csv") == register
}

// A zip file that holds one empty file. Its last 22 bytes say where its directory is.
const zip_hex = "504b03041400000000000000275e0000000000000000000000000100000061504b0102140314"
  + "00000000000000275e00000000000000000000000001000000000000000000000080010000000061"
  + "504b050600000000010001002f0000001f0000000000"

test "a file of another kind is left alone if it's given as the log" {
  zip = codec.from_hex(zip_hex) else panic("that's hex")
  contents = each(
    zip,
    concat([zip[..zip.size - 6], "\u{0}\n", zeros(4)]),  // A zip file's last line may be all zeros.
    concat(["notes.txt", zeros(503), "hello\n", zeros(2042)]),  // So is a tar file's.
    concat([register, "\n".repeat(3000), zeros(1)]),
    concat([`{"setting":1}`]),
  )

  io.save("fills.jsonl", contents)
  expect plain_shop().record(good_fill()) fails DamagedLog.at_end
  expect io.read("fills.jsonl") == contents
  expect fillers() fails DamagedLog.at_line(1)
}

test "a tar file that holds a log is left alone" {
  contents = "fills.jsonl" + zeros(501) + line_by("Ann").repeat(70) + zeros(1398)
  io.save("fills.jsonl", contents)
  expect plain_shop().record(good_fill()) fails DamagedLog.at_line(1)
  expect io.read_text("fills.jsonl") == contents
}

test "an empty log that an editor saved with a BOM takes fills, and keeps it" {
  (before, lead_in) = each(("", ""), ("\r\n", ""), (`{"date":"20`, "\{unfinished}\n"))
  io.save("fills.jsonl", "\u{feff}" + before)
  expect fillers().is_empty()
  plain_shop().record(fill_by("Ann"))
  expect fillers() == ["Ann"]
  expect io.read_text("fills.jsonl") == "\u{feff}" + before + lead_in + line_by("Ann")
}

test "a log of just UTF-16's BOM, or part of UTF-8's, is damaged" {
  contents: List<u8> = each([0xff, 0xfe], [0xef], [0xef, 0xbb])
  io.save("fills.jsonl", contents)
  expect fillers() fails DamagedLog.at_line(1)
  expect plain_shop().record(good_fill()) fails DamagedLog.at_end
  expect io.read("fills.jsonl") == contents
}

test "a damaged line doesn't stop a fill if an entry comes after it" {
  before = each("oops\n", line_by("Ann") + "oops\n") + line_by("Bo").repeat(each(1, 20))
  io.save("fills.jsonl", before)
  plain_shop().record(fill_by("Cy"))
  expect io.read_text("fills.jsonl") == before + line_by("Cy")
}

test "two logs that were joined, each with its BOM, are one log" {
  io.save("fills.jsonl", "\u{feff}" + line_by("Ann") + "\u{feff}" + line_by("Bo"))
  expect fillers() == ["Ann", "Bo"]
  plain_shop().record(fill_by("Cy"))
  expect fillers() == ["Ann", "Bo", "Cy"]
}

test "a BOM alone on a later line is damage" {
  contents = "\u{feff}" + line_by("Ann") + "\u{feff}\n"
  io.save("fills.jsonl", contents)
  expect fillers() fails DamagedLog.at_line(2)
  expect plain_shop().record(fill_by("Cy")) fails DamagedLog.at_end
  expect io.read_text("fills.jsonl") == contents
}
