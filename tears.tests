import sim
import ./entries
import ./helpers { line_by, zeros }
import ./rules { Fill }

test "the start of any entry is torn, with or without the start of a mark" (fill: Fill) {
  entry = entries.line_for(fill).trim().bytes
  mark = unfinished_mark.bytes[..Sim.below(unfinished_mark.size)]
  for size in 1..entry.size {
    expect is_torn(concat([entry[..size], mark]), is_ended: false)
  }
}

test "an entry is torn if it has lost its first bytes, its last bytes or a whole sector" {
  entry = line_by("Bo".repeat(600)).trim()
  expect is_torn(zeros(3) + entry[3..], is_ended: true)
  expect is_torn(entry[..1300] + zeros(3), is_ended: false)
  expect is_torn(entry[..40] + zeros(512) + entry[552..], is_ended: true)
  expect not is_torn(entry[..40] + zeros(511) + entry[551..], is_ended: true)
}

type SectorOffset = Int where 0 <= it < 512

test "an entry with any name is torn, whichever of its sectors are lost" (
  part_of_name: Text,
  offset: SectorOffset,
) {
  name = (part_of_name.first_bytes(20) + `\\",":"}`).repeat(200).first_bytes(1500)
  var entry = copy line_by(name).trim().bytes.first_items(4000)
  lost_sectors = 1 + Sim.below(255)
  for at, edit byte in entry {
    if (lost_sectors >> ((offset + at) / 512 % 8)) & 1 == 1 { byte = 0 }
  }

  if entry.has(0) { expect is_torn(entry, is_ended: true) }
}

test "a line that has its newline and no zeros isn't torn" {
  expect not is_torn(`{"date":"20`, is_ended: true)
}

test "other JSON isn't torn, even without a newline" {
  other = each(`{"setting":1}`, `{}`, `{"setting":`, `{"date":"2027-01-07","note":"`, `[1`, "un")
  expect not is_torn(other, is_ended: false)
}

test "an entry that was spoiled by hand isn't torn, even without a newline" {
  (good, bad) = each(("32.4", "324"), ("200", "high"), (`"AL-1001"`, `"AL-1001`), ("}", "}}"))
  expect not is_torn(line_by("Ann").trim().replace(good, bad), is_ended: false)
}

test "a line that holds more than one entry isn't torn" {
  between = each("", " ", "\r", zeros(1), zeros(512))
  first = each(line_by("Ann").trim(), zeros(3) + line_by("Ann").trim()[3..])
  expect not is_torn(first + between + line_by("Bo").trim()[..20], is_ended: false)
}

test "zeros are torn up to the size of a block, and binary data isn't" {
  expect is_torn(zeros(4095), is_ended: false)
  expect not is_torn(zeros(4096), is_ended: false)
  expect not is_torn(zeros(3) + "\u{18}ftypmp42", is_ended: false)
}
