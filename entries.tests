import ./helpers { fill_by, good_fill, zeros }

fn added(log: [u8], fill: Fill) -> List<u8> { concat([log, lead_in(log), line_for(fill)]) }

fn fillers_in(log: [u8]) -> List<Text> { list_fills("AL-1001", log).map(fill => fill.filled_by) }

test "an entry is one line of JSON" {
  expect line_for(good_fill())
    == `{"date":"2027-01-07","serial":"AL-1001","planned_oxygen":32.0,"analyzed_oxygen":32.4,`
      + `"pressure":200,"filled_by":"Ann"}`
      + "\n"
}

test "any fills read back in order, each under its own serial" (fills: List<Fill>) {
  var log = List<u8>()
  for fill in fills { log = added(log, fill) }
  for fill in fills {
    expect list_fills(fill.serial, log) == fills.filter(each => each.serial == fill.serial)
  }

  expect log.count(byte => byte == '\n') == fills.size
}

test "a name can't pass for another entry or a mark" {
  name = each("Bo\n{line_for(good_fill())}", unfinished_mark, "\u{0}", "Zoë \"Z\" \\")
  expect fillers_in(added(added([], fill_by(name)), fill_by("Cy"))) == [name, "Cy"]
}

test "an entry that's cut off anywhere is skipped, and spoils no other" {
  line = line_for(fill_by(`Zoë} \`)).into_bytes()
  log = concat([line_for(good_fill()), line[..each(0..line.size - 1)]])
  expect fillers_in(log) == ["Ann"]
  expect fillers_in(added(log, fill_by("Cy"))) == ["Ann", "Cy"]
}

test "the mark may be cut off too" {
  torn = each(`{"date":"20`, "\u{0}\u{0}\"}\n")
  mark = lead_in(torn).into_bytes()
  log = concat([line_for(good_fill()), torn, mark[..each(0..=mark.size)]])
  expect fillers_in(log) == ["Ann"]
  expect fillers_in(added(log, fill_by("Cy"))) == ["Ann", "Cy"]
}

test "a log that an editor has saved keeps its entries" {
  log = each("", "\u{feff}") + json.encode(good_fill()) + each("", "\r\n", "\n\n", "\n ")
  expect fillers_in(log) == ["Ann"]
  expect fillers_in(added(log, fill_by("Cy"))) == ["Ann", "Cy"]
}

test "a damaged line is reported, and not skipped" {
  line = line_for(good_fill())
  damaged = each(line.replace("32.4", "324"), line.replace("Ann", "\u{0}"), "\{\n", "hello\n")
  expect fillers_in(line + damaged + line) fails DamagedLog.at_line(2)
  expect fillers_in(line + line.replace("32.4", "324")) fails DamagedLog.at_line(2)
}

test "damage is put in words, and a mark that's added by hand gets past it" {
  expect "{DamagedLog.at_line(2)}" == "line 2 of the fill log isn't a fill"
  expect "{DamagedLog.at_end}" == "the last line of the fill log isn't a fill"
  expect fillers_in(added("oops{unfinished_mark}\n", good_fill())) == ["Ann"]
}

test "nothing is added to a file of another kind" {
  expect lead_in(
    "serial,working_pressure,last_test\nA,207,2024-01-01" + each("", "\n", "\r\n\r\n")
  ) fails DamagedLog.at_end

  expect lead_in(each(`{"setting":1}`, `{}`)) fails DamagedLog.at_end
}

test "a log that was saved as UTF-16 is reported, and nothing is added to it" {
  text = line_for(good_fill()).repeat(each(1, 3))
  is_big_endian = each(false, true)
  var log = List<u8>()
  for char in (each("", "\u{feff}") + each(text, text.trim())).chars {
    if is_big_endian { log.put_be16(u16(Int(char))) } else { log.put_le16(u16(Int(char))) }
  }

  expect fillers_in(log) fails DamagedLog.at_line(1)
  expect lead_in(log) fails DamagedLog.at_end
}

test "a crash tears only one entry, so a second is reported, marked or not" {
  line = line_for(good_fill())
  torn = zeros(3) + line[3..]
  expect fillers_in(line + torn) == ["Ann"]
  expect fillers_in(line + torn + each(torn, `{"da`, `{"da{unfinished}`)) fails DamagedLog.at_line(
    2
  )
  expect fillers_in(line + torn + torn + "{unfinished_mark}\n" + line) fails DamagedLog.at_line(2)
  expect lead_in(line + each(torn, zeros(3) + "\n") + torn) fails DamagedLog.at_end
}

test "an entry that was wiped isn't taken for the lost newline of the one before it" {
  line = line_for(good_fill())
  expect fillers_in(line.trim() + zeros(line.size) + "\n" + line) fails DamagedLog.at_line(1)
}

test "a log whose lines have run together, or been wiped, is reported" {
  line = line_for(good_fill())
  log = each(line.repeat(3).replace("\n", each("\r", " ")), zeros(line.size * 100))
  expect fillers_in(log) fails DamagedLog.at_line(1)
  expect lead_in(log) fails DamagedLog.at_end
}

test "fills that a wiped sector hides aren't skipped as one torn entry" {
  whole = line_for(good_fill()).repeat(9)
  log = whole[..512] + zeros(512) + whole[1024..]
  expect fillers_in(log) fails DamagedLog.at_line(5)
  expect lead_in(log) fails DamagedLog.at_end
}

test "wherever sectors are wiped, it's reported if more than a name follows them" {
  line = line_for(good_fill())
  whole = line.repeat(12)
  wiped_size = each(512, 1024)
  end = whole.size - `:"Ann"}`.size - 1 - each(0..2 * line.size)
  log = whole[..end - wiped_size] + zeros(wiped_size) + whole[end..]
  expect fillers_in(log) fails DamagedLog.at_line((end - wiped_size) / line.size + 1)
}

test "adding to any log that can be read adds just that fill" (junk: List<u8>, is_cut: Bool) {
  log = concat([line_for(good_fill()), if is_cut { `{` } else { "" }, junk])
  before = fillers_in(log) catch _ { return }
  expect fillers_in(added(log, fill_by("Cy"))) == before + ["Cy"]
}
