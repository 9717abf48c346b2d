import sim
import time
import ./helpers { day }

pub const header = "serial,working_pressure,last_test\n"
pub const bad_test = "last_test: must be a date, such as 2026-01-02, or a month, such as 2026-01"

pub fn problem_with(text: Str) -> Text {
  _ = parse(text) catch e { return "{e.line_number}: {e.problem}" }
  "none"
}

test "a register gives each cylinder, in order" {
  expect parse("{header}ST-2,232,2021-06-01\n007,207,2024-03-15") == [
    Cylinder { serial: "ST-2", working_pressure: 232, last_test: day("2021-06-01") },
    Cylinder { serial: "007", working_pressure: 207, last_test: day("2024-03-15") },
  ]

  expect parse(header).is_empty()
}

test "a register may come from a spreadsheet, with columns of its own" {
  text = "\u{feff}Owner, Last_Test,Serial,Working_Pressure\r\n"
    + "\"Ng, Bo\", 2024-03-15 , AL-1 ,207\r\n,,,\r\n\r\n"
  expect parse(text)
    == [Cylinder { serial: "AL-1", working_pressure: 207, last_test: day("2024-03-15") }]
}

test "a line of spaces, or a space before a quoted cell, doesn't spoil the register" {
  row = "A,207,2024-03-15\n"
  text = each(header + row + " \n", header + `A, 207, "2024-03-15"`)
  expect parse(text) == parse(header + row)
}

pub table Padding | spaces: Str {
  bare            | ""
  space           | " "
  tabs            | "\t \t"
}

data CellLayout { before: Padding, is_quoted: Bool, after: Padding }
data RowLayout { empty_rows_before: List<List<Padding>>, cells: [CellLayout; 3], has_cr: Bool }

fn laid_out(cells: [Text; 3], layout: RowLayout) -> Text {
  rows = layout.empty_rows_before.map(row => row.map(padding => padding.spaces).join(","))
  row = List.filled_by(3, at => {
    CellLayout { before, is_quoted, after } = layout.cells[at]
    quote = if is_quoted { `"` } else { "" }
    "{before.spaces}{quote}{cells[at]}{quote}{after.spaces}"
  })

  newline = if layout.has_cr { "\r\n" } else { "\n" }
  (rows + [row.join(",")]).join(newline) + newline
}

test "spaces and empty rows change no cylinder, and no line number" (
  heading: RowLayout,
  rows: List<RowLayout>,
  bad_row: RowLayout,
) {
  var text = laid_out(["serial", "working_pressure", "last_test"], heading), plain: Text = header
  for number, layout in rows {
    text.add(laid_out(["A{number}", "207", "2024-03-15"], layout))
    plain.add("A{number},207,2024-03-15\n")
  }

  expect parse(text) == parse(plain)

  text.add(laid_out(["B", "207", "never"], bad_row))
  expect problem_with(text).starts_with("{text.count("\n")}: last_test")

  no_serial = laid_out(["id", "working_pressure", "last_test"], heading)
  expect problem_with(no_serial) == "{no_serial.count("\n")}: the column serial is missing"
}

test "a BOM, empty rows and quoted names change no line number" {
  start = "\u{feff}\n , \n\"Serial\", \"Working_Pressure\",\"Last_Test\"\n\n"
  expect problem_with(start + `"A","0","2024-03"`) == "5: working_pressure: must be at least 1"
  expect parse(start + `"A","207","2024-03"`) == parse("{header}A,207,2024-03")
}

test "a row of blank quoted cells is skipped, but only below the header and at its width" {
  expect parse(header + `""," ",""` + each("", "\r\n")).is_empty()
  expect problem_with(header + "\"\",\r,\"\"") == "2: a CR isn't followed by an LF"
  expect problem_with(header + `"",""`)
    == "2: a row has a different number of cells than the header"
  expect problem_with("\"\",\"\",\"\"\n{header}") == "1: the column serial is missing"
}

test "a row with only some of its cells isn't skipped as empty" {
  row = each("A,,", ",207,", ",,2024-01-01", "A,,2024-01-01")
  expect parse(header + row) fails BadRegister { line_number: 2, .. }
}

test "a register whose lines end in CR alone is refused" {
  text = "{header}A,207,2024-03-15\n".replace("\n", "\r")
  expect problem_with(text) == "1: a CR isn't followed by an LF"
}

test "a row may be of any length" {
  note = "x".repeat(1 << 20)
  expect parse("note,{header}{note},A,207,2024-03") == parse("{header}A,207,2024-03")
}

fn date_cell(date: time.Date?) -> Text { date.map(known => "{known}") else "" }

test "any cylinders are read back, with none changed or left out" (cylinders: List<Cylinder>) {
  var text = "last_test,serial,working_pressure,last_visual,oxygen_cleaned\n"
  var expected = List<Cylinder>()
  for number, cylinder in cylinders {
    // It's unique, fits on one line, and has no spaces around it.
    serial = "{number}:{cylinder.serial}:".replace("\n", " ").replace("\r", " ")
    quoted = `"` + serial.replace(`"`, `""`) + `"`
    month = cylinder.last_test.year_month()
    last_test = if cylinder.is_test_day_known { cylinder.last_test } else { month.first_day() }
    cell = if cylinder.is_test_day_known { "{last_test}" } else { "{month}" }
    text.add("{cell},{quoted},{cylinder.working_pressure},")
    text.add("{date_cell(cylinder.last_visual)},{date_cell(cylinder.oxygen_cleaned)}\n")
    expected.push(Cylinder { ..cylinder, serial, last_test })
  }

  for with_inspections in [false, true] {
    for with_cleanings in [false, true] {
      expect parse(text, with_inspections, with_cleanings) == expected.map(cylinder => Cylinder {
        ..cylinder,
        last_visual: if with_inspections { cylinder.last_visual } else { none },
        oxygen_cleaned: if with_cleanings { cylinder.oxygen_cleaned } else { none },
      })
    }
  }
}

test "two columns of test dates are refused, since either might be the old one" {
  names = "serial,working_pressure,last_test," + each("last_test", " Last_Test")
  expect parse("{names}\nA,207,2024-01-01,2019-01-01") fails BadRegister { line_number: 1, .. }
}

test "columns with only spaces or tabs for names are unnamed, but two notes are refused" {
  blank = each("", " ", "\t")
  text = "serial,working_pressure,last_test,{blank},{blank}\nA,207,2024-03-15,{blank},{blank}\n"
  expect parse(text) == parse("{header}A,207,2024-03-15\n")
  expect problem_with("serial,working_pressure,last_test,note, Note\nA,207,2024-03-15, , \n")
    == "1: two columns have the same name"
}

table OwnName | typed: Str | meant: Str {
  unnamed     | ""         | ""
  note        | "note"     | "note"
  loud_note   | "NOTE"     | "note"
  commas      | "a,,b"     | "a,,b"
  spaced      | "a, ,b"    | "a, ,b"
}

data OwnColumn { name: OwnName, inside: Padding, layout: CellLayout, is_first: Bool }

test "a header is refused just if two columns share a name, however it's spaced and quoted" (
  columns: List<OwnColumn>,
  has_empty_row_first: Bool,
) {
  var names: List<Text> = ["serial", "working_pressure", "last_test"]
  var cells: List<Text> = ["A", "207", "2024-03-15"]
  for OwnColumn { name, inside, layout, is_first } in columns {
    quote = if layout.is_quoted or name.typed.has(',') { `"` } else { "" }
    at = if is_first { 0 } else { names.size }
    cell = "{quote}{inside.spaces}{name.typed}{quote}"
    names.insert(at, "{layout.before.spaces}{cell}{layout.after.spaces}")
    cells.insert(at, "x")
  }

  (start, line_number) = if has_empty_row_first { (" , \n", 2) } else { ("", 1) }
  text = "{start}{names.join(",")}\n{cells.join(",")}\n"
  meant = columns.map(column => column.name.meant).filter(name => not name.is_empty())
  if meant.any(name => meant.count(other => other == name) > 1) {
    expect problem_with(text) == "{line_number}: two columns have the same name"
  } else {
    expect parse(text) == parse("{header}A,207,2024-03-15")
  }
}

test "a file without the columns isn't an empty register" {
  expect problem_with("") == "1: the column serial is missing"
  expect problem_with("serial,last_test\n") == "1: the column working_pressure is missing"
}

test "a register of only empty rows lacks its columns at line 1" {
  expect problem_with(each("\n\n\n", " ,\n,\n ", "\u{feff}\n\n"))
    == "1: the column serial is missing"
}

test "a serial may be listed only once" {
  expect parse(
    "{header}A,207,2019-01-01\nB,207,2024-01-01\n A,207,2024-01-01\n"
  ) fails BadRegister { line_number: 4, problem: "A is listed twice" }
}

test "a test may be a month, which is given as its first day" {
  cell = each("2024-03", " 2024-03 ", "\t2024-03\t", ` " 2024-03" `)
  first = Cylinder { serial: "A", working_pressure: 207, last_test: day("2024-03-01") }
  expect parse("{header} A ,207,{cell}\nB,207,2024-03-01")
    == [Cylinder { ..first, is_test_day_known: false }, Cylinder { ..first, serial: "B" }]
}

test "no other short form is a test date" {
  cell =
    each("2024-3", "24-03", "2024/03", "202403", "2024-03-", "2024-03-00", "+024-03", "2024-+3")
  expect problem_with("{header}A,207,{cell}") == "2: {bad_test}"
}

test "a full date may have a spreadsheet's midnight after it" {
  expect parse("{header}A,207,2024-03-15 00:00:00") == parse("{header}A,207,2024-03-15")
}

test "a test's full date is read in just the forms that an inspection's is" {
  time_of_day = each("", "00:00:00", "00:00", "00:00:01", "00:00:00Z", "00:00:00 00:00:00")
  cell =
    "2024-03-15" + each("", " ", "T", "t") + time_of_day + each("", ".", ".000", ".010", ".0.0")
  inspected = parse("{visual_header}A,207,2024-03,{cell}", with_inspections: true) catch _ {
    expect problem_with("{header}A,207,{cell}") == "2: {bad_test}"
    return
  }

  expect parse("{header}A,207,{cell}")[0].last_test == inspected[0].last_visual
}

type FractionPlaces = Int where 0 <= it <= 12

// What may follow a full date.
type Ending = utc | offset(minutes: time.Offset) | midnight(has_t: Bool, places: FractionPlaces)

fn Ending.typed(self) -> Text {
  match self {
    :utc => "Z"
    :offset(minutes) => {
      sign = if minutes < 0 { "-" } else { "+" }
      "{sign}{(minutes.abs() / 60).zero_pad(2)}:{(minutes.abs() % 60).zero_pad(2)}"
    }
    :midnight(has_t, places) => {
      separator = if has_t { "T" } else { " " }
      point = if places > 0 { "." } else { "" }
      "{separator}00:00:00{point}{"0".repeat(places)}"
    }
  }
}

type DateColumn = last_test | last_visual | oxygen_cleaned

// Returns none if the cell is refused in that column, or isn't read as a known day.
fn day_read_in(column: DateColumn, cell: Str) -> time.Date? {
  var dates: List<Text> = ["2024-03", "", ""]
  dates[Int(column)] = `"` + cell.replace(`"`, `""`) + `"`
  text = "serial,working_pressure,last_test,last_visual,oxygen_cleaned\nA,207,{dates.join(",")}"
  cylinders = parse(text, with_inspections: true, with_cleanings: true) catch _ { return none }
  cylinder = cylinders[0]
  match column {
    :last_test => if cylinder.is_test_day_known { cylinder.last_test } else { none }
    :last_visual => cylinder.last_visual
    :oxygen_cleaned => cylinder.oxygen_cleaned
  }
}

test "a full date with any one ending is the day that's written, in every column" (
  date: time.Date,
  ending: Ending,
) {
  for column in DateColumn.all { expect day_read_in(column, "{date}{ending.typed()}") == date }
}

test "a month takes no ending, and a full date no second one" (
  date: time.Date,
  first: Ending,
  second: Ending,
) {
  for cell in ["{date.year_month()}{first.typed()}", "{date}{first.typed()}{second.typed()}"] {
    expect problem_with("{header}A,207,{cell}") == "2: {bad_test}"
    for column in DateColumn.all { expect day_read_in(column, cell) is none }
  }
}

// At each position, the typo is put in, or takes the place of one character or of all the rest.
fn mistypings(written: Str, typo: Str) -> List<Text> {
  var cells = List<Text>()
  for at in 0..=written.size {
    for resume_at in [at, min(at + 1, written.size), written.size] {
      cells.push("{written[..at]}{typo}{written[resume_at..]}")
    }
  }

  cells
}

test "the three columns agree on a date, however it's mistyped" (
  date: time.Date,
  ending: Ending?,
  stray: Text,
) {
  typo = sim.one_of([stray, "", " ", "\t", "Z", "z", "T", "t", "+", "-", "/", ":", ".", "0", "6"])
  for cell in mistypings("{date}{ending?.typed() else ""}", typo) {
    tested = day_read_in(:last_test, cell)
    expect tested == day_read_in(:last_visual, cell)
    expect tested == day_read_in(:oxygen_cleaned, cell)
  }
}

test "a bad row is reported with its line" {
  expect problem_with("{header}A,207,2023-02-29") == "2: {bad_test}"
  expect problem_with("{header}A,207,") == "2: {bad_test}"

  tested = each("2024-01-01", "2024-01")
  expect problem_with("{header}A,0,{tested}") == "2: working_pressure: must be at least 1"
  expect problem_with("{header} ,207,{tested}") == "2: serial: can't be blank"
  expect problem_with("{header}\nA,207")
    == "3: a row has a different number of cells than the header"
}

test "of several bad cells in a row, the leftmost is reported" {
  expect problem_with("last_test,serial,working_pressure\nnever,,0") == "2: {bad_test}"
  expect problem_with("working_pressure,serial,last_test\n0,,{each("never", "2024-03")}")
    == "2: working_pressure: must be at least 1"
}

test "any rows are either read or refused" (rows: Text) {
  _ = parse(header + rows) catch e {
    expect e.line_number >= 2
    return
  }
}

const visual_header = "serial,working_pressure,last_test, Last_Visual\n"

test "an inspection is a date, or a blank for none" {
  blank = each("", " \t", `""`, `" "`)
  text = "{visual_header}A,207,2024-03-15, 2026-01-31 \nB,207,2024-03-15,{blank}\n"
  expect parse(text, with_inspections: true).map(cylinder => cylinder.last_visual)
    == [day("2026-01-31"), none]
}

test "any other inspection is a bad row, unless the rule is off" {
  cell = each("sticker lost", "2026-02-30", "2026-01", "none", "null", "NULL", "-", "0")
  text = "{visual_header}A,207,2024-03-15,2026-01-31\nB,207,2024-03-15,{cell}\n"
  expect parse(text, with_inspections: true) fails BadRegister {
    line_number: 3,
    problem: "last_visual: must be a date, such as 2026-01-02",
  }

  expect parse(text) == parse("{header}A,207,2024-03-15\nB,207,2024-03-15\n")
}

test "the inspection rule needs its column, even in a register with no rows" {
  expect parse(header, with_inspections: true) fails BadRegister {
    line_number: 1,
    problem: "the column last_visual is missing",
  }
}

test "a cleaning that isn't a date is a bad row, unless that rule is off" {
  text = "oxygen_cleaned,last_visual,{header}yes,,A,207,2024-03-15\n"
  expect parse(text, with_cleanings: true) fails BadRegister {
    line_number: 2,
    problem: "oxygen_cleaned: must be a date, such as 2026-01-02",
  }

  expect parse(text, with_inspections: true) == parse("{header}A,207,2024-03-15\n")
}

test "the inspection's column is judged before the cleaning's, and each only if its rule is on" {
  text = "serial,working_pressure,last_test,last_visual,oxygen_cleaned\nA,207,2024-03,soon,yes\n"
  expect parse(text, with_inspections: true, with_cleanings: true) fails BadRegister {
    line_number: 2,
    problem: "last_visual: must be a date, such as 2026-01-02",
  }

  expect parse(text, with_cleanings: true) fails BadRegister {
    line_number: 2,
    problem: "oxygen_cleaned: must be a date, such as 2026-01-02",
  }

  without_columns = "{header}A,207,2024-03\n"
  expect parse(text) == parse(without_columns)
  expect parse(without_columns, with_inspections: true, with_cleanings: true) fails BadRegister {
    line_number: 1,
    problem: "the column last_visual is missing",
  }
}

test "a cylinder that's written as CSV has the register's columns, and a month's first day" {
  var writer = csv.Writer.for_programs(',', line_ending: :lf)
  writer.write_header<Cylinder>()
  for cylinder in parse("{header}A,207,2024-03-15\nB,232,2024-03\n") {
    writer.write_record(cylinder)
  }

  written = writer.take_text()
  expect written == "{header}A,207,2024-03-15\nB,232,2024-03-01\n"
  expect csv.decode<Cylinder>(written, ',') == parse(written)
}
