import sim
import time
import ./helpers { day }

const header = "serial,working_pressure,last_test\n"
const open_quote = "a quote isn't closed, and a cell must fit on one line"

fn problem_with(text: Str) -> Text {
  _ = parse(text) catch e { return "{e.line_number}: {e.problem}" }
  "none"
}

test "a register gives each cylinder, in order" {
  expect parse("{header}ST-2,232,2021-06-01\n007,207,2024-03-15") == [
    Cylinder { serial: "ST-2", working_pressure: 232, last_test: day("2021-06-01") },
    Cylinder { serial: "007", working_pressure: 207, last_test: day("2024-03-15") },
  ]

  expect parse(header).is_empty()
}

test "a register may come from a spreadsheet, with columns of its own" {
  text = "\u{feff}Owner, Last_Test,Serial,Working_Pressure\r\n"
    + "\"Ng, Bo\", 2024-03-15 , AL-1 ,207\r\n,,,\r\n\r\n"
  expect parse(text)
    == [Cylinder { serial: "AL-1", working_pressure: 207, last_test: day("2024-03-15") }]
}

test "a line of spaces, or a space before a quoted cell, doesn't spoil the register" {
  row = "A,207,2024-03-15\n"
  text = each(header + row + " \n", header + `A, 207, "2024-03-15"`)
  expect parse(text) == parse(header + row)
}

table Padding | spaces: Str {
  bare        | ""
  space       | " "
  tabs        | "\t \t"
}

data CellLayout { before: Padding, is_quoted: Bool, after: Padding }
data RowLayout { empty_rows_before: List<List<Padding>>, cells: [CellLayout; 3], has_cr: Bool }

fn laid_out(cells: [Text; 3], layout: RowLayout) -> Text {
  rows = layout.empty_rows_before.map(row => row.map(padding => padding.spaces).join(","))
  row = List.filled_by(3, at => {
    CellLayout { before, is_quoted, after } = layout.cells[at]
    quote = if is_quoted { `"` } else { "" }
    "{before.spaces}{quote}{cells[at]}{quote}{after.spaces}"
  })

  newline = if layout.has_cr { "\r\n" } else { "\n" }
  (rows + [row.join(",")]).join(newline) + newline
}

test "spaces and empty rows change no cylinder, and no line number" (
  heading: RowLayout,
  rows: List<RowLayout>,
  bad_row: RowLayout,
) {
  var text = laid_out(["serial", "working_pressure", "last_test"], heading), plain: Text = header
  for number, layout in rows {
    text.add(laid_out(["A{number}", "207", "2024-03-15"], layout))
    plain.add("A{number},207,2024-03-15\n")
  }

  expect parse(text) == parse(plain)

  text.add(laid_out(["B", "207", "never"], bad_row))
  expect problem_with(text).starts_with("{text.count("\n")}: last_test")

  no_serial = laid_out(["id", "working_pressure", "last_test"], heading)
  expect problem_with(no_serial) == "{no_serial.count("\n")}: the column serial is missing"
}

fn date_cell(date: time.Date?) -> Text { date.map(known => "{known}") else "" }

test "any cylinders are read back, with none changed or left out" (cylinders: List<Cylinder>) {
  var text = "last_test,serial,working_pressure,last_visual,oxygen_cleaned\n"
  var expected = List<Cylinder>()
  for number, cylinder in cylinders {
    // It's unique, fits on one line, and has no spaces around it.
    serial = "{number}:{cylinder.serial}:".replace("\n", " ").replace("\r", " ")
    quoted = `"` + serial.replace(`"`, `""`) + `"`
    month = cylinder.last_test.year_month()
    last_test = if cylinder.is_test_day_known { cylinder.last_test } else { month.first_day() }
    cell = if cylinder.is_test_day_known { "{last_test}" } else { "{month}" }
    text.add("{cell},{quoted},{cylinder.working_pressure},")
    text.add("{date_cell(cylinder.last_visual)},{date_cell(cylinder.oxygen_cleaned)}\n")
    expected.push(Cylinder { ..cylinder, serial, last_test })
  }

  for with_inspections in [false, true] {
    for with_cleanings in [false, true] {
      expect parse(text, with_inspections, with_cleanings) == expected.map(cylinder => Cylinder {
        ..cylinder,
        last_visual: if with_inspections { cylinder.last_visual } else { none },
        oxygen_cleaned: if with_cleanings { cylinder.oxygen_cleaned } else { none },
      })
    }
  }
}

type TypedNote = plain | ditto | spaced_ditto | opened | inches | quoted
type NoteColumn = Int where 0 <= it <= 3

data TypedRow {
  note: TypedNote,
  working_pressure: rules.Pressure,
  last_test: time.Date,
  is_month: Bool,
}

table typed(note: TypedNote) -> Str {
  :plain        => "Shop"
  :ditto        => `"`
  :spaced_ditto => ` " `
  :opened       => `"Big Blue`
  :inches       => `7"`
  :quoted       => `"Ng, Bo"`
}

fn row_with_note(take cells: List<Text>, column: NoteColumn, note: Str) -> Text {
  cells.insert(column, note)
  cells.join(",") + "\n"
}

fn header_with_note(column: NoteColumn, name: Str = "note") -> Text {
  row_with_note(["serial", "working_pressure", "last_test"], column, name)
}

test "whatever quotes are typed, each line is its own cylinder or the register is refused" (
  heading: TypedNote,
  rows: List<TypedRow>,
  column: NoteColumn,
) {
  var text = header_with_note(column, typed(heading)), expected = List<Cylinder>()
  for number, TypedRow { note, working_pressure, last_test, is_month } in rows {
    cell = if is_month { "{last_test.year_month()}" } else { "{last_test}" }
    text.add(row_with_note(["A{number}", "{working_pressure}", cell], column, typed(note)))
    expected.push(Cylinder {
      serial: "A{number}",
      working_pressure,
      last_test: if is_month { last_test.with_day(1) } else { last_test },
      is_test_day_known: not is_month,
    })
  }

  cylinders = parse(text) catch _ {
    notes = rows.map(row => row.note) + [heading]
    expect notes.any(note => note is :ditto | :spaced_ditto | :opened | :inches)
    return
  }

  expect cylinders == expected
}

// A row as a person might type it, with quotes, commas and CRs wherever they fall.
table Scrap | typed: Str {
  quote     | `"`
  comma     | ","
  space     | " "
  word      | "Ng"
  cr        | "\r"
}

data SloppyRow { note: List<Scrap>, is_cut_short: Bool, is_from_spreadsheet: Bool, has_cr: Bool }

fn SloppyRow.line(self, number: Int, column: NoteColumn) -> Text {
  (point, midnight) = if @is_from_spreadsheet { (".0", " 00:00:00") } else { ("", "") }
  var cells: List<Text> = [
    "A{number}",
    "{200 + number}{point}",
    "{2000 + number}-01-01{midnight}",
    "remark",
  ]
  cells.insert(column, @note.map(scrap => scrap.typed).join(""))
  if @is_cut_short { cells.truncate(4) }
  cells.join(",") + if @has_cr { "\r\n" } else { "\n" }
}

// Each line is one cylinder, or else the register is refused at the first that isn't.
fn expect_lines_stand_alone(rows: [SloppyRow], column: NoteColumn) {
  heading = row_with_note(["serial", "working_pressure", "last_test", "remark"], column, "note")
  lines = List.filled_by(rows.size, at => rows[at].line(at, column))
  text = heading + lines.join("")
  var expected = List<Cylinder>()
  for at, line in lines {
    alone = parse(heading + line) catch bad {
      expect problem_with(text) == "{at + 2}: {bad.problem}"
      return
    }

    expect alone.size == 1
    expected.extend(alone)
  }

  expect parse(text) == expected
}

test "a line is read as it would be by itself, whatever the others hold" (
  rows: List<SloppyRow>,
  column: NoteColumn,
) {
  // Most registers are bad from their first row, so each row gets to be the first.
  for first in 0..rows.size {
    expect_lines_stand_alone(rows[first..].first_items(8), column)
  }
}

test "a line break in any quoted cell is refused where its quote opens" (
  before: Text,
  after: Text,
  padding: Padding,
) {
  var rows: List<List<Text>> = [
    ["serial", "working_pressure", "last_test", "note"],
    ["A", "207", "2024-03-15", `"Ng, Bo"`],
    ["", "", "", ""],
    ["B", "232", "2019-01", `"hose 7"""`],
  ]

  row = Sim.below(4)
  contents = before + sim.one_of(["\n", "\r\n", "\r"]) + after
  rows[row][Sim.below(4)] = "{padding.spaces}\"{contents.replace(`"`, `""`)}\"{padding.spaces}"
  expect problem_with(rows.map(cells => cells.join(",")).join("\n")) == "{row + 1}: {open_quote}"
}

test "a note of several lines is refused, even if it hides no row" {
  column = each(0..=3)
  note = each(
    "New valve\nO2 clean",
    "New valve, 2023-01-05\r\n2024-02-01, O2 clean",
    "Bo Ng\nHigh Street, Looe, Cornwall, UK",
    "\n",
  )

  row = row_with_note(["A", "207", "2024-03-15"], column, `"` + note + `"`)
  expect problem_with(header_with_note(column) + row) == "2: {open_quote}"
}

test "ditto marks don't give a test to a cylinder that has none" {
  expect problem_with(header_with_note(1) + "A,\",207,\nB,\",232,2025-01-01\n") == "2: {open_quote}"
}

test "stray quotes don't hide a row that only its month gives away" {
  text = each(
    header_with_note(1) + "A,\",,2019-03\nB,\",232,2025-01\n",
    header_with_note(3) + "A,207,2025-01,\"\nB,,2019-03,\"\n",
    header + "\"A,207, 2019-03\r\nB\",232,2025-01\r\n",
  )

  expect problem_with(text) == "2: {open_quote}"
  expect problem_with("serial,working_pressure, Last_Test,\"\nA,,2019-03,\"\n") == "1: {open_quote}"
}

test "a note may mention a month, if it's on one line" {
  note =
    each("2023-01\nNew valve, burst disk, O-ring, boot", "Bought\n2023-01, used, Looe, 2024-02")
  text = header_with_note(3) + "A,207,2024-03-15,\"{note}\""
  expect problem_with(text) == "2: {open_quote}"
  expect parse(text.replace(note, note.replace("\n", " "))) == parse("{header}A,207,2024-03-15")
}

test "a quoted serial may have commas, but not a line break" {
  text = "last_test,serial,working_pressure\n2024-03-15,\"0:,3\n,:\",207"
  expect problem_with(text) == "2: {open_quote}"
  expect parse(text.replace("3\n", "3")).map(cylinder => cylinder.serial) == ["0:,3,:"]
}

test "a quote that opens no cell, or comes after a bad row, isn't blamed for a line break" {
  dittos = "B,207,2019-01-01,\"\nC,207,2025-01-01,\"\n"
  expect problem_with(header_with_note(3) + "A,207,2024-03-15,hose 7\"\n" + dittos)
    == "2: an unquoted cell contains a quote"
  expect problem_with(header_with_note(3) + "A,207,never,\n" + dittos) == "2: {bad_test}"
}

test "two columns of test dates are refused, since either might be the old one" {
  names = "serial,working_pressure,last_test," + each("last_test", " Last_Test")
  expect parse("{names}\nA,207,2024-01-01,2019-01-01") fails BadRegister { line_number: 1, .. }
}

test "columns with only spaces or tabs for names are unnamed, but two notes are refused" {
  blank = each("", " ", "\t")
  text = "serial,working_pressure,last_test,{blank},{blank}\nA,207,2024-03-15,{blank},{blank}\n"
  expect parse(text) == parse("{header}A,207,2024-03-15\n")
  expect problem_with("serial,working_pressure,last_test,note, Note\nA,207,2024-03-15, , \n")
    == "1: two columns have the same name"
}

table OwnName | typed: Str | meant: Str {
  unnamed     | ""         | ""
  note        | "note"     | "note"
  loud_note   | "NOTE"     | "note"
  commas      | "a,,b"     | "a,,b"
  spaced      | "a, ,b"    | "a, ,b"
}

data OwnColumn { name: OwnName, inside: Padding, layout: CellLayout, is_first: Bool }

test "a header is refused just if two columns share a name, however it's spaced and quoted" (
  columns: List<OwnColumn>,
  has_empty_row_first: Bool,
) {
  var names: List<Text> = ["serial", "working_pressure", "last_test"]
  var cells: List<Text> = ["A", "207", "2024-03-15"]
  for OwnColumn { name, inside, layout, is_first } in columns {
    quote = if layout.is_quoted or name.typed.has(',') { `"` } else { "" }
    at = if is_first { 0 } else { names.size }
    cell = "{quote}{inside.spaces}{name.typed}{quote}"
    names.insert(at, "{layout.before.spaces}{cell}{layout.after.spaces}")
    cells.insert(at, "x")
  }

  (start, line_number) = if has_empty_row_first { (" , \n", 2) } else { ("", 1) }
  text = "{start}{names.join(",")}\n{cells.join(",")}\n"
  meant = columns.map(column => column.name.meant).filter(name => not name.is_empty())
  if meant.any(name => meant.count(other => other == name) > 1) {
    expect problem_with(text) == "{line_number}: two columns have the same name"
  } else {
    expect parse(text) == parse("{header}A,207,2024-03-15")
  }
}

test "a row with only some of its cells isn't skipped as empty" {
  row = each("A,,", ",207,", ",,2024-01-01", "A,,2024-01-01")
  expect parse(header + row) fails BadRegister { line_number: 2, .. }
}

test "a serial may be listed only once" {
  expect parse(
    "{header}A,207,2019-01-01\nB,207,2024-01-01\n A,207,2024-01-01\n"
  ) fails BadRegister { line_number: 4, problem: "A is listed twice" }
}

test "a file without the columns isn't an empty register" {
  expect problem_with("") == "1: the column serial is missing"
  expect problem_with("serial,last_test\n") == "1: the column working_pressure is missing"
}

const bad_test = "last_test: must be a date, such as 2026-01-02, or a month, such as 2026-01"

test "a test may be a month, which is given as its first day" {
  cell = each("2024-03", " 2024-03 ", "\t2024-03\t", ` " 2024-03" `)
  first = Cylinder { serial: "A", working_pressure: 207, last_test: day("2024-03-01") }
  expect parse("{header} A ,207,{cell}\nB,207,2024-03-01")
    == [Cylinder { ..first, is_test_day_known: false }, Cylinder { ..first, serial: "B" }]
}

test "no other short form is a test date" {
  cell =
    each("2024-3", "24-03", "2024/03", "202403", "2024-03-", "2024-03-00", "+024-03", "2024-+3")
  expect problem_with("{header}A,207,{cell}") == "2: {bad_test}"
}

test "a full date may have a spreadsheet's midnight after it" {
  expect parse("{header}A,207,2024-03-15 00:00:00") == parse("{header}A,207,2024-03-15")
}

test "a test's full date is read in just the forms that an inspection's is" {
  time_of_day = each("", "00:00:00", "00:00", "00:00:01", "00:00:00Z", "00:00:00 00:00:00")
  cell =
    "2024-03-15" + each("", " ", "T", "t") + time_of_day + each("", ".", ".000", ".010", ".0.0")
  inspected = parse("{visual_header}A,207,2024-03,{cell}", with_inspections: true) catch _ {
    expect problem_with("{header}A,207,{cell}") == "2: {bad_test}"
    return
  }

  expect parse("{header}A,207,{cell}")[0].last_test == inspected[0].last_visual
}

test "a cylinder that's written as CSV has the register's columns, and a month's first day" {
  var writer = csv.Writer.for_programs(',', line_ending: :lf)
  writer.write_header<Cylinder>()
  for cylinder in parse("{header}A,207,2024-03-15\nB,232,2024-03\n") {
    writer.write_record(cylinder)
  }

  written = writer.take_text()
  expect written == "{header}A,207,2024-03-15\nB,232,2024-03-01\n"
  expect csv.decode<Cylinder>(written, ',') == parse(written)
}

test "a bad row is reported with its line" {
  expect problem_with("{header}A,207,2023-02-29") == "2: {bad_test}"
  expect problem_with("{header}A,207,") == "2: {bad_test}"

  tested = each("2024-01-01", "2024-01")
  expect problem_with("{header}A,0,{tested}") == "2: working_pressure: must be at least 1"
  expect problem_with("{header} ,207,{tested}") == "2: serial: can't be blank"
  expect problem_with("{header}\nA,207")
    == "3: a row has a different number of cells than the header"
}

test "any rows are either read or refused" (rows: Text) {
  _ = parse(header + rows) catch e {
    expect e.line_number >= 2
    return
  }
}

const visual_header = "serial,working_pressure,last_test, Last_Visual\n"

test "an inspection is a date, or a blank for none" {
  blank = each("", " \t", `""`, `" "`)
  text = "{visual_header}A,207,2024-03-15, 2026-01-31 \nB,207,2024-03-15,{blank}\n"
  expect parse(text, with_inspections: true).map(cylinder => cylinder.last_visual)
    == [day("2026-01-31"), none]
}

test "any other inspection is a bad row, unless the rule is off" {
  cell = each("sticker lost", "2026-02-30", "2026-01", "none", "null", "NULL", "-", "0")
  text = "{visual_header}A,207,2024-03-15,2026-01-31\nB,207,2024-03-15,{cell}\n"
  expect parse(text, with_inspections: true) fails BadRegister {
    line_number: 3,
    problem: "last_visual: must be a date, such as 2026-01-02",
  }

  expect parse(text) == parse("{header}A,207,2024-03-15\nB,207,2024-03-15\n")
}

test "the inspection rule needs its column, even in a register with no rows" {
  expect parse(header, with_inspections: true) fails BadRegister {
    line_number: 1,
    problem: "the column last_visual is missing",
  }
}

test "a cleaning that isn't a date is a bad row, unless that rule is off" {
  text = "oxygen_cleaned,last_visual,{header}yes,,A,207,2024-03-15\n"
  expect parse(text, with_cleanings: true) fails BadRegister {
    line_number: 2,
    problem: "oxygen_cleaned: must be a date, such as 2026-01-02",
  }

  expect parse(text, with_inspections: true) == parse("{header}A,207,2024-03-15\n")
}

test "ditto marks don't give a cylinder the next one's inspection or cleaning" {
  column = each(0..=5)
  names: List<Text> = ["serial", "working_pressure", "last_test", "last_visual", "oxygen_cleaned"]
  var text = ""
  for number, row in [
    names,
    ["A", "207", "2024-03-15", "", ""],
    ["B", "207", "2024-03-15", "2026-06-01", "2026-06-01"],
  ] {
    var cells = copy row
    cells.insert(column, if number == 0 { "note" } else { `"` })
    text.add(cells.join(",") + "\n")
  }

  expect parse(text, with_inspections: true, with_cleanings: true) fails BadRegister {
    line_number: 2,
    ..,
  }
}

test "a byte order mark, empty rows and quoted names change no line number" {
  start = "\u{feff}\n , \n\"Serial\", \"Working_Pressure\",\"Last_Test\"\n\n"
  expect problem_with(start + `"A","0","2024-03"`) == "5: working_pressure: must be at least 1"
  expect parse(start + `"A","207","2024-03"`) == parse("{header}A,207,2024-03")
}

test "a register whose lines end in CR alone is refused" {
  text = "{header}A,207,2024-03-15\n".replace("\n", "\r")
  expect problem_with(text) == "1: a CR isn't followed by an LF"
}

test "a register of only empty rows lacks its columns at line 1" {
  expect problem_with(each("\n\n\n", " ,\n,\n ", "\u{feff}\n\n"))
    == "1: the column serial is missing"
}

test "a row of blank quoted cells is skipped, but only below the header and at its width" {
  expect parse(header + `""," ",""` + each("", "\r\n")).is_empty()
  expect problem_with(header + "\"\",\r,\"\"") == "2: a CR isn't followed by an LF"
  expect problem_with(header + `"",""`)
    == "2: a row has a different number of cells than the header"
  expect problem_with("\"\",\"\",\"\"\n{header}") == "1: the column serial is missing"
}

test "of several bad cells in a row, the leftmost is reported" {
  expect problem_with("last_test,serial,working_pressure\nnever,,0") == "2: {bad_test}"
  expect problem_with("working_pressure,serial,last_test\n0,,{each("never", "2024-03")}")
    == "2: working_pressure: must be at least 1"
}

test "the inspection's column is judged before the cleaning's, and each only if its rule is on" {
  text = "serial,working_pressure,last_test,last_visual,oxygen_cleaned\nA,207,2024-03,soon,yes\n"
  expect parse(text, with_inspections: true, with_cleanings: true) fails BadRegister {
    line_number: 2,
    problem: "last_visual: must be a date, such as 2026-01-02",
  }

  expect parse(text, with_cleanings: true) fails BadRegister {
    line_number: 2,
    problem: "oxygen_cleaned: must be a date, such as 2026-01-02",
  }

  without_columns = "{header}A,207,2024-03\n"
  expect parse(text) == parse(without_columns)
  expect parse(without_columns, with_inspections: true, with_cleanings: true) fails BadRegister {
    line_number: 1,
    problem: "the column last_visual is missing",
  }
}

test "a row may be of any length" {
  row = row_with_note(["A", "207", "2024-03"], 3, "x".repeat(1 << 20))
  expect parse(header_with_note(3) + row) == parse("{header}A,207,2024-03")
}
