// Each row of the register is one line, so that a stray quote can't hide a cylinder or give it
// another's dates.

import sim
import time
import ./fills { BadRegister, Cylinder, Files, Fill, Pressure }
import ./helpers { due_on, fill_of, good_fill, plain_shop, today }
import ./register { Padding, bad_test, header, parse, problem_with }

with fills

const open_quote = "a quote isn't closed, and a cell must fit on one line"

type NoteColumn = Int where 0 <= it <= 3

fn row_with_note(take cells: List<Text>, column: NoteColumn, note: Str) -> Text {
  cells.insert(column, note)
  cells.join(",") + "\n"
}

fn header_with_note(column: NoteColumn, name: Str = "note") -> Text {
  row_with_note(["serial", "working_pressure", "last_test"], column, name)
}

test "a note of several lines is refused, in any column" {
  column = each(0..=3)
  note = each(
    "New valve\nO2 clean",
    "New valve, 2023-01-05\r\n2024-02-01, O2 clean",
    "Bo Ng\nHigh Street, Looe, Cornwall, UK",
    "\n",
  )

  row = row_with_note(["A", "207", "2024-03-15"], column, `"` + note + `"`)
  expect problem_with(header_with_note(column) + row) == "2: {open_quote}"
}

test "a note that's refused for its line break is accepted on one line" {
  note =
    each("2023-01\nNew valve, burst disk, O-ring, boot", "Bought\n2023-01, used, Looe, 2024-02")
  text = header_with_note(3) + "A,207,2024-03-15,\"{note}\""
  expect problem_with(text) == "2: {open_quote}"
  expect parse(text.replace(note, note.replace("\n", " "))) == parse("{header}A,207,2024-03-15")
}

test "a quoted serial may have commas, but not a line break" {
  text = "last_test,serial,working_pressure\n2024-03-15,\"0:,3\n,:\",207"
  expect problem_with(text) == "2: {open_quote}"
  expect parse(text.replace("3\n", "3")).map(cylinder => cylinder.serial) == ["0:,3,:"]
}

test "ditto marks don't give a test to a cylinder that has none" {
  expect problem_with(header_with_note(1) + "A,\",207,\nB,\",232,2025-01-01\n") == "2: {open_quote}"
}

test "ditto marks don't give a cylinder the next one's inspection or cleaning" {
  column = each(0..=5)
  names: List<Text> = ["serial", "working_pressure", "last_test", "last_visual", "oxygen_cleaned"]
  var text = ""
  for number, row in [
    names,
    ["A", "207", "2024-03-15", "", ""],
    ["B", "207", "2024-03-15", "2026-06-01", "2026-06-01"],
  ] {
    var cells = copy row
    cells.insert(column, if number == 0 { "note" } else { `"` })
    text.add(cells.join(",") + "\n")
  }

  expect parse(text, with_inspections: true, with_cleanings: true) fails BadRegister {
    line_number: 2,
    ..,
  }
}

test "a stray quote is refused among months and blank cells, and in the header" {
  text = each(
    header_with_note(1) + "A,\",,2019-03\nB,\",232,2025-01\n",
    header_with_note(3) + "A,207,2025-01,\"\nB,,2019-03,\"\n",
    header + "\"A,207, 2019-03\r\nB\",232,2025-01\r\n",
  )

  expect problem_with(text) == "2: {open_quote}"
  expect problem_with("serial,working_pressure, Last_Test,\"\nA,,2019-03,\"\n") == "1: {open_quote}"
}

test "an earlier fault is reported in place of a line break in quotes" {
  dittos = "B,207,2019-01-01,\"\nC,207,2025-01-01,\"\n"
  expect problem_with(header_with_note(3) + "A,207,2024-03-15,hose 7\"\n" + dittos)
    == "2: an unquoted cell contains a quote"
  expect problem_with(header_with_note(3) + "A,207,never,\n" + dittos) == "2: {bad_test}"
}

type TypedNote = plain | ditto | spaced_ditto | opened | inches | quoted

data TypedRow { note: TypedNote, working_pressure: Pressure, last_test: time.Date, is_month: Bool }

table typed(note: TypedNote) -> Str {
  :plain        => "Shop"
  :ditto        => `"`
  :spaced_ditto => ` " `
  :opened       => `"Big Blue`
  :inches       => `7"`
  :quoted       => `"Ng, Bo"`
}

test "whatever quotes are typed, each line is its own cylinder or the register is refused" (
  heading: TypedNote,
  rows: List<TypedRow>,
  column: NoteColumn,
) {
  var text = header_with_note(column, typed(heading)), expected = List<Cylinder>()
  for number, TypedRow { note, working_pressure, last_test, is_month } in rows {
    cell = if is_month { "{last_test.year_month()}" } else { "{last_test}" }
    text.add(row_with_note(["A{number}", "{working_pressure}", cell], column, typed(note)))
    expected.push(Cylinder {
      serial: "A{number}",
      working_pressure,
      last_test: if is_month { last_test.with_day(1) } else { last_test },
      is_test_day_known: not is_month,
    })
  }

  cylinders = parse(text) catch _ {
    notes = rows.map(row => row.note) + [heading]
    expect notes.any(note => note is :ditto | :spaced_ditto | :opened | :inches)
    return
  }

  expect cylinders == expected
}

// A row as a person might type it, with quotes, commas and CRs wherever they fall.
table Scrap | typed: Str {
  quote     | `"`
  comma     | ","
  space     | " "
  word      | "Ng"
  cr        | "\r"
}

data SloppyRow { note: List<Scrap>, is_cut_short: Bool, is_from_spreadsheet: Bool, has_cr: Bool }

fn SloppyRow.line(self, number: Int, column: NoteColumn) -> Text {
  (point, midnight) = if @is_from_spreadsheet { (".0", " 00:00:00") } else { ("", "") }
  var cells: List<Text> = [
    "A{number}",
    "{200 + number}{point}",
    "{2000 + number}-01-01{midnight}",
    "remark",
  ]
  cells.insert(column, @note.map(scrap => scrap.typed).join(""))
  if @is_cut_short { cells.truncate(4) }
  cells.join(",") + if @has_cr { "\r\n" } else { "\n" }
}

// Each line is one cylinder, or else the register is refused at the first that isn't.
fn expect_lines_stand_alone(rows: [SloppyRow], column: NoteColumn) {
  heading = row_with_note(["serial", "working_pressure", "last_test", "remark"], column, "note")
  lines = List.filled_by(rows.size, at => rows[at].line(at, column))
  text = heading + lines.join("")
  var expected = List<Cylinder>()
  for at, line in lines {
    alone = parse(heading + line) catch bad {
      expect problem_with(text) == "{at + 2}: {bad.problem}"
      return
    }

    expect alone.size == 1
    expected.extend(alone)
  }

  expect parse(text) == expected
}

test "a line is read as it would be by itself, whatever the others hold" (
  rows: List<SloppyRow>,
  column: NoteColumn,
) {
  // Most registers are bad from their first row, so each row gets to be the first.
  for first in 0..rows.size {
    expect_lines_stand_alone(rows[first..].first_items(8), column)
  }
}

test "a line break in any quoted cell is refused where its quote opens" (
  before: Text,
  after: Text,
  padding: Padding,
) {
  var rows: List<List<Text>> = [
    ["serial", "working_pressure", "last_test", "note"],
    ["A", "207", "2024-03-15", `"Ng, Bo"`],
    ["", "", "", ""],
    ["B", "232", "2019-01", `"hose 7"""`],
  ]

  row = Sim.below(4)
  contents = before + sim.one_of(["\n", "\r\n", "\r"]) + after
  rows[row][Sim.below(4)] = "{padding.spaces}\"{contents.replace(`"`, `""`)}\"{padding.spaces}"
  expect problem_with(rows.map(cells => cells.join(",")).join("\n")) == "{row + 1}: {open_quote}"
}

fn expect_every_call_fails(line_number: Int) {
  {
    match each(0..4) {
      0 => plain_shop().record(Fill { ..fill_of("A"), pressure: 230 })
      1 => _ = plain_shop().check(today(), "A", 32.0, 230)
      2 => _ = plain_shop().due_for_test(today())
      else => _ = plain_shop().service_list(today())
    }
  } catch BadRegister(bad) {
    expect bad.line_number == line_number
    expect bad.problem == open_quote
    expect Files.append never called
    return
  }

  panic("the register is refused")
}

test "stray quotes don't give an expired cylinder the next one's test and pressure" {
  heading = "serial,owner,working_pressure,last_test"
  lines: List<Text> = each(
    ["{heading},note", `A,",207,2019-01-01`, `B,",232,2025-01-01,new valve`],
    [heading, `A,"Ng, Bo,207,2019-01-01`, `B,",232,2025-01-01`],
    [heading, `A,",207.0,2019-01-01 00:00:00`, `B,",232.0,2025-01-01 00:00:00`],
  )

  newline = each("\n", "\r\n")
  Files.register = lines.join(newline) + newline
  expect_every_call_fails(line_number: 2)
}

test "stray quotes in notes don't hide expired cylinders" {
  Files.register = """
    serial,working_pressure,last_test,note
    A,207,2025-01-01,"Big Blue, new valve
    B,207,2019-01-01,
    C,207,2019-02-01,
    D,207,2019-03-01,hose 7"

    """
  expect_every_call_fails(line_number: 2)
}

test "a stray quote in the header doesn't hide an expired cylinder" {
  Files.register = """
    serial,working_pressure,last_test,"note, etc
    B,207,2019-01-01,hose 7"
    A,207,2025-01-01,

    """
  expect_every_call_fails(line_number: 1)
}

test "a quoted cell may hold commas and quotes, but not a line break" {
  Files.register = "serial,working_pressure,last_test,note\n"
    + "A,207,2024-03-15,\"Ng, Bo; hose 7\"\"\"\n"
    + "\n"
    + "B,232.0,2019-01-01 00:00:00,\"2023-01, 2024-01\"\n"
  if each(false, true) {
    Files.register = Files.register.replace("2023-01,", "2023-01,{each("\n", "\r\n", "\r")}")
    expect_every_call_fails(line_number: 4)
  } else {
    plain_shop().record(fill_of("A"))
    expect due_on(plain_shop(), "2027-01-07") == ["B"]
  }
}

test "ditto marks don't give an expired cylinder the next one's test" {
  Files.register = "serial,owner,working_pressure,last_test\n"
    + "ST-2002,Shop,232,2019-06-01\n"
    + "AL-1001,\",207,2019-03-15\n"
    + "AL-1002,\",232,2025-01-01\n"
  expect plain_shop().record(good_fill()) fails BadRegister { line_number: 3, .. }
  expect Files.log == ""
}
