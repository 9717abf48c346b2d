// Reads the cylinder register, a CSV file that the shop keeps by hand.

import csv
import time { Date, YearMonth }
import ./rules { Cylinder, Pressure, Serial, has_unique_serials }

pub data BadRegister { line_number: Int, problem: Text }

pub BadRegister is Shown {
  fn text(self) -> Text { "line {@line_number} of the cylinder register: {@problem}" }
}

// The other cells of a row whose test is given as a month.
data StampedRow { serial: Serial, working_pressure: Pressure }
StampedRow is csv.Csv

// Each of these columns is read only while its rule is on.
data VisualColumn { last_visual: Date? }
VisualColumn is csv.Csv

data CleaningColumn { oxygen_cleaned: Date? }
CleaningColumn is csv.Csv

// Returns the cylinders in the register's order. One bad row fails it all, since a row that was
// skipped would be missing from the cylinders that are due for testing.
pub fn parse(
  text: Str,
  with_inspections: Bool = false,
  with_cleanings: Bool = false,
) -> List<Cylinder> fails BadRegister {
  claim if succeeds { has_unique_serials(result) }

  read_rows(text, with_inspections, with_cleanings) catch e {
    fail match e {
      BadRegister(bad) => bad
      csv.ParseError(bad) => BadRegister { line_number: bad.line, problem: in_words(bad.kind) }
      csv.RecordError(bad) => BadRegister {
        line_number: bad.line,
        problem: "{bad.column}: {bad.message}",
      }
    }
  }
}

fn in_words(kind: csv.ErrorKind) -> Text {
  if kind is :unclosed_quote {
    return "a quote isn't closed, and a cell must fit on one line"
  }

  "{kind.message()}"
}

fn read_rows(text: Str, with_inspections: Bool, with_cleanings: Bool) -> List<Cylinder> {
  claim if succeeds { has_unique_serials(result) }

  strict = one_row_per_line(csv.repair(text, ',', csv.Leniency { trim_around_quotes: true }))
  var reader = csv.named_reader(tidy_header(strict), ',')
  require_columns(csv.column_names<Cylinder>(), reader)
  if with_inspections { require_columns(csv.column_names<VisualColumn>(), reader) }
  if with_cleanings { require_columns(csv.column_names<CleaningColumn>(), reader) }

  options = csv.RecordOptions { trim_cells: true }
  var cylinders = List<Cylinder>(), serials = Set<Text>()
  while reader.next() {
    invariant every cylinder in cylinders { serials.has(cylinder.serial) }

    if reader.row.all(cell => cell.is_blank()) { continue }
    var cylinder = read_cylinder(reader, options)
    if with_inspections {
      cylinder.last_visual = reader.decode<VisualColumn>(options).last_visual
    }

    if with_cleanings {
      cylinder.oxygen_cleaned = reader.decode<CleaningColumn>(options).oxygen_cleaned
    }

    // Two rows could disagree about the test date, and either might be the wrong one.
    if serials.has(cylinder.serial) {
      fail BadRegister { line_number: reader.line, problem: "{cylinder.serial} is listed twice" }
    }

    serials.add(cylinder.serial)
    cylinders.push(cylinder)
  }

  cylinders
}

// The spaces that csv ignores around a cell.
const padding = ascii_set(" \t")

fn read_cylinder(reader: csv.Reader, options: csv.RecordOptions) -> Cylinder {
  last_test = reader.get("last_test") else panic("that column is required")
  if YearMonth.read(last_test.trim_chars(padding)) is some(stamp) {
    StampedRow { serial, working_pressure } = reader.decode<StampedRow>(options)
    return Cylinder.stamped(serial, working_pressure, stamp)
  }

  reader.decode<Cylinder>(options) catch csv.RecordError { column: "last_test", .. } {
    fail BadRegister {
      line_number: reader.line,
      problem: "last_test: must be a date, such as 2026-01-02, or a month, such as 2026-01",
    }
  }
}

fn require_columns(names: [Text], reader: csv.Reader) fails BadRegister {
  if names.first_where(name => not reader.names.has(name)) is some(name) {
    fail BadRegister { line_number: reader.line, problem: "the column {name} is missing" }
  }
}

// CSV takes all that's between two quotes for one cell, even if they were meant as ditto marks, so
// a cylinder could be hidden or get another's test. This ends the text at the first line break
// that's inside quotes. The reader then refuses that line, unless it has refused an earlier one.
fn one_row_per_line(text: Str) -> Text {
  var rows = ""
  for line in text.split('\n') {
    before_break = line.cut('\r').0
    if before_break.count(`"`) % 2 == 1 { return rows + before_break }

    // The reader skips a line that has nothing on it, but wants any other to be the header's width.
    if not line.split(',').all(cell => cell.is_blank()) { rows.add(line) }
    rows.add("\n")
  }

  rows
}

// Trims the column names, and puts them in lower case. `rename_columns` would be too late, since a
// named reader has by then refused two names that are the same spaces.
fn tidy_header(rows: Str) -> Text {
  var reader = csv.reader(rows, ',')
  if not reader.next() { return rows }

  var after_header = rows
  for _ in 0..reader.line { after_header = after_header.cut('\n').1 else "" }

  // The empty lines before the header stay, so that each row keeps its line number.
  var tidied = "\n".repeat(reader.line - 1)
  csv.add_exact_row(edit tidied, reader.row.map(name => name.trim().lower_ascii()), ',')
  tidied + after_header
}
