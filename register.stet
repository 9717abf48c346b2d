// Reads the cylinder register, a CSV file that the shop keeps by hand.

import csv
import time { Date, YearMonth }
import ./rules { Cylinder, Pressure, Serial, has_unique_serials }

pub data BadRegister { line_number: Int, problem: Text }

pub BadRegister is Shown {
  fn text(self) -> Text { "line {@line_number} of the cylinder register: {@problem}" }
}

// The other cells of a row whose test is given as a month.
data StampedRow { serial: Serial, working_pressure: Pressure }
StampedRow is csv.Csv

// Each of these columns is read only while its rule is on.
data VisualColumn { last_visual: Date? }
VisualColumn is csv.Csv

data CleaningColumn { oxygen_cleaned: Date? }
CleaningColumn is csv.Csv

// Returns the cylinders in the register's order. One bad row fails it all, since a row that was
// skipped would be missing from the cylinders that are due for testing.
pub fn parse(
  text: Str,
  with_inspections: Bool = false,
  with_cleanings: Bool = false,
) -> List<Cylinder> fails BadRegister {
  claim if succeeds { has_unique_serials(result) }

  read_rows(text, with_inspections, with_cleanings) catch e {
    fail match e {
      BadRegister(bad) => bad
      csv.ParseError(bad) => BadRegister { line_number: bad.line, problem: "{bad.kind.message()}" }
      csv.RecordError(bad) => BadRegister {
        line_number: bad.line,
        problem: "{bad.column}: {bad.message}",
      }
    }
  }
}

fn read_rows(text: Str, with_inspections: Bool, with_cleanings: Bool) -> List<Cylinder> {
  claim if succeeds { has_unique_serials(result) }

  strict = clear_empty_rows(csv.repair(text, ',', csv.Leniency { trim_around_quotes: true }))
  var reader = csv.named_reader(strict, ',')
  refuse_joined_rows(reader.names, reader)
  reader.rename_columns(name => name.trim().lower_ascii())
  require_columns(csv.column_names<Cylinder>(), reader)
  if with_inspections { require_columns(csv.column_names<VisualColumn>(), reader) }
  if with_cleanings { require_columns(csv.column_names<CleaningColumn>(), reader) }

  options = csv.RecordOptions { trim_cells: true }
  var cylinders = List<Cylinder>(), serials = Set<Text>()
  while reader.next() {
    invariant every cylinder in cylinders { serials.has(cylinder.serial) }

    if reader.row.all(cell => cell.is_blank()) { continue }
    refuse_joined_rows(reader.row, reader)
    var cylinder = read_cylinder(reader, options)
    if with_inspections {
      cylinder.last_visual = reader.decode<VisualColumn>(options).last_visual
    }

    if with_cleanings {
      cylinder.oxygen_cleaned = reader.decode<CleaningColumn>(options).oxygen_cleaned
    }

    // Two rows could disagree about the test date, and either might be the wrong one.
    if serials.has(cylinder.serial) {
      fail BadRegister { line_number: reader.line, problem: "{cylinder.serial} is listed twice" }
    }

    serials.add(cylinder.serial)
    cylinders.push(cylinder)
  }

  cylinders
}

// The spaces that csv ignores around a cell.
const padding = ascii_set(" \t")

fn read_cylinder(reader: csv.Reader, options: csv.RecordOptions) -> Cylinder {
  last_test = reader.get("last_test") else panic("that column is required")
  if YearMonth.read(last_test.trim_chars(padding)) is some(stamp) {
    StampedRow { serial, working_pressure } = reader.decode<StampedRow>(options)
    return Cylinder.stamped(serial, working_pressure, stamp)
  }

  reader.decode<Cylinder>(options) catch csv.RecordError { column: "last_test", .. } {
    fail BadRegister {
      line_number: reader.line,
      problem: "last_test: must be a date, such as 2026-01-02, or a month, such as 2026-01",
    }
  }
}

fn require_columns(names: [Text], reader: csv.Reader) fails BadRegister {
  if names.first_where(name => not reader.names.has(name)) is some(name) {
    fail BadRegister { line_number: reader.line, problem: "the column {name} is missing" }
  }
}

// The reader skips a line that has nothing on it, but wants any other to have the header's width.
fn clear_empty_rows(text: Str) -> Text {
  var cleared = "", is_in_quotes = false
  for line in text.split('\n') {
    if is_in_quotes or not line.split(',').all(cell => cell.is_blank()) { cleared.add(line) }
    cleared.add("\n")
    if line.count(`"`) % 2 == 1 { is_in_quotes = not is_in_quotes }
  }

  cleared
}

// CSV takes all that's between two quotes for one cell, even if they were meant as ditto marks. If
// they're in the same column, the rows from one to the other pass for a single row, in which a
// cylinder may have another's test. A note that really has several lines doesn't fit the columns.
fn refuse_joined_rows(row: [Text], reader: csv.Reader) fails BadRegister {
  for column, cell in row {
    (first_line, rest) = cell.cut('\n')
    if rest is none { continue }

    opening = first_line.split(',').list()
    closing = (cell.cut_last('\n').1 else panic("the cell has a newline")).split(',').list()
    if opening.size != row.size - column or closing.size != column + 1 { continue }

    // The hidden row may have no date, so its pressure counts too. But a serial can hold numbers.
    pieces = opening + closing
    if pieces.any(piece => Date.read(piece.trim()) is not none)
        or has_test_month(opening, reader.names[column..])
        or has_test_month(closing, reader.names[..column + 1])
        or (reader.names[column] != "serial" and pieces.any(piece => is_number(piece))) {
      fail BadRegister { line_number: reader.line, problem: "a quote joins this row to the next" }
    }
  }
}

// A month only counts under last_test, since a note may well mention one. The names aren't tidied
// yet when it's the header that's being checked.
fn has_test_month(pieces: [Str], names: [Text]) -> Bool {
  at = names.find_where(name => name.trim().lower_ascii() == "last_test") else return false
  YearMonth.read(pieces[at].trim()) is not none
}

fn is_number(text: Str) -> Bool { text.trim().to_int() is not none }
