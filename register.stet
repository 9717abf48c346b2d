// Reads the cylinder register, a CSV file that the shop keeps by hand.

import csv
import format
import time { Date, YearMonth }
import ./rules { Cylinder, Pressure, Serial, has_unique_serials }

pub data BadRegister { line_number: Int, problem: Text }

pub BadRegister is Shown {
  fn text(self) -> Text { "line {@line_number} of the cylinder register: {@problem}" }
}

// The columns that every register has.
data Row { serial: Serial, working_pressure: Pressure, last_test: LastTest }
Row is csv.Csv { is_saved = true }

// Each of these columns is read only while its rule is on.
data VisualColumn { last_visual: Date? }
VisualColumn is csv.Csv

data CleaningColumn { oxygen_cleaned: Date? }
CleaningColumn is csv.Csv

type LastTest = day(Date) | month(YearMonth)

LastTest is csv.Csv {
  fn put_to(self, edit out: csv.Out, _: format.Levels) {
    match self {
      :day(date) => out.put_text("{date}")
      :month(stamp) => out.put_text("{stamp}")
    }
  }

  fn get_from<I: format.Reader of csv.In>(edit cell: I, depth: format.Levels) -> LastTest? {
    if YearMonth.read(try cell.text_to_read()) is some(stamp) { return :month(stamp) }

    // csv reads the same cell again, as it does the other columns' dates. Unlike `Date.read`, it
    // allows a time zone or midnight after one.
    date: Date? = csv.Csv.get_from(edit cell, depth)
    misfit = "must be a date, such as 2026-01-02, or a month, such as 2026-01"
    :day(try cell.read_or_unfit(date, misfit))
  }
}

// Returns the cylinders in the register's order. One bad row fails it all, since a row that was
// skipped would be missing from the cylinders that are due for testing.
pub fn parse(
  text: Str,
  with_inspections: Bool = false,
  with_cleanings: Bool = false,
) -> List<Cylinder> fails BadRegister {
  claim if succeeds { has_unique_serials(result) }

  {
    // Each row has to be one line. CSV takes all that's between two quotes for one cell, even if
    // they were meant as ditto marks, so a cylinder could be hidden or get another's test. So
    // reading stops at a line break in quotes, and unless it has met an earlier fault, that quote
    // is reported as unclosed.
    rows = tidy(before_line_break_in_quotes(csv.repair(text, ',', spaces_around_quotes)))
    read_cylinders(rows, with_inspections, with_cleanings)
  } catch e {
    (line_number, problem): (Int, Text) = match e {
      csv.ParseError { line, kind: :unclosed_quote } =>
        (line, "a quote isn't closed, and a cell must fit on one line")
      csv.ParseError { line, kind } => (line, "{kind.message()}")
      csv.RecordError { line, column, message, .. } => (line, "{column}: {message}")
      BadRegister(bad) => fail bad
    }

    fail BadRegister { line_number, problem }
  }
}

const spaces_around_quotes = csv.Leniency { trim_around_quotes: true }

// Returns all of the text if no LF or CR is inside quotes.
fn before_line_break_in_quotes(text: Str) -> Str {
  var line_start = 0
  for line in text.split('\n') {
    before_break = line.cut('\r').0
    if before_break.count(`"`) % 2 == 1 { return text[..line_start + before_break.size] }
    line_start += line.size + 1
  }

  text
}

// Clears the empty rows, and puts the column names in their plain form. Every line keeps its
// number.
fn tidy(text: Str) -> Text fails csv.ParseError {
  var tidied = "", names = List<Text>()
  tidied.reserve(text.size)
  for line in text.split('\n') {
    if is_empty_row(line, column_count: names.size) {
      tidied.add("\n")
    } else if names.is_empty() {
      // It's read with the cleared lines above it, so that a fault gets this line's number.
      names = column_names("{tidied}{line}\n")
      csv.add_exact_row(edit tidied, names, ',')
    } else {
      tidied.add(line)
      tidied.add("\n")
    }
  }

  tidied
}

// A row is empty if its cells are all blank. If any of them is in quotes, it also has to be a valid
// row, with a cell for each column.
fn is_empty_row(line: Str, column_count: Size) -> Bool {
  row = line.trim_suffix("\r")
  if not row.split(',').all(cell => unquoted(cell).is_blank()) { return false }
  not row.has('"') or (row.count(",") + 1 == column_count and not row.has('\r'))
}

fn unquoted(cell: Str) -> Str {
  if cell.size >= 2 and cell[0] == '"' and cell[cell.size - 1] == '"' {
    cell[1..cell.size - 1]
  } else {
    cell
  }
}

// Names may be in any case, with spaces around them. `rename_columns` would be too late for this,
// since a named reader has by then refused two names that are the same spaces.
fn column_names(header: Str) -> List<Text> fails csv.ParseError {
  var reader = csv.reader(header, ',')
  _ = reader.next()
  reader.row.map(name => name.trim().lower_ascii())
}

fn read_cylinders(text: Str, with_inspections: Bool, with_cleanings: Bool) -> List<Cylinder> {
  claim if succeeds { has_unique_serials(result) }

  var reader = csv.named_reader(text, ',')
  require_columns<Row>(reader)
  if with_inspections { require_columns<VisualColumn>(reader) }
  if with_cleanings { require_columns<CleaningColumn>(reader) }

  var cylinders = List<Cylinder>(), serials = Set<Text>()
  while reader.next() {
    invariant every cylinder in cylinders { serials.has(cylinder.serial) }

    cylinder = read_cylinder(reader, with_inspections, with_cleanings)

    // Two rows could disagree about the test date, and either might be the wrong one.
    if not serials.add(cylinder.serial) {
      fail BadRegister { line_number: reader.line, problem: "{cylinder.serial} is listed twice" }
    }

    cylinders.push(cylinder)
  }

  cylinders
}

fn require_columns<Columns: csv.Csv>(reader: csv.Reader) fails BadRegister {
  if csv.column_names<Columns>().first_where(name => not reader.names.has(name)) is some(name) {
    fail BadRegister { line_number: reader.line, problem: "the column {name} is missing" }
  }
}

fn read_cylinder(reader: csv.Reader, with_inspections: Bool, with_cleanings: Bool) -> Cylinder
    fails csv.RecordError {
  options = csv.RecordOptions { trim_cells: true }
  Row { serial, working_pressure, last_test } = reader.decode<Row>(options)
  var cylinder = match last_test {
    :day(date) => Cylinder { serial, working_pressure, last_test: date }
    :month(stamp) => Cylinder.stamped(serial, working_pressure, stamp)
  }

  if with_inspections {
    cylinder.last_visual = reader.decode<VisualColumn>(options).last_visual
  }

  if with_cleanings {
    cylinder.oxygen_cleaned = reader.decode<CleaningColumn>(options).oxygen_cleaned
  }

  cylinder
}
