// Reads days or their weather from rows that were copied from a spreadsheet. Rows and columns count
// from 1, as they do in a refusal.
import csv
import time
import ./days { Run, Weather }
import ./measures {
  Current, DayHours, DayMiles, Hours, Knots, Meters, Miles, WaveHeight, WindForce, current_range,
  wave_range, wind_range,
}

pub data BadPaste { reason: Text }

// ## Days

pub fn runs(text: Str) -> List<(time.Date, Run)> {
  rows = sheet_in(text).rows
  dates = dates_in(rows, widths: [3], "exactly three columns")
  List.filled_by(rows.size, i => (dates[i], run_in(rows[i])))
}

const miles_column = 2
const hours_column = 3

fn run_in(row: Row) -> Run {
  miles = miles_in(row.cell(miles_column))
    else fail row.needs("a distance from 0 to 1,250, such as 301.5")
  hours = hours_in(row.cell(hours_column))
    else fail row.needs("more than 0 and up to 25 hours, such as 23.5")
  if not days.is_plausible(miles, hours) { fail row.needs("checking, since it's over 50 knots") }
  Run { miles, hours }
}

fn miles_in(cell: Str) -> DayMiles? { DayMiles.of(try Miles.read(cell)) }
fn hours_in(cell: Str) -> DayHours? { DayHours.of(try Hours.read(cell)) }

// ## Weather

pub fn weather(text: Str) -> List<(time.Date, Weather)> {
  Sheet { separator, headings, rows } = sheet_in(text)
  dates = dates_in(rows, widths: [3, 4], "three or four columns")
  if headings is some(top_row) {
    check_headings(top_row, rows)
  } else if separator == ',' {
    check_no_decimal_comma(rows)
  }

  List.filled_by(rows.size, i => (dates[i], weather_in(rows[i])))
}

const wind_column = 2
const waves_column = 3
const current_column = 4  // This one may be blank or missing.

fn weather_in(row: Row) -> Weather {
  wind = wind_in(row.cell(wind_column)) else fail row.needs("a whole Beaufort force {wind_range}")
  waves =
    waves_in(row.cell(waves_column)) else fail row.needs("a wave height {wave_range}, such as 1.25")
  current = current_in(row.cell(current_column))
  if current is none and row.has(current_column) {
    fail row.needs("a current {current_range}, such as -0.5")
  }

  Weather { wind, waves, current }
}

fn wind_in(cell: Str) -> WindForce? { WindForce.of(try cell.to_int()) }
fn waves_in(cell: Str) -> WaveHeight? { WaveHeight.of(try Meters.read(cell)) }
fn current_in(cell: Str) -> Current? { Current.of(try Knots.read(cell)) }

fn check_headings(headings: Row, rows: [Row]) {
  check_heading(headings, wind_column, "the wind", "wind")
  check_heading(headings, waves_column, "the waves", "wave")
  if not headings.cell(current_column).is_blank() {
    check_heading(headings, current_column, "the current", "current")
  } else if rows.first_where(row => row.has(current_column)) is some(row) {
    fail BadPaste {
      reason: "Row {row.number} has a figure with no heading above it. If it's a current, head column {current_column} “Current”. If not, take it out, and write decimals with a point.",
    }
  }
}

fn check_heading(headings: Row, column: Int, what: Str, word: Str) {
  if headings.cell(column).lower_ascii().contains(word) { return }
  fail BadPaste {
    reason: "Column {column} has to be {what}, with “{word}” in its heading. Paste only the date, the wind, the waves and any current, in that order.",
  }
}

// Waves of 1,5 m would otherwise be read as 1 m, with a current of 5 knots.
fn check_no_decimal_comma(rows: [Row]) {
  for row in rows {
    (whole, rest) = (row.cell(waves_column), row.cell(current_column))
    if is_digits(whole) and is_digits(rest) {
      fail BadPaste {
        reason: "Row {row.number} may have a decimal comma. For waves of {whole}.{rest} m, write {whole}.{rest}. For a current of {rest}, write +{rest}, or add headings.",
      }
    }
  }
}

fn is_digits(cell: Str) -> Bool {
  not cell.is_empty() and cell.bytes.all(byte => byte.is_digit())
}

// ## Any sheet

data Sheet { separator: csv.Separator, headings: Row?, rows: List<Row> }
data Row { number: Int, cells: List<Text> }

// A cell that's missing is empty.
fn Row.cell(self, column: Int) -> Str { @cells.get(column - 1)?.trim() else "" }

fn Row.has(self, column: Int) -> Bool { not @cell(column).is_empty() }

fn Row.needs(self, what: Str) -> BadPaste { row_needs(@number, what) }

fn row_needs(number: Int, what: Str) -> BadPaste {
  BadPaste { reason: "Row {number} needs {what}." }
}

fn sheet_in(text: Str) -> Sheet {
  separator = csv.guess_separator(text)
  lines = csv.rows(text, separator) catch error {
    fail row_needs(error.line, "its quotation marks checking")
  }

  var headings: Row? = none, rows = List<Row>()
  for i, cells in take lines {
    if cells.all(cell => cell.is_blank()) { continue }
    is_headings = i == 0 and not cells.any(cell => cell.bytes.any(byte => byte.is_digit()))
    row = Row { number: i + 1, cells }
    if is_headings { headings = row } else { rows.push(row) }
  }

  if rows.is_empty() {
    fail BadPaste { reason: "Paste at least one row of figures." }
  }

  Sheet { separator, headings, rows }
}

const date_column = 1  // Every row has its date, so that it can't land on the wrong day.

// Each row needs one of these numbers of columns, and a date. One such as 01/02/2027 is refused,
// since it's a different day in different countries.
fn dates_in(rows: [Row], widths: [Int], widths_in_words: Str) -> List<time.Date> {
  rows.map(row => {
    if not widths.has(row.cells.size) { fail row.needs(widths_in_words) }
    time.Date.parse(row.cell(date_column)) else fail row.needs("a date such as 2027-02-28")
  })
}
