// Reads rows that were copied from a spreadsheet. Each has a date and two numbers, and weather may
// have a third.
import csv
import time
import ./days { Run, Weather }
import ./measures {
  Current, DayHours, DayMiles, Hours, Knots, Meters, Miles, WaveHeight, WindForce,
}

pub data BadPaste { reason: Text }

pub fn runs(text: Str) -> List<(time.Date, Run)> {
  sheet_in(text).rows.map(row => {
    miles = miles_in(row.first) else fail row.needs("a distance from 0 to 1,250, such as 301.5")
    hours = hours_in(row.second) else fail row.needs("more than 0 and up to 25 hours, such as 23.5")
    if not days.is_plausible(miles, hours) { fail row.needs("checking, since it's over 50 knots") }
    (row.date, Run { miles, hours })
  })
}

pub fn weather(text: Str) -> List<(time.Date, Weather)> {
  sheet = sheet_in(text, may_have_third: true)
  if sheet.headings is some(headings) {
    check_weather_headings(headings, sheet.rows)
  } else if sheet.separator == ',' {
    check_no_decimal_comma(sheet.rows)
  }

  sheet.rows.map(row => {
    wind = wind_in(row.first) else fail row.needs("a whole Beaufort force from 0 to 12")
    waves = waves_in(row.second) else fail row.needs("a wave height from 0 to 30, such as 1.25")
    current = current_in(row.third)
    if current is none and not row.third.is_empty() {
      fail row.needs("a current from -5 to 5, such as -0.5")
    }

    (row.date, Weather { wind, waves, current })
  })
}

fn check_weather_headings(headings: [Text], rows: [Row]) {
  check_heading(headings, 2, "the wind", "wind")
  check_heading(headings, 3, "the waves", "wave")
  if headings.get(3) is some(fourth) and not fourth.is_blank() {
    check_heading(headings, 4, "the current", "current")
  } else if rows.first_where(row => not row.third.is_empty()) is some(row) {
    fail BadPaste {
      reason: "Row {row.number} has a figure with no heading above it. If it's a current, head column 4 “Current”. If not, take it out, and write decimals with a point.",
    }
  }
}

// `column` counts from 1.
fn check_heading(headings: [Text], column: Int, what: Str, word: Str) {
  if headings.get(column - 1) is some(heading) and heading.lower_ascii().contains(word) { return }
  fail BadPaste {
    reason: "Column {column} has to be {what}, with “{word}” in its heading. Paste only the date, the wind, the waves and any current, in that order.",
  }
}

fn check_no_decimal_comma(rows: [Row]) {
  row = rows.first_where(row => is_digits(row.second) and is_digits(row.third)) else return
  (whole, rest) = (row.second, row.third)
  fail BadPaste {
    reason: "Row {row.number} may have a decimal comma. For waves of {whole}.{rest} m, write {whole}.{rest}. For a current of {rest}, write +{rest}, or add headings.",
  }
}

fn is_digits(cell: Str) -> Bool {
  not cell.is_empty() and cell.bytes.all(byte => byte.is_digit())
}

fn miles_in(cell: Str) -> DayMiles? { DayMiles.of(try Miles.read(cell)) }
fn hours_in(cell: Str) -> DayHours? { DayHours.of(try Hours.read(cell)) }
fn wind_in(cell: Str) -> WindForce? { WindForce.of(try cell.to_int()) }
fn waves_in(cell: Str) -> WaveHeight? { WaveHeight.of(try Meters.read(cell)) }
fn current_in(cell: Str) -> Current? { Current.of(try Knots.read(cell)) }

// `third` is empty if it's blank or missing.
data Row { number: Int, date: time.Date, first: Text, second: Text, third: Text }

fn Row.needs(self, what: Str) -> BadPaste { row_needs(@number, what) }

fn row_needs(number: Int, what: Str) -> BadPaste {
  BadPaste { reason: "Row {number} needs {what}." }
}

data Sheet { separator: csv.Separator, headings: List<Text>?, rows: List<Row> }

fn sheet_in(text: Str, may_have_third: Bool = false) -> Sheet {
  separator = csv.guess_separator(text)
  lines = csv.rows(text, separator) catch error {
    fail row_needs(error.line, "its quotation marks checking")
  }

  var headings: List<Text>? = none, rows = List<Row>()
  for i, cells in lines {
    if cells.all(cell => cell.is_blank()) { continue }
    if i == 0 and not cells.any(cell => cell.bytes.any(byte => byte.is_digit())) {
      headings = cells
    } else {
      rows.push(read_row(i + 1, cells, may_have_third))
    }
  }

  if rows.is_empty() {
    fail BadPaste { reason: "Paste at least one row of figures." }
  }

  Sheet { separator, headings, rows }
}

// A date such as 01/02/2027 is refused, since it's a different day in different countries.
fn read_row(number: Int, cells: [Text], may_have_third: Bool) -> Row {
  if cells.size != 3 and not (may_have_third and cells.size == 4) {
    fail row_needs(
      number,
      if may_have_third { "three or four columns" } else { "exactly three columns" },
    )
  }

  date = time.Date.parse(cells[0].trim()) else fail row_needs(number, "a date such as 2027-02-28")
  Row {
    number,
    date,
    first: cells[1].trim(),
    second: cells[2].trim(),
    third: cells.get(3)?.trim() else "",
  }
}
