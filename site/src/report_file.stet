// A report as a spreadsheet, for whoever wants to check its sums.
import csv
import ../../share/measures { ExactMiles }
import ../../share/performance { Assessment }
import ../../share/report { Report }
import ../../src/reports { ShownReport }
import ./report_status { status_of }
import ./wording

pub fn csv_text(shown: ShownReport) -> Text {
  report = shown.report
  var sheet = csv.Writer.for_people(',')
  for (name, value) in facts(report) + totals(report) + cautions(shown) {
    sheet.write_row([name, value])
  }

  sheet.write_row(["", ""])
  columns = day_columns(report)
  sheet.write_row(columns.map(column => copy column.heading))
  for i in 0..report.figures.days.size {
    sheet.write_row(columns.map(column => copy column.cells[i]))
  }

  // Without this mark, Excel garbles the accents in a ship's or a port's name.
  "\u{feff}{sheet.take_text()}"
}

data DayColumn { heading: Text, cells: List<Text> }

fn DayColumn.new(heading: Str, cells: [Text?]) -> DayColumn {
  DayColumn { heading, cells: cells.map(cell => cell else "") }
}

fn day_columns(report: Report) -> List<DayColumn> {
  (days, worked) = (report.figures.days, report.working.days)
  var columns: List<DayColumn> = [
    DayColumn("Date", days.map(day => some("{day.date}"))),
    DayColumn("Distance (nm)", days.map(day => some("{day.run.miles}"))),
    DayColumn("Hours", days.map(day => some("{day.run.hours}"))),
    DayColumn("Wind (Bft)", days.map(day => day.weather.map(it => "{it.wind}"))),
    DayColumn("Waves (m)", days.map(day => day.weather.map(it => "{it.waves}"))),
  ]

  if report.figures.has_currents() {
    columns.push(DayColumn("Current (kn)", days.map(day => day.weather?.current.map(it => "{it}"))))
  }

  if report.found.correction is not none {
    columns.push(DayColumn("Correction (nm)", worked.map(day => day.correction.map(ungrouped))))
  }

  columns.push(DayColumn("Good weather?", worked.map(day => some(Text(day.standing.label)))))
  if report.figures.has_days_set_aside() {
    columns.push(DayColumn("Set aside because", days.map(day => day.set_aside.map(it => Text(it)))))
  }

  columns
}

fn facts(report: Report) -> List<(Text, Text)> {
  (charter, verdict) = (report.figures.charter, report.found.verdict)
  var rows: List<(Text, Text)> = [
    ("Ship", charter.ship),
    ("Route", charter.route()),
    (wording.report_kind(report.figures), "{report.number}"),
    ("Issued", wording.moment(report.issued_at)),
    ("Promised speed (kn)", "{charter.terms.speed}"),
  ]

  if charter.terms.margin is some(margin) { rows.push(("Margin (kn)", "{margin}")) }
  if report.working.speed_to_meet is some(speed) { rows.push(("Speed to meet (kn)", "{speed}")) }
  rows += [
    ("Wind limit (Bft)", "{charter.terms.max_wind}"),
    ("Wave limit (m)", "{charter.terms.max_waves}"),
  ]

  if report.figures.shows_current_rule() { rows.push(("Currents", charter.terms.currents.label)) }
  rows + [
    ("Verdict", wording.headline(verdict)),
    ("Good weather speed (kn)", verdict.map(it => "{it.speed}") else ""),
    ("Hours lost", if verdict?.hours_lost() is some(lost) { "{lost}" } else { "" }),
  ]
}

fn totals(report: Report) -> List<(Text, Text)> {
  Assessment { whole, good, correction, .. } = report.found
  var rows: List<(Text, Text)> = [
    ("Daily hire (USD)", report.figures.charter.terms.daily_hire.map(rate => "{rate}") else ""),
    ("Hire for the hours lost (USD)", report.working.hire_lost.map(price => "{price}") else ""),
    ("Days logged", "{whole.days}"),
    ("Whole distance (nm)", "{whole.miles}"),
    ("Whole time (h)", "{whole.hours}"),
    ("Days that count", "{good.days}"),
    ("Distance on those days (nm)", "{good.miles}"),
    ("Time on those days (h)", "{good.hours}"),
  ]

  if correction is some(made) {
    rows.push(("Correction for currents (nm)", ungrouped(made.added)))
    rows.push(("Corrected distance (nm)", ungrouped(made.miles)))
  }

  rows
}

// A spreadsheet may not read a number that has commas.
fn ungrouped(miles: ExactMiles) -> Text { wording.exact(miles).replace(",", "") }

// The file gets passed on without its screen, so it has to carry these itself.
fn cautions(shown: ShownReport) -> List<(Text, Text)> {
  report = shown.report
  var rows = List<(Text, Text)>()
  match status_of(shown) {
    :current => {}
    :out_of_date => rows.push(("Warning", wording.changed_since_report))
    :replaced(latest) => rows.push(("Warning", "This report has been replaced by report {latest}."))
  }

  revisions = report.figures.revisions
  if not revisions.is_empty() { rows.push(("Warning", wording.revised)) }
  for revision in revisions { rows.push(("Revised", wording.revision(revision))) }

  gaps = report.working.gaps
  if not gaps.is_empty() { rows.push(("Warning", wording.skipped(gaps))) }
  if not report.remarks.is_blank() { rows.push(("Remarks", report.remarks)) }
  rows
}
