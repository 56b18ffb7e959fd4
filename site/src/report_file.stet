// A report as a spreadsheet, for whoever wants to check its sums.
import csv
import ../../share/days { Day }
import ../../share/report { Report }
import ../../src/reports { ShownReport }
import ./wording

pub fn csv_text(shown: ShownReport) -> Text {
  report = shown.report
  var sheet = csv.Writer.for_people(',')
  for (name, value) in facts(report) + cautions(shown) { sheet.write_row([name, value]) }

  sheet.write_row(["", ""])
  sheet.write_row(["Date", "Distance (nm)", "Hours", "Wind (Bft)", "Waves (m)", "Good weather?"])
  for i, day in report.figures.days {
    Day { date, run, weather } = day
    (wind, waves) = weather.map(it => ("{it.wind}", "{it.waves}")) else ("", "")
    standing = report.working.days[i].standing
    sheet.write_row(["{date}", "{run.miles}", "{run.hours}", wind, waves, standing.label])
  }

  // Without this mark, Excel garbles the accents in a ship's or a port's name.
  "\u{feff}{sheet.take_text()}"
}

fn facts(report: Report) -> List<(Text, Text)> {
  (charter, verdict) = (report.figures.charter, report.found.verdict)
  var rows: List<(Text, Text)> = [
    ("Ship", charter.ship),
    ("Route", charter.route()),
    (wording.report_kind(report.figures), "{report.number}"),
    ("Issued", wording.moment(report.issued_at)),
    ("Promised speed (kn)", "{charter.terms.speed}"),
  ]

  if charter.terms.margin is some(margin) { rows.push(("Margin (kn)", "{margin}")) }
  if report.working.speed_to_meet is some(speed) { rows.push(("Speed to meet (kn)", "{speed}")) }
  rows + [
    ("Wind limit (Bft)", "{charter.terms.max_wind}"),
    ("Wave limit (m)", "{charter.terms.max_waves}"),
    ("Verdict", wording.headline(verdict)),
    ("Good weather speed (kn)", verdict.map(it => "{it.speed}") else ""),
    ("Hours lost", if verdict?.hours_lost() is some(lost) { "{lost}" } else { "" }),
  ]
}

// The file gets passed on without its screen, so it has to carry these itself.
fn cautions(shown: ShownReport) -> List<(Text, Text)> {
  ShownReport { report, latest_number, is_current } = shown
  var rows = List<(Text, Text)>()
  if latest_number > report.number {
    rows.push(("Warning", "This report has been replaced by report {latest_number}."))
  } else if not is_current {
    rows.push(("Warning", wording.changed_since_report))
  }

  revisions = report.figures.revisions
  if not revisions.is_empty() { rows.push(("Warning", wording.revised)) }
  for revision in revisions { rows.push(("Revised", wording.revision(revision))) }

  gaps = report.working.gaps
  if not gaps.is_empty() { rows.push(("Warning", wording.skipped(gaps))) }
  if not report.remarks.is_blank() { rows.push(("Remarks", report.remarks)) }
  rows
}
