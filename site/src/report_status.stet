// Whether a report still stands, which its screen and its spreadsheet both have to say.
import ../../src/reports { ShownReport }

pub type ReportStatus = current | out_of_date | replaced(by: Int)

pub fn status_of(shown: ShownReport) -> ReportStatus {
  if shown.latest_number > shown.report.number { return :replaced(shown.latest_number) }
  if shown.is_current { :current } else { :out_of_date }
}
