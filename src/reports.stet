// Issuing reports, and reading them.
import calls { Seen }
import server/backend { Tx, User }
import ../share/figures { Figures }
import ../share/performance { Verdict }
import ../share/report { Remarks, Report }
import ../share/working { work_out }
import ./access { Pass }
import ./account
import ./change_texts
import ./history
import ./report_mail
import ./state { ReportRow, State }

// What an analyst was looking at when they chose to issue a report.
pub data Basis { figures: Figures, earlier_reports: Int }

const changed_meanwhile = "This voyage has changed since you looked at it, so no report was issued. Check it, and try again."

// Returns the report's number.
export mutation issue(
  user: User,
  edit db: State,
  edit tx: Tx,
  id: Text,
  seen: Seen<Basis>,
  remarks: Remarks,
) -> Int {
  // The report has the figures that the analyst was looking at, and their remarks.
  claim if succeeds {
    state.inside(db.reports.row((id, result)))?.report is some(saved)
      and saved.figures == seen.value.figures
      and saved.remarks == remarks
  }

  pass = access.permit(db, user, id, :issue_report)
  (figures, earlier_reports) = (pass.figures(db), pass.report_count(db))
  seen.check_unchanged(Basis { figures, earlier_reports }, changed_meanwhile)
  if figures.days.is_empty() { fail calls.invalid("There are no days to report on yet.") }
  if not figures.is_complete() {
    also = if figures.charter.terms.currents is :ignored { "" } else { ", including its current," }
    fail calls.invalid("Every day needs its weather{also} first.")
  }

  if pass.latest_report(db) is some(last) and last.figures == figures and last.remarks == remarks {
    fail calls.invalid("Report {last.number} already has these figures and remarks.")
  }

  number = earlier_reports + 1
  analyst = account.name_of(db, user.id)
  found = figures.assess()
  working = work_out(figures, found)
  report = Report { number, issued_at: tx.now, analyst, remarks, figures, found, working }
  db.reports.insert((id, number), pass.seal(ReportRow { report }))
  history.record(edit db, tx, pass, change_texts.issued(number))
  report_mail.queue(edit tx, pass.client_id(), id, number)
  number
}

// `is_current` says whether the voyage's figures are still the ones that the report used.
pub data ShownReport { report: Report, latest_number: Int, is_current: Bool }

export query one(user: User, db: State, id: Text, number: Int) -> ShownReport {
  pass = access.pass_for(db, user, id)
  report = pass.report(db, number) else fail calls.not_found("We can't find that report.")
  is_current = report.figures == pass.figures(db)
  ShownReport { report, latest_number: pass.report_count(db), is_current }
}

pub data ListedReport { key number: Int, issued_at: Moment, analyst: Text, verdict: Verdict? }

// Gives the oldest first.
pub fn listed(db: State, pass: Pass) -> List<ListedReport> {
  db.reports.all().under(pass.id).to_list().map(((_, row)) => {
    Report { number, issued_at, analyst, found, .. } = pass.read(row).report
    ListedReport { number, issued_at, analyst, verdict: found.verdict }
  })
}
