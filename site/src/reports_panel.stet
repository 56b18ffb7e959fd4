// A voyage's reports, and the dialog that issues another.
import calls
import drafts
import editing { Draft }
import icons { Icon }
import router
import widgets/dialog
import ../../share/report { Remarks }
import ../../src/reports { Basis, ListedReport }
import ../../src/voyages { ShownVoyage }
import ./day_table { GapNotice }
import ./revisions { RevisionList }
import ./set_aside { SetAsideList }
import ./wording

pub view ReportsPanel(voyage: ShownVoyage) {
  if voyage.reports.is_empty() {
    <div class="empty">
      <Icon name={icons.file_text}/>
      <p>
        "No report has been issued yet. An analyst can issue one once every day has its weather."
      </p>
    </div>
  }
  <ul class="list reports">
    for report in voyage.reports.reversed() {
      <ReportRow id={voyage.id} report={report} is_latest={report.number == voyage.reports.size}/>
    }
  </ul>
}

view ReportRow(id: Text, report: ListedReport, is_latest: Bool) {
  <li>
    <div>
      <a href="/voyages/{id}/reports/{report.number}">"Report {report.number}"</a>
      <small>"{report.analyst}, {wording.moment(report.issued_at)}"</small>
    </div>
    <span>{wording.summary(report.verdict)}</span>
    <span class="badge" class.primary={is_latest}>
      if is_latest { "Latest" } else { "Replaced" }
    </span>
  </li>
}

pub view IssueButton(voyage: ShownVoyage) {
  var is_open = false
  var remarks = Draft<Remarks>.blank()
  live found = voyage.figures.assess()
  live decision =
    calls.deciding_on(Basis { figures: voyage.figures, earlier_reports: voyage.reports.size })

  <button class.primary={voyage.stage is :ready | :changed} on.click={@is_open = true}>
    <Icon name={icons.stamp}/>"Issue a report"
  </button>
  if @is_open {
    <dialog.Dialog aria-label="New report" on.close={@is_open = false}>
      <form
        edits={edit @remarks}
        key={voyage.id}
        on.submit={
          number = await Server.reports.issue(voyage.id, @decision.seen, form)
          form.reset()
          router.push("/voyages/{voyage.id}/reports/{number}")
        }
      >
        <hgroup>
          <h2>"{wording.report_kind(voyage.figures)} {voyage.reports.size + 1}"</h2>
          <p>"It keeps the figures as they are now, and can't be changed or withdrawn."</p>
        </hgroup>
        <p class="alert">
          "{wording.summary(@found.verdict)}. Good weather days: {@found.good.days} of {@found.whole.days}."
        </p>
        <RevisionList revisions={voyage.figures.revisions}/>
        <SetAsideList figures={voyage.figures}/>
        <GapNotice gaps={voyage.figures.gaps()}/>
        <label>
          "Remarks (optional)"
          <textarea
            value={edit @remarks}
            placeholder="Where the weather came from, or why this replaces an earlier report"
          ></textarea>
        </label>
        // This keeps the remarks on the analyst's device until the form is reset.
        <drafts.Autosave name="remarks"/>
        <footer>
          <button
            type="button"
            on.click={
              form.reset()
              @is_open = false
            }
          >
            "Cancel"
          </button>
          <button class="primary">"Issue"</button>
        </footer>
      </form>
    </dialog.Dialog>
  }
}
