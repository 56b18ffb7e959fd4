// An issued report, laid out to be printed. All of it is drawn from the report's own copy.
import browser
import icons { Icon }
import ../../share/report { Report }
import ../../src/reports
import ./chart { VoyageChart }
import ./day_table { DayTable }
import ./layout { Shell }
import ./report_file
import ./report_status { ReportStatus, status_of }
import ./revisions { RevisionList }
import ./verdict { VerdictCard, WorkingSteps }
import ./wording

view ReportScreen(id: Text, number: Int) at "/voyages/{id}/reports/{number}" in Shell {
  live shown = await Server.reports.one(id, number)
  live name = "{@shown.report.figures.charter.ship} speed report {number}"

  <title>{@name}</title>
  <div class="row screen-only">
    <a class="button ghost apart" href="/voyages/{id}">
      <Icon name={icons.arrow_left}/>"Voyage"
    </a>
    <button on.click={Files.download(File([report_file.csv_text(@shown)], "{@name}.csv"))}>
      <Icon name={icons.download}/>"Spreadsheet"
    </button>
    <button class="primary" on.click={Window.print()}><Icon name={icons.printer}/>"Print"</button>
  </div>
  <StatusNotice id={id} status={status_of(@shown)}/>
  <ReportSheet report={@shown.report}/>
}

view StatusNotice(id: Text, status: ReportStatus) {
  match status {
    :current => {}
    :out_of_date => <p class="alert warning">{wording.changed_since_report}</p>
    :replaced(latest) => <p class="alert warning">
      <span>
        "This report has been replaced by "
        <a href="/voyages/{id}/reports/{latest}">"report {latest}"</a> "."
      </span>
    </p>
  }
}

view ReportSheet(report: Report) {
  Report { figures, found, working, .. } = report

  <article class="card stack report">
    <header class="row letterhead">
      <strong class="row apart">
        <Icon name={icons.cloud_sun}/>"Good Weather Days · Speed report {report.number}"
      </strong>
      <span class="muted">"Issued by {report.analyst} on {wording.moment(report.issued_at)}"</span>
    </header>
    <hgroup>
      <h1>{figures.charter.ship}</h1>
      <p>"{figures.charter.route()} · Hired by {figures.charter.company}"</p>
      <p class="promise">{wording.promise(figures)}</p>
    </hgroup>
    <VerdictCard
      figures={figures}
      found={found}
      working={working}
      caption={wording.report_kind(figures)}
    />
    <RevisionList revisions={figures.revisions}/>
    if not report.remarks.is_blank() {
      <section><h2>"The analyst's remarks"</h2><p class="typed">{report.remarks}</p></section>
    }
    <VoyageChart figures={figures} working={working} average={found.verdict?.speed}/>
    <DayTable figures={figures} working={working}/>
    <WorkingSteps figures={figures} found={found} working={working}/>
  </article>
}
