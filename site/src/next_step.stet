// Says where a voyage has got to, and offers this person whatever comes next.
import ../../share/stage { Stage }
import ../../src/logbook
import ../../src/voyages { ShownVoyage }
import ./reports_panel { IssueButton }
import ./viewer
import ./weather_dialog { EnterWeatherButton }

pub view StageBadge(stage: Stage) { <span class="badge {stage.tone}">{stage.label}</span> }

pub view NextStep(voyage: ShownVoyage) {
  live figures = voyage.figures
  live is_client = viewer.is_client_of(voyage)

  <div class="row next-step">
    <StageBadge stage={voyage.stage}/>
    <p>
      if voyage.stage is :needs_weather and @figures.days.all(day => day.weather is not none) {
        "Under these terms, an analyst still has to give every day its current."
      } else {
        {advice(voyage.stage, @is_client)}
      }
    </p>
    if voyage.has_message {
      <a class="badge hue-4" href="/voyages/{voyage.id}?show=history">"Read message"</a>
    }
    if @is_client and not @figures.days.is_empty() {
      <button on.click={await Server.logbook.set_arrived(voyage.id, not @figures.has_arrived)}>
        if @figures.has_arrived { "Mark as still at sea" } else { "Mark as arrived" }
      </button>
    }
    if voyage.reports.last() is some(latest) {
      <a class="button" href="/voyages/{voyage.id}/reports/{latest.number}">
        "Read report {latest.number}"
      </a>
    }
    if voyage.allowed.has(:enter_weather) {
      <EnterWeatherButton id={voyage.id} figures={@figures}/>
    }
    if voyage.allowed.has(:issue_report) and @figures.is_complete() {
      <IssueButton voyage={voyage}/>
    }
  </div>
}

table advice(stage: Stage, is_client: Bool) -> Str {
  :needs_weather | true  => "An analyst will add the weather for your new days."
  :needs_weather | false => "The client has logged days that have no weather yet."
  :under_way     | true  => "Log each day, and tell us when the ship has arrived."
  :under_way     | false => "The client is still logging days, so a report now would be an interim one."
  :ready         | true  => "The weather is complete. An analyst will issue your report."
  :ready         | false => "The ship has arrived, and the weather is complete."
  :changed       | _     => "The latest report has earlier figures, so it needs replacing."
  :reported      | _     => "The latest report has these figures."
}
