// One voyage, as it stands now.
import icons { Icon }
import widgets/tabs
import ../../share/charter { terms_are_fixed }
import ../../share/working { work_out }
import ../../src/history { ShownEvent }
import ../../src/other_voyages
import ../../src/voyages { ShownVoyage }
import ./days_panel { DaysPanel }
import ./history_panel { HistoryPanel }
import ./layout { Shell }
import ./next_step { NextStep }
import ./other_voyages_panel { OtherVoyagesPanel }
import ./reports_panel { ReportsPanel }
import ./revisions { RevisionList }
import ./verdict { VerdictCard, WorkingSteps }
import ./wording

type Part = days | reports | history

view VoyageScreen(id: Text, edit show: Part = :days) at "/voyages/{id}" in Shell {
  live voyage = await Server.voyages.one(id)
  live events = await Server.history.list(id)
  live others = await Server.other_voyages.list(id)
  live figures = @voyage.figures
  live charter = @figures.charter
  live found = @figures.assess()
  live working = work_out(@figures, @found)

  <title>"{@charter.ship}, {@charter.route()}"</title>
  <header>
    <hgroup>
      <h1>{@charter.ship}</h1>
      <p>"{@charter.route()} · {@charter.company} ({@voyage.client})"</p>
      <p class="promise">{wording.promise(@figures)}</p>
    </hgroup>
    if @voyage.allowed.has(:amend_charter) {
      <a class="button" href="/voyages/{id}/details">
        <Icon name={icons.pencil}/>"Edit details"
      </a>
    } else {
      <small class="muted">{terms_are_fixed}</small>
    }
  </header>
  <NextStep voyage={@voyage}/>
  if not @figures.days.is_empty() {
    <VerdictCard figures={@figures} found={@found} working={@working} caption={caption(@voyage)}/>
  }
  <RevisionList revisions={@figures.revisions}/>
  <tabs.Tabs
    id="parts"
    aria-label="Parts of the voyage"
    items={Part.all}
    selected={@show}
    on.select={@show = value}
  >
    view label(part) { {tab_name(part, @voyage, @events)} }
  </tabs.Tabs>
  <tabs.Panel id="parts" class="stack panel">
    match @show {
      :days => {
        <DaysPanel voyage={@voyage} found={@found} working={@working}/>
        <WorkingSteps figures={@figures} found={@found} working={@working}/>
      }
      :reports => <ReportsPanel voyage={@voyage}/>
      :history => <HistoryPanel id={id} events={@events} has_message={@voyage.has_message}/>
    }
  </tabs.Panel>
  if @others is some(others) { <OtherVoyagesPanel others={others}/> }
}

fn caption(voyage: ShownVoyage) -> Text {
  if voyage.is_reported { "As in report {voyage.reports.size}" } else { "Provisional" }
}

fn tab_name(part: Part, voyage: ShownVoyage, events: [ShownEvent]) -> Text {
  match part {
    :days => "Days ({voyage.figures.days.size})"
    :reports => "Reports ({voyage.reports.size})"
    :history => "Messages ({events.count(it => it.is_message)}) and changes"
  }
}
