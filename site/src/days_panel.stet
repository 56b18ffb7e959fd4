// A voyage's days, with the forms that this person may use on them.
import icons { Icon }
import time
import ../../share/performance { Assessment }
import ../../share/working { Working }
import ../../src/voyages { ShownVoyage }
import ./chart { VoyageChart }
import ./day_table { DayTable }
import ./log_forms { NewDayForm, RunDialog }
import ./paste_buttons { PasteLogButton, PasteWeatherButton }
import ./set_aside { SetAsideDialog }
import ./viewer
import ./weather_dialog { WeatherDialog }
import ./wording

pub view DaysPanel(voyage: ShownVoyage, found: Assessment, working: Working) {
  var open_date: time.Date? = none
  var aside_date: time.Date? = none
  live figures = voyage.figures
  live is_client = viewer.is_client_of(voyage)
  live waiting = @figures.days.filter(day => day.awaits_weather(@figures.charter.terms))

  <div class="stack panel">
    <div class="row">
      if not @waiting.is_empty() {
        <span class="status warning">
          "{@waiting.size.with_noun("day", "days")} awaiting weather"
        </span>
      } else {
        <span class="muted">{wording.conditions(@figures)}</span>
      }
      if @is_client {
        <PasteLogButton id={voyage.id}/>
      } else if not @figures.days.is_empty() {
        <PasteWeatherButton id={voyage.id}/>
      }
    </div>
    if @is_client {
      <NewDayForm id={voyage.id} last_date={@figures.days.last()?.date}/>
    }
    if @figures.days.is_empty() {
      <div class="empty">
        <Icon name={icons.notebook_pen}/>
        <p>"No days have been logged yet."</p>
      </div>
    } else {
      <VoyageChart figures={@figures} working={working} average={found.verdict?.speed}/>
      <DayTable
        figures={@figures}
        working={working}
        edit_label={if @is_client { "Correct" } else { "Set the weather on" }}
        may_set_aside={voyage.allowed.has(:set_aside)}
        on.edit={@open_date = value}
        on.set_aside={@aside_date = value}
      />
    }
  </div>
  if @aside_date is some(date) and @figures.day_on(date) is some(day) {
    <SetAsideDialog key={date} id={voyage.id} day={day} on.close={@aside_date = none}/>
  }
  if @open_date is some(date) {
    if not @is_client {
      <WeatherDialog
        key={date}
        id={voyage.id}
        figures={@figures}
        first={date}
        on.close={@open_date = none}
      />
    } else if @figures.day_on(date) is some(day) {
      <RunDialog id={voyage.id} day={day} on.close={@open_date = none}/>
    }
  }
}
