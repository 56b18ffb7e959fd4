// A voyage's days, with the forms that this person may use on them.
import icons { Icon }
import time
import ../../src/voyages { ShownVoyage }
import ./day_table { DayTable }
import ./log_forms { NewDayForm, RunDialog }

pub view DaysPanel(voyage: ShownVoyage) {
  var open_date: time.Date? = none
  live figures = voyage.figures
  live keeps_log = voyage.allowed.has(:keep_log)

  <div class="stack panel">
    if @figures.days.is_empty() {
      <div class="empty">
        <Icon name={icons.notebook_pen}/>
        <p>"No days have been logged yet."</p>
      </div>
    } else {
      <DayTable
        figures={@figures}
        edit_label={if @keeps_log { "Correct" } else { none }}
        on.edit={@open_date = value}
      />
    }
    if @keeps_log {
      <NewDayForm id={voyage.id} last_date={@figures.days.last()?.date}/>
    }
  </div>
  if @open_date is some(date) and @figures.day_on(date) is some(day) {
    <RunDialog id={voyage.id} day={day} on.close={@open_date = none}/>
  }
}
