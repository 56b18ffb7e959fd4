// The analyst's form for one day's weather.
import editing { Draft }
import icons { Icon }
import time
import widgets/dialog
import ../../share/days { Day, day_name }
import ../../share/figures { Figures }
import ../../src/weather
import ./day_table { StandingBadge }
import ./layout { Field }

pub view EnterWeatherButton(id: Text, figures: Figures) {
  var open_date: time.Date? = none

  if figures.days.first_where(day => day.awaits_weather(figures.charter.terms)) is some(first) {
    <button class="primary" on.click={@open_date = first.date}>
      <Icon name={icons.wind}/>"Enter weather"
    </button>
  }
  if @open_date is some(date) and figures.day_on(date) is some(day) {
    <WeatherDialog key={date} id={id} figures={figures} day={day} on.move={@open_date = value}/>
  }
}

// After a day that was awaiting weather, it moves on to the next such day, so that a whole voyage
// can be typed in one go. `on.move` gets none when the dialog should close.
pub view WeatherDialog(id: Text, figures: Figures, day: Day, on.move: time.Date?) {
  var draft = Draft.of(day.weather)
  live terms = figures.charter.terms
  live lacks_only_current = day.standing(@terms) is :no_current
  live next_date = if day.awaits_weather(@terms) { next_awaiting(figures, day.date) } else { none }

  <dialog.Dialog aria-label="The weather on {day_name(day.date)}" on.close={on.move(none)}>
    <form
      edits={edit @draft}
      key={day.date}
      on.submit={
        following = @next_date
        await Server.weather.set(id, day.date, form)
        await on.move(following)
      }
    >
      <hgroup>
        <h2>"The weather on {day_name(day.date)}"</h2>
        <p>"This voyage's limits are force {@terms.max_wind} and {@terms.max_waves} m."</p>
      </hgroup>
      <div class="columns fields">
        <Field
          label="Wind (Beaufort force)"
          value={edit @draft.wind}
          inputmode="numeric"
          required
          autofocus={not @lacks_only_current}
        />
        <Field label="Wave height (meters)" value={edit @draft.waves} inputmode="decimal" required/>
      </div>
      // A phone's keypad for decimals may have no minus.
      <Field label="Current (knots)" value={edit @draft.current} autofocus={@lacks_only_current}/>
      <small class="muted">
        "Plus helps the ship, and minus is against it. Leave it blank if it isn't known."
      </small>
      <footer>
        <output class="apart">
          <StandingBadge standing={Day { ..day, weather: @draft.value() }.standing(@terms)}/>
        </output>
        <button type="button" on.click={on.move(none)}>"Cancel"</button>
        <button class="primary">
          if @next_date is none { "Save" } else { "Save and next" }
        </button>
      </footer>
    </form>
  </dialog.Dialog>
}

fn next_awaiting(figures: Figures, after: time.Date) -> time.Date? {
  figures.days.first_where(
    day => day.date > after and day.awaits_weather(figures.charter.terms)
  )?.date
}
