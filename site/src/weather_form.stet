// The form for one day's weather.
import calls
import editing { Draft }
import ../../share/charter { Terms }
import ../../share/days { Day, Weather, current_stays, day_name }
import ../../share/measures { current_range, wave_range, wind_range }
import ./day_table { StandingBadge }
import ./layout { Field }

pub view DayForm(
  day: Day,
  terms: Terms,
  has_next: Bool,
  on.enter: Weather,
  on.misfit: Text,
  on.cancel,
) {
  // `day` is as it stood when the dialog opened. A form that followed the saved weather would take
  // in someone else's change unseen until the first key, so StopNotice asks about that instead.
  // allow(unchecked-edit): weather_saver makes the Edit, since its save outlasts this form.
  var draft = Draft.of(day.weather)
  live lacks_only_current = day.standing(terms) is :no_current

  // Whether this is a correction decides how its figures are refused. A correction is put right in
  // its form. Any other day is a misfit, which stops the typing, since the next day's figures may
  // come at once and mustn't be taken for a second try at this one's.
  live is_correction = not day.awaits_weather(terms)

  // If `form` went straight to the handler, a notice would quote the figures as unsaved.
  fn enter(typed: Weather) { on.enter(typed) }

  // The form refuses whatever isn't a Weather, before this is called.
  fn correct(typed: Weather) {
    if day.weather?.current is not none and typed.current is none {
      fail calls.invalid(current_stays)
    }

    enter(typed)
  }

  <form
    edits={edit @draft}
    key={day.date}
    novalidate={not @is_correction}
    on.submit={
      if @is_correction {
        correct(form)
      } else if still_needed(@draft) is some(needed) {
        on.misfit(needed)
      } else {
        enter(form)
      }

      form.reset()  // The dialog says what becomes of these figures, so no notice need quote them.
    }
  >
    <hgroup>
      <h2>"The weather on {day_name(day.date)}"</h2>
      <p>"This voyage's limits are force {terms.max_wind} and {terms.max_waves} m."</p>
    </hgroup>
    <div class="columns fields">
      <Field
        label="Wind (Beaufort force)"
        value={edit @draft.wind}
        inputmode="numeric"
        required
        autofocus={not @lacks_only_current}
      />
      <Field label="Wave height (meters)" value={edit @draft.waves} inputmode="decimal" required/>
    </div>
    // A phone's keypad for decimals may have no minus.
    <Field label="Current (knots)" value={edit @draft.current} autofocus={@lacks_only_current}/>
    <small class="muted">
      "Plus helps the ship, and minus is against it. Leave it blank if it isn't known."
    </small>
    <footer>
      <output class="apart">
        <StandingBadge standing={Day { ..day, weather: @draft.value() }.standing(terms)}/>
      </output>
      <button type="button" on.click={on.cancel()}>"Cancel"</button>
      <button class="primary">
        if has_next { "Save and next" } else { "Save" }
      </button>
    </footer>
  </form>
}

// Describes the first figure that's missing or doesn't fit.
fn still_needed(draft: Draft<Weather?>) -> Text? {
  if draft.wind.value() is none { return "a whole Beaufort force {wind_range}" }
  if draft.waves.value() is none { return "a wave height {wave_range} meters" }
  if draft.value() is none { return "a current {current_range} knots, or none" }
  none
}
