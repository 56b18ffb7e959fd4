// The analyst's form for the weather, which takes one day after another.
import calls { Edit }
import editing { Draft }
import icons { Icon }
import time
import widgets/dialog
import widgets/toasts
import ../../share/charter { Terms }
import ../../share/days { Day, Weather, current_stays, day_name }
import ../../share/figures { Figures }
import ../../src/voyages
import ../../src/weather
import ./day_table { StandingBadge }
import ./layout { Field }
import ./weather_stop { Cause, Stop, StopNotice, in_place_of }

pub view EnterWeatherButton(id: Text, figures: Figures) {
  var open_date: time.Date? = none

  if figures.days.first_where(day => day.awaits_weather(figures.charter.terms)) is some(first) {
    <button class="primary" on.click={@open_date = first.date}>
      <Icon name={icons.wind}/>"Enter weather"
    </button>
  }
  if @open_date is some(date) {
    <WeatherDialog key={date} id={id} figures={figures} first={date} on.close={@open_date = none}/>
  }
}

// A whole voyage can be typed in one go, without looking up. So the next day's form comes at once,
// while the saves wait their turn, and the first day that isn't saved stops all that follow it.
pub view WeatherDialog(id: Text, figures: Figures, first: time.Date, on.close) {
  // These are as they stood when the dialog opened, so nobody else's change can alter which day
  // comes next, what its form holds or which field has the focus.
  var days = days_to_type(figures, first)
  var currents = figures.charter.terms.currents

  var position = 0
  var is_typing = true
  var stop: Stop? = none
  var has_gone = false

  fn go_to(next: Int) {
    @is_typing = next < @days.size
    if @is_typing { @position = next }
  }

  fn has_stopped_by(date: time.Date) -> Bool { @stop is some(stop) and stop.date <= date }

  fn stop_at(date: time.Date, cause: Cause, present: Figures) {
    @is_typing = false
    if has_stopped_by(date) { return }

    // The answer to a clash settles that day, and one that has left the log can't be saved.
    restart = @days.first_where(day => {
      is_unsaved = day.date > date or (day.date == date and cause is :failure(_))
      is_unsaved and present.day_on(day.date) is not none
    })

    @stop = Stop { date, cause, restart: restart?.date }
    if @has_gone {
      text = "Start the weather for {figures.charter.ship} again from {day_name(date)}. Saving stopped there."
      toasts.show(text, kind: :error, duration: 0s)
    }
  }

  fn refuse(date: time.Date, why: Str) {
    stop_at(date, :failure("That day wasn't saved, since {why}."), figures)
  }

  // `shown` is what the analyst was shown for that date. The server replaces nothing else.
  action save(date: time.Date, shown: Weather?, typed: Weather) {
    queue if running

    if has_stopped_by(date) { return }
    _ = await Server.weather.set(id, date, Edit<Weather?>.of(shown, typed)) catch error {
      // `figures` is from before the save, so it may lack the change that got this refused.
      var present = copy figures
      if error.kind is :invalid {
        present = (await Server.voyages.one(id)).figures catch _ { present }
      }

      if error.code == "changed_elsewhere"
          and present.day_on(date)?.weather is some(theirs)
          and theirs != shown {
        if in_place_of(theirs, typed) != theirs { stop_at(date, :clash(theirs, typed), present) }
      } else {
        stop_at(date, :failure(error.message), present)
      }
    }
  }

  fn go_on(stop: Stop) {
    @stop = none
    go_to(@days.find_where(day => day.date == stop.restart) else @days.size)
  }

  task close_when_saved {
    run while not @is_typing and not save.running and @stop is none

    on.close()
  }

  // Saves go on after the browser's Back, when there's no dialog to say that one has failed.
  task notice_leaving {
    on_exit(() => @has_gone = true)
    await until false
  }

  day = @days.get(@position) else return

  <dialog.Dialog
    aria-label="The weather on {day_name(day.date)}"
    on.close={@is_typing = false}
    on.keydown={
      if @is_typing and not event.in_text_field and is_figure(event) {
        refuse(day.date, "a “{event.key}” missed its fields")
      }
    }
  >
    if @stop is some(stop) and not save.running {
      <StopNotice
        stop={stop}
        on.go_on={go_on(stop)}
        on.replace={
          go_on(stop)
          if stop.cause is :clash(theirs, typed) {
            save(stop.date, theirs, in_place_of(theirs, typed))
          }
        }
        on.close={on.close()}
      />
    } else if not @is_typing {
      // This holds the focus, so that any more keys go nowhere.
      <p role="status" class="saving" tabindex="-1" autofocus on.keydown.tab.prevent={}>
        "Saving the weather…"
      </p>
    } else {
      <DayForm
        key={day.date}
        day={day}
        terms={Terms { ..figures.charter.terms, currents: @currents }}
        has_next={@position + 1 < @days.size}
        on.enter={
          save(day.date, day.weather, value)
          go_to(@position + 1)
        }
        on.misfit={refuse(day.date, "it needs {value}")}
        on.cancel={@is_typing = false}
      />
    }
  </dialog.Dialog>
}

// A day that awaits weather leads on to the later ones that do, and a correction to none.
fn days_to_type(figures: Figures, first: time.Date) -> List<Day> {
  terms = figures.charter.terms
  if figures.day_on(first) is some(day) and not day.awaits_weather(terms) { return [day] }
  figures.days.filter(day => day.date >= first and day.awaits_weather(terms))
}

fn is_figure(event: KeyEvent) -> Bool {
  event.key.to_int() is not none and not (event.ctrl or event.meta or event.alt)
}

view DayForm(
  day: Day,
  terms: Terms,
  has_next: Bool,
  on.enter: Weather,
  on.misfit: Text,
  on.cancel,
) {
  // allow(unchecked-edit): WeatherDialog makes the Edit, since its save outlasts this form.
  var draft = Draft.of(day.weather)
  live lacks_only_current = day.standing(terms) is :no_current

  // The next day's figures may come at once, and mustn't be taken for a second try at this one's.
  // So only a correction is put right where it is, and any other day that doesn't fit is reported.
  live may_be_followed = day.awaits_weather(terms)

  fn misfit() -> Text? {
    if @draft.wind.value() is none { return "a whole Beaufort force from 0 to 12" }
    if @draft.waves.value() is none { return "a wave height from 0 to 30 meters" }
    if @draft.value() is none { return "a current from -5 to 5 knots, or none" }
    none
  }

  fn enter(typed: Weather) {
    if day.weather?.current is not none and typed.current is none {
      fail calls.invalid(current_stays)
    }

    on.enter(typed)
  }

  <form
    edits={edit @draft}
    key={day.date}
    novalidate={@may_be_followed}
    on.submit={
      if @may_be_followed and misfit() is some(needed) { on.misfit(needed) } else { enter(form) }

      form.reset()  // The dialog says what becomes of these figures, so no notice need quote them.
    }
  >
    <hgroup>
      <h2>"The weather on {day_name(day.date)}"</h2>
      <p>"This voyage's limits are force {terms.max_wind} and {terms.max_waves} m."</p>
    </hgroup>
    <div class="columns fields">
      <Field
        label="Wind (Beaufort force)"
        value={edit @draft.wind}
        inputmode="numeric"
        required
        autofocus={not @lacks_only_current}
      />
      <Field label="Wave height (meters)" value={edit @draft.waves} inputmode="decimal" required/>
    </div>
    // A phone's keypad for decimals may have no minus.
    <Field label="Current (knots)" value={edit @draft.current} autofocus={@lacks_only_current}/>
    <small class="muted">
      "Plus helps the ship, and minus is against it. Leave it blank if it isn't known."
    </small>
    <footer>
      <output class="apart">
        <StandingBadge standing={Day { ..day, weather: @draft.value() }.standing(terms)}/>
      </output>
      <button type="button" on.click={on.cancel()}>"Cancel"</button>
      <button class="primary">
        if has_next { "Save and next" } else { "Save" }
      </button>
    </footer>
  </form>
}
