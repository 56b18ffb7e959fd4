// The analyst's dialog for the weather, which takes one day after another.
import icons { Icon }
import time
import widgets/dialog
import ../../share/charter { Terms }
import ../../share/days { day_name }
import ../../share/figures { Figures }
import ./weather_form { DayForm }
import ./weather_saving { weather_saver }
import ./weather_stop { StopNotice }

pub view EnterWeatherButton(id: Text, figures: Figures) {
  var open_date: time.Date? = none

  if figures.days.first_where(day => day.awaits_weather(figures.charter.terms)) is some(first) {
    <button class="primary" on.click={@open_date = first.date}>
      <Icon name={icons.wind}/>"Enter weather"
    </button>
  }
  if @open_date is some(date) {
    <WeatherDialog key={date} id={id} figures={figures} first={date} on.close={@open_date = none}/>
  }
}

pub view WeatherDialog(id: Text, figures: Figures, first: time.Date, on.close) {
  live saver = weather_saver(id, figures, first)

  task close_when_done {
    run while @saver.phase is :done

    on.close()
  }

  day = @saver.walk.day() else return

  <dialog.Dialog
    aria-label="The weather on {day_name(day.date)}"
    on.close={@saver.end()}
    on.keydown={
      if @saver.phase is :typing and is_stray_figure(event) {
        @saver.refuse(day, "a “{event.key}” missed its fields")
      }
    }
  >
    match @saver.phase {
      :typing => <DayForm
        key={day.date}
        day={day}
        terms={Terms { ..figures.charter.terms, currents: @saver.walk.currents }}
        has_next={@saver.walk.has_next()}
        on.enter={@saver.enter(day, value)}
        on.misfit={@saver.refuse(day, "it needs {value}")}
        on.cancel={@saver.end()}
      />
      :saving | :done => <SavingNotice/>
      :stopped(stop) => <StopNotice
        stop={stop}
        on.go_on={@saver.go_on(stop)}
        on.replace={@saver.replace_theirs(stop)}
        on.close={on.close()}
      />
    }
  </dialog.Dialog>
}

fn is_stray_figure(event: KeyEvent) -> Bool {
  is_figure = event.key.to_int() is not none and not (event.ctrl or event.meta or event.alt)
  is_figure and not event.in_text_field
}

// This holds the focus, so that any more keys go nowhere.
view SavingNotice() {
  <p role="status" class="saving" tabindex="-1" autofocus on.keydown.tab.prevent={}>
    "Saving the weather…"
  </p>
}
