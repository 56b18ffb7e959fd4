// Saves the weather as it's typed. A whole voyage can be typed in one go, without looking up. So
// the next day comes at once, while the saves wait their turn, and the first day that isn't saved
// stops all that follow it.
import calls { CallError, Edit }
import time
import widgets/toasts
import ../../share/days { Day, Weather, day_name }
import ../../share/figures { Figures }
import ../../src/voyages
import ../../src/weather
import ./weather_refusals { Cause, cause_of, in_place_of }
import ./weather_walk { Stop, Walk }

pub helper weather_saver(id: Text, figures: Figures, first: time.Date) {
  pub var walk = Walk(figures, first)
  pub live phase = @walk.phase(is_saving: save.running)
  var has_gone = false

  pub fn enter(day: Day, typed: Weather) {
    save(day.date, day.weather, typed)
    @walk.go_to_next()
  }

  pub fn refuse(day: Day, why: Str) {
    stop_at(day.date, :failure("That day wasn't saved, since {why}."), figures)
  }

  pub fn end() { @walk.end() }

  pub fn go_on(stop: Stop) { @walk.go_on(stop) }

  pub fn replace_theirs(stop: Stop) {
    @walk.go_on(stop)
    if stop.cause is :clash(theirs, typed) { save(stop.date, theirs, in_place_of(theirs, typed)) }
  }

  // `shown` is what the analyst was shown for that date. The server replaces nothing else.
  action save(date: time.Date, shown: Weather?, typed: Weather) {
    queue if running

    if @walk.has_stopped_by(date) { return }
    _ = await Server.weather.set(id, date, Edit<Weather?>.of(shown, typed)) catch error {
      present = await figures_after(error, id, figures)
      cause = cause_of(error, shown, typed, present.day_on(date)?.weather) else return
      stop_at(date, cause, present)
    }
  }

  fn stop_at(date: time.Date, cause: Cause, present: Figures) {
    if @walk.has_stopped_by(date) { return }
    @walk.stop_at(date, cause, present)
    if @has_gone {
      text = "Start the weather for {figures.charter.ship} again from {day_name(date)}. Saving stopped there."
      toasts.show(text, kind: :error, duration: 0s)
    }
  }

  // Saves go on after the browser's Back, when there's no dialog to say that one has failed.
  task notice_leaving {
    on_exit(() => @has_gone = true)
    await until false
  }
}

// The figures from before a save may lack the change that got it refused.
fn figures_after(error: CallError, id: Text, before: Figures) -> Figures {
  if error.kind is not :invalid { return before }
  (await Server.voyages.one(id)).figures catch _ { before }
}
