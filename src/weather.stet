// The weather that an analyst finds for each logged day.
import calls { Edit }
import time
import server/backend { Tx, User }
import ../share/days { Weather, current_stays, day_name }
import ./access { Pass }
import ./change_texts
import ./history
import ./logbook
import ./state { State, WeatherRow }

// The edit starts from none if the day had no weather, so two analysts who fill in the same day
// can't overwrite each other unseen.
export mutation set(
  user: User,
  edit db: State,
  edit tx: Tx,
  id: Text,
  date: time.Date,
  change: Edit<Weather?>,
) -> Weather? {
  pass = access.permit(db, user, id, :enter_weather)
  saved = pass.weather_on(db, date)
  weather = change.over(saved) else fail calls.invalid("Enter both the wind and the waves.")
  if saved?.current is not none and weather.current is none { fail calls.invalid(current_stays) }

  save(edit db, tx, pass, date, weather)
  weather
}

pub data WeatherEntry { date: time.Date, weather: Weather }

// Adds all of the entries or none, and returns how many had something new. It may fill in a missing
// current, but never replaces anything.
export mutation add_all(
  user: User,
  edit db: State,
  edit tx: Tx,
  id: Text,
  entries: List<WeatherEntry>,
) -> Int {
  // Each date that it changes is only filled in, and has its entry in the history.
  claim if succeeds { db.extends_weather(old db, tx, id) }

  pass = access.permit(db, user, id, :enter_weather)
  logbook.check_distinct(entries.map(entry => entry.date))
  fresh = entries.filter(entry => not covers(pass.weather_on(db, entry.date), entry.weather))
  prove every j in 0..entries.size {
    every i in 0..j { entries[i].date != entries[j].date }
  }

  prove every j in 0..fresh.size {
    every i in 0..j { fresh[i].date != fresh[j].date }
  }

  for done, entry in fresh {
    invariant db.extends_weather(old db, tx, id)
    invariant every i in done..fresh.size {
      identical(db.weather.row((id, fresh[i].date)), (old db).weather.row((id, fresh[i].date)))
    }

    if pass.weather_on(db, entry.date) is some(saved) and not covers(entry.weather, saved) {
      name = day_name(entry.date)
      fail calls.invalid(
        "{name} already has other weather. To correct it, use the button on its row."
      )
    }

    save(edit db, tx, pass, entry.date, entry.weather)
  }

  fresh.size
}

// Whether `fuller` has all that `weather` has, and maybe a current too.
fn covers(fuller: Weather?, weather: Weather) -> Bool {
  found = fuller else return false
  found == weather or Weather { ..found, current: none } == weather
}

fn save(edit db: State, tx: Tx, pass: Pass, date: time.Date, weather: Weather) {
  proved require db.voyages.row(pass.id)?.owner == pass.client_id()
  spec was = state.inside((old db).weather.row((pass.id, date)))?.weather
  claim db.weather.differs_only_at((old db).weather, (pass.id, date))
  claim if succeeds and (if was is some(earlier) { covers(weather, earlier) }) {
    db.extends_weather(old db, tx, pass.id)
  }

  if not db.runs.has((pass.id, date)) { fail logbook.not_logged(date) }
  saved = pass.weather_on(db, date)
  if saved == weather { return }
  set_aside = pass.reason_on(db, date)
  db.weather.put((pass.id, date), pass.seal(WeatherRow { weather, set_aside }))
  text = change_texts.of_weather(date, saved, weather)
  history.record(edit db, tx, pass, text)
  prove identical(state.inside(db.weather.row((pass.id, date)))?.weather, some(weather))
}
