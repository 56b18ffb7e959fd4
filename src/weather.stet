// The weather that an analyst finds for each logged day.
import calls { Edit }
import time
import server/backend { User }
import ../share/days { Weather }
import ./access
import ./logbook
import ./state { State, WeatherRow }

// The edit starts from none if the day had no weather, so two analysts who fill in the same day
// can't overwrite each other unseen.
export mutation set(
  user: User,
  edit db: State,
  id: Text,
  date: time.Date,
  change: Edit<Weather?>,
) -> Weather? {
  pass = access.permit(db, user, id, :enter_weather)
  if not db.runs.has((id, date)) { fail logbook.not_logged(date) }
  saved = pass.weather_on(db, date)
  weather = change.over(saved) else fail calls.invalid("Enter both the wind and the waves.")
  db.weather.put((id, date), pass.seal(WeatherRow { weather }))
  weather
}
