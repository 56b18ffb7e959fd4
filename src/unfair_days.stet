// Setting aside a day that wasn't a fair test of the ship, and bringing it back.
import calls { Edit, Seen }
import time
import server/backend { Tx, User }
import ../share/days { Reason, day_name }
import ./access { Pass }
import ./change_texts
import ./history
import ./logbook
import ./state { State, WeatherRow }

// This changes the reason too. The edit starts from none if the day wasn't set aside.
export mutation set_aside(
  user: User,
  edit db: State,
  edit tx: Tx,
  id: Text,
  date: time.Date,
  change: Edit<Reason?>,
) -> Reason? {
  pass = access.permit(db, user, id, :set_aside)
  reason = change.over(pass.reason_on(db, date)) else fail calls.invalid("Give a reason.")
  save(edit db, tx, pass, date, reason)
  reason
}

export mutation bring_back(
  user: User,
  edit db: State,
  edit tx: Tx,
  id: Text,
  date: time.Date,
  seen: Seen<Reason?>,
) {
  pass = access.permit(db, user, id, :set_aside)
  reason = pass.reason_on(db, date) else return
  seen.check_unchanged(reason)
  save(edit db, tx, pass, date, none)
}

fn save(edit db: State, tx: Tx, pass: Pass, date: time.Date, reason: Reason?) {
  proved require db.voyages.row(pass.id)?.owner == pass.client_id()

  // It sets just this date's reason, and touches neither the log nor its first figures.
  claim if succeeds {
    state.inside(db.weather.row((pass.id, date)))?.set_aside == reason
  }

  claim db.weather.differs_only_at((old db).weather, (pass.id, date))
  claim identical(db, State { ..old db, weather: db.weather, events: db.events })

  if not db.runs.has((pass.id, date)) { fail logbook.not_logged(date) }
  weather = pass.weather_on(db, date)
    else fail calls.invalid("{day_name(date)} needs its wind and waves first.")
  saved = pass.reason_on(db, date)
  if saved == reason { return }
  db.weather.put((pass.id, date), pass.seal(WeatherRow { weather, set_aside: reason }))
  history.record(edit db, tx, pass, change_texts.of_reason(date, saved, reason))
  prove identical(state.inside(db.weather.row((pass.id, date)))?.weather, some(weather))
  prove identical(state.inside(db.weather.row((pass.id, date)))?.set_aside, reason)
}
