// The client's log of each day's distance and hours.
import calls { Edit, Seen }
import time
import server/backend { Tx, User }
import ../share/days { Run, day_name, first_year, max_days }
import ./access { Pass }
import ./change_texts
import ./history
import ./state { FirstRunRow, RunRow, State, Voyage }

pub data LogEntry { date: time.Date, run: Run }

export mutation add(user: User, edit db: State, edit tx: Tx, id: Text, entry: LogEntry) {
  pass = access.permit(db, user, id, :keep_log)
  check_can_log(entry.date, pass.run_on(db, entry.date), db.runs.count_under(id), tx.now)
  add_entry(edit db, tx, pass, entry)
}

// Adds all of the entries or none, and returns how many were new. One that's already logged just as
// it is gets skipped, so a client can paste their whole sheet again each day.
export mutation add_all(
  user: User,
  edit db: State,
  edit tx: Tx,
  id: Text,
  entries: List<LogEntry>,
) -> Int {
  pass = access.permit(db, user, id, :keep_log)
  check_distinct(entries.map(entry => entry.date))
  saved = entries.map(entry => pass.run_on(db, entry.date))
  fresh = fresh_entries(entries, saved, db.runs.count_under(id), tx.now)
  for entry in fresh {
    invariant db.extends_log(old db, tx, id)
    invariant db.keeps_first_runs(old db)

    add_entry(edit db, tx, pass, entry)
  }

  fresh.size
}

// `saved` is what the log has on each entry's date. This isn't given the store, so that its
// refusals can't depend on anyone else's voyage.
fn fresh_entries(
  entries: [LogEntry],
  saved: [Run?],
  day_count: Int,
  now: Moment,
) -> List<LogEntry> {
  claim if succeeds {
    every entry in result { entry.date.year >= first_year }
  }

  var fresh = List<LogEntry>()
  for i, entry in entries {
    if saved[i] == entry.run { continue }
    check_can_log(entry.date, saved[i], day_count + fresh.size, now)
    fresh.push(entry)
  }

  fresh
}

fn check_can_log(date: time.Date, saved: Run?, day_count: Int, now: Moment) {
  name = day_name(date)
  if saved is not none {
    fail calls.invalid("{name} is already in the log. To correct it, use the button on its row.")
  }

  if date.year < first_year {
    fail calls.invalid("{name} is before {first_year}. Check the year.")
  }

  if not days.has_begun(date, now) { fail calls.invalid("{name} hasn't happened yet.") }
  if day_count >= max_days {
    fail calls.invalid("A voyage can have at most {max_days} days. Open another for the rest.")
  }
}

fn add_entry(edit db: State, tx: Tx, pass: Pass, entry: LogEntry) {
  proved require db.voyages.row(pass.id)?.owner == pass.client_id()
  proved require entry.date.year >= first_year
  claim db.extends_log(old db, tx, pass.id)
  claim db.keeps_first_runs(old db)

  keep_first_run(edit db, pass, entry.date)
  db.runs.insert((pass.id, entry.date), pass.seal(RunRow { run: entry.run }))
  text = change_texts.of_run(entry.date, none, entry.run)
  history.record(edit db, tx, pass, text)
  prove identical(state.inside(db.runs.row((pass.id, entry.date)))?.run, some(entry.run))
}

export mutation correct(
  user: User,
  edit db: State,
  edit tx: Tx,
  id: Text,
  date: time.Date,
  change: Edit<Run>,
) -> Run {
  pass = access.permit(db, user, id, :keep_log)
  saved = pass.run_on(db, date) else fail not_logged(date)
  run = change.over(saved)
  if run == saved { return run }
  keep_first_run(edit db, pass, date)
  db.runs.put((id, date), pass.seal(RunRow { run }))
  history.record(edit db, tx, pass, change_texts.of_run(date, saved, run))
  run
}

export mutation remove(user: User, edit db: State, edit tx: Tx, id: Text, seen: Seen<LogEntry>) {
  pass = access.permit(db, user, id, :keep_log)
  date = seen.value.date
  run = pass.run_on(db, date) else return
  seen.check_unchanged(LogEntry { date, run })
  keep_first_run(edit db, pass, date)
  db.runs.remove((id, date))
  history.record(edit db, tx, pass, change_texts.of_run(date, run, none))
}

// This comes before any change to a date's log. Whoever has seen the weather knows which days
// count, so what they change after that is listed.
fn keep_first_run(edit db: State, pass: Pass, date: time.Date) {
  if db.weather.has((pass.id, date)) and not db.first_runs.has((pass.id, date)) {
    db.first_runs.insert((pass.id, date), pass.seal(FirstRunRow { run: pass.run_on(db, date) }))
  }
}

// Tells the analysts whether the log is finished.
export mutation set_arrived(user: User, edit db: State, edit tx: Tx, id: Text, has_arrived: Bool) {
  pass = access.permit(db, user, id, :keep_log)
  voyage = pass.voyage(db)
  if voyage.has_arrived == has_arrived { return }
  db.voyages.put(id, pass.seal(Voyage { ..voyage, has_arrived }))
  history.record(edit db, tx, pass, change_texts.marked(has_arrived))
}

pub fn not_logged(date: time.Date) -> calls.CallError {
  calls.invalid("{day_name(date)} isn't in the log.")
}

pub fn check_distinct(dates: [time.Date]) {
  claim if succeeds {
    every j in 0..dates.size {
      every i in 0..j { dates[i] != dates[j] }
    }
  }

  if Set.of(dates).size < dates.size { fail calls.invalid("Two of those rows have the same date.") }
}
