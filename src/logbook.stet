// The client's log of each day's distance and hours.
import calls { Edit, Seen }
import time
import server/backend { Tx, User }
import ../share/days { Run, day_name, max_days }
import ./access { Pass }
import ./state { RunRow, State, Voyage }

pub data LogEntry { key date: time.Date, run: Run }

export mutation add(user: User, edit db: State, edit tx: Tx, id: Text, entry: LogEntry) {
  pass = access.permit(db, user, id, :keep_log)
  add_entry(edit db, pass, entry, tx.now)
}

fn add_entry(edit db: State, pass: Pass, entry: LogEntry, now: Moment) {
  name = day_name(entry.date)
  if db.runs.has((pass.id, entry.date)) {
    fail calls.invalid("{name} is already in the log. To correct it, use the button on its row.")
  }

  if not days.has_begun(entry.date, now) { fail calls.invalid("{name} hasn't happened yet.") }
  if db.runs.count_under(pass.id) >= max_days {
    fail calls.invalid("A voyage can have at most {max_days} days. Open another for the rest.")
  }

  db.runs.insert((pass.id, entry.date), pass.seal(RunRow { run: entry.run }))
}

export mutation correct(
  user: User,
  edit db: State,
  id: Text,
  date: time.Date,
  change: Edit<Run>,
) -> Run {
  pass = access.permit(db, user, id, :keep_log)
  saved = pass.run_on(db, date) else fail not_logged(date)
  run = change.over(saved)
  db.runs.put((id, date), pass.seal(RunRow { run }))
  run
}

export mutation remove(user: User, edit db: State, id: Text, seen: Seen<LogEntry>) {
  pass = access.permit(db, user, id, :keep_log)
  date = seen.value.date
  run = pass.run_on(db, date) else return
  seen.check_unchanged(LogEntry { date, run })
  db.runs.remove((id, date))
}

// Tells the analysts whether the log is finished.
export mutation set_arrived(user: User, edit db: State, id: Text, has_arrived: Bool) {
  pass = access.permit(db, user, id, :keep_log)
  voyage = pass.voyage(db)
  db.voyages.put(id, pass.seal(Voyage { ..voyage, has_arrived }))
}

pub fn not_logged(date: time.Date) -> calls.CallError {
  calls.invalid("{day_name(date)} isn't in the log.")
}
