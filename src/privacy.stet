// Proves that a client can't tell anything about another's voyage. Nothing calls this code.
import calls { CallError, Edit, Seen }
import time
import server/backend { Tx, User }
import ../share/charter { Charter }
import ../share/days { Run, Weather }
import ../share/figures { Figures }
import ../share/report { Remarks }
import ./history { MessageText }
import ./logbook { LogEntry }
import ./reports { Basis }
import ./state { State }
import ./voyages
import ./weather { WeatherEntry }

// Every export that takes a voyage's id, with its other arguments. Add a case for each new one.
pub type VoyageCall =
  | show
  | show_report(number: Int)
  | show_history
  | amend(Edit<Charter>)
  | delete(Seen<Figures>)
  | log_day(LogEntry)
  | paste_days(List<LogEntry>)
  | correct_day(time.Date, Edit<Run>)
  | remove_day(Seen<LogEntry>)
  | set_arrived(Bool)
  | set_weather(time.Date, Edit<Weather?>)
  | paste_weather(List<WeatherEntry>)
  | issue(Seen<Basis>, Remarks)
  | send_message(MessageText)

fn make_call(user: User, edit db: State, edit tx: Tx, id: Text, call: VoyageCall) {
  match call {
    :show => _ = voyages.one(user, db, id)
    :show_report(number) => _ = reports.one(user, db, id, number)
    :show_history => _ = history.list(user, db, id)
    :amend(change) => _ = voyages.amend(user, edit db, edit tx, id, change)
    :delete(seen) => voyages.delete(user, edit db, id, seen)
    :log_day(entry) => logbook.add(user, edit db, edit tx, id, entry)
    :paste_days(entries) => _ = logbook.add_all(user, edit db, edit tx, id, entries)
    :correct_day(date, change) => _ = logbook.correct(user, edit db, edit tx, id, date, change)
    :remove_day(seen) => logbook.remove(user, edit db, edit tx, id, seen)
    :set_arrived(has_arrived) => logbook.set_arrived(user, edit db, edit tx, id, has_arrived)
    :set_weather(date, change) => _ = weather.set(user, edit db, edit tx, id, date, change)
    :paste_weather(entries) => _ = weather.add_all(user, edit db, edit tx, id, entries)
    :issue(seen, remarks) => _ = reports.issue(user, edit db, edit tx, id, seen, remarks)
    :send_message(text) => history.send(user, edit db, edit tx, id, text)
  }
}

// A client who names a voyage that isn't theirs always gets one fixed refusal, whether it exists or
// not. A client's rank is 0.
pub fn anothers_voyage_looks_missing(
  user: User,
  edit db: State,
  edit tx: Tx,
  id: Text,
  call: VoyageCall,
) -> ProofOnly<Bool> fails nothing {
  claim result

  if user.role > 0 or db.voyages.get(id)?.owner == user.id { return proof_only(true) }
  make_call(user, edit db, edit tx, id, call) catch failure {
    missing = calls.not_found("We can't find that voyage.")
    return proof_only(failure is CallError(refusal) and identical(refusal, missing))
  }

  proof_only(false)
}
