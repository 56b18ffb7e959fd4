// Who may see and do what. A voyage's rows are private, so queries and mutations read them through
// a Pass from this module, and don't test the user themselves.
import calls
import time
import server/backend { User }
import server/members { Members }
import server/private_rows { Private, Reader }
import ../share/charter { terms_are_fixed }
import ../share/days { Reason, Run, Weather }
import ../share/figures { Figures }
import ../share/report { Report }
import ./roles { Role }
import ./state { State, Voyage }

// The part that someone plays in one voyage.
pub type Side = client | analyst

// Shows that someone may see a voyage. Only this module can make one.
pub check Pass { pub readonly id: Text, pub readonly side: Side, reader: Reader }

fn is_analyst(user: User) -> Bool { user.role >= Role.analyst.rank() }

// Someone else's voyage gets the same answer as one that doesn't exist.
pub fn pass_for(db: State, user: User, id: Str) -> Pass {
  spec owner = db.voyages.row(id)?.owner
  claim succeeds == (owner is not none and (owner == user.id or user.role >= Role.analyst.rank()))
  claim if succeeds { result.id == id and owner == result.reader.owner }
  claim if succeeds { (result.side is :client) == (owner == user.id) }

  if db.voyages.get(id) is some(stored) and (stored.owner == user.id or is_analyst(user)) {
    side: Side = if stored.owner == user.id { :client } else { :analyst }
    return Pass { id, side, reader: private_rows.read_as(stored.owner) }
  }

  fail calls.not_found("We can't find that voyage.")
}

pub fn all_passes(db: State, user: User) -> List<Pass> {
  // Each voyage that the user may see comes once.
  claim succeeds and every i in 1..result.size { result[i - 1].id < result[i].id }
  claim succeeds and every pass in result { identical(pass, pass_for(db, user, pass.id)) }
  claim succeeds and every id: Text {
    if db.voyages.row(id) is some(stored)
        and (stored.owner == user.id or user.role >= Role.analyst.rank()) {
      any pass in result { pass.id == id }
    }
  }

  ids = if is_analyst(user) {
    db.voyages.all().keys()
  } else {
    db.voyages.all_with_key(it => it.client, user.id).keys()
  }

  ids.map(id => pass_for(db, user, id))
}

// ## What each side may do

pub fn may_open_voyages(user: User) -> Bool { not is_analyst(user) }

pub type Action = keep_log | enter_weather | set_aside | issue_report | amend_charter | delete

// How far the firm has got with a voyage.
type Progress = untouched | has_weather

const weather_is_ours = "The weather is entered by the firm's analysts, and never by the client."

const fairness_is_ours =
  "A day is set aside or brought back by the firm's analysts, and never by the client."

const reports_are_ours = "A report is issued by the firm's analysts, and never by the client."
const work_has_begun = "An analyst has begun work on this voyage, so it can't be deleted."
const not_theirs_to_delete = "Only its client can delete a voyage, or an admin if it has no weather and that account is disabled."

// The first row that matches wins.
table refusal(action: Action, side: Side, progress: Progress) -> Str? {
  :keep_log      | :client  | _            => none
  :keep_log      | :analyst | _            => "Only the client can change the log."
  :enter_weather | :analyst | _            => none
  :enter_weather | :client  | _            => weather_is_ours
  :set_aside     | :analyst | _            => none
  :set_aside     | :client  | _            => fairness_is_ours
  :issue_report  | :analyst | _            => none
  :issue_report  | :client  | _            => reports_are_ours
  :amend_charter | :client  | :has_weather => terms_are_fixed
  :amend_charter | _        | _            => none
  :delete        | :client  | :untouched   => none
  :delete        | :client  | _            => work_has_begun
  :delete        | :analyst | _            => not_theirs_to_delete
}

fn Pass.progress(self, db: State) -> Progress {
  if db.weather.count_under(@id) > 0 { :has_weather } else { :untouched }
}

pub fn permit(db: State, user: User, id: Str, action: Action) -> Pass {
  pass = pass_for(db, user, id)
  if refusal(action, pass.side, pass.progress(db)) is some(reason) { fail calls.forbidden(reason) }
  pass
}

// A disabled client can't delete their own junk, so an admin may.
pub fn may_clear(db: State, accounts: Members, user: User, id: Str) -> Bool {
  pass = pass_for(db, user, id)
  user.role >= Role.admin.rank()
    and pass.progress(db) is :untouched
    and accounts.get(pass.client_id())?.disabled == true
}

pub fn permit_delete(db: State, accounts: Members, user: User, id: Str) -> Pass {
  if may_clear(db, accounts, user, id) {
    pass_for(db, user, id)
  } else {
    permit(db, user, id, :delete)
  }
}

// The page offers just these, and Delete to an admin who `may_clear` the voyage.
pub fn Pass.allowed(self, db: State) -> List<Action> {
  Action.all.filter(action => refusal(action, @side, @progress(db)) is none)
}

// ## A voyage's rows

pub fn Pass.client_id(self) -> Str { @reader.owner }

pub fn Pass.read<T: Copy + Owned>(self, stored: Private<T>) -> T { state.unseal(stored, @reader) }

pub fn Pass.seal<T>(self, take row: T) -> Private<T> { Private(@reader.owner, row) }

pub fn Pass.voyage(self, db: State) -> Voyage {
  @read(db.voyages.get(@id) else panic("a pass is for a voyage that exists"))
}

pub fn Pass.run_on(self, db: State, date: time.Date) -> Run? {
  @read(try db.runs.get((@id, date))).run
}

pub fn Pass.weather_on(self, db: State, date: time.Date) -> Weather? {
  @read(try db.weather.get((@id, date))).weather
}

// Returns none unless the date is set aside.
pub fn Pass.reason_on(self, db: State, date: time.Date) -> Reason? {
  @read(try db.weather.get((@id, date))).set_aside
}

pub fn Pass.figures(self, db: State) -> Figures {
  // These are the figures that `State.rules` compares a new report with.
  claim identical(db.figures(private_rows.read_as(@client_id()), @id), some(result))

  db.figures(@reader, @id) else panic("a pass is for a voyage that exists")
}

pub fn Pass.report_count(self, db: State) -> Int { db.reports.count_under(@id) }

pub fn Pass.report(self, db: State, number: Int) -> Report? {
  @read(try db.reports.get((@id, number))).report
}

pub fn Pass.latest_report(self, db: State) -> Report? { @report(db, @report_count(db)) }

// The list asks this of every voyage, so it doesn't copy the rest of the report.
pub fn Pass.last_reported(self, db: State) -> Figures? {
  db.reports.read((@id, @report_count(db)), stored => {
    row = stored.read(@reader) else panic("a voyage's rows belong to its client")
    copy row.report.figures
  })
}
