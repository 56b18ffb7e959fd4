// Proves that a client can't tell anything about another's voyage. Nothing calls this code.
part privacy_of_changes
part same_rows

import calls { CallError, Edit, Seen }
import time
import server/backend { Tx, User }
import server/store { InMemory, Indexes, SavedKey, Table }
import ../share/charter { Charter }
import ../share/days { Reason, Run, Weather }
import ../share/figures { Figures }
import ../share/report { Remarks }
import ./access { Pass }
import ./history { MessageText }
import ./logbook { LogEntry }
import ./other_voyages
import ./reports { Basis }
import ./roles { Role }
import ./state { State }
import ./unfair_days
import ./voyages
import ./weather { WeatherEntry }

// Every export that takes a voyage's id, with its other arguments. Add a case for each new one,
// unless it takes `Staff`, which refuses a client before it runs.
pub type VoyageCall =
  | show
  | show_report(number: Int)
  | show_history
  | show_other_voyages
  | amend(Edit<Charter>)
  | delete(Seen<Figures>)
  | log_day(LogEntry)
  | paste_days(List<LogEntry>)
  | correct_day(time.Date, Edit<Run>)
  | remove_day(Seen<LogEntry>)
  | set_arrived(Bool)
  | set_weather(time.Date, Edit<Weather?>)
  | paste_weather(List<WeatherEntry>)
  | set_aside(time.Date, Edit<Reason?>)
  | bring_back(time.Date, Seen<Reason?>)
  | issue(Seen<Basis>, Remarks)
  | send_message(MessageText)
  | mark_read(through: Int)

fn make_call(user: User, edit db: State, edit tx: Tx, id: Text, call: VoyageCall) {
  match call {
    :show => _ = voyages.one(user, db, id)
    :show_report(number) => _ = reports.one(user, db, id, number)
    :show_history => _ = history.list(user, db, id)
    :show_other_voyages => _ = other_voyages.list(user, db, id)
    :amend(change) => _ = voyages.amend(user, edit db, edit tx, id, change)
    :delete(seen) => voyages.delete(user, edit db, edit tx, id, seen)
    :log_day(entry) => logbook.add(user, edit db, edit tx, id, entry)
    :paste_days(entries) => _ = logbook.add_all(user, edit db, edit tx, id, entries)
    :correct_day(date, change) => _ = logbook.correct(user, edit db, edit tx, id, date, change)
    :remove_day(seen) => logbook.remove(user, edit db, edit tx, id, seen)
    :set_arrived(has_arrived) => logbook.set_arrived(user, edit db, edit tx, id, has_arrived)
    :set_weather(date, change) => _ = weather.set(user, edit db, edit tx, id, date, change)
    :paste_weather(entries) => _ = weather.add_all(user, edit db, edit tx, id, entries)
    :set_aside(date, change) => _ = unfair_days.set_aside(user, edit db, edit tx, id, date, change)
    :bring_back(date, seen) => unfair_days.bring_back(user, edit db, edit tx, id, date, seen)
    :issue(seen, remarks) => _ = reports.issue(user, edit db, edit tx, id, seen, remarks)
    :send_message(text) => history.send(user, edit db, edit tx, id, text)
    :mark_read(through) => history.mark_read(user, edit db, id, through)
  }
}

// A client who names a voyage that isn't theirs always gets one fixed refusal, whether it exists or
// not. A client's rank is 0.
pub fn anothers_voyage_looks_missing(
  user: User,
  edit db: State,
  edit tx: Tx,
  id: Text,
  call: VoyageCall,
) -> ProofOnly<Bool> fails nothing {
  claim result

  if user.role > 0 or db.voyages.get(id)?.owner == user.id { return proof_only(true) }
  make_call(user, edit db, edit tx, id, call) catch failure {
    missing = calls.not_found("We can't find that voyage.")
    return proof_only(failure is CallError(refusal) and identical(refusal, missing))
  }

  proof_only(false)
}

// ## A client's own voyages

// Both stores have the same voyages for this client. Everyone else's can differ in any way.
spec fn look_alike(a: State, b: State, client_id: Str) -> Bool {
  identical(a.names, b.names) and every id: Text {
    if a.voyages.row(id)?.owner == client_id or b.voyages.row(id)?.owner == client_id {
      agree_on(a, b, id)
    }
  }
}

spec fn agree_on(a: State, b: State, id: Str) -> Bool {
  has_same_row = every key: Text {
    if key == id { identical(a.voyages.row(key), b.voyages.row(key)) }
  }

  has_same_row
    and agree_under(a.runs, b.runs, id)
    and agree_under(a.weather, b.weather, id)
    and agree_under(a.first_runs, b.first_runs, id)
    and agree_under(a.reports, b.reports, id)
    and agree_under(a.events, b.events, id)
    and agree_under(a.read_marks, b.read_marks, id)
}

spec fn agree_under<K: SavedKey, V: Copy + Owned, By: Indexes<(Text, K), V>>(
  a: Table<(Text, K), V, InMemory, By>,
  b: Table<(Text, K), V, InMemory, By>,
  id: Str,
) -> Bool {
  every key: (Text, K) {
    if key.0 == id { identical(a.row(key), b.row(key)) }
  }
}

type Outcome<T, E> = replied(T) | refused(E)

fn outcome<T, E>(call: fn() -> T fails E) -> Outcome<T, E> {
  :replied(call() catch failure { return :refused(failure) })
}

// A client's list has the same rows, figures and order in both stores.
pub fn list_is_the_same(user: User, a: State, b: State) -> ProofOnly<Bool> {
  proved require user.role <= 0 and look_alike(a, b, user.id)
  claim succeeds and result

  (passes, other_passes) = (access.all_passes(a, user), access.all_passes(b, user))
  proof same_members_sorted(passes, other_passes, (x, y) => x.id < y.id)
  for done, pass in passes {
    invariant every earlier in passes[..done] { are_listed_alike(a, b, earlier) }

    same_listing(a, b, pass)
  }

  (rows, other_rows) = (voyages.all_listed(a, passes), voyages.all_listed(b, other_passes))
  prove every i in 0..passes.size { identical(rows[i], other_rows[i]) }
  prove identical(rows, other_rows)
  (x, y) = (voyages.list(user, a), voyages.list(user, b))
  proof_only(identical(x, y))
}

// So do a ship's other voyages and its usual speed, even if another client hires the same ship.
pub fn other_voyages_are_the_same(user: User, a: State, b: State, id: Text) -> ProofOnly<Bool> {
  proved require user.role <= 0 and look_alike(a, b, user.id)
  claim succeeds and result

  if outcome(() => access.pass_for(a, user, id)) is :replied(shown) {
    (passes, other_passes) = (access.all_passes(a, user), access.all_passes(b, user))
    proof same_members_sorted(passes, other_passes, (x, y) => x.id < y.id)
    same_lines(a, b, shown, passes)
  }

  x = outcome(() => other_voyages.list(user, a, id))
  y = outcome(() => other_voyages.list(user, b, id))
  proof_only(identical(x, y))
}

// A voyage's own figures, its stage and whether it's reported depend on no other voyage.
pub fn voyage_is_the_same(user: User, a: State, b: State, id: Text) -> ProofOnly<Bool>
    fails nothing {
  proved require agree_on(a, b, id) and identical(a.names, b.names)
  claim result

  same_counts(a, b, id)
  if outcome(() => access.pass_for(a, user, id)) is :replied(pass) {
    proof same_figures(a, b, pass)
  }

  proof same_walk(a.reports, b.reports, id)
  x = outcome(() => voyages.one(user, a, id))
  y = outcome(() => voyages.one(user, b, id))
  proof_only(identical(x, y))
}

pub fn report_is_the_same(user: User, a: State, b: State, id: Text, number: Int) -> ProofOnly<Bool>
    fails nothing {
  proved require agree_on(a, b, id) and identical(a.names, b.names)
  claim result

  same_counts(a, b, id)
  if outcome(() => access.pass_for(a, user, id)) is :replied(pass) {
    proof same_figures(a, b, pass)
  }

  x = outcome(() => reports.one(user, a, id, number))
  y = outcome(() => reports.one(user, b, id, number))
  proof_only(identical(x, y))
}

pub fn history_is_the_same(user: User, a: State, b: State, id: Text) -> ProofOnly<Bool>
    fails nothing {
  proved require agree_on(a, b, id) and identical(a.names, b.names)
  claim result

  proof same_walk(a.events, b.events, id)
  x = outcome(() => history.list(user, a, id))
  y = outcome(() => history.list(user, b, id))
  proof_only(identical(x, y))
}
