// These tests break each rule in `State.rules` on purpose. The mutations never do, so nothing else
// would notice if a rule were weakened or removed.
import ../share/measures { Current }
import ./samples { entry, feb, sample_charter }

fn sample_voyage() -> Voyage {
  Voyage { charter: sample_charter(), opened_at: Moment.epoch() }
}

fn voyage_of(client_id: Str) -> Private<Voyage> { Private(client_id, sample_voyage()) }

// Ann has the voyage "v", and has logged one day.
fn opened() -> State {
  var db = State {}
  db.voyages.insert("v", voyage_of("ann"))
  db.runs.insert(("v", feb(1)), Private("ann", RunRow { run: entry(feb(1), 288).run }))
  db
}

fn weathered() -> State {
  var db = opened()
  db.weather.insert(("v", feb(1)), Private("ann", WeatherRow {
    weather: Weather { wind: 3, waves: 1 },
  }))

  db
}

// This adds to each voyage's history too, so that an edit is never refused just for lack of that.
// Nor is a stranger's refused for the entry, since that would hide the loss of any earlier rule.
fn State.allows(self, user_id: Str, role: Role, make_edit: fn(edit State)) -> Bool {
  broken = @rule_broken_by(user_id, role, db => {
    make_edit(edit db)
    for (id, voyage) in db.voyages.all().to_list() {
      event = Event { at: Moment.epoch(), author_id: user_id, is_message: false, text: "Edited." }
      db.events.insert((id, db.events.count_under(id) + 1), Private(voyage.owner, event))
    }
  })

  broken is none or broken == "only its client and the analysts add to a history"
}

fn State.allows_alone(self, user_id: Str, role: Role, make_edit: fn(edit State)) -> Bool {
  @rule_broken_by(user_id, role, make_edit) is none
}

fn State.rule_broken_by(self, user_id: Str, role: Role, make_edit: fn(edit State)) -> Text? {
  var after = copy self, tx = saved_state.fake_tx(user_id, Moment.epoch(), role.rank())
  make_edit(edit after)
  saved_state.run_rules(self, after, edit tx)
  tx.broken_rule.map(rule => "{rule.text()}")
}

test "only staff can set someone else's name" {
  expect opened().allows("ann", :client, db => db.names.put("ann", "Ann"))
  expect not opened().allows("bo", :client, db => db.names.put("ann", "Ann"))
  expect opened().allows("ida", :analyst, db => db.names.put("ann", "Ann"))
}

test "a voyage stays with the client who opened it" {
  expect opened().allows("bo", :client, db => db.voyages.put("w", voyage_of("bo")))
  expect not opened().allows("bo", :client, db => db.voyages.put("w", voyage_of("ann")))
  expect not opened().allows(each("ann", "bo"), :admin, db => db.voyages.put("v", voyage_of("bo")))
}

test "only a client opens a voyage" {
  role = each(Role.analyst, Role.admin)
  expect not opened().allows("ida", role, db => db.voyages.put("w", voyage_of("ida")))
}

test "only its client says whether a ship has arrived" {
  has_arrived = each(true, false)
  var before = opened()
  before.voyages.put("v", Private("ann", Voyage {
    ..sample_voyage(),
    has_arrived: not has_arrived,
  }))

  marked = Private("ann", Voyage { ..sample_voyage(), has_arrived })
  for role in Role.all {
    expect before.allows("ann", role, db => db.voyages.put("v", marked))
    expect not before.allows("ida", role, db => db.voyages.put("v", marked))
  }
}

test "a voyage keeps the time that it was opened" {
  later = Private("ann", Voyage { ..sample_voyage(), opened_at: Moment.epoch() + 1h })
  expect not opened().allows(each("ann", "ida"), :admin, db => db.voyages.put("v", later))
}

test "only a voyage's client changes its log" {
  run = Private("ann", RunRow { run: entry(feb(2), 300).run })
  expect opened().allows("ann", :client, db => db.runs.put(("v", feb(2)), run))

  role = each(Role.client, Role.admin)
  expect not opened().allows("bo", role, db => db.runs.put(("v", feb(each(1, 2))), run))
  expect not opened().allows("bo", role, db => db.runs.remove(("v", feb(1))))
}

test "no day before 2000 is added to a log" {
  (text, is_allowed) = each(("0026-12-04", false), ("1999-12-31", false), ("2000-01-01", true))
  (date, run) =
    (time.Date.parse(text) else never, Private("ann", RunRow { run: entry(feb(1), 300).run }))
  expect opened().allows("ann", :client, db => db.runs.put(("v", date), run)) == is_allowed
}

test "only an analyst changes the weather, and not on a voyage of their own" {
  gale = Private("ann", WeatherRow { weather: Weather { wind: 8, waves: 5 } })
  expect weathered().allows("ida", :analyst, db => db.weather.put(("v", feb(1)), gale))

  (user_id, role) = each(("ann", Role.client), ("bo", Role.client), ("ann", Role.admin))
  expect not weathered().allows(user_id, role, db => db.weather.put(("v", feb(each(1, 2))), gale))
  expect not weathered().allows(user_id, role, db => db.weather.remove(("v", feb(1))))
}

test "weather is corrected, and never removed" {
  expect not weathered().allows("ida", :admin, db => db.weather.remove(("v", feb(1))))
}

fn put_current(edit db: State, current: Current?) {
  weather = Weather { wind: 3, waves: 1, current }
  db.weather.put(("v", feb(1)), Private("ann", WeatherRow { weather }))
}

test "only an analyst changes a current, which is never removed" {
  var before = weathered()
  put_current(edit before, -0.5)
  expect before.allows("ida", :analyst, db => put_current(edit db, 0))
  expect not before.allows("ida", :admin, db => put_current(edit db, none))
  expect not before.allows("ann", each(Role.client, Role.admin), db => put_current(edit db, 0))
}

fn put_reason(edit db: State, set_aside: Reason?) {
  weather = Weather { wind: 3, waves: 1 }
  db.weather.put(("v", feb(1)), Private("ann", WeatherRow { weather, set_aside }))
}

test "only an analyst sets a day aside or brings it back, and not on a voyage of their own" {
  (was, now) = each<(Reason?, Reason?)>((none, "Canal"), ("Canal", "Convoy"), ("Canal", none))
  var before = weathered()
  put_reason(edit before, was)
  expect before.allows("ida", :analyst, db => put_reason(edit db, now))
  expect not before.allows_alone("ida", :analyst, db => put_reason(edit db, now))
  expect not before.allows("ann", each(Role.client, Role.admin), db => put_reason(edit db, now))
}

fn put_first(edit db: State, run: Run?) {
  db.first_runs.put(("v", feb(1)), Private("ann", FirstRunRow { run }))
}

fn change_first_day(edit db: State, run: Run?) {
  match run {
    some(changed) => db.runs.put(("v", feb(1)), Private("ann", RunRow { run: changed }))
    none => db.runs.remove(("v", feb(1)))
  }
}

test "a date with weather isn't changed without its first figures" {
  run: Run? = each(some(entry(feb(1), 100).run), none)
  expect opened().allows("ann", :client, db => change_first_day(edit db, run))
  expect not weathered().allows("ann", :client, db => change_first_day(edit db, run))
  expect weathered().allows("ann", :client, db => {
    put_first(edit db, entry(feb(1), 288).run)
    change_first_day(edit db, run)
  })
}

test "first figures are those that got the weather, for good" {
  (first, slower) = (entry(feb(1), 288).run, entry(feb(1), 100).run)
  expect not opened().allows("ann", :client, db => put_first(edit db, first))
  expect not weathered().allows("ann", :client, db => put_first(edit db, each(some(slower), none)))

  var revised = weathered()
  put_first(edit revised, first)
  change_first_day(edit revised, slower)
  (user_id, role) = each(("ann", Role.client), ("ida", Role.admin))
  expect not revised.allows(user_id, role, db => put_first(edit db, slower))
  expect not revised.allows(user_id, role, db => db.first_runs.remove(("v", feb(1))))
}

fn sample_figures(db: State) -> Figures { db.figures(private_rows.read_as("ann"), "v") else never }

test "a voyage's figures have its own days in order, each with its own date's weather" {
  (calm, gale) = (Weather { wind: 3, waves: 1 }, Weather { wind: 8, waves: 5 })
  var db = weathered()
  for (id, day) in [("v", 4), ("v", 3), ("v2", 2)] {
    db.runs.insert((id, feb(day)), Private("ann", RunRow { run: entry(feb(day), 300).run }))
  }

  // The 2nd has weather but isn't in the log, as when a day has been removed.
  for (id, day) in [("v", 2), ("v", 4), ("v2", 3)] {
    db.weather.insert((id, feb(day)), Private("ann", WeatherRow { weather: gale }))
  }

  expect sample_figures(db).days.map(day => (day.date, day.weather))
    == [(feb(1), some(calm)), (feb(3), none), (feb(4), some(gale))]
}

fn report_on(figures: Figures, judged_on: Figures? = none, remarks: Str = "") -> Report {
  (issued_at, found) = (Moment.epoch(), (judged_on else figures).assess())
  working = work_out(figures, found)
  Report { number: 1, issued_at, analyst: "Ida", remarks, figures, found, working }
}

// These save a report, without any of the mutation's checks.
fn put_report(edit db: State, number: Int, report: Report) {
  db.reports.put(("v", number), Private("ann", ReportRow { report }))
}

fn force_report(edit db: State, figures: Figures, judged_on: Figures? = none, remarks: Str = "") {
  put_report(edit db, 1, report_on(figures, judged_on, remarks))
}

fn reported() -> State {
  var db = weathered()
  force_report(edit db, sample_figures(weathered()))
  db
}

test "only an analyst issues a report, and not on a voyage of their own" {
  figures = sample_figures(weathered())
  expect weathered().allows("ida", :analyst, db => force_report(edit db, figures))
  (user_id, role) = each(("ann", Role.client), ("bo", Role.client), ("ann", Role.admin))
  expect not weathered().allows(user_id, role, db => force_report(edit db, figures))
}

test "an issued report is never changed or removed" {
  figures = sample_figures(weathered())
  expect not reported().allows("ida", :admin, db => force_report(edit db, figures, remarks: "New"))
  expect not reported().allows("ida", :admin, db => db.reports.remove(("v", 1)))
}

test "a report has its voyage's figures, all complete" {
  (figures, unweathered) = (sample_figures(weathered()), sample_figures(opened()))
  var slower = copy figures
  slower.days[0].run = entry(feb(1), 100).run
  expect not weathered().allows("ida", :analyst, db => force_report(edit db, slower))
  expect not weathered()
    .allows("ida", :analyst, db => force_report(edit db, figures, judged_on: slower))
  expect not opened().allows("ida", :analyst, db => force_report(edit db, unweathered))
}

test "a report can't leave out a revised date" {
  var revised = weathered()
  put_first(edit revised, entry(feb(1), 300).run)
  figures = sample_figures(revised)
  expect revised.allows("ida", :analyst, db => force_report(edit db, figures))
  expect not revised.allows("ida", :analyst, db => force_report(edit db, Figures {
    ..figures,
    revisions: [],
  }))
}

test "a report has the working for its figures" {
  var report = report_on(sample_figures(weathered()))
  if each(true, false) {
    report.working.days[0].standing = :too_windy
  } else {
    report.working.hire_lost = 1
  }

  expect not weathered().allows("ida", :analyst, db => put_report(edit db, 1, report))
}

test "a report has the next number, and the time of its issue" {
  second = Report { ..report_on(sample_figures(weathered())), number: 2 }
  (third, late) =
    (Report { ..second, number: 3 }, Report { ..second, issued_at: Moment.epoch() + 1h })
  expect reported().allows("ida", :analyst, db => put_report(edit db, 2, second))
  expect not reported().allows("ida", :analyst, db => put_report(edit db, each(2, 3), third))
  expect not reported().allows("ida", :analyst, db => put_report(edit db, 2, late))
}

fn rename_ship(edit db: State) {
  db.voyages.put("v", Private("ann", Voyage {
    charter: sample_charter("Skua"),
    opened_at: Moment.epoch(),
  }))
}

test "terms are changed by an analyst, or by the client before any weather" {
  expect opened().allows("ann", :client, rename_ship)
  expect not opened().allows("bo", :client, rename_ship)
  for db in [weathered(), reported()] {
    expect db.allows("ida", :analyst, rename_ship)
    expect not db.allows(each("ann", "bo"), :client, rename_ship)
    expect not db.allows("ann", :admin, rename_ship)
  }
}

test "a voyage's rows belong to its client" {
  run = Private("bo", RunRow { run: entry(feb(2), 300).run })
  expect not opened().allows("ann", :client, db => db.runs.put(("v", feb(2)), run))
}

fn remove_with_log(edit db: State) {
  db.runs.remove(("v", feb(1)))
  db.voyages.remove("v")
}

test "a deleted voyage leaves no rows behind" {
  expect opened().allows("ann", :client, remove_with_log)
  expect not opened().allows("ann", :client, db => db.voyages.remove("v"))
  expect not weathered().allows("ann", :client, remove_with_log)
}

test "while its client is active only they delete a voyage, before any weather" {
  for role in Role.all {
    expect opened().allows("ann", role, remove_with_log)
    expect not opened().allows("ida", role, remove_with_log)
    expect not weathered().allows(each("ann", "ida"), role, db => {
      db.weather.remove(("v", feb(1)))
      remove_with_log(edit db)
    })
  }
}

const rule_on_deleting =
  "a voyage is deleted before any weather, by its client or by an admin once they're disabled"

// Other rules refuse the deletions above too, so this asks which rule it was.
test "the rule on deleting needs no help from the others" {
  expect opened().rule_broken_by("ida", :admin, db => db.voyages.remove("v")) == rule_on_deleting
  expect weathered().rule_broken_by("ann", :client, db => db.voyages.remove("v"))
    == rule_on_deleting
}

test "once its client is disabled an admin can delete a voyage, before any weather" {
  (role, has_weather) = (Role.all[each(0..Role.all.size)], each(false, true))
  var tx = saved_state.fake_tx("ida", Moment.epoch(), role.rank())
  client = members.add_account(edit tx, "ann", members.no_password(), database)
  members.disable(edit tx, client.id, members.allowed_by_app(), database)

  var before = State {}
  before.voyages.insert("v", voyage_of(client.id))
  before.runs.insert(("v", feb(1)), Private(client.id, RunRow { run: entry(feb(1), 288).run }))
  if has_weather {
    before.weather.insert(("v", feb(1)), Private(client.id, WeatherRow {
      weather: Weather { wind: 3, waves: 1 },
    }))
  }

  saved_state.run_rules(before, State {}, edit tx)
  expect tx.broken_rule.map(rule => "{rule.text()}")
    == if role is :admin and not has_weather { none } else { some(Text(rule_on_deleting)) }
}

fn said(text: Str, at: Moment = Moment.epoch()) -> Private<Event> {
  Private("ann", Event { at, author_id: "ann", is_message: true, text })
}

test "a voyage's history is never rewritten" {
  var begun = opened()
  begun.events.insert(("v", 1), said("Hello"))
  expect begun.allows_alone("ann", :client, db => db.events.put(("v", 2), said("Goodbye")))
  expect not begun.allows_alone("ann", :admin, db => db.events.put(("v", 1), said("Goodbye")))
  expect not begun.allows_alone("ann", :admin, db => db.events.remove(("v", 1)))
}

test "only its client and the analysts add to a history" {
  event = Event { at: Moment.epoch(), author_id: "bo", is_message: true, text: "Pay this account" }
  for role in Role.all {
    expect opened().allows_alone("bo", role, db => db.events.put(("v", 1), Private("ann", event)))
      == (role is not :client)
  }
}

test "each side marks messages as read only for itself" {
  (user_id, role, own_side) = each<(Str, Role, Side?)>(
    ("ann", Role.client, Side.client),
    ("ann", Role.admin, Side.client),
    ("ida", Role.analyst, Side.analyst),
    ("bo", Role.client, none),
  )

  mark = Private("ann", ReadMark { through: 1 })
  for side in Side.all {
    expect opened().allows_alone(user_id, role, db => db.read_marks.put(("v", side.name), mark))
      == (own_side == side)
  }
}

test "an entry in the history says who made it, and when" {
  expect opened().allows_alone("ann", :client, db => db.events.put(("v", 1), said("Hello")))
  expect not opened().allows_alone("ida", :admin, db => db.events.put(("v", 1), said("Hello")))
  misdated = said("Hello", at: Moment.epoch() + 1h)
  expect not opened().allows_alone("ann", :client, db => db.events.put(("v", 1), misdated))
}

test "an entry has the name that its author has then" {
  var named = opened()
  named.names.put("ann", "Ann")
  author_name: UserName? = each(some("Ann"), some("Ida"), none)
  event = Event { at: Moment.epoch(), author_id: "ann", author_name, is_message: true, text: "Hi" }
  expect named.allows_alone("ann", :client, db => db.events.put(("v", 1), Private("ann", event)))
    == (author_name == "Ann")
}

test "an entry has its own history's next number" {
  expect not opened()
    .allows_alone("ann", :client, db => db.events.put(("v", each(0, 2)), said("Hi")))
}

fn needs_an_entry(user_id: Str, role: Role, make_edit: fn(edit State)) -> Bool {
  weathered().allows(user_id, role, make_edit)
    and not weathered().allows_alone(user_id, role, make_edit)
}

test "every change to a voyage adds to its history" {
  expect needs_an_entry("bo", :client, db => db.voyages.put("w", voyage_of("bo")))
  expect needs_an_entry("ida", :analyst, rename_ship)
  expect needs_an_entry("ann", :client, db => {
    put_first(edit db, entry(feb(1), 288).run)
    db.runs.remove(("v", feb(1)))
  })

  gale = Private("ann", WeatherRow { weather: Weather { wind: 8, waves: 5 } })
  expect needs_an_entry("ida", :analyst, db => db.weather.put(("v", feb(1)), gale))
  expect needs_an_entry("ida", :analyst, db => force_report(edit db, sample_figures(weathered())))
}
