// Rows that an earlier release saved, and that no call could save today. So these tests build the
// store by hand, and call the exports directly.
import calls { Edit, Seen }
import server/backend { Tx, fake_user }
import server/private_rows { Private }
import server/saved_state
import ../share/days { Day, Weather }
import ../share/figures { Figures, Revision }
import ../share/report { Report }
import ../share/working { work_out }
import ./logbook { LogEntry }
import ./reports
import ./samples { date_of, entry, feb, sample_charter }
import ./state { ReportRow, RunRow, State, Voyage, WeatherRow }
import ./voyages

const calm = Weather { wind: 3, waves: 1 }

// Ann's voyage "v" has arrived with one day, which has weather and a report. 2 Feb has weather too,
// but was removed.
fn earlier_store(logged: LogEntry) -> State {
  var db = State {}
  (charter, at) = (sample_charter(), Moment.epoch())
  db.voyages.insert("v", Private("ann", Voyage { charter, opened_at: at, has_arrived: true }))
  db.runs.insert(("v", logged.date), Private("ann", RunRow { run: logged.run }))
  for date in [logged.date, feb(2)] {
    db.weather.insert(("v", date), Private("ann", WeatherRow { weather: calm }))
  }

  days: List<Day> = [Day { date: logged.date, run: logged.run, weather: calm }]
  figures = Figures { charter, days, has_arrived: true }
  found = figures.assess()
  working = work_out(figures, found)
  report = Report { number: 1, issued_at: at, analyst: "Ida", remarks: "", figures, found, working }
  db.reports.insert(("v", 1), Private("ann", ReportRow { report }))
  db
}

// Makes a change as Ann, which has to pass the rules.
fn State.change(edit self, make: fn(edit State, edit Tx)) {
  before = copy self
  var tx = saved_state.fake_tx("ann", feb(28).start_of_day())
  make(edit self, edit tx)
  saved_state.run_rules(before, self, edit tx)
  expect tx.broken_rule is none
}

fn revisions_in(db: State) -> List<Revision> {
  voyages.one(fake_user("ann"), db, "v").figures.revisions
}

test "the upgrade lists nothing, and puts no report out of date" {
  (ann, db) = (fake_user("ann"), earlier_store(entry(feb(1), 288)))
  expect revisions_in(db).is_empty() and voyages.one(ann, db, "v").stage is :reported
  expect reports.one(ann, db, "v", 1).is_current
}

test "a day that had its weather before the upgrade is listed once it's changed" {
  (ann, first, slower) = (fake_user("ann"), entry(feb(1), 288).run, entry(feb(1), 200).run)
  var db = earlier_store(entry(feb(1), 288))
  db.change(
    (draft, tx) => _ =
      logbook.correct(ann, edit draft, edit tx, "v", feb(1), Edit.of(first, slower))
  )
  expect revisions_in(db) == [Revision { date: feb(1), first, present: slower }]
  db.change(
    (draft, tx) => _ =
      logbook.correct(ann, edit draft, edit tx, "v", feb(1), Edit.of(slower, first))
  )
  expect revisions_in(db).is_empty() and reports.one(ann, db, "v", 1).is_current
}

test "a day that was removed before the upgrade can't be slipped back in, under its old weather" {
  (ann, slow) = (fake_user("ann"), entry(feb(2), 100))
  var db = earlier_store(entry(feb(1), 288))
  db.change((draft, tx) => _ = logbook.add_all(ann, edit draft, edit tx, "v", [slow]))
  expect revisions_in(db) == [Revision { date: feb(2), first: none, present: slow.run }]
  db.change((draft, tx) => logbook.remove(ann, edit draft, edit tx, "v", Seen.of(slow)))
  expect revisions_in(db).is_empty()
}

test "a day with a mistyped year still opens, doesn't stop a paste, and can be corrected or removed" {
  (ann, date) = (fake_user("ann"), date_of(26, 12, 4))
  (typo, slower) = (entry(date, 288), entry(date, 200))
  var db = earlier_store(typo)
  expect voyages.one(ann, db, "v").figures.days.map(day => day.date) == [date]
  db.change((draft, tx) => {
    expect logbook.add_all(ann, edit draft, edit tx, "v", [typo, entry(feb(5), 300)]) == 1
  })

  db.change((draft, tx) => {
    _ = logbook.correct(ann, edit draft, edit tx, "v", date, Edit.of(typo.run, slower.run))
  })

  db.change((draft, tx) => logbook.remove(ann, edit draft, edit tx, "v", Seen.of(slower)))
  expect voyages.one(ann, db, "v").figures.days.map(day => day.date) == [feb(5)]
}
