// The voyage that most tests use, and the helpers that they share. A scene starts on 1 March 2027.
import calls { Edit, ExportCall, Seen }
import csv
import test_tabs { BrowserTab, TestFile, css }
import time
import server/scenarios { TestClient }
import ../share/charter { Charter, Name, Terms }
import ../share/days { Day, Reason, Run, Weather }
import ../share/measures { Current, DayHours, DayMiles, WaveHeight, WindForce }
import ./logbook { LogEntry }
import ./reports { Basis }
import ./unfair_days
import ./voyages
import ./weather { WeatherEntry }

pub fn sample_charter(ship: Name = "Petrel") -> Charter {
  Charter {
    ship,
    company: "Northgate Grain",
    from_port: "Santos",
    to_port: "Rotterdam",
    terms: Terms { speed: 13, max_wind: 4, max_waves: 1.25, daily_hire: 18_000 },
  }
}

pub fn date_of(year: Int, month: Int, day: Int) -> time.Date {
  time.Date.of(year, month, day) else panic("a test names a real date")
}

// The sample voyage's month.
pub fn feb(day: Int) -> time.Date { date_of(2027, 2, day) }

pub fn entry(date: time.Date, miles: DayMiles, hours: DayHours = 24) -> LogEntry {
  LogEntry { date, run: Run { miles, hours } }
}

// ## The sample voyage

pub fn open_voyage(client: TestClient, ship: Name = "Petrel") -> Text {
  client.send(Server.voyages.open(sample_charter(ship)))
}

// Its three days come to 650 miles in 60 hours.
pub fn logged_voyage(client: TestClient, ship: Name = "Petrel") -> Text {
  id = open_voyage(client, ship)
  for day in [entry(feb(1), 288), entry(feb(2), 200), entry(feb(3), 162, 12)] {
    client.send(Server.logbook.add(id, day))
  }

  id
}

// The first and last days count, and make 12.5 knots. So 2 hours are lost, which cost $1,500.
pub fn weathered_voyage(client: TestClient, analyst: TestClient, ship: Name = "Petrel") -> Text {
  id = logged_voyage(client, ship)
  for call in [
    set_weather(id, feb(1), 4, 1.25),
    set_weather(id, feb(2), 7, 3.5),
    set_weather(id, feb(3), 2, 0.5),
  ] {
    _ = analyst.send(call)
  }

  id
}

// With currents against the ship on its first two days, and with it on the last.
pub fn voyage_with_currents(client: TestClient, analyst: TestClient) -> Text {
  id = weathered_voyage(client, analyst)
  currents: List<Current> = [-0.5, -1, 0.25]
  for i, current in currents {
    _ = analyst.send(set_current(analyst, id, feb(i + 1), current))
  }

  id
}

// ## Other voyages

// It has this many days of 312 miles from 1 February, which all await weather.
pub fn steady_voyage(client: TestClient, days: Int) -> Text {
  id = open_voyage(client)
  _ = client.send(Server.logbook.add_all(id, List.filled_by(days, i => entry(feb(i + 1), 312))))
  id
}

pub fn calm_day(
  date: time.Date,
  miles: DayMiles,
  hours: DayHours = 24,
  current: Current? = none,
) -> Day {
  Day { date, run: Run { miles, hours }, weather: Weather { wind: 3, waves: 1, current } }
}

pub fn stormy_day(date: time.Date) -> Day {
  Day { date, run: Run { miles: 200, hours: 24 }, weather: Weather { wind: 7, waves: 3.5 } }
}

// Pastes these days into a voyage's log, and then their weather.
pub fn add_days(client: TestClient, analyst: TestClient, id: Str, days: [Day]) {
  runs = days.map(day => LogEntry { date: day.date, run: day.run })
  found =
    days.filter_map(day => day.weather.map(weather => WeatherEntry { date: day.date, weather }))
  _ = client.send(Server.logbook.add_all(id, runs))
  _ = analyst.send(Server.weather.add_all(id, found))
}

pub fn voyage_with(
  client: TestClient,
  analyst: TestClient,
  days: [Day],
  ship: Name = "Petrel",
  from_port: Name = "Santos",
  to_port: Name = "Rotterdam",
) -> Text {
  id = client.send(Server.voyages.open(Charter { ..sample_charter(ship), from_port, to_port }))
  add_days(client, analyst, id, days)
  id
}

// ## Changes

// The call that corrects a day that's logged as `was`. Its hours stay unless they're given.
pub fn correct_day(
  id: Str,
  was: LogEntry,
  miles: DayMiles,
  hours: DayHours? = none,
) -> ExportCall<Run> {
  now = Run { miles, hours: hours else was.run.hours }
  Server.logbook.correct(id, was.date, Edit.of(was.run, now))
}

// The call for a day that has no weather yet.
pub fn set_weather(
  id: Str,
  date: time.Date,
  wind: WindForce,
  waves: WaveHeight,
) -> ExportCall<Weather?> {
  Server.weather.set(id, date, Edit<Weather?>.of(none, Weather { wind, waves }))
}

// The call that replaces whatever weather `viewer` sees on that day now.
pub fn correct_weather(
  viewer: TestClient,
  id: Str,
  date: time.Date,
  found: Weather,
) -> ExportCall<Weather?> {
  Server.weather.set(id, date, Edit<Weather?>.of(weather_on(viewer, id, date), found))
}

// The call that changes just the current on a day that has weather.
pub fn set_current(
  viewer: TestClient,
  id: Str,
  date: time.Date,
  current: Current?,
) -> ExportCall<Weather?> {
  saved = weather_on(viewer, id, date) else panic("it has weather")
  Server.weather.set(id, date, Edit<Weather?>.of(saved, Weather { ..saved, current }))
}

pub fn set_aside(
  id: Str,
  date: time.Date,
  reason: Reason,
  was: Reason? = none,
) -> ExportCall<Reason?> {
  Server.unfair_days.set_aside(id, date, Edit<Reason?>.of(was, reason))
}

pub fn bring_back(id: Str, date: time.Date, was: Reason) -> ExportCall<()> {
  Server.unfair_days.bring_back(id, date, Seen<Reason?>.of(was))
}

// Makes a change to the voyage's terms as they stand.
pub fn change_terms(caller: TestClient, id: Str, change: fn(Terms) -> Terms) {
  charter = caller.send(Server.voyages.one(id)).figures.charter
  amended = Charter { ..charter, terms: change(charter.terms) }
  _ = caller.send(Server.voyages.amend(id, Edit.of(charter, amended)))
}

// The call that issues a report on the voyage as `viewer` sees it now.
pub fn issuing(viewer: TestClient, id: Str, remarks: Str = "") -> ExportCall<Int> {
  voyage = viewer.send(Server.voyages.one(id))
  basis = Basis { figures: voyage.figures, earlier_reports: voyage.reports.size }
  Server.reports.issue(id, Seen.of(basis), remarks)
}

// `button` is "Paste days" or "Paste weather".
pub fn paste_rows(tab: BrowserTab, button: Str, rows: Str) {
  tab.click(button)
  tab.type("Rows", rows)
  tab.click("Add rows")
}

// ## Reading back

pub fn days_of(viewer: TestClient, id: Str) -> List<Day> {
  viewer.send(Server.voyages.one(id)).figures.days
}

fn weather_on(viewer: TestClient, id: Str, date: time.Date) -> Weather? {
  viewer.send(Server.voyages.one(id)).figures.day_on(date)?.weather
}

// Returns the cells in one row of the screen's table, counting from 1.
pub fn row_of(tab: BrowserTab, number: Int) -> List<Text> {
  tab.texts(css("tbody tr[aria-rowindex='{number + 1}'] > *"))
}

// Returns the good days, the speed, the hours lost and their hire, as the screen has them.
pub fn key_figures(tab: BrowserTab) -> List<Text> { tab.texts(css(".verdict dt + dd")) }

// Downloads the spreadsheet from a report's screen.
pub fn download(tab: BrowserTab) -> TestFile {
  tab.click("Spreadsheet")
  tab.downloads().last() else panic("a file was downloaded")
}

// Downloads it, and returns its rows with | between the cells.
pub fn spreadsheet(tab: BrowserTab) -> List<Text> {
  rows = csv.rows(download(tab).text(), ',') catch _ { panic("it's a spreadsheet") }
  rows.map(cells => cells.join("|"))
}
