import calls { Edit }
import test_tabs { BrowserTab, css, wait }
import time
import server/scenarios { TestClient }
import ../share/charter { Charter, Name, Terms }
import ../share/days { Reason, Run, Weather }
import ../share/measures { Current, DayHours, DayMiles }
import ./account { joined, signed_in }
import ./history
import ./logbook { LogEntry }
import ./main { play }
import ./samples {
  change_terms, issuing, key_figures, logged_voyage, open_voyage, sample_charter, spreadsheet,
}
import ./unfair_days
import ./voyages
import ./weather { WeatherEntry }

data Sailed { date: time.Date, run: Run, weather: Weather }

fn first_of(month: Int) -> time.Date { time.Date.of(2026, month, 1) else never }

fn calm(month: Int, miles: DayMiles, hours: DayHours = 24, current: Current? = none) -> Sailed {
  weather = Weather { wind: 3, waves: 1, current }
  Sailed { date: first_of(month), run: Run { miles, hours }, weather }
}

fn stormy(date: time.Date) -> Sailed {
  Sailed { date, run: Run { miles: 200, hours: 24 }, weather: Weather { wind: 7, waves: 3.5 } }
}

fn sail(
  client: TestClient,
  analyst: TestClient,
  days: [Sailed],
  ship: Name = "Petrel",
  from_port: Name = "Santos",
  to_port: Name = "Rotterdam",
) -> Text {
  id = client.send(Server.voyages.open(Charter { ..sample_charter(ship), from_port, to_port }))
  runs = days.map(day => LogEntry { date: day.date, run: day.run })
  found = days.map(day => WeatherEntry { date: day.date, weather: day.weather })
  _ = client.send(Server.logbook.add_all(id, runs))
  _ = analyst.send(Server.weather.add_all(id, found))
  id
}

// The ticket's voyages A, B and C.
fn three_voyages(client: TestClient, analyst: TestClient) -> (Text, Text, Text) {
  (
    sail(client, analyst, [calm(3, 312), stormy(first_of(3).plus_days(1) else never)]),
    sail(client, analyst, [calm(6, 150, 12, -0.5)], "PETREL", "Rotterdam", "Houston"),
    sail(client, analyst, [calm(9, 288)], "Petrel", "Houston", "Lagos"),
  )
}

fn listed_ids(viewer: TestClient, id: Str) -> List<Text> {
  viewer.send(Server.other_voyages.list(id)).map(it => it.voyages.map(line => copy line.id)) else []
}

fn usual_speed_for(viewer: TestClient, id: Str) -> Knots? {
  viewer.send(Server.other_voyages.list(id))?.usual_speed
}

test "the latest five are listed, and on a tie the one that was opened later is first"
    with scenarios {
  play(() => {
    (ann, analyst) = (joined("ann"), signed_in("admin"))
    (_, b, c) = three_voyages(ann, analyst)
    more = [7, 4, 7, 5].map(month => sail(ann, analyst, [calm(month, 294)]))
    expect listed_ids(ann, c) == [more[2], more[0], b, more[3], more[1]]
    expect usual_speed_for(ann, c) == 12.28
  })
}

test "a voyage is placed by its first logged day, and takes no place without a verdict"
    with scenarios {
  play(() => {
    (ann, analyst) = (joined("ann"), signed_in("admin"))
    empty = open_voyage(ann)
    _ = logged_voyage(ann)
    _ = sail(ann, analyst, [stormy(first_of(12))])
    expect ann.send(Server.other_voyages.list(empty)) is none

    long = sail(ann, analyst, [stormy(first_of(1)), calm(11, 288)])
    short = [5, 4, 3, 2].map(month => sail(ann, analyst, [calm(month, 288)]))
    expect listed_ids(ann, empty) == short + [long]
  })
}

test "only capitals and the spaces at either end of a ship's name are ignored" with scenarios {
  play(() => {
    (ann, analyst) = (joined("ann"), signed_in("admin"))
    id = open_voyage(ann, " Måke Ør")
    same: List<Name> = ["MÅKE ØR", "måke ør  ", "\u{a0}Måke Ør\t"]
    others: List<Name> = ["MV Måke Ør", "Måke Ør 2", "Måke  Ør", "MåkeØr", "Make Or"]
    ids = (same + others).map(ship => sail(ann, analyst, [calm(3, 288)], ship))
    expect listed_ids(ann, id) == ids[..3].reversed()
  })
}

test "another client's voyages of the same ship reach an analyst, and never a client"
    with scenarios {
  play(() => {
    (ann, bo, analyst) = (joined("ann"), joined("bo"), signed_in("admin"))
    (a, b, c) = three_voyages(ann, analyst)
    at_first = ann.send(Server.other_voyages.list(c))
    bos = sail(bo, analyst, [calm(7, 240)])
    expect bo.send(Server.other_voyages.list(bos)) is none
    expect bo.send(Server.other_voyages.list(c)) fails e and e.kind is :not_found

    expect listed_ids(analyst, c) == [bos, b, a] and usual_speed_for(analyst, c) == 11.70
    lines = analyst.send(Server.other_voyages.list(c))?.voyages else never
    expect lines.map(line => line.is_another_clients) == [true, false, false]

    // These would take all five places.
    for _ in 0..5 { _ = sail(bo, analyst, [calm(8, 240)]) }
    expect ann.send(Server.other_voyages.list(c)) == at_first and listed_ids(ann, c) == [b, a]
  })
}

// ## On the screen

const heading = "This ship's other voyages"

// Returns the usual speed, and then the lines.
fn section(tab: BrowserTab) -> List<Text> {
  tab.texts(css(".other-voyages p strong, .other-voyages tbody tr"))
}

const line_a = "Santos to Rotterdam 1 Mar 2026 1 13.00 0.00"
const line_b = "Rotterdam to Houston 1 Jun 2026 1 12.50 0.46"
const line_c = "Houston to Lagos 1 Sep 2026 1 12.00 1.85"

fn correct_b(client: TestClient, b: Str, miles: DayMiles) {
  change = Edit.of(calm(6, 150, 12).run, calm(6, miles, 12).run)
  _ = client.send(Server.logbook.correct(b, first_of(6), change))
}

test "a voyage lists the ship's others under its days, and each route opens its voyage"
    with scenarios, test_tabs {
  play(() => {
    people = [joined("ann"), signed_in("admin")]
    (a, b, c) = three_voyages(people[0], people[1])
    tab = people[each(0, 1)].open_tab("/voyages/{c}")
    expect section(tab) == ["12.83 kn", line_b, line_a]
    expect tab.texts(css("main h2")) == ["Promise missed", "How it's worked out", heading]
    expect not tab.has_text(css(".other-voyages"), "client")

    tab.click("Rotterdam to Houston")
    expect tab.address() == "/voyages/{b}"
    expect key_figures(tab)[..3] == ["1 of 1", "12.50 kn", "0.46 h"]
    expect section(tab) == ["12.50 kn", line_c, line_a]
    tab.visit("/voyages/{a}")
    expect section(tab) == ["12.17 kn", line_c, line_b]
  })
}

test "a voyage that's corrected for currents gives its corrected distance, but never less than 0"
    with scenarios, test_tabs {
  play(() => {
    (ann, analyst) = (joined("ann"), signed_in("admin"))
    (_, b, c) = three_voyages(ann, analyst)
    change_terms(analyst, b, terms => Terms { ..terms, currents: :corrected })
    tab = ann.open_tab("/voyages/{b}")
    expect tab.texts(css(".terms li")) == ["1 Jun 2026: + (0.50 kn × 12.00 h)"]
    tab.visit("/voyages/{c}")
    expect section(tab) == ["13.00 kn", "Rotterdam to Houston 1 Jun 2026 1 13.00 0.00", line_a]

    correct_b(ann, b, 6)
    helped = Edit<Weather?>.of(calm(6, 6, 12, -0.5).weather, calm(6, 6, 12, 1).weather)
    _ = analyst.send(Server.weather.set(b, first_of(6), helped))
    tab.reload()
    expect section(tab)
      == ["8.67 kn", "Rotterdam to Houston 1 Jun 2026 1 0.00 Can't be worked out", line_a]
  })
}

test "a voyage leaves the list with its verdict or its name, and an empty section is left out"
    with scenarios, test_tabs {
  play(() => {
    (ann, analyst) = (joined("ann"), signed_in("admin"))
    (a, b, c) = three_voyages(ann, analyst)
    reason = Edit<Reason?>.of(none, "Canal")
    _ = analyst.send(Server.unfair_days.set_aside(a, first_of(3), reason))
    tab = ann.open_tab("/voyages/{c}")
    expect section(tab) == ["12.50 kn", line_b]
    tab.visit("/voyages/{a}")
    expect tab.is_visible("No verdict") and section(tab) == ["12.17 kn", line_c, line_b]

    charter = analyst.send(Server.voyages.one(b)).figures.charter
    renamed = Edit.of(charter, Charter { ..charter, ship: "MV Petrel" })
    _ = analyst.send(Server.voyages.amend(b, renamed))
    for id in [b, c] {
      tab.visit("/voyages/{id}")
      expect tab.is_visible("Promise missed") and not tab.is_visible(heading)
      expect tab.count(css(".other-voyages")) == 0
    }
  })
}

test "an open screen follows a change to another voyage, which reaches no report or history"
    with scenarios, test_tabs {
  play(() => {
    (ann, analyst) = (joined("ann"), signed_in("admin"))
    (_, b, c) = three_voyages(ann, analyst)
    ann.send(Server.logbook.set_arrived(c, true))
    _ = analyst.send(issuing(analyst, c))
    (voyage, entries) = (ann.send(Server.voyages.one(c)), ann.send(Server.history.list(c)))
    report = ann.open_tab("/voyages/{c}/reports/1")
    (sheet, rows) = (report.screen(), spreadsheet(report))
    tab = ann.open_tab("/voyages/{c}")

    correct_b(ann, b, 144)
    wait(5s)
    expect section(tab) == ["12.67 kn", "Rotterdam to Houston 1 Jun 2026 1 12.00 0.92", line_a]
    expect tab.is_visible("Reported") and ann.send(Server.voyages.one(c)) == voyage
    expect ann.send(Server.history.list(c)) == entries
    report.reload()
    expect report.screen() == sheet and spreadsheet(report) == rows
    for word in ["Rotterdam", "other voyages", "usual"] {
      expect not sheet.contains(word) and not rows.any(row => row.contains(word))
    }
  })
}

test "an analyst is told which voyages are another client's, and the list fits a phone"
    with scenarios, test_tabs {
  play(() => {
    (ann, analyst) = (joined("ann"), signed_in("admin"))
    (_, _, c) = three_voyages(ann, analyst)
    _ = sail(joined("bo"), analyst, [calm(7, 0)], from_port: "Recife")
    tab = ann.open_tab("/voyages/{c}")
    expect section(tab) == ["12.83 kn", line_b, line_a]
    expect not tab.received_text().contains("Recife")

    desk = analyst.open_tab("/voyages/{c}")
    anothers = "Recife to Rotterdam Another client's 1 Jul 2026 1 0.00 Can't be worked out"
    expect section(desk) == ["7.70 kn", anothers, line_b, line_a]
    expect desk.has_text(css(".other-voyages p"), "A client is shown only their own")

    _ = sail(ann, analyst, [calm(8, 288)], from_port: "W".repeat(60))
    desk.reload()
    desk.resize(360, 700)
    expect not desk.overflows_horizontally(css("html, .other-voyages > *"))
  })
}
