import calls { Edit }
import time
import server/scenarios { TestClient }
import ../share/charter { Charter, Name }
import ../share/days { Run, Weather }
import ../share/measures { Current, DayHours, DayMiles }
import ./account { joined, signed_in }
import ./logbook { LogEntry }
import ./main { play }
import ./people { invited }
import ./samples { logged_voyage, open_voyage, sample_charter }
import ./voyages
import ./weather { WeatherEntry }

data Sailed { date: time.Date, run: Run, weather: Weather }

fn first_of(month: Int) -> time.Date { time.Date.of(2026, month, 1) else never }

fn calm(month: Int, miles: DayMiles, hours: DayHours = 24, current: Current? = none) -> Sailed {
  weather = Weather { wind: 3, waves: 1, current }
  Sailed { date: first_of(month), run: Run { miles, hours }, weather }
}

fn stormy(date: time.Date) -> Sailed {
  Sailed { date, run: Run { miles: 200, hours: 24 }, weather: Weather { wind: 7, waves: 3.5 } }
}

fn sail(
  client: TestClient,
  analyst: TestClient,
  days: [Sailed],
  ship: Name = "Petrel",
  from_port: Name = "Santos",
  to_port: Name = "Rotterdam",
) -> Text {
  id = client.send(Server.voyages.open(Charter { ..sample_charter(ship), from_port, to_port }))
  runs = days.map(day => LogEntry { date: day.date, run: day.run })
  found = days.map(day => WeatherEntry { date: day.date, weather: day.weather })
  _ = client.send(Server.logbook.add_all(id, runs))
  _ = analyst.send(Server.weather.add_all(id, found))
  id
}

// The ticket's voyages A, B and C.
fn three_voyages(client: TestClient, analyst: TestClient) -> (Text, Text, Text) {
  (
    sail(client, analyst, [calm(3, 312), stormy(first_of(3).plus_days(1) else never)]),
    sail(client, analyst, [calm(6, 150, 12, -0.5)], "PETREL", "Rotterdam", "Houston"),
    sail(client, analyst, [calm(9, 288)], "Petrel", "Houston", "Lagos"),
  )
}

fn listed_ids(viewer: TestClient, id: Str) -> List<Text> {
  viewer.send(Server.other_voyages.list(id)).map(it => it.voyages.map(line => copy line.id)) else []
}

fn usual_speed_for(viewer: TestClient, id: Str) -> Knots? {
  viewer.send(Server.other_voyages.list(id))?.usual_speed
}

test "the latest five are listed, and on a tie the one that was opened later is first"
    with scenarios {
  play(() => {
    (ann, analyst) = (joined("ann"), signed_in("admin"))
    (_, b, c) = three_voyages(ann, analyst)
    more = [7, 4, 7, 5].map(month => sail(ann, analyst, [calm(month, 294)]))
    expect listed_ids(ann, c) == [more[2], more[0], b, more[3], more[1]]
    expect usual_speed_for(ann, c) == 12.28
  })
}

test "a voyage is placed by its first logged day, and takes no place without a verdict"
    with scenarios {
  play(() => {
    (ann, analyst) = (joined("ann"), signed_in("admin"))
    empty = open_voyage(ann)
    _ = logged_voyage(ann)
    _ = sail(ann, analyst, [stormy(first_of(12))])
    expect ann.send(Server.other_voyages.list(empty)) is none

    long = sail(ann, analyst, [stormy(first_of(1)), calm(11, 288)])
    short = [5, 4, 3, 2].map(month => sail(ann, analyst, [calm(month, 288)]))
    expect listed_ids(ann, empty) == short + [long]
  })
}

test "only capitals and the spaces at either end of a ship's name are ignored" with scenarios {
  play(() => {
    (ann, analyst) = (joined("ann"), signed_in("admin"))
    id = open_voyage(ann, " Måke Ør")
    same: List<Name> = ["MÅKE ØR", "måke ør  ", "\u{a0}Måke Ør\t"]
    others: List<Name> = ["MV Måke Ør", "Måke Ør 2", "Måke  Ør", "MåkeØr", "Make Or"]
    ids = (same + others).map(ship => sail(ann, analyst, [calm(3, 288)], ship))
    expect listed_ids(ann, id) == ids[..3].reversed()
  })
}

test "another client's voyages of the same ship reach an analyst, and never a client"
    with scenarios {
  play(() => {
    (ann, bo, analyst) = (joined("ann"), joined("bo"), signed_in("admin"))
    (a, b, c) = three_voyages(ann, analyst)
    at_first = ann.send(Server.other_voyages.list(c))
    bos = sail(bo, analyst, [calm(7, 240)])
    expect bo.send(Server.other_voyages.list(bos)) is none
    expect bo.send(Server.other_voyages.list(c)) fails e and e.kind is :not_found

    expect listed_ids(analyst, c) == [bos, b, a] and usual_speed_for(analyst, c) == 11.70
    lines = analyst.send(Server.other_voyages.list(c))?.voyages else never
    expect lines.map(line => line.is_another_clients) == [true, false, false]

    // These would take all five places.
    for _ in 0..5 { _ = sail(bo, analyst, [calm(8, 240)]) }
    expect ann.send(Server.other_voyages.list(c)) == at_first and listed_ids(ann, c) == [b, a]
  })
}
