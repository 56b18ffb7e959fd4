import calls { Edit }
import test_tabs { BrowserTab, css, wait }
import server/scenarios { TestClient }
import ../share/charter { Charter, Name, Terms }
import ./account { joined, signed_in }
import ./history
import ./logbook
import ./main { play }
import ./samples {
  calm_day, change_terms, correct_day, date_of, entry, issuing, key_figures, logged_voyage,
  open_voyage, set_aside, set_current, spreadsheet, stormy_day, voyage_with,
}
import ./voyages

// One ship's voyages in March, June and September 2026, at 13, 12.5 and 12 knots in good weather.
fn three_voyages(client: TestClient, analyst: TestClient) -> (Text, Text, Text) {
  march = [calm_day(date_of(2026, 3, 1), 312), stormy_day(date_of(2026, 3, 2))]
  june = [calm_day(date_of(2026, 6, 1), 150, 12, current: -0.5)]
  september = [calm_day(date_of(2026, 9, 1), 288)]
  (
    voyage_with(client, analyst, march),
    voyage_with(client, analyst, june, "PETREL", "Rotterdam", "Houston"),
    voyage_with(client, analyst, september, "Petrel", "Houston", "Lagos"),
  )
}

fn listed_ids(viewer: TestClient, id: Str) -> List<Text> {
  viewer.send(Server.other_voyages.list(id)).map(it => it.voyages.map(line => copy line.id)) else []
}

fn usual_speed_for(viewer: TestClient, id: Str) -> Knots? {
  viewer.send(Server.other_voyages.list(id))?.usual_speed
}

test "the latest five are listed, and on a tie the one that was opened later is first"
    with scenarios {
  play(() => {
    (ann, analyst) = (joined("ann"), signed_in("admin"))
    (_, june, september) = three_voyages(ann, analyst)
    more =
      [7, 4, 7, 5].map(month => voyage_with(ann, analyst, [calm_day(date_of(2026, month, 1), 294)]))
    expect listed_ids(ann, september) == [more[2], more[0], june, more[3], more[1]]
    expect usual_speed_for(ann, september) == 12.28
  })
}

test "a voyage is placed by its first logged day, and takes no place without a verdict"
    with scenarios {
  play(() => {
    (ann, analyst) = (joined("ann"), signed_in("admin"))
    empty = open_voyage(ann)
    _ = logged_voyage(ann)
    _ = voyage_with(ann, analyst, [stormy_day(date_of(2026, 12, 1))])
    expect ann.send(Server.other_voyages.list(empty)) is none

    long = voyage_with(ann, analyst, [
      stormy_day(date_of(2026, 1, 1)), calm_day(date_of(2026, 11, 1), 288),
    ])
    short =
      [5, 4, 3, 2].map(month => voyage_with(ann, analyst, [calm_day(date_of(2026, month, 1), 288)]))
    expect listed_ids(ann, empty) == short + [long]
  })
}

test "only capitals and the spaces at either end of a ship's name are ignored" with scenarios {
  play(() => {
    (ann, analyst) = (joined("ann"), signed_in("admin"))
    id = open_voyage(ann, " Måke Ør")
    same: List<Name> = ["MÅKE ØR", "måke ør  ", "\u{a0}Måke Ør\t"]
    others: List<Name> = ["MV Måke Ør", "Måke Ør 2", "Måke  Ør", "MåkeØr", "Make Or"]
    ids = (same + others).map(
      ship => voyage_with(ann, analyst, [calm_day(date_of(2026, 3, 1), 288)], ship)
    )
    expect listed_ids(ann, id) == ids[..3].reversed()
  })
}

test "another client's voyages of the same ship reach an analyst, and never a client"
    with scenarios {
  play(() => {
    (ann, bo, analyst) = (joined("ann"), joined("bo"), signed_in("admin"))
    (march, june, september) = three_voyages(ann, analyst)
    at_first = ann.send(Server.other_voyages.list(september))
    bos = voyage_with(bo, analyst, [calm_day(date_of(2026, 7, 1), 240)])
    expect bo.send(Server.other_voyages.list(bos)) is none
    expect bo.send(Server.other_voyages.list(september)) fails e and e.kind is :not_found

    expect listed_ids(analyst, september) == [bos, june, march]
      and usual_speed_for(analyst, september) == 11.70
    lines = analyst.send(Server.other_voyages.list(september))?.voyages else never
    expect lines.map(line => line.is_another_clients) == [true, false, false]

    // These would take all five places.
    for _ in 0..5 {
      _ = voyage_with(bo, analyst, [calm_day(date_of(2026, 8, 1), 240)])
    }

    expect ann.send(Server.other_voyages.list(september)) == at_first
      and listed_ids(ann, september) == [june, march]
  })
}

// ## On the screen

const heading = "This ship's other voyages"

// Returns the usual speed, and then the lines.
fn section(tab: BrowserTab) -> List<Text> {
  tab.texts(css(".other-voyages p strong, .other-voyages tbody tr"))
}

const march_line = "Santos to Rotterdam 1 Mar 2026 1 13.00 0.00"
const june_line = "Rotterdam to Houston 1 Jun 2026 1 12.50 0.46"
const september_line = "Houston to Lagos 1 Sep 2026 1 12.00 1.85"

test "a voyage lists the ship's others under its days, and each route opens its voyage"
    with scenarios, test_tabs {
  play(() => {
    people = [joined("ann"), signed_in("admin")]
    (march, june, september) = three_voyages(people[0], people[1])
    tab = people[each(0, 1)].open_tab("/voyages/{september}")
    expect section(tab) == ["12.83 kn", june_line, march_line]
    expect tab.texts(css("main h2")) == ["Promise missed", "How it's worked out", heading]
    expect not tab.has_text(css(".other-voyages"), "client")

    tab.click("Rotterdam to Houston")
    expect tab.address() == "/voyages/{june}"
    expect key_figures(tab)[..3] == ["1 of 1", "12.50 kn", "0.46 h"]
    expect section(tab) == ["12.50 kn", september_line, march_line]
    tab.visit("/voyages/{march}")
    expect section(tab) == ["12.17 kn", september_line, june_line]
  })
}

test "a voyage that's corrected for currents gives its corrected distance, but never less than 0"
    with scenarios, test_tabs {
  play(() => {
    (ann, analyst) = (joined("ann"), signed_in("admin"))
    (_, june, september) = three_voyages(ann, analyst)
    change_terms(analyst, june, terms => Terms { ..terms, currents: :corrected })
    tab = ann.open_tab("/voyages/{june}")
    expect tab.texts(css(".terms li")) == ["1 Jun 2026: + (0.50 kn × 12.00 h)"]
    tab.visit("/voyages/{september}")
    expect section(tab) == ["13.00 kn", "Rotterdam to Houston 1 Jun 2026 1 13.00 0.00", march_line]

    _ = ann.send(correct_day(june, entry(date_of(2026, 6, 1), 150, 12), miles: 6))
    _ = analyst.send(set_current(analyst, june, date_of(2026, 6, 1), 1))
    tab.reload()
    expect section(tab)
      == ["8.67 kn", "Rotterdam to Houston 1 Jun 2026 1 0.00 Can't be worked out", march_line]
  })
}

test "a voyage leaves the list with its verdict or its name, and an empty section is left out"
    with scenarios, test_tabs {
  play(() => {
    (ann, analyst) = (joined("ann"), signed_in("admin"))
    (march, june, september) = three_voyages(ann, analyst)
    _ = analyst.send(set_aside(march, date_of(2026, 3, 1), "Canal"))
    tab = ann.open_tab("/voyages/{september}")
    expect section(tab) == ["12.50 kn", june_line]
    tab.visit("/voyages/{march}")
    expect tab.is_visible("No verdict") and section(tab) == ["12.17 kn", september_line, june_line]

    charter = analyst.send(Server.voyages.one(june)).figures.charter
    renamed = Edit.of(charter, Charter { ..charter, ship: "MV Petrel" })
    _ = analyst.send(Server.voyages.amend(june, renamed))
    for id in [june, september] {
      tab.visit("/voyages/{id}")
      expect tab.is_visible("Promise missed") and not tab.is_visible(heading)
      expect tab.count(css(".other-voyages")) == 0
    }
  })
}

test "an open screen follows a change to another voyage, which reaches no report or history"
    with scenarios, test_tabs {
  play(() => {
    (ann, analyst) = (joined("ann"), signed_in("admin"))
    (_, june, september) = three_voyages(ann, analyst)
    ann.send(Server.logbook.set_arrived(september, true))
    _ = analyst.send(issuing(analyst, september))
    (voyage, entries) =
      (ann.send(Server.voyages.one(september)), ann.send(Server.history.list(september)))
    report = ann.open_tab("/voyages/{september}/reports/1")
    (sheet, rows) = (report.screen(), spreadsheet(report))
    tab = ann.open_tab("/voyages/{september}")

    _ = ann.send(correct_day(june, entry(date_of(2026, 6, 1), 150, 12), miles: 144))
    wait(5s)
    expect section(tab) == ["12.67 kn", "Rotterdam to Houston 1 Jun 2026 1 12.00 0.92", march_line]
    expect tab.is_visible("Reported") and ann.send(Server.voyages.one(september)) == voyage
    expect ann.send(Server.history.list(september)) == entries
    report.reload()
    expect report.screen() == sheet and spreadsheet(report) == rows
    for word in ["Rotterdam", "other voyages", "usual"] {
      expect not sheet.contains(word) and not rows.any(row => row.contains(word))
    }
  })
}

test "an analyst is told which voyages are another client's, and the list fits a phone"
    with scenarios, test_tabs {
  play(() => {
    (ann, analyst) = (joined("ann"), signed_in("admin"))
    (_, _, september) = three_voyages(ann, analyst)
    _ = voyage_with(joined("bo"), analyst, [calm_day(date_of(2026, 7, 1), 0)], from_port: "Recife")
    tab = ann.open_tab("/voyages/{september}")
    expect section(tab) == ["12.83 kn", june_line, march_line]
    expect not tab.received_text().contains("Recife")

    desk = analyst.open_tab("/voyages/{september}")
    anothers = "Recife to Rotterdam Another client's 1 Jul 2026 1 0.00 Can't be worked out"
    expect section(desk) == ["7.70 kn", anothers, june_line, march_line]
    expect desk.has_text(css(".other-voyages p"), "A client is shown only their own")

    _ = voyage_with(ann, analyst, [calm_day(date_of(2026, 8, 1), 288)], from_port: "W".repeat(60))
    desk.reload()
    desk.resize(360, 700)
    expect not desk.overflows_horizontally(css("html, .other-voyages > *"))
  })
}
