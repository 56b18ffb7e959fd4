// A voyage's way from its first day to its final report, as the screens show it.
import test_tabs { css }
import server/scenarios { TestClient, wait }
import ../share/stage { Stage }
import ./account { joined, signed_in }
import ./logbook
import ./main { play }
import ./samples {
  entry, feb, issuing, logged_voyage, open_voyage, row_of, set_weather, weathered_voyage,
}
import ./voyages

fn stage_for(viewer: TestClient, id: Str) -> Stage { viewer.send(Server.voyages.one(id)).stage }

test "a report is interim until the ship arrives, and a late day reopens the work"
    with scenarios, test_tabs {
  play(() => {
    (ann, analyst) = (joined("ann"), signed_in("admin"))
    id = weathered_voyage(ann, analyst)
    _ = analyst.send(issuing(analyst, id))
    expect stage_for(ann, id) is :under_way
    expect analyst.send(Server.logbook.set_arrived(id, true)) fails e and e.kind is :forbidden

    tab = ann.open_tab("/voyages/{id}")
    tab.click("Mark as arrived")
    expect tab.is_visible("Ready for report")
    tab.click("Read report 1")
    expect tab.is_visible("Interim report")
    _ = analyst.send(issuing(analyst, id))
    tab.visit("/voyages/{id}/reports/2")
    expect tab.is_visible("Final report") and stage_for(ann, id) is :reported

    ann.send(Server.logbook.add(id, entry(feb(4), 300)))
    expect stage_for(ann, id) is :needs_weather
    _ = analyst.send(set_weather(id, feb(4), 2, 1))
    expect stage_for(ann, id) is :changed
    tab.visit("/")
    expect tab.texts(css(".stats dt + dd")) == ["0", "1", "0", "0.00 h"]
  })
}

test "each person's list has their voyages, figures and totals" with scenarios, test_tabs {
  play(() => {
    (ann, bo, analyst) = (joined("ann"), joined("bo"), signed_in("admin"))
    _ = logged_voyage(bo, "Fulmar")
    for ship in ["Skua", "Petrel"] {
      id = weathered_voyage(ann, analyst, ship)
      ann.send(Server.logbook.set_arrived(id, true))
      if ship == "Petrel" { _ = analyst.send(issuing(analyst, id)) }
      wait(1m)
    }

    _ = open_voyage(ann, "Tern")
    (client, desk) = (ann.open_tab("/"), analyst.open_tab("/"))
    expect client.texts(css(".row-link")) == ["Tern", "Petrel", "Skua"]
    expect client.texts(css(".stats dt + dd")) == ["0", "1", "1", "2.00 h"]
    expect row_of(client, 2) == [
      "Petrel Santos to Rotterdam",
      "1 Feb 2027",
      "2 of 3",
      "13.00",
      "12.50",
      "2.00",
      "Reported",
    ]

    expect desk.texts(css(".row-link")) == ["Fulmar", "Skua", "Tern", "Petrel"]
    expect desk.texts(css(".stats dt + dd")) == ["1", "1", "1", "2.00 h"]
    expect row_of(desk, 1)[1..]
      == ["Northgate Grain bo", "1 Feb 2027", "0 of 3", "13.00", "—", "—", "Needs weather"]
  })
}
