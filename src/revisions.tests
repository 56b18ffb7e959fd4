// The dates whose distance or hours were changed after they got their weather.
import calls { Seen }
import tasks
import test_tabs { css }
import server/scenarios { kill, start }
import ../share/days { Weather }
import ../share/figures { Revision }
import ./account { joined, signed_in }
import ./history
import ./logbook
import ./main { play }
import ./people { invited }
import ./samples {
  correct_day, correct_weather, entry, feb, issuing, key_figures, logged_voyage, set_weather,
  spreadsheet, weathered_voyage,
}
import ./voyages
import ./reports

test "a report says that a fast last day was removed, and goes on saying so once it's put back"
    with scenarios, test_tabs {
  play(() => {
    (ann, analyst) = (joined("ann"), signed_in("admin"))
    id = weathered_voyage(ann, analyst)
    ann.send(Server.logbook.remove(id, Seen.of(entry(feb(3), 162, 12))))
    _ = analyst.send(issuing(analyst, id))
    tab = ann.open_tab("/voyages/{id}/reports/1")
    removal = "3 Feb 2027: was 162.0 nm in 12.00 h, now removed."
    expect key_figures(tab) == ["1 of 2", "12.00 kn", "3.13 h", "$2,348"]
    expect tab.texts(css(".revisions li")) == [removal]
    expect spreadsheet(tab).has("Revised|{removal}")

    ann.send(Server.logbook.add(id, entry(feb(3), 162, 12)))
    _ = analyst.send(issuing(analyst, id))
    for address in ["/voyages/{id}", "/voyages/{id}/reports/2"] {
      tab.visit(address)
      expect key_figures(tab)[3] == "$1,500" and tab.count(css(".revisions")) == 0
    }

    tab.visit("/voyages/{id}/reports/1")
    tab.set_printing(true)
    expect tab.is_visible(removal)
  })
}

test "a date is listed once, from its first figures, through new weather and a restart"
    with scenarios, test_tabs {
  play(() => {
    (ann, analyst) = (joined("ann"), signed_in("admin"))
    id = weathered_voyage(ann, analyst)
    _ = ann.send(correct_day(id, entry(feb(3), 162, 12), miles: 150))
    _ = analyst.send(correct_weather(analyst, id, feb(3), Weather { wind: 3, waves: 0.5 }))
    kill()
    start([])
    _ = ann.send(correct_day(id, entry(feb(3), 150, 12), miles: 144))

    listed: List<Text> = ["3 Feb 2027: was 162.0 nm in 12.00 h, now 144.0 nm in 12.00 h."]
    (client, desk) = (ann.open_tab("/voyages/{id}"), analyst.open_tab("/voyages/{id}"))
    for tab in [client, desk] { expect tab.texts(css(".revisions li")) == listed }
    desk.click("Issue a report")
    expect desk.texts(css("dialog .revisions li")) == listed
    desk.click("Issue")
    expect desk.address() == "/voyages/{id}/reports/1"
    expect key_figures(desk) == ["2 of 3", "12.00 kn", "4.05 h", "$3,038"]
    expect desk.texts(css(".report .revisions li")) == listed
  })
}

test "a change to the list alone stops an Issue, and puts the latest report out of date"
    with scenarios, test_tabs {
  play(() => {
    (ann, analyst, (ida, _)) = (joined("ann"), signed_in("admin"), invited("ida", :analyst))
    id = weathered_voyage(ann, analyst)
    ann.send(Server.logbook.set_arrived(id, true))
    _ = analyst.send(issuing(analyst, id))
    desk = analyst.open_tab("/voyages/{id}")
    desk.click("Issue a report")
    desk.set_network(:offline)
    as_first_seen = issuing(analyst, id, "Again")

    ann.send(Server.logbook.add(id, entry(feb(4), 330)))
    _ = ida.send(set_weather(id, feb(4), 3, 1))
    ann.send(Server.logbook.remove(id, Seen.of(entry(feb(4), 330))))
    expect desk.count(css(".revisions")) == 0
    expect analyst.send(as_first_seen) fails e and e.message.contains("This voyage has changed")
    desk.set_network(:ok)
    desk.click("Issue")
    expect desk.has_text(css("dialog"), "changed since")
    expect ann.open_tab("/").is_visible("Changed since report")
    expect not ann.send(Server.reports.one(id, 1)).is_current

    expect ida.send(issuing(ida, id)) == 2
    tab = ann.open_tab("/voyages/{id}/reports/2")
    expect key_figures(tab)[3] == "$1,500"
    expect tab.texts(css(".revisions li")) == ["4 Feb 2027: was 330.0 nm in 24.00 h, now removed."]
  })
}

test "revised dates are in order, even with no day left, and a paste can put one back"
    with scenarios, test_tabs {
  play(() => {
    ann = joined("ann")
    id = weathered_voyage(ann, signed_in("admin"))
    for day in [entry(feb(3), 162, 12), entry(feb(1), 288), entry(feb(2), 200)] {
      ann.send(Server.logbook.remove(id, Seen.of(day)))
    }

    tab = ann.open_tab("/voyages/{id}")
    expect tab.texts(css(".revisions li")).map(line => Text(line.cut(' ').0)) == ["1", "2", "3"]
    _ = ann.send(Server.logbook.add_all(id, [entry(feb(3), 162, 13), entry(feb(2), 200)]))
    tab.reload()
    expect tab.texts(css(".revisions li")) == [
      "1 Feb 2027: was 288.0 nm in 24.00 h, now removed.",
      "3 Feb 2027: was 162.0 nm in 12.00 h, now 162.0 nm in 13.00 h.",
    ]
  })
}

test "a correction that races a day's first weather is listed only if it came second"
    with scenarios {
  play(() => {
    (ann, analyst) = (joined("ann"), signed_in("admin"))
    (id, first, slower) = (logged_voyage(ann), entry(feb(1), 288).run, entry(feb(1), 200).run)
    clients_turn = each(0, 1)
    _ = tasks.map_index(2, turn => {
      if turn == clients_turn {
        ann.post_call(correct_day(id, entry(feb(1), 288), miles: 200))
      } else {
        analyst.post_call(set_weather(id, feb(1), 3, 1))
      }
    })

    came_second = ann.send(Server.history.list(id))[0].is_by_client
    expect ann.send(Server.voyages.one(id)).figures.revisions
      == if came_second { [Revision { date: feb(1), first, present: slower }] } else { [] }
  })
}
