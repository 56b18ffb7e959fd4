import tasks
import test_tabs { css }
import server/scenarios { TestClient, kill, start, wait }
import ../share/charter { Terms }
import ../share/days { Weather }
import ../share/performance { Verdict }
import ./account { joined, signed_in }
import ./main { play }
import ./people { invited }
import ./samples {
  bring_back, change_terms, correct_day, days_of, entry, feb, issuing, key_figures, logged_voyage,
  set_aside, set_current, set_weather, spreadsheet, voyage_with_currents, weathered_voyage,
}
import ./reports
import ./voyages
import ./weather { WeatherEntry }

fn verdict_on(viewer: TestClient, id: Str) -> Verdict? {
  viewer.send(Server.voyages.one(id)).figures.assess().verdict
}

test "a date stays set aside through corrections, a paste, removal and a restart, and isn't revised"
    with scenarios {
  play(() => {
    (ann, analyst) = (joined("ann"), signed_in("admin"))
    id = weathered_voyage(ann, analyst)
    _ = analyst.send(set_aside(id, feb(3), "Following a convoy"))
    expect verdict_on(ann, id) == Verdict { speed: 12, outcome: :missed(4.17) }
    expect ann.send(Server.voyages.one(id)).figures.revisions.is_empty()

    pasted = WeatherEntry { date: feb(3), weather: Weather { wind: 2, waves: 0.5, current: 1 } }
    expect analyst.send(Server.weather.add_all(id, [pasted])) == 1
    _ = analyst.send(set_current(analyst, id, feb(3), 0))
    (first, slower) = (entry(feb(3), 162, 12), entry(feb(3), 150, 12))
    _ = ann.send(correct_day(id, first, miles: 150))
    ann.send(Server.logbook.remove(id, Seen.of(slower)))
    expect analyst.send(bring_back(id, feb(3), "Following a convoy")) fails e
      and e.message == "3 Feb 2027 isn't in the log."
    kill()
    start([])
    ann.send(Server.logbook.add(id, first))
    expect days_of(ann, id)[2].set_aside == "Following a convoy"
    expect ann.send(Server.voyages.one(id)).figures.revisions.is_empty()

    _ = analyst.send(set_aside(id, feb(1), "Canal"))
    expect verdict_on(ann, id) is none
    analyst.send(bring_back(id, feb(1), "Canal"))
    analyst.send(bring_back(id, feb(3), "Following a convoy"))
    expect verdict_on(ann, id) == Verdict { speed: 12.5, outcome: :missed(2) }
    expect ann.send(Server.history.list(id))[..3].map(it => it.text) == [
      "Brought back 3 Feb 2027, which was set aside as “Following a convoy”.",
      "Brought back 1 Feb 2027, which was set aside as “Canal”.",
      "Set 1 Feb 2027 aside, as “Canal”.",
    ]
  })
}

test "a client can't touch a current, a day set aside or the new terms, even as an analyst"
    with scenarios {
  play(() => {
    ((ann, ann_id), bo, admin) = (invited("ann"), joined("bo"), signed_in("admin"))
    id = voyage_with_currents(ann, admin)
    _ = admin.send(set_aside(id, feb(3), "Canal"))
    if each(false, true) { admin.send(Server.people.set_role(ann_id, :analyst)) }

    figures = ann.send(Server.voyages.one(id)).figures
    var (margin, rule) = (copy figures.charter, copy figures.charter)
    margin.terms.margin = 0.5
    rule.terms.currents = :corrected
    for (caller, status) in [(copy ann, 403), (bo, 404)] {
      for reply in [
        caller.post_call(set_current(admin, id, feb(1), 2)),
        caller.post_call(set_aside(id, feb(1), "Too fast")),
        caller.post_call(set_aside(id, feb(3), "Convoy", was: "Canal")),
        caller.post_call(bring_back(id, feb(3), "Canal")),
        caller.post_call(Server.voyages.amend(id, Edit.of(figures.charter, margin))),
        caller.post_call(Server.voyages.amend(id, Edit.of(figures.charter, rule))),
      ] {
        expect reply.status() == status
        expect reply.contains("We can't find that voyage.") == (status == 404)
      }
    }

    expect ann.send(Server.voyages.one(id)).figures == figures
  })
}

test "a day needs its wind and waves to be set aside, and then still needs any current"
    with scenarios {
  play(() => {
    (ann, analyst) = (joined("ann"), signed_in("admin"))
    id = logged_voyage(ann)
    expect analyst.send(set_aside(id, feb(1), "Canal")) fails e
      and e.message == "1 Feb 2027 needs its wind and waves first."
    expect analyst.send(set_aside(id, feb(9), "Canal")) fails e
      and e.message == "9 Feb 2027 isn't in the log."

    change_terms(ann, id, terms => Terms { ..terms, currents: :corrected })
    for day in 1..=3 { _ = analyst.send(set_weather(id, feb(day), 3, 1)) }
    for day in 2..=3 { _ = analyst.send(set_current(analyst, id, feb(day), 0)) }
    _ = analyst.send(set_aside(id, feb(1), "Canal"))
    expect ann.send(Server.voyages.one(id)).stage is :needs_weather
    expect analyst.send(issuing(analyst, id)) fails e and e.message.contains("its current")

    // A form's blank field arrives as none, which mustn't bring the day back.
    blank = Server.unfair_days.set_aside(id, feb(1), Edit<Reason?>.of("Canal", none))
    expect analyst.send(blank) fails e and e.message == "Give a reason."
  })
}

test "analysts who act on one day at once keep each other's work" with scenarios {
  play(() => {
    analysts = [signed_in("admin"), invited("ida", :analyst).0]
    id = weathered_voyage(joined("ann"), analysts[0])
    (reasons, correcting) = (["Canal", "Convoy"], set_current(analysts[0], id, feb(1), 0.5))
    replies = tasks.map_index(3, i => {
      if i == 2 { return analysts[0].post_call(correcting) }
      analysts[i].post_call(set_aside(id, feb(1), reasons[i]))
    })

    expect replies.count(reply => reply.contains("changed_elsewhere")) == 1
    winner = replies.find_where(reply => reply.status() == 200) else never
    expect analysts[0].send(bring_back(id, feb(1), reasons[1 - winner])) fails e
      and e.code == "changed_elsewhere"
    day = days_of(analysts[0], id)[0]
    expect day.set_aside == reasons[winner] and day.weather?.current == 0.5
  })
}

// ## Through the page

test "a report gives the reason on its screen, printed page and spreadsheet, and keeps it"
    with scenarios, test_tabs {
  play(() => {
    (ann, analyst) = (joined("ann"), signed_in("admin"))
    id = weathered_voyage(ann, analyst)
    desk = analyst.open_tab("/voyages/{id}")
    expect desk.count(css(".set-aside")) == 0
    desk.click("Set 3 Feb 2027 aside")
    desk.type("Reason", "Following a convoy")
    desk.click("Set aside")

    listed = "3 Feb 2027: Following a convoy"
    tab = ann.open_tab("/voyages/{id}")
    expect tab.texts(css(".set-aside li")) == [listed] and tab.count(css("td button")) == 3
    expect tab.texts(css("td .badge")) == ["Counts", "Both over limit", "Set aside"]
    desk.click("Issue a report")
    expect desk.texts(css("dialog .set-aside li")) == [listed]
    desk.click("Issue")

    _ = analyst.send(set_aside(id, feb(1), "Canal"))
    desk.visit("/voyages/{id}")
    expect desk.is_visible("No verdict")
      and desk.has_text(css(".verdict"), "Every day within the limits was set aside")
    for day in [1, 3] {
      desk.click("Bring back {day} Feb 2027, or change its reason")
      desk.click("Bring this day back")
    }

    expect key_figures(desk)[3] == "$1,500" and desk.count(css(".set-aside")) == 0
    tab.visit("/voyages/{id}/reports/1")
    expect key_figures(tab) == ["1 of 3", "12.00 kn", "4.17 h", "$3,128"]
    expect tab.texts(css(".set-aside li")) == [listed]
    rows = spreadsheet(tab)
    expect rows.has("Currents|Ignored")
    expect rows.last() == "2027-02-03|162.0|12.00|2|0.50|Set aside|Following a convoy"
    tab.set_printing(true)
    expect tab.is_visible(listed)
  })
}

test "a new reason alone puts a report out of date, and stops an Issue that has the old one"
    with scenarios, test_tabs {
  play(() => {
    (ann, analyst, (ida, _)) = (joined("ann"), signed_in("admin"), invited("ida", :analyst))
    id = voyage_with_currents(ann, analyst)
    ann.send(Server.logbook.set_arrived(id, true))
    change_terms(analyst, id, terms => Terms { ..terms, margin: 0.25, currents: :corrected })
    _ = analyst.send(set_aside(id, feb(3), "Convoy"))
    _ = analyst.send(issuing(analyst, id))
    desk = analyst.open_tab("/voyages/{id}")
    expect desk.is_visible("Reported")
      and key_figures(desk) == ["1 of 3", "12.50 kn", "1.02 h", "$765"]
    expect desk.texts(css(".verdict dd + dd"))[..2]
      == ["300.0 nm in 24.00 h, corrected for currents", "Speed to meet 12.75 kn"]
    desk.click("Issue a report")
    desk.type("Remarks (optional)", "Again")
    desk.set_network(:offline)
    as_first_seen = issuing(analyst, id, "Again")

    other = ida.open_tab("/voyages/{id}")
    other.click("Bring back 3 Feb 2027, or change its reason")
    other.type("Reason", "Canal")
    other.click("Save")
    expect other.is_visible("Changed since report")
    expect ann.send(Server.history.list(id))[0].text
      == "Changed the reason for setting 3 Feb 2027 aside from “Convoy” to “Canal”."
    expect analyst.send(as_first_seen) fails e and e.message.contains("This voyage has changed")
    desk.set_network(:ok)
    desk.click("Issue")
    expect desk.has_text(css("dialog"), "changed since")
    shown = ann.send(Server.reports.one(id, 1))
    expect shown.latest_number == 1 and not shown.is_current
  })
}

test "a reason is neither blank nor too long, and a stormy day shows both its reasons"
    with scenarios, test_tabs {
  play(() => {
    (ann, analyst) = (joined("ann"), signed_in("admin"))
    id = logged_voyage(ann)
    _ = analyst.send(set_weather(id, feb(2), 7, 1))
    desk = analyst.open_tab("/voyages/{id}")
    expect not desk.is_visible("Set 1 Feb 2027 aside")
    desk.click("Set 2 Feb 2027 aside")
    for refused in ["", "  ", "é".repeat(201)] {
      desk.type("Reason", refused)
      desk.click("Set aside")
      expect desk.count(css("dialog .field-error, dialog .form-error")) == 1
    }

    desk.type("Reason", "é".repeat(200))
    desk.click("Set aside")
    expect desk.texts(css(".set-aside li")) == ["2 Feb 2027: {"é".repeat(200)}"]
    expect desk.texts(css("td .badge"))[1..3] == ["Wind over limit", "Set aside"]
  })
}

test "another analyst's reason is never mixed with one that's typed, nor replaced until it's shown"
    with scenarios, test_tabs {
  play(() => {
    (ann, analyst, (ida, _)) = (joined("ann"), signed_in("admin"), invited("ida", :analyst))
    id = weathered_voyage(ann, analyst)
    desk = analyst.open_tab("/voyages/{id}")
    desk.click("Set 1 Feb 2027 aside")
    moment = each(0..3)
    for i, key in ["f", "o", "g"] {
      if i == moment {
        _ = ida.send(set_aside(id, feb(1), "Canal"))
        wait(3s)
      }

      desk.press(key)
    }

    desk.press("enter")
    expect days_of(ann, id)[0].set_aside == "Canal" and desk.has_text(css("dialog"), "Canal")
    wait(1s)
    desk.click("Save")
    expect days_of(ann, id)[0].set_aside == "fog" and desk.texts(css("dialog, #notices > *")) == []
  })
}

test "a new reason sets a day aside again only once its analyst is told that it was brought back"
    with scenarios, test_tabs {
  play(() => {
    (ann, analyst, (ida, _)) = (joined("ann"), signed_in("admin"), invited("ida", :analyst))
    id = weathered_voyage(ann, analyst)
    _ = analyst.send(set_aside(id, feb(3), "Convoy"))
    desk = analyst.open_tab("/voyages/{id}")
    desk.click("Bring back 3 Feb 2027, or change its reason")
    ida.send(bring_back(id, feb(3), "Convoy"))
    wait(3s)
    expect desk.value("Reason") == "Convoy"
    desk.type("Reason", "Canal")
    desk.press("enter")
    expect days_of(ann, id)[2].set_aside is none
    expect desk.is_visible(
      "Someone else has just brought this day back. Press again to save your reason instead."
    )

    wait(1s)
    desk.press("enter")
    expect days_of(ann, id)[2].set_aside == "Canal"
    expect key_figures(desk)[2..] == ["4.17 h", "$3,128"]
  })
}

test "a day isn't brought back by the first press after another analyst changes its reason"
    with scenarios, test_tabs {
  play(() => {
    (ann, analyst, (ida, _)) = (joined("ann"), signed_in("admin"), invited("ida", :analyst))
    id = weathered_voyage(ann, analyst)
    _ = analyst.send(set_aside(id, feb(3), "Convoy"))
    desk = analyst.open_tab("/voyages/{id}")
    desk.click("Bring back 3 Feb 2027, or change its reason")
    _ = ida.send(set_aside(id, feb(3), "Canal", was: "Convoy"))
    wait(3s)
    desk.click("Bring this day back")
    expect days_of(ann, id)[2].set_aside == "Canal" and desk.value("Reason") == "Convoy"
    wait(1s)
    desk.click("Bring this day back")
    expect days_of(ann, id)[2].set_aside is none
  })
}
