// Each day's current, and what a voyage's terms make of it.
import calls { Edit, Seen }
import tasks
import test_tabs { css }
import server/scenarios
import ../share/charter { CurrentRule, Terms }
import ../share/days { Day, Weather }
import ./account { joined, signed_in }
import ./history
import ./logbook
import ./main { play }
import ./people { invited }
import ./reports
import ./samples {
  add_days, calm_day, change_terms, days_of, entry, feb, issuing, key_figures, logged_voyage,
  open_voyage, paste_rows, row_of, sample_charter, set_current, set_weather, spreadsheet,
  stormy_day, voyage_with, voyage_with_currents, weathered_voyage,
}
import ./voyages
import ./weather { WeatherEntry }

test "an analyst gives a day a current, and can correct it but not remove it"
    with scenarios, test_tabs {
  play(() => {
    (ann, analyst) = (joined("ann"), signed_in("admin"))
    id = weathered_voyage(ann, analyst)
    desk = analyst.open_tab("/voyages/{id}")
    expect not desk.is_visible("Current (kn)")
    desk.click("Set the weather on 1 Feb 2027")
    desk.type("Current (knots)", each("5.01", "-5.01"))
    desk.click("Save")
    expect desk.is_visible("Enter a current from -5 to 5 knots.")
    desk.type("Current (knots)", "-0.5")
    desk.click("Save")
    expect row_of(desk, 1)[4..8] == ["4", "1.25", "-0.50", "Counts"]
    expect row_of(desk, 3)[4..8] == ["2", "0.50", "", "Counts"]

    desk.click("Set the weather on 1 Feb 2027")
    desk.type("Current (knots)", "")
    desk.click("Save")
    expect desk.has_text(css("dialog"), "A current can be corrected, but not removed.")
    desk.type("Current (knots)", "+0.25")
    desk.click("Save")
    calm = "force 4 with 1.25 m waves"
    expect ann.send(Server.history.list(id))[..2].map(entry => entry.text) == [
      "Changed the weather on 1 Feb 2027 from {calm} and a current of -0.50 kn to {calm} and a current of 0.25 kn.",
      "Changed the weather on 1 Feb 2027 from {calm} to {calm} and a current of -0.50 kn.",
    ]
  })
}

test "ignored currents change no sum, but a report keeps them" with scenarios, test_tabs {
  play(() => {
    (ann, analyst) = (joined("ann"), signed_in("admin"))
    id = voyage_with_currents(ann, analyst)
    _ = analyst.send(issuing(analyst, id))
    as_first_seen = issuing(analyst, id, "Again")
    _ = analyst.send(set_current(analyst, id, feb(1), 2))
    expect analyst.send(as_first_seen) fails e and e.message.contains("This voyage has changed")
    expect not ann.send(Server.reports.one(id, 1)).is_current

    tab = ann.open_tab("/voyages/{id}/reports/1")
    expect key_figures(tab) == ["2 of 3", "12.50 kn", "2.00 h", "$1,500"]
    expect [1, 2, 3].map(day => copy row_of(tab, day)[6]) == ["-0.50", "-1.00", "0.25"]
    rows = spreadsheet(tab)
    expect rows[rows.size - 4..] == [
      "Date|Distance (nm)|Hours|Wind (Bft)|Waves (m)|Current (kn)|Good weather?",
      "2027-02-01|288.0|24.00|4|1.25|-0.50|Counts",
      "2027-02-02|200.0|24.00|7|3.50|-1.00|Both over limit",
      "2027-02-03|162.0|12.00|2|0.50|0.25|Counts",
    ]
  })
}

test "a paste fills in missing currents, all or none, and overwrites nothing"
    with scenarios, test_tabs {
  play(() => {
    (ann, analyst) = (joined("ann"), signed_in("admin"))
    id = weathered_voyage(ann, analyst)
    desk = analyst.open_tab("/voyages/{id}")
    paste_rows(
      desk,
      "Paste weather",
      "2027-02-01,4,1.25,-0.5\n2027-02-02,7,3.5,-1\n2027-02-03,3,0.5,0.25",
    )
    expect desk.has_text(css("dialog"), "3 Feb 2027 already has other weather.")
    expect days_of(ann, id).all(day => day.weather?.current is none)
    desk.type("Rows", "2027-02-01,4,1.25,-0.5\n2027-02-02,7,3.5,-1\n2027-02-03,2,0.5,0.25")
    desk.click("Add rows")
    expect desk.is_visible("Added the weather for 3 days.")

    history = ann.send(Server.history.list(id))
    paste_rows(desk, "Paste weather", "2027-02-01,4,1.25,-0.4")
    expect desk.has_text(css("dialog"), "1 Feb 2027 already has other weather.")
    desk.type("Rows", "2027-02-01,4,1.25\n2027-02-02,7,3.5\n2027-02-03,2,0.5")
    desk.click("Add rows")
    expect desk.is_visible("Added the weather for 0 days.")
    expect [1, 2, 3].map(day => copy row_of(desk, day)[6]) == ["-0.50", "-1.00", "0.25"]
    expect ann.send(Server.history.list(id)) == history
  })
}

test "of two analysts who paste a day's current at once, one is refused" with scenarios {
  play(() => {
    analysts = [signed_in("admin"), invited("ida", :analyst).0]
    id = weathered_voyage(joined("ann"), analysts[0])
    both = [
      Weather { wind: 4, waves: 1.25, current: 0 },
      Weather { wind: 4, waves: 1.25, current: 1 },
    ]
    replies = tasks.map_index(2, i => {
      analysts[i].post_call(Server.weather.add_all(id, [
        WeatherEntry { date: feb(1), weather: both[i] },
      ]))
    })

    expect replies.count(reply => reply.contains("already has other weather")) == 1
    winner = replies.find_where(reply => reply.status() == 200) else never
    expect days_of(analysts[0], id)[0].weather == both[winner]
  })
}

test "with no adverse current allowed, a day needs one of 0 or more" with scenarios, test_tabs {
  play(() => {
    (ann, analyst) = (joined("ann"), signed_in("admin"))
    id = voyage_with_currents(ann, analyst)
    desk = analyst.open_tab("/voyages/{id}/details")
    desk.type("Currents", "No adverse current")
    desk.click("Save")
    expect ann.send(Server.history.list(id))[0].text
      == "Changed the rule on currents from “Ignored” to “No adverse current”."

    tab = ann.open_tab("/voyages/{id}")
    expect tab.has_text(css(".promise"), "No adverse current")
    expect tab.texts(css("td .badge")) == ["Current against ship", "Both over limit", "Counts"]
    expect tab.is_visible("Promise kept")
      and key_figures(tab) == ["1 of 3", "13.50 kn", "0.00 h", "$0"]

    _ = analyst.send(set_current(analyst, id, feb(1), 0))
    tab.reload()
    expect key_figures(tab) == ["2 of 3", "12.50 kn", "2.00 h", "$1,500"]

    _ = analyst.send(set_current(analyst, id, feb(1), -0.5))
    _ = analyst.send(set_current(analyst, id, feb(3), -0.01))
    _ = analyst.send(issuing(analyst, id))
    tab.visit("/voyages/{id}/reports/1")
    expect tab.is_visible("No verdict") and tab.has_text(css(".verdict"), "current against it")
    rows = spreadsheet(tab)
    expect rows.has("Currents|No adverse current")
      and rows.has("2027-02-03|162.0|12.00|2|0.50|-0.01|Current against ship")
  })
}

test "a day with no current still awaits weather, even in a storm, and the analyst is led to each"
    with scenarios, test_tabs {
  play(() => {
    (ann, analyst) = (joined("ann"), signed_in("admin"))
    id = weathered_voyage(ann, analyst)
    currents = each(CurrentRule.corrected, CurrentRule.no_adverse)
    change_terms(analyst, id, terms => Terms { ..terms, currents })
    _ = analyst.send(set_current(analyst, id, feb(3), 0))
    desk = analyst.open_tab("/voyages/{id}")
    expect desk.texts(css("td .badge")) == ["Awaiting current", "Awaiting current", "Counts"]
    expect desk.is_visible("2 days awaiting weather")

    desk.click("Enter weather")
    for button in ["Save and next", "Save"] {
      expect ann.send(Server.voyages.list()).voyages[0].stage is :needs_weather
      expect analyst.send(issuing(analyst, id)) fails e
        and e.message == "Every day needs its weather, including its current, first."
      expect desk.is_focused("Current (knots)")
      desk.type("Current (knots)", "0")
      desk.click(button)
    }

    expect analyst.send(issuing(analyst, id)) == 1
  })
}

test "wind and waves alone lock the rule on currents, and fix a date's first figures"
    with scenarios {
  play(() => {
    (ann, analyst) = (joined("ann"), signed_in("admin"))
    id = logged_voyage(ann)
    change_terms(ann, id, terms => Terms { ..terms, currents: :no_adverse })
    _ = analyst.send(set_weather(id, feb(1), 4, 1.25))
    charter = ann.send(Server.voyages.one(id)).figures.charter
    expect ann.send(Server.voyages.amend(id, Edit.of(charter, sample_charter()))) fails e
      and e.kind is :forbidden

    ann.send(Server.logbook.remove(id, Seen.of(entry(feb(1), 288))))
    expect ann.send(Server.voyages.one(id)).figures.revisions.map(it => it.date) == [feb(1)]
  })
}

test "currents are corrected for in the speed, and the working shows how"
    with scenarios, test_tabs {
  play(() => {
    (ann, analyst) = (joined("ann"), signed_in("admin"))
    id = voyage_with_currents(ann, analyst)
    change_terms(analyst, id, terms => Terms { ..terms, currents: :corrected })
    _ = analyst.send(issuing(analyst, id))
    change_terms(analyst, id, terms => Terms { ..terms, margin: 0.25 })
    tab = ann.open_tab("/voyages/{id}")
    expect tab.is_visible("Promise kept")

    change_terms(analyst, id, terms => Terms { ..terms, margin: none })
    _ = analyst.send(set_current(analyst, id, feb(1), 0.5))
    _ = analyst.send(set_current(analyst, id, feb(3), 1))
    tab.reload()
    expect key_figures(tab) == ["2 of 3", "11.83 kn", "4.93 h", "$3,698"]
    expect tab.texts(css(".working small"))[0] == "450.0 nm − 24.0 nm"

    tab.visit("/voyages/{id}/reports/1")
    expect tab.has_text(css(".promise"), "Currents are corrected for.")
    expect key_figures(tab) == ["2 of 3", "12.75 kn", "0.98 h", "$735"]
    expect row_of(tab, 1)[1..4] == ["288.0", "24.00", "12.00"]
    expect tab.texts(css(".terms li"))
      == ["1 Feb 2027: + (0.50 kn × 24.00 h)", "3 Feb 2027: − (0.25 kn × 12.00 h)"]
    expect tab.texts(css(".working small"))[..4] == [
      "450.0 nm + 9.0 nm",
      "459.0 nm ÷ 36.00 h",
      "650.0 nm × 36.00 h ÷ 459.0 nm",
      "650.0 nm ÷ 13.00 kn",
    ]
    expect tab.texts(css(".working strong"))
      == ["9.0 nm", "459.0 nm", "12.75 kn", "50.98 h", "50.00 h", "0.98 h"]
    expect spreadsheet(tab)[7..] == [
      "Currents|Corrected for",
      "Verdict|Promise missed",
      "Good weather speed (kn)|12.75",
      "Hours lost|0.98",
      "Daily hire (USD)|18000",
      "Hire for the hours lost (USD)|735",
      "Days logged|3",
      "Whole distance (nm)|650.0",
      "Whole time (h)|60.00",
      "Days that count|2",
      "Distance on those days (nm)|450.0",
      "Time on those days (h)|36.00",
      "Correction for currents (nm)|9.0",
      "Corrected distance (nm)|459.0",
      "Warning|The voyage has changed since this report, which keeps the figures that it used.",
      "|",
      "Date|Distance (nm)|Hours|Wind (Bft)|Waves (m)|Current (kn)|Correction (nm)|Good weather?",
      "2027-02-01|288.0|24.00|4|1.25|-0.50|12.0|Counts",
      "2027-02-02|200.0|24.00|7|3.50|-1.00||Both over limit",
      "2027-02-03|162.0|12.00|2|0.50|0.25|-3.0|Counts",
    ]
  })
}

test "each term of the correction is on one line, even on a small phone" with scenarios, test_tabs {
  play(() => {
    (ann, analyst) = (joined("ann"), signed_in("admin"))
    id = open_voyage(ann)
    change_terms(ann, id, terms => Terms { ..terms, currents: :corrected })
    days = [
      calm_day(feb(27), 300, 24.99, current: 4.99),
      calm_day(feb(28), 300, 24.98, current: 4.99),
    ]
    add_days(ann, analyst, id, days)
    _ = analyst.send(issuing(analyst, id))

    tab = ann.open_tab("/")
    for address in ["/voyages/{id}", "/voyages/{id}/reports/1"] {
      tab.visit(address)
      tab.resize(1280, 800)
      line_height = tab.bounding_boxes(css(".terms li"))[0].height
      tab.resize(320, 700)
      expect tab.bounding_boxes(css(".terms li")).map(it => it.height) == [line_height, line_height]
      expect not tab.overflows_horizontally(css(".terms, html"))
      expect tab.texts(css(".terms li"))
        == ["27 Feb 2027: − (4.99 kn × 24.99 h)", "28 Feb 2027: − (4.99 kn × 24.98 h)"]
    }
  })
}

test "the working has a corrected distance in full, and says when that leaves no speed"
    with scenarios, test_tabs {
  play(() => {
    (ann, analyst) = (joined("ann"), signed_in("admin"))
    storm = Day { ..stormy_day(feb(2)), weather: Weather { wind: 8, waves: 5, current: 0 } }
    exact = voyage_with(ann, analyst, [calm_day(feb(1), 287.4, 23.5, current: 0.33), storm])
    drifting = voyage_with(ann, analyst, [calm_day(feb(1), 12, current: 1)])
    for id in [exact, drifting] {
      change_terms(analyst, id, terms => Terms { ..terms, currents: :corrected })
    }

    tab = ann.open_tab("/voyages/{exact}")
    expect key_figures(tab) == ["1 of 2", "11.90 kn", "3.47 h", "$2,603"]
    expect tab.texts(css(".working strong"))[..2] == ["-7.755 nm", "279.645 nm"]

    _ = analyst.send(issuing(analyst, drifting))
    tab.visit("/voyages/{drifting}/reports/1")
    expect tab.is_visible("Promise missed") and key_figures(tab) == ["1 of 1", "0.00 kn", "—", "—"]
    expect tab.has_text(css(".verdict"), "the hours lost can't be worked out")
    expect tab.texts(css(".working strong")) == ["-24.0 nm", "-12.0 nm", "0.00 kn"]

    // The day's own speed is 0.5 knots, and the average is at the foot of the chart.
    expect tab.count(css(".speed .average[y1='100.00%']")) == 1
  })
}

test "the largest price that currents can make reaches the screens and the spreadsheet exactly"
    with scenarios, test_tabs {
  set_time_limit(3m)
  play(() => {
    (ann, analyst) = (joined("ann"), signed_in("admin"))
    id = open_voyage(ann)
    change_terms(ann, id, terms => Terms {
      ..terms,
      speed: 50,
      daily_hire: 1_000_000,
      currents: :corrected,
    })

    // The days that count come to 0.0001 nm in 5,000.01 h.
    gale = Weather { wind: 9, waves: 1, current: 0 }
    days = List.filled(200, calm_day(feb(1), 125, 25, current: 5))
      + [calm_day(feb(1), 0, 0.01, current: -0.01)]
      + List.filled(165, Day { ..calm_day(feb(1), 1_250, 25), weather: gale })
    dated = List.filled_by(366, i => Day { ..days[i], date: feb(1).plus_days(-i) else never })
    add_days(ann, analyst, id, dated)
    _ = analyst.send(issuing(analyst, id))

    tab = ann.open_tab("/")
    for address in ["/voyages/{id}", "/voyages/{id}/reports/1"] {
      tab.visit(address)
      expect key_figures(tab)[2..] == ["11,562,523,120,375.00 h", "$481,771,796,682,291,667"]
    }

    rows = spreadsheet(tab)
    expect rows.has("Hire for the hours lost (USD)|481771796682291667")
      and rows.has("Correction for currents (nm)|-24999.9999")
      and rows.has("Corrected distance (nm)|0.0001")
  })
}

test "a reported voyage goes back in the queue once it needs currents, and its report stays"
    with scenarios, test_tabs {
  play(() => {
    (ann, analyst) = (joined("ann"), signed_in("admin"))
    id = weathered_voyage(ann, analyst)
    ann.send(Server.logbook.set_arrived(id, true))
    _ = analyst.send(issuing(analyst, id))
    desk = analyst.open_tab("/voyages/{id}")
    expect desk.is_visible("Reported")
    desk.click("Edit details")
    desk.type("Currents", "Corrected for")
    desk.click("Save")
    expect desk.is_visible("Needs weather") and desk.is_visible("No verdict")
    expect desk.is_visible("Under these terms, an analyst still has to give every day its current.")
    expect not desk.is_visible("Issue a report")

    paste_rows(
      desk,
      "Paste weather",
      "2027-02-01,4,1.25,-0.5\n2027-02-02,7,3.5,-1\n2027-02-03,2,0.5,0.25",
    )
    expect desk.is_visible("Changed since report")
    desk.click("Issue a report")
    desk.click("Issue")
    expect desk.address() == "/voyages/{id}/reports/2" and key_figures(desk)[3] == "$735"
    desk.visit("/voyages/{id}/reports/1")
    expect key_figures(desk)[3] == "$1,500" and not desk.screen().contains("urrent")
  })
}
