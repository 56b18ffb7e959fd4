import calls { Seen }
import tasks
import test_tabs { css }
import server/scenarios { becomes_true }
import ./account { joined, signed_in }
import ./main { play }
import ./people { invited }
import ./samples {
  correct_weather, days_of, entry, feb, logged_voyage, paste_rows, row_of, set_weather,
}

test "a client can't enter or change the weather" with scenarios {
  play(() => {
    (ann, bo, analyst) = (joined("ann"), joined("bo"), signed_in("admin"))
    id = logged_voyage(ann)
    _ = analyst.send(set_weather(id, feb(1), 6, 3))

    pasted = WeatherEntry { date: feb(2), weather: Weather { wind: 2, waves: 1 } }
    expect ann.send(Server.weather.add_all(id, [pasted])) fails e and e.kind is :forbidden

    calmer = correct_weather(analyst, id, feb(1), Weather { wind: 2, waves: 1 })
    for call in [set_weather(id, feb(2), 2, 1), calmer] {
      expect ann.send(call) fails e and e.message.contains("never by the client")
      expect bo.send(call) fails e and e.kind is :not_found
    }
  })
}

test "a client can't be rid of a day's weather by removing the day and logging it again"
    with scenarios {
  play(() => {
    (ann, analyst) = (joined("ann"), signed_in("admin"))
    id = logged_voyage(ann)
    _ = analyst.send(set_weather(id, feb(1), 6, 3))
    ann.send(Server.logbook.remove(id, Seen.of(entry(feb(1), 288))))
    ann.send(Server.logbook.add(id, entry(feb(1), 250)))
    expect days_of(ann, id)[0].weather == Weather { wind: 6, waves: 3 }
  })
}

test "a client who becomes an analyst still can't judge their own voyage" with scenarios {
  play(() => {
    (ann, ann_id) = invited("ann")
    (own, other) = (logged_voyage(ann), logged_voyage(joined("bo")))
    signed_in("admin").send(Server.people.set_role(ann_id, :analyst))
    _ = ann.send(set_weather(other, feb(1), 2, 1))
    expect ann.send(set_weather(own, feb(1), 2, 1)) fails e and e.kind is :forbidden
  })
}

test "weather is only for a logged day, and the first of two analysts to save it wins"
    with scenarios {
  play(() => {
    analysts = [signed_in("admin"), invited("ida", :analyst).0]
    id = logged_voyage(joined("ann"))
    expect analysts[0].send(set_weather(id, feb(9), 2, 1)) fails e
      and e.message == "9 Feb 2027 isn't in the log."

    replies = tasks.map_index(2, i => analysts[i].post_call(set_weather(id, feb(1), i, 1)))
    expect replies.count(reply => reply.contains("changed_elsewhere")) == 1
    winner = replies.find_where(reply => reply.status() == 200) else never
    expect days_of(analysts[0], id)[0].weather == Weather { wind: winner, waves: 1 }
  })
}

// ## Through the page

test "an analyst types a voyage's weather in one go, and its client sees which days count"
    with scenarios, test_tabs {
  play(() => {
    ann = joined("ann")
    address = "/voyages/{logged_voyage(ann)}"
    (client, analyst) = (ann.open_tab(address), signed_in("admin").open_tab(address))
    expect client.is_visible("3 days awaiting weather") and not client.is_visible("Enter weather")

    analyst.click("Enter weather")
    for (wind, waves, button) in [
      ("4", "1.25", "Save and next"), ("5", "1", "Save and next"), ("3", "1.3", "Save"),
    ] {
      expect analyst.is_focused("Wind (Beaufort force)")
      analyst.type("Wind (Beaufort force)", wind)
      analyst.type("Wave height (meters)", waves)
      analyst.click(button)
    }

    expect becomes_true(15s, () => client.is_visible("Waves over limit"))
    expect row_of(client, 1)[4..7] == ["4", "1.25", "Counts"]
    expect row_of(client, 2)[4..7] == ["5", "1.00", "Wind over limit"]
    expect row_of(client, 3)[4..7] == ["3", "1.30", "Waves over limit"]
    expect client.texts(css("td .over")) == ["5", "1.30"]

    analyst.click("Set the weather on 3 Feb 2027")
    analyst.type("Wave height (meters)", "0.8")
    expect analyst.texts(css("dialog output")) == ["Counts"]
    analyst.click("Save")
    expect row_of(analyst, 3)[4..7] == ["3", "0.80", "Counts"]
  })
}

test "a client pastes days, and an analyst pastes their weather" with scenarios, test_tabs {
  play(() => {
    (ann, analyst) = (joined("ann"), signed_in("admin"))
    id = logged_voyage(ann)
    _ = analyst.send(set_weather(id, feb(1), 6, 3))
    client = ann.open_tab("/voyages/{id}")
    paste_rows(client, "Paste days", "2027-02-03\t162\t12\n2027-02-04\t300\tall day")
    expect client.has_text(css("dialog"), "Row 2 needs more than 0 and up to 25 hours")
    client.type("Rows", "2027-02-03\t162\t12\n2027-02-04\t300\t25")
    client.click("Add rows")
    expect client.is_visible("Logged 1 new day.")

    desk = analyst.open_tab("/voyages/{id}")
    paste_rows(desk, "Paste weather", "2027-02-02, 3, 0.5\n2027-02-03, 4, 1,5")
    expect desk.is_visible(
      "Row 2 may have a decimal comma. For waves of 1.5 m, write 1.5. For a current of 5, write +5, or add headings."
    )
    expect days_of(ann, id)[1..].all(day => day.weather is none)
    desk.type("Rows", "2027-02-04,3,0.9\n2027-02-01,2,1")
    desk.click("Add rows")
    expect desk.has_text(css("dialog"), "1 Feb 2027 already has other weather.")
    desk.type("Rows", "2027-02-04,3,0.9\n2027-02-01,6,3")
    desk.click("Add rows")
    expect desk.is_visible("Added the weather for 1 day.")
    expect row_of(desk, 4)[..7] == ["4 Feb 2027", "300.0", "25.00", "12.00", "3", "0.90", "Counts"]
  })
}

test "a paste's blank fourth column is no current, and a signed one is no decimal comma"
    with scenarios, test_tabs {
  play(() => {
    (rows, saved) = each(
      ("Date,Wind,Waves,\n2027-02-01,4,1,", Weather { wind: 4, waves: 1 }),
      ("2027-02-01,4,1,-1", Weather { wind: 4, waves: 1, current: -1 }),
    )
    ann = joined("ann")
    id = logged_voyage(ann)
    paste_rows(signed_in("admin").open_tab("/voyages/{id}"), "Paste weather", rows)
    expect days_of(ann, id).map(day => day.weather) == [saved, none, none]
  })
}

test "a paste is refused for a quoted decimal comma, or for headings that have a digit"
    with scenarios, test_tabs {
  play(() => {
    (rows, refusal) = each(
      ("2027-02-01,4,\"1,5\"", "Row 1 needs a wave height from 0 to 30, such as 1.25."),
      ("Date,Wind 10m,Waves\n2027-02-01,4,1", "Row 1 needs a date such as 2027-02-28."),
    )
    ann = joined("ann")
    id = logged_voyage(ann)
    desk = signed_in("admin").open_tab("/voyages/{id}")
    paste_rows(desk, "Paste weather", rows)
    expect desk.is_visible(refusal)
    expect days_of(ann, id).all(day => day.weather is none)
  })
}
