// An analyst types weather without looking up, whatever the line and the other analysts are doing.
import test_tabs { BrowserTab, css }
import time
import server/scenarios { TestClient, wait }
import ../share/days { Run, Weather, day_name }
import ./account { joined, signed_in }
import ./logbook { LogEntry }
import ./main { play }
import ./samples { days_of, open_voyage }

fn march(day: Int) -> time.Date { time.Date.of(2026, 3, day) else panic("March has 31 days") }

// Each of its days, from 1 March 2026, awaits weather.
fn march_voyage(client: TestClient, days: Int) -> Text {
  id = open_voyage(client)
  run = Run { miles: 312, hours: 24 }
  entries = List.filled_by(days, i => LogEntry { date: march(i + 1), run })
  _ = client.send(Server.logbook.add_all(id, entries))
  id
}

// Presses keys such as "3 Tab 0.5 Enter" wherever the focus is, with `gap` after each.
fn type_keys(tab: BrowserTab, keys: Str, gap: Duration = 250ms) {
  for word in keys.words() {
    is_named = word is "Tab" | "Enter"
    presses: List<Text> = if is_named {
      [word.lower_ascii()]
    } else {
      word.bytes.map(c => "{Char(c)}")
    }

    for key in presses {
      tab.press(key)
      wait(gap)
    }
  }
}

fn weather_of(viewer: TestClient, id: Str) -> List<Weather?> {
  days_of(viewer, id).map(day => day.weather)
}

test "three days that are typed straight through are saved as typed, however slow the replies"
    with scenarios, test_tabs {
  play(() => {
    (ann, analyst) = (joined("ann"), signed_in("admin"))
    id = march_voyage(ann, 4)
    desk = analyst.open_tab("/voyages/{id}")
    delay = each(600ms, 100ms, 700ms, 900ms, 1100ms, 1600ms)
    desk.click("Enter weather")
    for keys in ["3 Tab 1 Tab 0.2 Enter", "7 Tab 3 Tab 0.5 Enter", "4 Tab 1 Tab 0.3 Enter"] {
      desk.set_network(:late_reply(delay))
      type_keys(desk, keys)
    }

    wait(10s)
    expect weather_of(ann, id) == [
      Weather { wind: 3, waves: 1, current: 0.2 },
      Weather { wind: 7, waves: 3, current: 0.5 },
      Weather { wind: 4, waves: 1, current: 0.3 },
      none,
    ]
    expect desk.texts(css("dialog h2")) == ["The weather on 4 Mar 2026"]
  })
}
