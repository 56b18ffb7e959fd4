// These read back what the page says a voyage comes to. Each answer was worked out by hand.
import test_tabs { BrowserTab, css }
import server/scenarios
import ./account { joined, signed_in }
import ./logbook
import ./main { play }
import ./samples {
  entry, feb, key_figures, logged_voyage, open_voyage, set_weather, weathered_voyage,
}

test "a slow ship's verdict, figures and working" with scenarios, test_tabs {
  play(() => {
    ann = joined("ann")
    tab = ann.open_tab("/voyages/{weathered_voyage(ann, signed_in("admin"))}")
    expect tab.texts(css(".verdict hgroup > *"))
      == ["Promise missed", "In good weather the ship was 0.50 knots under its promise."]
    expect key_figures(tab) == ["2 of 3", "12.50 kn", "2.00 h", "$1,500"]
    expect tab.texts(css(".verdict dd + dd"))
      == ["450.0 nm in 36.00 h", "Promised 13.00 kn", "Over all 650.0 nm", "At $18,000 a day"]
    expect tab.texts(css(".working strong")) == ["12.50 kn", "52.00 h", "50.00 h", "2.00 h"]
    expect tab.texts(css(".working small"))[..3]
      == ["450.0 nm ÷ 36.00 h", "650.0 nm × 36.00 h ÷ 450.0 nm", "650.0 nm ÷ 13.00 kn"]
  })
}

test "there's no verdict until a day counts, and a fast one keeps the promise"
    with scenarios, test_tabs {
  play(() => {
    (ann, analyst) = (joined("ann"), signed_in("admin"))
    id = logged_voyage(ann)
    _ = analyst.send(set_weather(id, feb(1), 5, 1))
    tab = ann.open_tab("/voyages/{id}")
    expect tab.texts(css(".verdict h2")) == ["No verdict"] and tab.count(css(".working")) == 0
    expect key_figures(tab) == ["0 of 3", "—", "—", "—"]

    _ = analyst.send(set_weather(id, feb(3), 2, 1))
    tab.reload()
    expect tab.texts(css(".verdict h2")) == ["Promise kept"]
    expect key_figures(tab) == ["1 of 3", "13.50 kn", "0.00 h", "$0"]
  })
}

fn drawn(tab: BrowserTab, plot: Str, mark: Str) -> Bool {
  tab.count(css("svg[aria-label='{plot} by day'] {mark}")) == 1
}

test "the chart puts each day, the promise and the limits where they belong"
    with scenarios, test_tabs {
  play(() => {
    ann = joined("ann")
    tab = ann.open_tab("/voyages/{weathered_voyage(ann, signed_in("admin"))}")

    // The speeds are 12, 8.33 and 13.5 knots, on a scale from 14 down to 8.
    expect tab.texts(css(".chart text")) == ["8", "10", "12", "14", "1 Feb", "2 Feb", "3 Feb"]
    expect drawn(tab, "Speed", "circle.counts[cx='16.67%'][cy='33.33%']")
    expect drawn(tab, "Speed", "circle:not(.counts)[cx='50.00%'][cy='94.50%']")
    expect drawn(tab, "Speed", "circle.counts[cx='83.33%'][cy='8.33%']")
    expect drawn(tab, "Speed", ".limit[y1='16.67%']")
      and drawn(tab, "Speed", ".average[y1='25.00%']")
    expect tab.count(css(".band")) == 6 and tab.count(css(".band[x='33.33%']")) == 0

    // The wind's scale goes up to force 8, and the waves' to 3.94 m.
    expect drawn(tab, "Wind", ".over") and drawn(tab, "Wind", ".over[height='87.50%']")
    expect drawn(tab, "Wind", ".limit[y1='50.00%']")
    expect drawn(tab, "Waves", ".over") and drawn(tab, "Waves", ".over[height='88.83%']")
    expect drawn(tab, "Waves", ".limit[y1='68.27%']")
  })
}

test "a near miss, a ship that stood still and a voyage of storms are each explained"
    with scenarios, test_tabs {
  play(() => {
    (day, wind, headline, reason) = each(
      (entry(feb(1), 311.9), 3, "Promise missed", "less than 0.01 knots under"),
      (entry(feb(1), 0), 3, "Promise missed", "the hours lost can't be worked out"),
      (
        entry(feb(1), 200),
        8,
        "No verdict",
        "No day had both its wind and its waves within the limits",
      ),
    )
    ann = joined("ann")
    id = open_voyage(ann)
    ann.send(Server.logbook.add(id, day))
    _ = signed_in("admin").send(set_weather(id, feb(1), wind, 1))
    tab = ann.open_tab("/voyages/{id}")
    expect tab.texts(css(".verdict h2")) == [headline] and tab.has_text(css(".verdict"), reason)
  })
}
