// These read back what the page says a voyage comes to. Each answer was worked out by hand.
import test_tabs { css }
import server/scenarios
import ./account { joined, signed_in }
import ./main { play }
import ./samples { logged_voyage, set_weather, weathered_voyage }

test "a slow ship's verdict, figures and working" with scenarios, test_tabs {
  play(() => {
    ann = joined("ann")
    tab = ann.open_tab("/voyages/{weathered_voyage(ann, signed_in("admin"))}")
    expect tab.texts(css(".verdict hgroup > *"))
      == ["Promise missed", "In good weather the ship was 0.50 knots under its promise."]
    expect tab.texts(css(".verdict dt + dd")) == ["2 of 3", "12.50 kn", "2.00 h", "$1,500"]
    expect tab.texts(css(".verdict dd + dd"))
      == ["450.0 nm in 36.00 h", "Promised 13.00 kn", "Over all 650.0 nm", "At $18,000 a day"]
    expect tab.texts(css(".working strong")) == ["12.50 kn", "52.00 h", "50.00 h", "2.00 h"]
    expect tab.texts(css(".working small"))[..3]
      == ["450.0 nm ÷ 36.00 h", "650.0 nm × 36.00 h ÷ 450.0 nm", "650.0 nm ÷ 13.00 kn"]
  })
}

test "there's no verdict until a day counts, and a fast one keeps the promise"
    with scenarios, test_tabs {
  play(() => {
    (ann, analyst) = (joined("ann"), signed_in("admin"))
    id = logged_voyage(ann)
    _ = analyst.send(set_weather(id, 1, 5, 1))
    tab = ann.open_tab("/voyages/{id}")
    expect tab.texts(css(".verdict h2")) == ["No verdict"] and tab.count(css(".working")) == 0
    expect tab.texts(css(".verdict dt + dd")) == ["0 of 3", "—", "—", "—"]

    _ = analyst.send(set_weather(id, 3, 2, 1))
    tab.reload()
    expect tab.texts(css(".verdict h2")) == ["Promise kept"]
    expect tab.texts(css(".verdict dt + dd")) == ["1 of 3", "13.50 kn", "0.00 h", "$0"]
  })
}
