// The margin that a deal allows on its promised speed.
import calls { Edit }
import test_tabs { css }
import server/scenarios
import ../share/charter { Terms }
import ./account { joined, signed_in }
import ./history
import ./main { play }
import ./reports
import ./samples {
  change_terms, issuing, key_figures, logged_voyage, row_of, sample_charter, spreadsheet,
  weathered_voyage,
}
import ./voyages

test "a margin of 0.5 keeps the promise, which the report still gives as written"
    with scenarios, test_tabs {
  play(() => {
    (ann, analyst) = (joined("ann"), signed_in("admin"))
    id = weathered_voyage(ann, analyst)
    change_terms(analyst, id, terms => Terms { ..terms, margin: 0.5 })
    _ = analyst.send(issuing(analyst, id))
    change_terms(analyst, id, terms => Terms { ..terms, margin: none })
    expect ann.send(Server.history.list(id))[0].text == "Changed the margin from 0.50 kn to none."
    expect not ann.send(Server.reports.one(id, 1)).is_current

    tab = ann.open_tab("/voyages/{id}/reports/1")
    expect tab.texts(css(".promise")) == [
      "Promised 13.00 knots, with a margin of 0.50 knots, in winds up to force 4 and waves up to 1.25 m. Currents are ignored.",
    ]
    expect tab.texts(css(".verdict hgroup > *")) == [
      "Promise kept",
      "In good weather the ship made at least the 12.50 knots that it had to meet.",
    ]
    expect key_figures(tab) == ["2 of 3", "12.50 kn", "0.00 h", "$0"]
    expect spreadsheet(tab)[4..7]
      == ["Promised speed (kn)|13.00", "Margin (kn)|0.50", "Speed to meet (kn)|12.50"]
  })
}

test "with a margin of 0.25, the verdict, the working and the chart go by the speed to meet"
    with scenarios, test_tabs {
  play(() => {
    (ann, analyst) = (joined("ann"), signed_in("admin"))
    id = weathered_voyage(ann, analyst)
    desk = analyst.open_tab("/voyages/{id}/details")
    desk.type("Margin (knots, optional)", "0.25")
    desk.click("Save")

    tab = ann.open_tab("/voyages/{id}")
    expect key_figures(tab) == ["2 of 3", "12.50 kn", "1.02 h", "$765"]
    expect tab.has_text(css(".verdict"), "0.25 knots under the 12.75 knots that it had to meet.")
    expect tab.texts(css(".working strong"))
      == ["12.75 kn", "12.50 kn", "52.00 h", "50.98 h", "1.02 h"]
    sums = tab.texts(css(".working small"))
    expect sums[0] == "13.00 kn promised − 0.25 kn margin" and sums[3] == "650.0 nm ÷ 12.75 kn"

    // The scale is from 14 knots down to 8.
    expect tab.count(css(".speed .limit[y1='20.83%']")) == 1
    tab.visit("/")
    expect row_of(tab, 1)[3..6] == ["13.00 margin 0.25", "12.50", "1.02"]
  })
}

test "a margin of 0 is shown as written, and changes no sum" with scenarios, test_tabs {
  play(() => {
    (ann, analyst) = (joined("ann"), signed_in("admin"))
    id = weathered_voyage(ann, analyst)
    change_terms(analyst, id, terms => Terms { ..terms, margin: 0 })
    _ = analyst.send(issuing(analyst, id))
    tab = ann.open_tab("/")
    for address in ["/voyages/{id}", "/voyages/{id}/reports/1"] {
      tab.visit(address)
      expect tab.texts(css(".promise")) == [
        "Promised 13.00 knots, with a margin of 0.00 knots, in winds up to force 4 and waves up to 1.25 m. Currents are ignored.",
      ]
      expect tab.texts(css(".working small"))[0] == "13.00 kn promised − 0.00 kn margin"
      expect key_figures(tab)[2..] == ["2.00 h", "$1,500"]
    }

    expect spreadsheet(tab)[5..7] == ["Margin (kn)|0.00", "Speed to meet (kn)|13.00"]
  })
}

test "a margin is at most 2 knots, leaves at least 1 to meet, and can be cleared"
    with scenarios, test_tabs {
  play(() => {
    ann = joined("ann")
    id = logged_voyage(ann)
    tab = ann.open_tab("/voyages/{id}/details")
    for (speed, margin, refusal) in [
      ("13", "2.01", "Enter a margin from 0 to 2 knots."),
      ("13", "-0.01", "Enter a margin from 0 to 2 knots."),
      ("1.5", "0.6", "The promised speed less the margin has to be at least 1 knot."),
    ] {
      tab.type("Promised speed (knots)", speed)
      tab.type("Margin (knots, optional)", margin)
      tab.click("Save")
      expect tab.has_text(css("form"), refusal)
    }

    tab.type("Margin (knots, optional)", "0.5")
    tab.click("Save")
    expect tab.has_text(css(".promise"), "Promised 1.50 knots, with a margin of 0.50 knots, in")
    tab.click("Edit details")
    tab.type("Margin (knots, optional)", "")
    tab.click("Save")
    expect tab.has_text(css(".promise"), "Promised 1.50 knots in")
  })
}

test "the margin locks with the other terms" with scenarios {
  play(() => {
    ann = joined("ann")
    id = weathered_voyage(ann, signed_in("admin"))
    var amended = sample_charter()
    amended.terms.margin = 0.5
    expect ann.send(Server.voyages.amend(id, Edit.of(sample_charter(), amended))) fails e
      and e.kind is :forbidden
  })
}
