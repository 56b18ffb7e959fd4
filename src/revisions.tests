// The dates whose distance or hours were changed after they got their weather.
import calls { Seen }
import test_tabs { css }
import server/scenarios
import ./account { joined, signed_in }
import ./logbook
import ./main { play }
import ./samples { entry, issuing, weathered_voyage }

test "a report says that a fast last day was removed, and goes on saying so once it's put back"
    with scenarios, test_tabs {
  play(() => {
    (ann, analyst) = (joined("ann"), signed_in("admin"))
    id = weathered_voyage(ann, analyst)
    ann.send(Server.logbook.remove(id, Seen.of(entry(3, 162, 12))))
    _ = analyst.send(issuing(analyst, id))
    tab = ann.open_tab("/voyages/{id}/reports/1")
    removal = "3 Feb 2027: was 162.0 nm in 12.00 h, now removed."
    expect tab.texts(css(".verdict dt + dd")) == ["1 of 2", "12.00 kn", "3.13 h", "$2,348"]
    expect tab.texts(css(".revisions li")) == [removal]
    tab.click("Spreadsheet")
    expect tab.downloads()[0].text().contains(removal)

    ann.send(Server.logbook.add(id, entry(3, 162, 12)))
    _ = analyst.send(issuing(analyst, id))
    for address in ["/voyages/{id}", "/voyages/{id}/reports/2"] {
      tab.visit(address)
      expect tab.texts(css(".verdict dt + dd"))[3] == "$1,500" and tab.count(css(".revisions")) == 0
    }

    tab.visit("/voyages/{id}/reports/1")
    tab.set_printing(true)
    expect tab.is_visible(removal)
  })
}
