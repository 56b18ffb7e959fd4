// What becomes of a report's remarks before it's issued.
import test_tabs { BrowserTab, css }
import server/scenarios { wait }
import ./account { joined, signed_in }
import ./main { play }
import ./reports
import ./samples { weathered_voyage }

const remarks = "Weather from the hindcast."

fn click_beside_dialog(tab: BrowserTab) {
  tab.point_at(css("dialog"), -20.0, -20.0)
  tab.pointer_down()
  tab.pointer_up()
}

// Opens the dialog, and returns what it has.
fn reopen(tab: BrowserTab) -> Text {
  wait(1s)
  tab.click("Issue a report")
  tab.value("Remarks (optional)")
}

test "remarks outlast a stray click or Escape, and go into just that report"
    with scenarios, test_tabs {
  play(() => {
    (ann, analyst) = (joined("ann"), signed_in("admin"))
    id = weathered_voyage(ann, analyst)
    _ = weathered_voyage(ann, analyst, "Skua")
    desk = analyst.open_tab("/voyages/{id}")
    desk.click("Issue a report")
    desk.type("Remarks (optional)", remarks)
    if each(true, false) { desk.press("escape") } else { click_beside_dialog(desk) }
    expect desk.count(css("dialog")) == 0
    expect reopen(desk) == remarks

    match each("issue", "cancel", "leave") {
      "issue" => {
        desk.click("Issue")
        expect ann.send(Server.reports.one(id, 1)).report.remarks == remarks
        desk.back()
      }
      "cancel" => desk.click("Cancel")
      else => {
        desk.press("escape")
        desk.click("Voyages")
        desk.click("Skua")
      }
    }

    expect reopen(desk) == ""
  })
}
