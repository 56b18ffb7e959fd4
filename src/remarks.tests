// What becomes of a report's remarks before it's issued.
import test_tabs { BrowserTab, css }
import server/scenarios { becomes_true, wait }
import ./account { joined, sign_in_by_form, signed_in }
import ./logbook
import ./main { play }
import ./people { invited }
import ./reports
import ./samples { entry, feb, issuing, set_weather, weathered_voyage }

const remarks = "Weather from the hindcast."

fn click_beside_dialog(tab: BrowserTab) {
  tab.point_at(css("dialog"), -20.0, -20.0)
  tab.pointer_down()
  tab.pointer_up()
}

// Opens the dialog, and returns what it has.
fn reopen(tab: BrowserTab) -> Text {
  wait(1s)
  tab.click("Issue a report")
  tab.value("Remarks (optional)")
}

test "remarks outlast a stray click or Escape, and go into just that report"
    with scenarios, test_tabs {
  play(() => {
    (ann, analyst) = (joined("ann"), signed_in("admin"))
    id = weathered_voyage(ann, analyst)
    _ = weathered_voyage(ann, analyst, "Skua")
    desk = analyst.open_tab("/voyages/{id}")
    desk.click("Issue a report")
    desk.type("Remarks (optional)", remarks)
    if each(true, false) { desk.press("escape") } else { click_beside_dialog(desk) }
    expect desk.count(css("dialog")) == 0
    expect reopen(desk) == remarks

    match each("issue", "cancel", "leave") {
      "issue" => {
        desk.click("Issue")
        expect ann.send(Server.reports.one(id, 1)).report.remarks == remarks
        desk.back()
      }
      "cancel" => desk.click("Cancel")
      else => {
        desk.press("escape")
        desk.click("Voyages")
        desk.click("Skua")
      }
    }

    expect reopen(desk) == ""
  })
}

type Interruption = escape | stray_click | other_tab | details | reload | new_day | refused_issue

test "whatever interrupts an analyst on a voyage, their report has all the remarks that they typed"
    with scenarios, test_tabs {
  play(() => {
    (ann, analyst) = (joined("ann"), signed_in("admin"))
    id = weathered_voyage(ann, analyst)
    desk = analyst.open_tab("/voyages/{id}")
    desk.click("Issue a report")
    desk.type("Remarks (optional)", remarks)
    match Interruption.all[each(0..Interruption.all.size)] {
      :escape => desk.press("escape")
      :stray_click => click_beside_dialog(desk)
      :other_tab => {
        desk.press("escape")
        desk.click("Reports (0)")
      }
      :details => {
        desk.press("escape")
        desk.click("Edit details")
        desk.click("Cancel")
      }
      :reload => {
        desk.press("escape")
        desk.reload()
      }
      :new_day => {
        ann.send(Server.logbook.add(id, entry(feb(4), 300)))
        expect becomes_true(15s, () => desk.count(css("dialog")) == 0)
        _ = analyst.send(set_weather(id, feb(4), 3, 1))
        wait(3s)
      }
      :refused_issue => {
        _ = analyst.send(issuing(analyst, id))
        wait(3s)
        desk.click("Issue")
        expect desk.has_text(css("dialog"), "changed since")
        desk.press("escape")
      }
    }

    expect reopen(desk) == remarks
    desk.click("Issue")
    latest = ann.send(Server.reports.one(id, 1)).latest_number
    expect ann.send(Server.reports.one(id, latest)).report.remarks == remarks
  })
}

test "remarks wait through a sign-out for just their own analyst, who can discard them"
    with scenarios, test_tabs {
  play(() => {
    (ann, analyst, _) = (joined("ann"), signed_in("admin"), invited("ida", :analyst))
    address = "/voyages/{weathered_voyage(ann, analyst)}"
    desk = analyst.open_tab(address)
    desk.click("Issue a report")
    desk.type("Remarks (optional)", remarks)
    for (name, found) in [("ida", ""), ("admin", remarks)] {
      desk.press("escape")
      desk.click("Sign out")
      sign_in_by_form(desk, name, "a-password")
      desk.visit(address)
      expect reopen(desk) == found
    }

    desk.click("Discard")
    expect desk.value("Remarks (optional)") == ""
    desk.reload()
    expect reopen(desk) == ""
  })
}
