import tasks
import test_tabs { css }
import server/scenarios { becomes_true, checkpoint, kill, last_as_reply, start, wait }
import ../share/days { Weather }
import ../share/performance { Verdict }
import ./account { joined, signed_in }
import ./logbook
import ./main { play }
import ./people { invited }
import ./samples {
  correct_day, correct_weather, download, entry, feb, issuing, key_figures, logged_voyage,
  open_voyage, row_of, set_weather, spreadsheet, weathered_voyage,
}

test "a report keeps its figures through corrections, a new report and a restart" with scenarios {
  play(() => {
    (ann, analyst) = (joined("ann"), signed_in("admin"))
    id = weathered_voyage(ann, analyst)
    expect analyst.send(issuing(analyst, id)) == 1
    first = ann.send(Server.reports.one(id, 1))
    expect first.is_current
      and first.report.found.verdict == Verdict { speed: 12.5, outcome: :missed(2) }

    ann.send(Server.logbook.remove(id, Seen.of(entry(feb(2), 200))))
    _ = ann.send(correct_day(id, entry(feb(1), 288), miles: 336))
    _ = analyst.send(correct_weather(analyst, id, feb(3), Weather { wind: 6, waves: 2 }))
    expect analyst.send(issuing(analyst, id)) == 2
    kill()
    start([])

    expect ann.send(Server.reports.one(id, 1))
      == ShownReport { report: first.report, latest_number: 2, is_current: false }
    expect ann.send(Server.reports.one(id, 2)).report.found.verdict
      == Verdict { speed: 14, outcome: :kept }
  })
}

test "a client can't issue a report, or read another's" with scenarios {
  play(() => {
    (ann, bo, analyst) = (joined("ann"), joined("bo"), signed_in("admin"))
    id = weathered_voyage(ann, analyst)
    expect ann.send(issuing(ann, id)) fails e and e.kind is :forbidden
    expect bo.send(issuing(ann, id)) fails e and e.kind is :not_found
    _ = analyst.send(issuing(analyst, id))
    expect bo.send(Server.reports.one(id, 1)) fails e and e.message == "We can't find that voyage."
    expect ann.send(Server.reports.one(id, 2)) fails e and e.message == "We can't find that report."
  })
}

test "a report needs every day's weather, and has no verdict if none was good" with scenarios {
  play(() => {
    (ann, analyst) = (joined("ann"), signed_in("admin"))
    expect analyst.send(issuing(analyst, open_voyage(ann))) fails e
      and e.message == "There are no days to report on yet."

    id = logged_voyage(ann)
    for day in 1..=3 {
      expect analyst.send(issuing(analyst, id)) fails e
        and e.message == "Every day needs its weather first."
      _ = analyst.send(set_weather(id, feb(day), 6, 3))
    }

    _ = analyst.send(issuing(analyst, id))
    expect ann.send(Server.reports.one(id, 1)).report.found.verdict is none
  })
}

test "a report isn't issued on figures that the analyst hasn't seen" with scenarios {
  play(() => {
    (ann, analyst) = (joined("ann"), signed_in("admin"))
    id = weathered_voyage(ann, analyst)
    late = issuing(analyst, id)
    _ = ann.send(correct_day(id, entry(feb(1), 288), miles: 188))
    expect analyst.send(late) fails e and e.message == changed_meanwhile
  })
}

test "two analysts who issue at once make one report, and it isn't repeated" with scenarios {
  play(() => {
    analysts = [signed_in("admin"), invited("ida", :analyst).0]
    id = weathered_voyage(joined("ann"), analysts[0])
    both = [issuing(analysts[0], id, "0"), issuing(analysts[1], id, "1")]
    replies = tasks.map_index(2, i => analysts[i].post_call(both[i]))
    expect replies.count(reply => reply.contains(changed_meanwhile)) == 1

    winner = replies.find_where(reply => reply.status() == 200) else never
    expect analysts[0].send(issuing(analysts[0], id, "{winner}")) fails e
      and e.message == "Report 1 already has these figures and remarks."
  })
}

test "a report is issued once, even if the server crashes or its disk fails" with scenarios {
  set_time_limit(3m)
  play(() => {
    analyst = signed_in("admin")
    id = weathered_voyage(joined("ann"), analyst)
    (same_call, call) = (analyst.with_header("idempotency-key", "k1"), issuing(analyst, id))
    _ = simulate(() => same_call.post_call(call))
    expect same_call.send(call) == 1
    expect analyst.send(Server.reports.one(id, 1)).latest_number == 1
  })
}

test "only its client is mailed a link to a new report" with scenarios {
  play(() => {
    (ann, _, analyst) = (joined("ann"), joined("bo"), signed_in("admin"))
    (id, since) = (weathered_voyage(ann, analyst), checkpoint())
    _ = analyst.send(issuing(analyst, id))
    wait(1m)
    expect since.outgoing_calls("MAIL").size == 1
    mailed = last_as_reply(since.outgoing_calls("MAIL ann@example.com"))
    expect mailed.body.contains("https://app.example/voyages/{id}/reports/1")
  })
}

test "a report that's issued while its client is disabled is never mailed, but can be read later"
    with scenarios {
  play(() => {
    ((ann, ann_id), admin) = (invited("ann"), signed_in("admin"))
    id = weathered_voyage(ann, admin)
    admin.send(Server.people.set_disabled(ann_id, true))
    since = checkpoint()
    _ = admin.send(issuing(admin, id))
    wait(1m)
    admin.send(Server.people.set_disabled(ann_id, false))
    wait(1h)
    expect since.outgoing_calls("MAIL").is_empty()
    expect signed_in("ann").send(Server.reports.one(id, 1)).is_current
  })
}

// ## Through the page

test "a report's screen shows its own figures, and says when it's out of date"
    with scenarios, test_tabs {
  play(() => {
    (ann, analyst) = (joined("ann"), signed_in("admin"))
    id = weathered_voyage(ann, analyst)
    (client, desk) = (ann.open_tab("/voyages/{id}"), analyst.open_tab("/voyages/{id}"))
    expect client.is_visible("Provisional") and not client.is_visible("Issue a report")
    desk.click("Issue a report")
    expect desk.is_visible("2.00 hours lost at 12.50 kn. Good weather days: 2 of 3.")
    desk.type("Remarks (optional)", "From satellite data.")
    desk.click("Issue")
    expect desk.address() == "/voyages/{id}/reports/1" and desk.count(css(".alert")) == 0
    expect becomes_true(15s, () => client.is_visible("As in report 1"))

    _ = ann.send(correct_day(id, entry(feb(1), 288), miles: 324))
    client.click("Reports (1)")
    client.click("Report 1")
    expect client.has_text(css(".alert"), "The voyage has changed since this report")
    expect key_figures(client) == ["2 of 3", "12.50 kn", "2.00 h", "$1,500"]
    expect row_of(client, 1) == ["1 Feb 2027", "288.0", "24.00", "12.00", "4", "1.25", "Counts"]
    expect client.is_visible("From satellite data.")
    expect client.has_text(css(".letterhead"), "Issued by Admin on 1 Mar 2027")

    _ = analyst.send(issuing(analyst, id))
    expect becomes_true(15s, () => client.is_visible("This report has been replaced by report 2."))
    client.visit("/voyages/{id}?show=reports")
    expect client.texts(css(".reports li > span"))
      == ["Promise kept at 13.50 kn", "Latest", "2.00 hours lost at 12.50 kn", "Replaced"]
  })
}

test "Issue is stopped once if the log changes while its dialog is open" with scenarios, test_tabs {
  play(() => {
    (ann, analyst) = (joined("ann"), signed_in("admin"))
    id = weathered_voyage(ann, analyst)
    desk = analyst.open_tab("/voyages/{id}")
    desk.click("Issue a report")
    _ = ann.send(correct_day(id, entry(feb(1), 288), miles: 324))
    expect becomes_true(15s, () => desk.has_text(css("dialog"), "Promise kept at 13.50 kn"))
    desk.click("Issue")
    expect desk.has_text(css("dialog"), "changed since")
    expect ann.send(Server.reports.one(id, 1)) fails e and e.kind is :not_found
    desk.click("Issue")
    expect desk.address() == "/voyages/{id}/reports/1"
  })
}

test "a report downloads as a spreadsheet" with scenarios, test_tabs {
  play(() => {
    (ann, analyst) = (joined("ann"), signed_in("admin"))
    id = weathered_voyage(ann, analyst)
    _ = analyst.send(issuing(analyst, id))
    file = download(ann.open_tab("/voyages/{id}/reports/1"))
    expect file.name == "Petrel speed report 1.csv"
    expect file.text().lines()[4..] == [
      "Promised speed (kn),13.00",
      "Wind limit (Bft),4",
      "Wave limit (m),1.25",
      "Verdict,Promise missed",
      "Good weather speed (kn),12.50",
      "Hours lost,2.00",
      "Daily hire (USD),18000",
      "Hire for the hours lost (USD),1500",
      "Days logged,3",
      "Whole distance (nm),650.0",
      "Whole time (h),60.00",
      "Days that count,2",
      "Distance on those days (nm),450.0",
      "Time on those days (h),36.00",
      ",",
      "Date,Distance (nm),Hours,Wind (Bft),Waves (m),Good weather?",
      "2027-02-01,288.0,24.00,4,1.25,Counts",
      "2027-02-02,200.0,24.00,7,3.50,Both over limit",
      "2027-02-03,162.0,12.00,2,0.50,Counts",
    ]
  })
}

test "a spreadsheet says which dates were skipped, and that its report has been replaced"
    with scenarios, test_tabs {
  play(() => {
    (ann, analyst) = (joined("ann"), signed_in("admin"))
    id = weathered_voyage(ann, analyst)
    ann.send(Server.logbook.remove(id, Seen.of(entry(feb(2), 200))))
    for remarks in ["", "Report 1 was wrong."] { _ = analyst.send(issuing(analyst, id, remarks)) }
    rows = spreadsheet(ann.open_tab("/voyages/{id}/reports/1"))
    expect rows.filter(row => row.starts_with("Warning")) == [
      "Warning|This report has been replaced by report 2.",
      "Warning|The client revised these dates after their weather was entered. The sums use the present figures.",
      "Warning|The log has nothing for 2 Feb 2027.",
    ]
  })
}

test "a spreadsheet has exactly the warnings and remarks that its report's screen has"
    with scenarios, test_tabs {
  set_time_limit(3m)
  play(() => {
    (ann, analyst) = (joined("ann"), signed_in("admin"))
    id = weathered_voyage(ann, analyst)
    if each(false, true) {
      ann.send(Server.logbook.remove(id, Seen.of(entry(feb(2), 200))))
    }

    _ = analyst.send(issuing(analyst, id, each("", "One buoy failed, so \"calm\" is a guess.")))
    if each(false, true) { ann.send(Server.logbook.set_arrived(id, true)) }
    if each(false, true) { _ = analyst.send(issuing(analyst, id, "Corrected")) }
    tab = ann.open_tab("/voyages/{id}/reports/1")
    cautions = spreadsheet(tab).filter_map(row => match row.cut('|') {
      ("Warning" | "Revised" | "Remarks", some(text)) => some(Text(text))
      else => none
    })

    expect cautions.sorted()
      == tab.texts(css(".alert:not(.revisions), .revisions p, .revisions li, .typed")).sorted()
  })
}

test "a report keeps the name that its analyst had when it was issued" with scenarios, test_tabs {
  play(() => {
    analyst = signed_in("admin")
    id = weathered_voyage(joined("ann"), analyst)
    _ = analyst.send(issuing(analyst, id))
    tab = analyst.open_tab("/account")
    tab.type("Your name", "Ida Holm")
    tab.click("Change name")
    _ = analyst.send(issuing(analyst, id, "Signed properly"))
    expect [1, 2].map(number => analyst.send(Server.reports.one(id, number)).report.analyst)
      == ["Admin", "Ida Holm"]
  })
}
