import test_tabs { css, open_tab }
import server/scenarios { TestClient, anonymous, kill, start, wait }
import ./account { join_by_form, joined, signed_in }
import ./logbook
import ./main { play }
import ./people { invited }
import ./reports
import ./roles { Role }
import ./samples {
  correct_day, entry, feb, issuing, key_figures, logged_voyage, open_voyage, sample_charter,
  set_weather, weathered_voyage,
}

test "a client lists their own voyages, and an analyst everyone's" with scenarios {
  play(() => {
    (ann, bo, admin) = (joined("ann"), joined("bo"), signed_in("admin"))
    _ = ann.send(Server.voyages.open(sample_charter("Petrel")))
    wait(1m)
    _ = bo.send(Server.voyages.open(sample_charter("Fulmar")))

    listing = Server.voyages.list()
    expect ann.send(listing).voyages.map(it => it.client) == ["ann"]
    expect admin.send(listing).voyages.map(it => it.client) == ["bo", "ann"]
    expect anonymous().send(listing) fails e and e.kind is :signed_out
    expect admin.send(Server.voyages.open(sample_charter())) fails e
      and e.message == "Only a client can open a voyage."
  })
}

test "a voyage is opened once, even if it's sent again after the server is killed" with scenarios {
  play(() => {
    ann = joined("ann")
    same_call = ann.with_header("idempotency-key", "k1")
    id = same_call.send(Server.voyages.open(sample_charter()))
    kill()
    start([])
    expect same_call.send(Server.voyages.open(sample_charter())) == id
    expect ann.send(Server.voyages.list()).voyages.size == 1
  })
}

test "after a report only an analyst can amend the terms, and the report keeps the old ones"
    with scenarios {
  play(() => {
    (ann, analyst) = (joined("ann"), signed_in("admin"))
    id = weathered_voyage(ann, analyst)
    _ = analyst.send(issuing(analyst, id))
    var faster = sample_charter()
    faster.terms.speed = 15
    amending = Server.voyages.amend(id, Edit.of(sample_charter(), faster))

    expect ann.send(amending) fails e and e.message.contains("only an analyst can change")
    expect analyst.send(amending) == faster
    expect ann.send(Server.reports.one(id, 1)).report.figures.charter == sample_charter()
  })
}

test "a client can't raise their claim by widening the limits after seeing the weather"
    with scenarios {
  play(() => {
    ann = joined("ann")
    id = weathered_voyage(ann, signed_in("admin"))
    var wider = sample_charter()
    wider.terms.max_wind = 7
    wider.terms.max_waves = 3.5
    expect ann.send(Server.voyages.amend(id, Edit.of(sample_charter(), wider))) fails e
      and e.kind is :forbidden
  })
}

test "an active client's voyage is deleted only by them, as they saw it, and before any weather"
    with scenarios {
  play(() => {
    (ann, analyst) = (joined("ann"), signed_in("admin"))
    (fresh, begun) = (logged_voyage(ann), weathered_voyage(ann, analyst))
    deleting = [fresh, begun].map(
      id => Server.voyages.delete(id, Seen.of(ann.send(Server.voyages.one(id)).figures))
    )

    expect ann.send(deleting[1]) fails e and e.message.contains("An analyst has begun work")
    expect analyst.send(deleting[0]) fails e and e.message.starts_with("Only its client can delete")
    ann.send(Server.logbook.add(fresh, entry(feb(4), 300)))
    expect ann.send(deleting[0]) fails e and e.code == "changed_elsewhere"
  })
}

type Account = active | disabled | enabled_again

test "someone else can delete a voyage exactly if they're an admin, its client is disabled and it has no weather"
    with scenarios {
  set_time_limit(3m)
  play(() => {
    ((ann, ann_id), admin) = (invited("ann"), signed_in("admin"))
    others = Role.all.map(role => (role, invited("a-{role.name}", role).0))
    (fresh, begun, emptied) = (logged_voyage(ann), weathered_voyage(ann, admin), logged_voyage(ann))
    _ = admin.send(set_weather(emptied, feb(1), 3, 1))
    ann.send(Server.logbook.remove(emptied, Seen.of(entry(feb(1), 288))))
    admin.send(Server.history.send(fresh, "Is this yours?"))
    ann.send(Server.history.mark_read(fresh, 5))

    account = each(Account.active, Account.disabled, Account.enabled_again)
    if account is not :active { admin.send(Server.people.set_disabled(ann_id, true)) }
    if account is :enabled_again { admin.send(Server.people.set_disabled(ann_id, false)) }
    for id in [fresh, begun, emptied] {
      deleting = Server.voyages.delete(id, Seen.of(admin.send(Server.voyages.one(id)).figures))
      for (role, other) in others {
        may_delete = role is :admin and account is :disabled and id == fresh
        refusal = if role is :client { 404 } else { 403 }
        expect other.post_call(deleting).status() == if may_delete { 200 } else { refusal }
        expect admin.send(Server.voyages.list()).voyages.any(it => it.id == id) != may_delete
      }
    }
  })
}

// ## Through the page

test "a client opens a voyage, and a sign-out clears every tab" with scenarios, test_tabs {
  play(() => {
    tab = open_tab("/")
    join_by_form(tab, "ann")
    expect tab.is_visible("No voyages yet")
    tab.click("New voyage")
    tab.type("Ship", "Petrel")
    tab.type("Hired by", "Northgate Grain")
    tab.type("From", "Santos")
    tab.type("To", "Rotterdam")
    tab.type("Promised speed (knots)", "130")
    tab.type("Wind limit (Beaufort)", "4")
    tab.type("Wave limit (meters)", "1.25")
    tab.click("Open voyage")
    expect tab.is_visible("Enter a speed from 1 to 50 knots.")
    tab.type("Promised speed (knots)", "13")
    tab.click("Open voyage")
    expect tab.is_visible("Petrel")
    expect tab.is_visible("Promised 13.00 knots in winds up to force 4 and waves up to 1.25 m.")

    open_tab("/").click("Sign out")
    expect tab.is_visible("Sign in") and not tab.is_visible("Petrel")
  })
}

test "a tighter limit changes which days count" with scenarios, test_tabs {
  play(() => {
    analyst = signed_in("admin")
    tab = analyst.open_tab("/voyages/{weathered_voyage(joined("ann"), analyst)}")
    tab.click("Edit details")
    expect not tab.is_visible("Delete voyage")
    tab.type("Wave limit (meters)", "1.24")
    tab.type("US dollars a day (optional)", "")
    tab.click("Save")
    expect key_figures(tab) == ["1 of 3", "13.50 kn", "0.00 h"]
  })
}

test "the first weather fixes the terms, even in a form that's open, and the client is told why"
    with scenarios, test_tabs {
  play(() => {
    (ann, analyst) = (joined("ann"), signed_in("admin"))
    id = logged_voyage(ann)
    tab = ann.open_tab("/voyages/{id}/details")
    tab.type("Wind limit (Beaufort)", "5")
    tab.click("Save")
    _ = ann.send(correct_day(id, entry(feb(1), 288), miles: 290))

    tab.click("Edit details")
    tab.type("Wind limit (Beaufort)", "7")
    _ = analyst.send(set_weather(id, feb(1), 4, 1.25))
    tab.click("Save")
    reason = "This voyage has weather, so only an analyst can change its details or terms."
    expect tab.is_visible(reason)
    tab.click("Cancel")
    expect tab.count(css(".revisions")) == 0
    expect tab.has_text(css(".promise"), "up to force 5")
    expect tab.is_visible(reason) and not tab.is_visible("Edit details")

    desk = analyst.open_tab("/voyages/{id}/details")
    desk.type("Wind limit (Beaufort)", "7")
    desk.click("Save")
    expect desk.has_text(css(".promise"), "up to force 7") and not desk.is_visible(reason)
  })
}

test "a client deletes a voyage that they opened by mistake" with scenarios, test_tabs {
  play(() => {
    ann = joined("ann")
    tab = ann.open_tab("/voyages/{logged_voyage(ann)}/details")
    tab.click("Delete voyage")
    tab.click("Delete")
    expect tab.address() == "/" and tab.is_visible("No voyages yet")
  })
}

test "an admin clears a disabled client's junk from the queue, after confirming"
    with scenarios, test_tabs {
  play(() => {
    ((ann, ann_id), (ida, _), admin) =
      (invited("ann"), invited("ida", :analyst), signed_in("admin"))
    (petrel, junk) = (weathered_voyage(ann, ida), open_voyage(ann, "Junk"))
    ann.send(Server.logbook.add(junk, entry(feb(1), 288)))
    for id in [petrel, junk] { expect not offers_delete(admin, id) }

    admin.send(Server.people.set_disabled(ann_id, true))
    expect not offers_delete(ida, junk) and not offers_delete(admin, petrel)
    tab = admin.open_tab("/voyages/{junk}/details")
    tab.click("Delete voyage")
    expect ida.send(Server.voyages.list()).voyages.size == 2
    tab.click("Delete")
    expect tab.address() == "/" and tab.texts(css(".row-link")) == ["Petrel"]
    expect tab.texts(css(".stats dt + dd"))[0] == "0"
  })
}

test "a client who becomes an analyst gets an analyst's list, and their own voyage as its client"
    with scenarios, test_tabs {
  play(() => {
    (ann, ann_id) = invited("ann")
    _ = (logged_voyage(ann), logged_voyage(joined("bo"), "Skua"))
    signed_in("admin").send(Server.people.set_role(ann_id, :analyst))
    tab = ann.open_tab("/")
    expect tab.is_visible("Hired by") and not tab.is_visible("New voyage")
    for (ship, is_own) in [("Petrel", true), ("Skua", false)] {
      tab.click(ship)
      expect tab.is_visible("Add day") == is_own and tab.is_visible("Mark as arrived") == is_own
      expect tab.is_visible("Paste weather") != is_own
      tab.back()
    }
  })
}

fn offers_delete(viewer: TestClient, id: Str) -> Bool {
  viewer.open_tab("/voyages/{id}/details").is_visible("Delete voyage")
}
