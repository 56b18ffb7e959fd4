import test_tabs { css, open_tab }
import server/scenarios { anonymous, kill, start, wait }
import ./account { join_by_form, joined, signed_in }
import ./main { play }
import ./samples { sample_charter }

test "a client lists their own voyages, and an analyst everyone's" with scenarios {
  play(() => {
    (ann, bo, admin) = (joined("ann"), joined("bo"), signed_in("admin"))
    _ = ann.send(Server.voyages.open(sample_charter("Petrel")))
    wait(1m)
    _ = bo.send(Server.voyages.open(sample_charter("Fulmar")))

    listing = Server.voyages.list()
    expect ann.send(listing).voyages.map(it => it.client) == ["ann"]
    expect admin.send(listing).voyages.map(it => it.client) == ["bo", "ann"]
    expect anonymous().send(listing) fails e and e.kind is :signed_out
    expect admin.send(Server.voyages.open(sample_charter())) fails e
      and e.message == "Only a client can open a voyage."
  })
}

test "a voyage is opened once, even if it's sent again after the server is killed" with scenarios {
  play(() => {
    ann = joined("ann")
    same_call = ann.with_header("idempotency-key", "k1")
    id = same_call.send(Server.voyages.open(sample_charter()))
    kill()
    start([])
    expect same_call.send(Server.voyages.open(sample_charter())) == id
    expect ann.send(Server.voyages.list()).voyages.size == 1
  })
}

// ## Through the page

test "a client opens a voyage, and a sign-out clears every tab" with scenarios, test_tabs {
  play(() => {
    tab = open_tab("/")
    join_by_form(tab, "ann")
    expect tab.is_visible("No voyages yet")
    tab.click("New voyage")
    tab.type("Ship", "Petrel")
    tab.type("Hired by", "Northgate Grain")
    tab.type("From", "Santos")
    tab.type("To", "Rotterdam")
    tab.type("Promised speed (knots)", "130")
    tab.type("Wind limit (Beaufort)", "4")
    tab.type("Wave limit (meters)", "1.25")
    tab.click("Open voyage")
    expect tab.is_visible("Enter a speed from 1 to 50 knots.")
    tab.type("Promised speed (knots)", "13")
    tab.click("Open voyage")
    expect tab.is_visible("Petrel")
    expect tab.is_visible("Promised 13.00 knots in winds up to force 4 and waves up to 1.25 m.")

    open_tab("/").click("Sign out")
    expect tab.is_visible("Sign in") and not tab.is_visible("Petrel")
  })
}
