import calls { Edit, Seen }
import server/access_test { Customer }
import server/scenarios { TestClient, anonymous, checkpoint }
import server/two_worlds
import ../share/days { Weather }
import ./account { joined, mailed_code, signed_in }
import ./history
import ./logbook
import ./main { play }
import ./other_voyages
import ./people { invited }
import ./reports
import ./reset
import ./samples {
  bring_back, correct_day, entry, feb, issuing, logged_voyage, open_voyage, set_aside, set_current,
  set_weather, weathered_voyage,
}
import ./voyages
import ./weather { WeatherEntry }

// This fails if a user can see or change what's another's, or use what's only for staff. It finds
// each export by itself.
test "each route keeps users apart" with scenarios {
  set_time_limit(5m)
  access_test.run(play, set_up_users, [
    :shared("/_calls/account/join"),
    :shared("/_calls/reset/*"),
  ])
}

// The test above lets a `:shared` route send anything. This one plays a scene twice, changing only
// a secret, and fails if any route then sends an outsider something different.
test "only staff can tell what a member's email address is" with scenarios {
  set_time_limit(5m)
  two_worlds.run(play, worlds => {
    (admin, (bo, _)) = (signed_in("admin"), invited("bo"))
    _ = worlds.secretly_either(
      owner: admin,
      outsiders: [bo, anonymous()],
      () => admin.post_call(Server.people.invite("Ann", "ann@example.com", :client)),
      () => admin.post_call(Server.people.invite("Ann", "amy@example.com", :client)),
    )

    try_each_change(bo, logged_voyage(bo))
  })
}

test "a client can't tell what's in another's voyage" with scenarios {
  set_time_limit(5m)
  two_worlds.run(play, worlds => {
    (ann, bo, analyst) = (joined("ann"), joined("bo"), signed_in("admin"))
    id = open_voyage(ann)
    _ = worlds.secretly(owner: ann, outsiders: [bo, anonymous()], () => {
      ann.send(Server.logbook.add(id, entry(feb(1), 288)))
      _ = analyst.send(set_weather(id, feb(1), 3, 1))
      _ = analyst.send(set_aside(id, feb(1), "Canal"))
      _ = analyst.send(issuing(analyst, id, "Foul hull"))
      _ = open_voyage(ann, "Skua")
      _ = ann.send(correct_day(id, entry(feb(1), 288), miles: 200))
      ann.send(Server.history.mark_read(id, 4))
      ann.post_call(Server.history.send(id, "We mean to claim"))
    })

    try_each_change(bo, id)
    try_each_change(bo, logged_voyage(bo))

    // Bo's ship has the same name as Ann's.
    _ = bo.post_call(Server.other_voyages.list(weathered_voyage(bo, analyst)))

    // An analyst can read both voyages, so a change of theirs could copy from one to the other.
    sail_and_report(bo, analyst, "Fulmar")

    // This is for another account, since a new password would sign Bo out.
    _ = joined("cy")
    since = checkpoint()
    bo.send(Server.reset.send_link("cy@example.com"))
    code = mailed_code("cy", since)
    for outsider in [bo, anonymous()] {
      _ = outsider.post_call(Server.reset.set_password(code, "another-password"))
    }
  })
}

// two_worlds can't make up valid arguments for these calls, but it compares their replies.
fn try_each_change(client: TestClient, id: Str) {
  first = entry(feb(1), 288)
  own = client.send(Server.voyages.one(open_voyage(client)))
  basis = Seen.of(reports.Basis { figures: own.figures, earlier_reports: 0 })
  _ = client.post_call(Server.logbook.add(id, first))
  _ = client.post_call(Server.logbook.add_all(id, [first]))
  _ = client.post_call(correct_day(id, first, miles: 300))
  _ = client.post_call(Server.logbook.remove(id, Seen.of(first)))
  _ = client.post_call(set_weather(id, feb(1), 3, 1))
  pasted = WeatherEntry { date: feb(1), weather: Weather { wind: 3, waves: 1, current: 0.5 } }
  _ = client.post_call(Server.weather.add_all(id, [pasted]))
  _ = client.post_call(set_aside(id, feb(1), "Canal"))
  _ = client.post_call(bring_back(id, feb(1), "Canal"))
  _ = client.post_call(Server.reports.issue(id, basis, ""))
  for through in [1, 4] { _ = client.post_call(Server.history.mark_read(id, through)) }
}

// This gives the access test an example of each call that it can't make up.
fn sail_and_report(client: TestClient, analyst: TestClient, name: Str) {
  id = weathered_voyage(client, analyst, name)
  _ = client.send(Server.logbook.add_all(id, [entry(feb(4), 300), entry(feb(5), 300)]))
  _ = client.send(correct_day(id, entry(feb(4), 300), miles: 310))
  client.send(Server.logbook.remove(id, Seen.of(entry(feb(5), 300))))
  calm = WeatherEntry { date: feb(4), weather: Weather { wind: 2, waves: 1, current: 0.5 } }
  _ = analyst.send(Server.weather.add_all(id, [calm]))
  _ = analyst.send(set_current(analyst, id, feb(1), -0.5))
  for day in [1, 2] {
    _ = analyst.send(set_aside(id, feb(day), "Waiting for {name}"))
  }

  analyst.send(bring_back(id, feb(1), "Waiting for {name}"))
  charter = analyst.send(Server.voyages.one(id)).figures.charter
  var faster = copy charter
  faster.terms.speed = 14
  faster.terms.margin = 0.5
  _ = analyst.send(Server.voyages.amend(id, Edit.of(charter, faster)))
  analyst.send(Server.history.send(id, "To {name}"))
  client.send(Server.history.mark_read(id, client.send(Server.history.list(id)).size))
  client.send(Server.logbook.remove(id, Seen.of(entry(feb(4), 310))))
  _ = analyst.send(issuing(analyst, id, "For {name}"))
}

// List what a lower role may use after `except`, so that a route that's added later is refused too.
const only_for_admins = """
  /_calls/people/* except /_calls/people/list /_calls/people/invite /_calls/people/withdraw
  /_calls/people/set_disabled
  """

// This is called for each of two users, on one server. If the test can't make an export work, it
// prints a line to add here, and a release waits for that.
fn set_up_users(name: Str) -> Customer {
  (user, signed_out, admin) = (joined(name), joined("old-{name}"), signed_in("admin"))
  expect signed_out.post("/_calls/sign_out", "").status() == 204
  ((clerk, _), (leaver, leaver_id)) =
    (invited("clerk-{name}", :analyst), invited("left-{name}", :analyst))
  sail_and_report(user, admin, name)
  Customer {
    people: [user],
    staff: [copy admin, copy clerk],  // They may see every user's data.
    staff_only: [
      "/_calls/people/*", "/_calls/weather/*", "/_calls/reports/issue", "/_calls/voyages/may_clear",
      "/_calls/unfair_days/*",
    ],
    refused: [(signed_out, "/_calls/account/my_name"), (clerk, only_for_admins)],
    leavers: [(leaver, admin.new_call(Server.people.set_disabled(leaver_id, true)))],
  }
}
