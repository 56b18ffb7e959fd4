import calls { Edit, Seen }
import random
import tasks
import test_tabs { css }
import server/scenarios { TestClient, becomes_true, kill, start, wait }
import ../share/charter { Charter, Terms }
import ../share/days { Weather }
import ./account { joined, signed_in }
import ./logbook
import ./main { play }
import ./people { invited }
import ./samples {
  correct_day, correct_weather, entry, feb, issuing, open_voyage, sample_charter, set_weather,
  weathered_voyage,
}
import ./voyages

test "every change is recorded, with what it replaced" with scenarios {
  play(() => {
    (ann, analyst) = (joined("ann"), signed_in("admin"))
    id = open_voyage(ann)
    var amended = sample_charter()
    amended.terms.max_wind = 5
    amended.terms.daily_hire = none

    _ = ann.send(Server.voyages.amend(id, Edit.of(sample_charter(), amended)))
    ann.send(Server.logbook.add(id, entry(feb(1), 288)))
    _ = ann.send(correct_day(id, entry(feb(1), 288), miles: 280, hours: 23))
    _ = analyst.send(set_weather(id, feb(1), 6, 2))
    _ = analyst.send(correct_weather(analyst, id, feb(1), Weather { wind: 3, waves: 1 }))
    for _ in 0..2 { ann.send(Server.logbook.set_arrived(id, true)) }
    _ = analyst.send(issuing(analyst, id))
    ann.send(Server.logbook.remove(id, Seen.of(entry(feb(1), 280, 23))))

    expect ann.send(Server.history.list(id)).reversed().map(event => event.text) == [
      "Opened the voyage.",
      "Changed the wind limit from force 4 to force 5.",
      "Changed the daily hire from $18,000 to none.",
      "Logged 1 Feb 2027: 288.0 nm in 24.00 h.",
      "Changed 1 Feb 2027 from 288.0 nm in 24.00 h to 280.0 nm in 23.00 h.",
      "Entered the weather on 1 Feb 2027: force 6 with 2.00 m waves.",
      "Changed the weather on 1 Feb 2027 from force 6 with 2.00 m waves to force 3 with 1.00 m waves.",
      "Marked the ship as arrived.",
      "Issued report 1.",
      "Removed 1 Feb 2027, which had 280.0 nm in 23.00 h.",
    ]
  })
}

test "each part of an amendment is recorded, and a save that changes nothing isn't" with scenarios {
  play(() => {
    (ann, analyst) = (joined("ann"), signed_in("admin"))
    id = weathered_voyage(ann, analyst)
    earlier = ann.send(Server.history.list(id)).size
    _ = analyst.send(Server.voyages.amend(id, Edit.of(sample_charter(), sample_charter())))
    _ = ann.send(correct_day(id, entry(feb(1), 288), miles: 288))
    _ = analyst.send(correct_weather(analyst, id, feb(2), Weather { wind: 7, waves: 3.5 }))

    terms = Terms { speed: 12.5, max_wind: 5, max_waves: 2, daily_hire: 9_000 }
    other = Charter { ship: "Skua", company: "Ore Co", from_port: "Lulea", to_port: "Hull", terms }
    _ = analyst.send(Server.voyages.amend(id, Edit.of(sample_charter(), other)))
    expect ann.send(Server.history.list(id)).reversed()[earlier..].map(event => event.text) == [
      "Changed the ship from Petrel to Skua.",
      "Changed the company from Northgate Grain to Ore Co.",
      "Changed the port of departure from Santos to Lulea.",
      "Changed the port of arrival from Rotterdam to Hull.",
      "Changed the promised speed from 13.00 kn to 12.50 kn.",
      "Changed the wind limit from force 4 to force 5.",
      "Changed the wave limit from 1.25 m to 2.00 m.",
      "Changed the daily hire from $18,000 to $9,000.",
    ]
  })
}

test "an analyst can't put their changes in another's name by renaming themselves" with scenarios {
  play(() => {
    (ann, (ida, _)) = (joined("ann"), invited("ida", :analyst))
    id = weathered_voyage(ann, ida)
    _ = ida.send(Server.account.rename(Edit.of("ida", "Admin")))
    expect ann.send(Server.history.list(id))[0].author == "ida"
  })
}

test "a name that was borrowed for one change is shown with its author's own"
    with scenarios, test_tabs {
  play(() => {
    (ann, (ida, _)) = (joined("ann"), invited("ida", :analyst))
    _ = ida.send(Server.account.rename(Edit.of("ida", "Admin")))
    id = weathered_voyage(ann, ida)
    _ = ida.send(Server.account.rename(Edit.of("Admin", "ida")))
    tab = ann.open_tab("/voyages/{id}?show=history")
    expect tab.texts(css(".history small"))[0].starts_with("Admin, now called ida (analyst), ")
  })
}

test "a client questions a figure, and the analyst is shown that it needs a reply"
    with scenarios, test_tabs {
  play(() => {
    ann = joined("ann")
    client = ann.open_tab("/voyages/{open_voyage(ann)}")
    client.click("Messages (0) and changes")
    client.type("Message", "Was it really force 7?")
    client.click("Send")

    desk = signed_in("admin").open_tab("/")
    expect desk.is_visible("Message")
    desk.click("Petrel")
    desk.click("Read message")
    expect desk.is_visible("Messages (1) and changes")
    desk.type("Message", "Yes, by two buoys.")
    desk.click("Send")
    expect becomes_true(
      15s,
      () => client.texts(css(".message")) == ["Yes, by two buoys.", "Was it really force 7?"],
    )
    expect client.texts(css(".history small"))[0].starts_with("Admin (analyst), 1 Mar 2027")

    desk.visit("/")
    client.visit("/")
    expect not desk.is_visible("Message") and client.is_visible("Message")
  })
}

fn is_flagged(viewer: TestClient, id: Str) -> Bool {
  viewer.send(Server.voyages.one(id)).has_message
}

test "a message stays flagged while the other side gets on with its work" with scenarios {
  play(() => {
    (ann, analyst) = (joined("ann"), signed_in("admin"))
    id = weathered_voyage(ann, analyst)
    ann.send(Server.history.send(id, "wait, day 2 is wrong"))
    _ = analyst.send(correct_weather(analyst, id, feb(3), Weather { wind: 3, waves: 0.5 }))
    _ = analyst.send(issuing(analyst, id))
    expect is_flagged(analyst, id)
  })
}

test "Mark as read covers just the messages on its screen, for the whole firm, and lasts"
    with scenarios, test_tabs {
  play(() => {
    (ann, analyst, (ida, _)) = (joined("ann"), signed_in("admin"), invited("ida", :analyst))
    id = open_voyage(ann)
    ann.send(Server.history.send(id, "First"))
    expect not ann.open_tab("/voyages/{id}?show=history").is_visible("Mark as read")
    desk = analyst.open_tab("/voyages/{id}?show=history")
    desk.set_network(:late_request(5s), only: "mark_read")
    expect desk.texts(css(".message")) == ["First"]
    desk.click("Mark as read")
    ann.send(Server.history.send(id, "Second"))
    wait(20s)
    expect desk.texts(css(".message")) == ["Second", "First"] and is_flagged(ida, id)

    desk.click("Mark as read")
    expect not desk.is_visible("Mark as read")
    kill()
    start([])
    for viewer in [analyst, ida, ann] { expect not viewer.open_tab("/").is_visible("Message") }
  })
}

test "nobody can mark a message before it's sent, or on another's voyage" with scenarios {
  play(() => {
    (ann, analyst) = (joined("ann"), signed_in("admin"))
    id = open_voyage(ann)
    ann.send(Server.history.send(id, "Hello"))
    expect analyst.send(Server.history.mark_read(id, 3)) fails e and e.kind is :invalid
    expect joined("bo").send(Server.history.mark_read(id, 2)) fails e and e.kind is :not_found
    expect is_flagged(analyst, id)
  })
}

test "of marks that are sent at once, the one from the newest screen stands" with scenarios {
  play(() => {
    (ann, analysts) = (joined("ann"), [signed_in("admin"), invited("ida", :analyst).0])
    id = open_voyage(ann)
    for text in ["First", "Second"] { ann.send(Server.history.send(id, text)) }
    numbers = each([2, 3], [3, 2])
    _ = tasks.map_index(2, i => analysts[i].post_call(Server.history.mark_read(id, numbers[i])))
    expect not is_flagged(analysts[0], id)
  })
}

test "a side is flagged exactly while it has a message that it hasn't answered or marked" (
  seed: u16,
) with scenarios {
  set_time_limit(3m)
  play(() => {
    people = [joined("ann"), signed_in("admin")]
    id = weathered_voyage(people[0], people[1])
    var rng = random.new(seed), unread: List<List<Int>> = [[], []]
    for turn in 0..60 {
      side = rng.below(2)
      (person, count) = (people[side], people[side].send(Server.history.list(id)).size)
      match rng.below(3) {
        0 => {
          person.send(Server.history.send(id, "Hello"))
          unread[side].clear()
          unread[1 - side].push(count + 1)
        }
        1 => {
          through = count - rng.below(3)
          person.send(Server.history.mark_read(id, through))
          unread[side].retain(number => number > through)
        }
        _ if side == 0 => person.send(Server.logbook.set_arrived(id, turn % 2 == 0))
        else => _ = person.send(issuing(person, id, "{turn}"))
      }

      expect people.map(viewer => is_flagged(viewer, id)) == unread.map(it => not it.is_empty())
    }
  })
}
