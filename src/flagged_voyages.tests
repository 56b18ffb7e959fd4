// Where the list puts the voyages that have a message.
import random
import test_tabs { BrowserTab, css }
import server/scenarios { TestClient, wait }
import ./account { joined, signed_in }
import ./history
import ./logbook
import ./main { play }
import ./samples { entry, feb, issuing, logged_voyage, open_voyage, set_weather }
import ../share/charter { Name }
import ../share/stage { Stage }

fn reported_voyage(client: TestClient, analyst: TestClient, ship: Name) -> Text {
  id = open_voyage(client, ship)
  client.send(Server.logbook.add(id, entry(feb(1), 288)))
  client.send(Server.logbook.set_arrived(id, true))
  _ = analyst.send(set_weather(id, feb(1), 3, 1))
  _ = analyst.send(issuing(analyst, id))
  id
}

fn ships(tab: BrowserTab) -> List<Text> { tab.texts(css(".row-link")) }

fn message_count(tab: BrowserTab) -> List<Text> { tab.texts(css(".flagged")) }

test "a dispute on the oldest of 30 reported voyages comes first, and so does the reply"
    with scenarios, test_tabs {
  set_time_limit(2m)
  play(() => {
    (ann, bo, analyst) = (joined("ann"), joined("bo"), signed_in("admin"))
    for ship in ["Skua", "Tern"] {
      _ = open_voyage(bo, ship)
      wait(1s)
    }

    oldest = reported_voyage(ann, analyst, "Oldest")
    for number in 2..=30 {
      wait(1s)
      _ = reported_voyage(ann, analyst, "Ship {number}")
    }

    wait(1s)
    _ = logged_voyage(ann, "Newest")
    ann.send(Server.history.send(oldest, "We dispute report 1"))
    (desk, client) = (analyst.open_tab("/"), ann.open_tab("/"))
    expect ships(desk)[..2] == ["Oldest", "Newest"]
    expect message_count(desk) == ["1 voyage has a message."]
    expect ships(client)[..2] == ["Newest", "Ship 30"] and message_count(client) == []

    analyst.send(Server.history.send(oldest, "Which day?"))
    for tab in [desk, client] { tab.reload() }
    expect ships(desk)[..4] == ["Newest", "Tern", "Skua", "Ship 30"] and message_count(desk) == []
    expect ships(client)[..3] == ["Oldest", "Newest", "Ship 30"]
    expect message_count(client) == ["1 voyage has a message."]

    other = bo.open_tab("/")
    expect ships(other) == ["Tern", "Skua"] and message_count(other) == []
  })
}

test "a search doesn't change the number of messages, and a voyage that's read goes back in place"
    with scenarios, test_tabs {
  play(() => {
    ann = joined("ann")
    skua = open_voyage(ann, "Skua")
    wait(1s)
    tern = open_voyage(ann, "Tern")
    wait(1s)
    _ = logged_voyage(ann, "Petrel")
    for id in [skua, tern] { ann.send(Server.history.send(id, "Hello")) }
    desk = signed_in("admin").open_tab("/")
    expect ships(desk) == ["Tern", "Skua", "Petrel"]
    expect message_count(desk) == ["2 voyages have a message."]

    desk.type(css("input[type=search]"), "Petrel")
    wait(1s)
    expect ships(desk) == ["Petrel"] and message_count(desk) == ["2 voyages have a message."]

    desk.visit("/voyages/{tern}?show=history")
    desk.click("Mark as read")
    desk.click("Voyages")
    expect ships(desk) == ["Skua", "Petrel", "Tern"]
    expect message_count(desk) == ["1 voyage has a message."]
  })
}

type Seed = u8 where it < 20  // Each run takes seconds.

// `flagged_for` is 0 for the client, 1 for the analyst and 2 for neither.
data Drawn { ship: Name, stage: Stage, flagged_for: Int }

test "flagged voyages come first, in the usual order, until the list is sorted by a column" (
  seed: Seed,
) with scenarios, test_tabs {
  set_time_limit(2m)
  var rng = random.new(seed)
  stages = [Stage.needs_weather, :under_way, :reported]
  names: List<Name> = ["Fulmar", "Auk", "Tern", "Gannet", "Skua", "Petrel"]
  drawn = names.map(ship => Drawn { ship, stage: stages[rng.below(3)], flagged_for: rng.below(3) })
  play(() => {
    people = [joined("ann"), signed_in("admin")]
    for voyage in drawn {
      id = match voyage.stage {
        :needs_weather => logged_voyage(people[0], voyage.ship)
        :reported => reported_voyage(people[0], people[1], voyage.ship)
        else => open_voyage(people[0], voyage.ship)
      }

      if voyage.flagged_for < 2 {
        people[1 - voyage.flagged_for].send(Server.history.send(id, "Hello"))
      }

      wait(1s)
    }

    newest_first = drawn.reversed()
    by_stage = newest_first.sorted_by(it => Int(it.stage))
    for side, usual in [newest_first, by_stage] {
      tab = people[side].open_tab("/")
      flagged = usual.filter(it => it.flagged_for == side)
      expect ships(tab)
        == (flagged + usual.filter(it => it.flagged_for != side)).map(it => Text(it.ship))
      expect message_count(tab).map(text => text.cut(' ').0.to_int() else 0)
        == [flagged.size].filter(count => count > 0)

      tab.click("Ship")
      expect ships(tab) == ["Auk", "Fulmar", "Gannet", "Petrel", "Skua", "Tern"]
      tab.reload()
      tab.click("Stage")
      expect ships(tab) == by_stage.map(it => Text(it.ship))
    }
  })
}
