import calls { Edit, Seen }
import tasks
import test_tabs
import server/scenarios { Reply, TestClient }
import ./account { joined, signed_in }
import ./history
import ./logbook
import ./main { play }
import ./samples {
  correct_day, entry, feb, logged_voyage, open_voyage, sample_charter, set_weather,
}
import ./voyages

// Tries to send 1.6 MB of messages, and returns how many of the 200 were accepted.
fn flood(sender: TestClient, id: Str) -> Int {
  longest = Server.history.send(id, "🌊".repeat(2_000))
  List.filled_by(200, _ => sender.post_call(longest).status()).count(status => status == 200)
}

test "a client can't send messages without end, and their flood stops nobody else"
    with scenarios, test_tabs {
  set_time_limit(2m)
  play(() => {
    (ann, bo, analyst) = (joined("ann"), joined("bo"), signed_in("admin"))
    id = open_voyage(ann)
    expect flood(ann, id) == 121
    expect flood(bo, open_voyage(bo)) == 121
    analyst.send(Server.history.send(id, "🌊".repeat(2_000)))

    tab = ann.open_tab("/voyages/{id}?show=history")
    tab.type("Message", "🌊".repeat(2_000))
    tab.click("Send")
    expect tab.is_visible(history_is_full)
    tab.click("Mark as read")
    expect not ann.send(Server.voyages.one(id)).has_message
    ann.send(Server.voyages.delete(id, Seen.of(ann.send(Server.voyages.one(id)).figures)))
  })
}

test "an analyst's entries have no limit, and don't use up the client's room" with scenarios {
  set_time_limit(2m)
  play(() => {
    ann = joined("ann")
    id = open_voyage(ann)
    expect flood(signed_in("admin"), id) == 200
    expect flood(ann, id) == 121
  })
}

test "a client can't open voyages without end, even at once, but can as the firm begins them"
    with scenarios {
  set_time_limit(2m)
  play(() => {
    (ann, opening) = (joined("ann"), Server.voyages.open(sample_charter()))
    first = logged_voyage(ann)
    statuses = tasks.map_index(200, _ => ann.post_call(opening).status())
    expect statuses.count(it => it == 200) == 49 and statuses.count(it => it == 409) == 151
    _ = open_voyage(joined("bo"))

    _ = signed_in("admin").send(set_weather(first, feb(1), 2, 1))
    _ = ann.send(opening)
    expect ann.send(opening) fails e and e.message == too_many_waiting
  })
}

type Change = message | amend | log | paste | correct | relog | arrive

// Each turn changes something, on a `logged_voyage` that has had the turns before it.
fn Change.make(self, client: TestClient, id: Str, turn: Int) -> Reply {
  (was, now) = (turn % 2, 1 - turn % 2)
  charters = [sample_charter(), sample_charter("Skua")]
  firsts = [entry(feb(1), 288), entry(feb(1), 300)]
  earlier = entry(feb(1).plus_days(-1 - turn) else never, 288)
  match self {
    :message => client.post_call(Server.history.send(id, "?"))
    :amend => client.post_call(Server.voyages.amend(id, Edit.of(charters[was], charters[now])))
    :log => client.post_call(Server.logbook.add(id, earlier))
    :paste => client.post_call(Server.logbook.add_all(id, [earlier]))
    :correct => client.post_call(correct_day(id, firsts[was], miles: firsts[now].run.miles))
    :relog if was == 0 => client.post_call(Server.logbook.remove(id, Seen.of(entry(feb(1), 288))))
    :relog => client.post_call(Server.logbook.add(id, entry(feb(1), 288)))
    :arrive => client.post_call(Server.logbook.set_arrived(id, now == 1))
  }
}

test "whichever change a client repeats, it's refused in the end" with scenarios {
  set_time_limit(3m)
  play(() => {
    ann = joined("ann")
    id = logged_voyage(ann)
    _ = flood(ann, id)
    change = Change.all[each(0..Change.all.size)]
    statuses = List.filled_by(100, turn => change.make(ann, id, turn).status())
    expect statuses.first_where(status => status != 200) == 409
  })
}
