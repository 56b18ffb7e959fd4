import tasks
import test_tabs { css }
import server/scenarios { wait }
import ./account { joined, signed_in }
import ./main { play }
import ./samples { correct_day, date_of, days_of, entry, feb, open_voyage, paste_rows, row_of }

test "only a voyage's client can keep its log" with scenarios {
  play(() => {
    (ann, bo, analyst) = (joined("ann"), joined("bo"), signed_in("admin"))
    (id, first) = (open_voyage(ann), entry(feb(1), 288))
    ann.send(Server.logbook.add(id, first))

    for (other, refusal) in [
      (bo, "We can't find that voyage."),
      (analyst, "Only the client can change the log."),
    ] {
      expect other.send(Server.logbook.add(id, entry(feb(2), 300))) fails e and e.message == refusal
      expect other.send(correct_day(id, first, miles: 100)) fails e and e.message == refusal
      expect other.send(Server.logbook.add_all(id, [entry(feb(2), 300)])) fails e
        and e.message == refusal
      expect other.send(Server.logbook.remove(id, Seen.of(first))) fails e and e.message == refusal
    }
  })
}

test "a date can be logged once it has begun somewhere" with scenarios {
  play(() => {
    ann = joined("ann")
    tomorrow = entry(date_of(2027, 3, 2), 288)
    adding = Server.logbook.add(open_voyage(ann), tomorrow)
    expect ann.send(adding) fails e and e.message == "2 Mar 2027 hasn't happened yet."
    wait(1h)
    ann.send(adding)
  })
}

test "of several entries for one date that are sent at once, one is kept" with scenarios {
  play(() => {
    ann = joined("ann")
    id = open_voyage(ann)
    entries = [entry(feb(1), 280), entry(feb(1), 290), entry(feb(1), 300)]
    replies = tasks.map_index(3, i => ann.post_call(Server.logbook.add(id, entries[i])))
    expect replies.count(reply => reply.contains("is already in the log")) == 2
    winner = replies.find_where(reply => reply.status() == 200) else never
    expect days_of(ann, id).map(day => day.run) == [entries[winner].run]
  })
}

test "a screen that's behind can't correct or remove a day" with scenarios {
  play(() => {
    ann = joined("ann")
    (id, first) = (open_voyage(ann), entry(feb(1), 288))
    ann.send(Server.logbook.add(id, first))
    _ = ann.send(correct_day(id, first, miles: 290))

    late = correct_day(id, first, miles: 100)
    expect ann.send(late) fails e and e.code == "changed_elsewhere"
    expect ann.send(Server.logbook.remove(id, Seen.of(first))) fails e
      and e.code == "changed_elsewhere"
    ann.send(Server.logbook.remove(id, Seen.of(entry(feb(1), 290))))
    expect ann.send(late) fails e and e.message == "1 Feb 2027 isn't in the log."
  })
}

test "several days are added all together or not at all" with scenarios {
  play(() => {
    ann = joined("ann")
    id = open_voyage(ann)
    expect ann.send(Server.logbook.add_all(id, [entry(feb(1), 288)])) == 1
    expect ann.send(Server.logbook.add_all(id, [entry(feb(2), 300), entry(feb(1), 289)])) fails e
      and e.message.starts_with("1 Feb 2027 is already in the log.")
    expect ann.send(Server.logbook.add_all(id, [entry(feb(2), 300), entry(feb(2), 301)])) fails e
      and e.message == "Two of those rows have the same date."
    expect ann.send(Server.logbook.add_all(id, [entry(feb(1), 288), entry(feb(2), 300)])) == 1
  })
}

test "a voyage can have 366 days, and no more" with scenarios {
  play(() => {
    ann = joined("ann")
    id = open_voyage(ann)
    year = List.filled_by(366, i => entry(feb(1).plus_days(-i) else never, 288))
    expect ann.send(Server.logbook.add_all(id, year + [entry(feb(2), 288)])) fails e
      and e.message.contains("at most 366 days")
    expect ann.send(Server.logbook.add_all(id, year)) == 366
    expect ann.send(Server.logbook.add_all(id, year)) == 0
    expect ann.send(Server.logbook.add_all(id, [entry(feb(2), 288)])) fails e
      and e.message.contains("at most 366 days")
    expect ann.send(Server.logbook.add(id, entry(feb(2), 288))) fails e
      and e.message.contains("at most 366 days")
  })
}

// ## Through the page

test "a client logs two days, corrects one and removes the other" with scenarios, test_tabs {
  play(() => {
    ann = joined("ann")
    tab = ann.open_tab("/voyages/{open_voyage(ann)}")
    expect tab.is_visible("No days have been logged yet.")
    tab.type("Date", "2027-02-01")
    tab.type("Distance (nautical miles)", "162")
    tab.type("Hours at sea", "12")
    tab.click("Add day")

    tab.type("Distance (nautical miles)", "1240")
    tab.click("Add day")
    expect tab.has_text(css("body"), "That's over 50 knots.")
    tab.type("Distance (nautical miles)", "288")
    tab.click("Add day")
    expect row_of(tab, 1)[..4] == ["1 Feb 2027", "162.0", "12.00", "13.50"]
    expect row_of(tab, 2)[..4] == ["2 Feb 2027", "288.0", "24.00", "12.00"]

    tab.click("Correct 2 Feb 2027")
    tab.type("Miles sailed", "300")
    tab.click("Save")
    tab.click("Correct 1 Feb 2027")
    tab.click("Remove this day")
    tab.click("Remove")
    expect row_of(tab, 1)[..4] == ["2 Feb 2027", "300.0", "24.00", "12.50"]
  })
}

test "a day is logged once, whatever the network does" with scenarios, test_tabs {
  set_time_limit(120s)
  play(() => {
    ann = joined("ann")
    id = open_voyage(ann)
    tab = ann.open_tab("/voyages/{id}")
    tab.type("Date", "2027-02-01")
    tab.type("Distance (nautical miles)", "288")
    tab.set_network(each(:lost_request(1), :lost_reply(1), :repeat(5s)))
    tab.click("Add day")
    wait(45s)
    expect days_of(ann, id).size == 1 and tab.value("Date") == "2027-02-02"
    expect not tab.has_text(css("body"), "already in the log")
  })
}

test "days are put in order, and the dates that the log skips are pointed out"
    with scenarios, test_tabs {
  play(() => {
    ann = joined("ann")
    id = open_voyage(ann)
    for day in [10, 1, 4, 2] { ann.send(Server.logbook.add(id, entry(feb(day), 288))) }
    tab = signed_in("admin").open_tab("/voyages/{id}")
    expect tab.is_visible("The log has nothing for 3 Feb 2027, 5 Feb 2027 to 9 Feb 2027.")
    expect row_of(tab, 4)[0] == "10 Feb 2027" and not tab.is_visible("Add day")
  })
}

test "a mistyped year is refused, whether it's typed or pasted" with scenarios, test_tabs {
  play(() => {
    ann = joined("ann")
    id = open_voyage(ann)
    tab = ann.open_tab("/voyages/{id}")
    tab.type("Distance (nautical miles)", "288")
    for (date, reason) in [
      ("0026-12-04", "Enter the year in full."),  // The field stops this one before it's sent.
      ("1999-12-31", "31 Dec 1999 is before 2000. Check the year."),
    ] {
      tab.type("Date", date)
      tab.click("Add day")
      expect tab.is_visible(reason)
      typo = entry(time.Date.parse(date) else never, 288)
      expect ann.send(Server.logbook.add(id, typo)) fails e
        and e.message.ends_with("Check the year.")
    }

    tab.type("Date", "2000-01-01")
    tab.click("Add day")
    paste_rows(tab, "Paste days", "2027-02-04,300,24\n0027-02-05,300,24")
    expect tab.has_text(css("dialog"), "5 Feb 0027 is before 2000. Check the year.")
    expect days_of(ann, id).map(day => "{day.date}") == ["2000-01-01"]
  })
}
