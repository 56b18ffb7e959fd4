// An analyst types weather without looking up, whatever the line and the other analysts are doing.
import calls { Seen }
import random
import test_server
import test_tabs { BrowserTab, css }
import server/scenarios { TestClient, wait }
import ../share/charter { Terms }
import ../share/days { Weather, day_name }
import ../share/measures { Knots, Meters }
import ./account { joined, signed_in }
import ./logbook
import ./main { play }
import ./people { invited }
import ./samples {
  change_terms, correct_weather, days_of, entry, feb, key_figures, logged_voyage, set_weather,
  steady_voyage, weathered_voyage,
}
import ./history

// Presses keys such as "3 Tab 0.5 Enter" wherever the focus is, with `gap` after each.
fn type_keys(tab: BrowserTab, keys: Str, gap: Duration = 250ms) {
  for word in keys.words() {
    is_named = word is "Tab" | "Enter"
    presses: List<Text> = if is_named {
      [word.lower_ascii()]
    } else {
      word.bytes.map(c => "{Char(c)}")
    }

    for key in presses {
      tab.press(key)
      wait(gap)
    }
  }
}

fn weather_of(viewer: TestClient, id: Str) -> List<Weather?> {
  days_of(viewer, id).map(day => day.weather)
}

test "three days that are typed straight through are saved as typed, however slow the replies"
    with scenarios, test_tabs {
  play(() => {
    (ann, analyst) = (joined("ann"), signed_in("admin"))
    id = steady_voyage(ann, 4)
    desk = analyst.open_tab("/voyages/{id}")
    delay = each(600ms, 100ms, 700ms, 900ms, 1100ms, 1600ms)
    desk.click("Enter weather")
    for keys in ["3 Tab 1 Tab 0.2 Enter", "7 Tab 3 Tab 0.5 Enter", "4 Tab 1 Tab 0.3 Enter"] {
      desk.set_network(:late_reply(delay))
      type_keys(desk, keys)
    }

    wait(10s)
    expect weather_of(ann, id) == [
      Weather { wind: 3, waves: 1, current: 0.2 },
      Weather { wind: 7, waves: 3, current: 0.5 },
      Weather { wind: 4, waves: 1, current: 0.3 },
      none,
    ]
    expect desk.texts(css("dialog h2")) == ["The weather on 4 Feb 2027"]
  })
}

test "a day that's logged while the form is open waits for the next time that it's opened"
    with scenarios, test_tabs {
  play(() => {
    (ann, analyst) = (joined("ann"), signed_in("admin"))
    id = logged_voyage(ann)
    desk = analyst.open_tab("/voyages/{id}")
    desk.click("Enter weather")
    ann.send(Server.logbook.add(id, entry(feb(4), 300)))
    wait(3s)
    type_keys(desk, "3 Tab 1 Enter 7 Tab 3 Enter 4 Tab 1 Enter")
    expect weather_of(ann, id) == [
      Weather { wind: 3, waves: 1 },
      Weather { wind: 7, waves: 3 },
      Weather { wind: 4, waves: 1 },
      none,
    ]
    expect desk.count(css("dialog")) == 0 and desk.is_visible("1 day awaiting weather")
    desk.click("Enter weather")
    expect desk.texts(css("dialog h2")) == ["The weather on 4 Feb 2027"]
  })
}

// Each run takes seconds, and each seed is tried with every case.
type Seed = u8 where it < 6

fn random_weather(edit rng: random.Rng) -> Weather {
  current = if rng.below(4) == 0 { none } else { some(Knots.units(rng.below(1_001) - 500)) }
  Weather { wind: rng.below(13), waves: Meters.units(rng.below(501)), current }
}

fn keys_for(weather: Weather) -> Text {
  current = weather.current.map(knots => "Tab {knots}") else ""
  "{weather.wind} Tab {weather.waves} {current} Enter"
}

// What can go wrong on one day.
table Mishap      | stops_typing: Bool {
  slow_request    | false
  lost_reply      | false
  never_arrives   | true
  day_removed     | true
  mistyped        | true
  figure_left_out | true
  enter_left_out  | true
}

test "each day is saved as typed, or else nothing is from there on until the analyst starts again" (
  seed: Seed,
) with scenarios, test_tabs {
  set_time_limit(3m)
  var rng = random.new(seed)
  meant = List.filled_by(4, _ => random_weather(edit rng))
  (gap, delay) = (Duration.from_ms(rng.below(300)), Duration.from_ms(rng.below(3_000)))
  (mishap, unlucky) = (Mishap.all[each(0..Mishap.all.size)], 1 + rng.below(2))
  (date, all_saved) = (feb(unlucky + 1), meant.map(weather => some(weather)))
  play(() => {
    (ann, analyst) = (joined("ann"), signed_in("admin"))
    id = steady_voyage(ann, 4)
    logged = entry(date, 312)
    desk = analyst.open_tab("/voyages/{id}")
    desk.click("Enter weather")
    desk.set_network(:late_reply(delay))
    type_keys(desk, keys_for(meant[0]), gap)

    var keys = meant.map(weather => keys_for(weather))
    match mishap {
      :slow_request => desk.set_network(:late_request(delay), only: "{date}")
      :lost_reply => desk.set_network(:lost_reply(1), only: "{date}")
      :never_arrives => desk.set_network(:lost_request(test_server.every_time), only: "{date}")
      :day_removed => ann.send(Server.logbook.remove(id, Seen.of(logged)))
      :mistyped => keys[unlucky] = "33 Tab 1 Enter"
      :figure_left_out => keys[unlucky] = "3 Enter"
      :enter_left_out => keys[unlucky] = "3 Tab 1 Tab 0.2"
    }

    type_keys(desk, keys[1..].join(" "), gap)
    wait(if mishap is :never_arrives { 1m } else { 10s })
    if mishap.stops_typing {
      desk.set_network(:ok)
      type_keys(desk, "Enter 5 Tab Enter 5 Tab 2 Enter Tab Tab Tab Enter 5 Tab 2 Enter", gap)
      expect desk.texts(css("dialog h2")) == ["Saving stopped at {day_name(date)}"]
      if mishap is :day_removed { ann.send(Server.logbook.add(id, logged)) }
      expect weather_of(ann, id) == all_saved[..unlucky] + List<Weather?>.filled(4 - unlucky, none)

      wait(2s)
      first = if mishap is :day_removed { unlucky + 1 } else { unlucky }
      desk.click("Start again from {day_name(feb(first + 1))}")
      type_keys(desk, meant[first..].map(weather => keys_for(weather)).join(" "), gap)
    }

    var expected = copy all_saved
    if mishap is :day_removed { expected[unlucky] = none }
    expect weather_of(ann, id) == expected
    expect desk.count(css("dialog")) == 0
    expect mishap.stops_typing or desk.texts(css("#notices > *")) == []
  })
}

test "the next day's figures never finish a day that didn't fit" with scenarios, test_tabs {
  play(() => {
    (ann, analyst) = (joined("ann"), signed_in("admin"))
    id = steady_voyage(ann, 2)
    desk = analyst.open_tab("/voyages/{id}")
    (keys, needed) = each(
      ("3", "a wave height from 0 to 30 meters"),
      ("", "a whole Beaufort force from 0 to 12"),
      ("3 Tab 1 Tab -", "a current from -5 to 5 knots, or none"),
    )
    desk.click("Enter weather")
    type_keys(desk, "{keys} Enter 2 Tab 1 Enter")
    expect weather_of(ann, id) == [none, none]
    expect desk.has_text(
      css("dialog [role=alert]"),
      "That day wasn't saved, since it needs {needed}.",
    )
  })
}

test "a stop waits for the saves that are on their way, and moves back if one of them fails"
    with scenarios, test_tabs {
  play(() => {
    (ann, analyst) = (joined("ann"), signed_in("admin"))
    id = logged_voyage(ann)
    desk = analyst.open_tab("/voyages/{id}")
    desk.click("Enter weather")
    desk.set_network(:late_request(5s))
    type_keys(desk, "3 Tab 1 Enter 7 Tab 3 Enter 33 Enter")
    expect desk.texts(css("dialog h2, dialog [role=status]")) == ["Saving the weather…"]
    ann.send(Server.logbook.remove(id, Seen.of(entry(feb(1), 288))))
    wait(1m)
    expect desk.is_visible("Saving stopped at 1 Feb 2027")
    expect desk.is_focused("Start again from 2 Feb 2027") and weather_of(ann, id) == [none, none]
  })
}

test "a correction that doesn't fit is put right in its form" with scenarios, test_tabs {
  play(() => {
    (ann, analyst) = (joined("ann"), signed_in("admin"))
    id = weathered_voyage(ann, analyst)
    desk = analyst.open_tab("/voyages/{id}")
    desk.click("Set the weather on 1 Feb 2027")
    desk.type("Wind (Beaufort force)", "33")
    desk.click("Save")
    expect desk.is_visible("Enter a Beaufort force from 0 to 12.")
    expect desk.value("Wind (Beaufort force)") == "33"
    expect weather_of(ann, id)[0] == Weather { wind: 4, waves: 1.25 }

    desk.type("Wind (Beaufort force)", "3")
    desk.click("Save")
    expect weather_of(ann, id)[0] == Weather { wind: 3, waves: 1.25 }
  })
}

test "once saving has stopped, Tab stays among the answers, and Escape isn't one"
    with scenarios, test_tabs {
  play(() => {
    desk = signed_in("admin").open_tab("/voyages/{logged_voyage(joined("ann"))}")
    desk.click("Enter weather")
    type_keys(desk, "3 Enter")
    for _ in 0..2 {
      expect desk.is_focused("Start again from 1 Feb 2027")
      desk.press("tab")
      expect desk.is_focused("Close")
      desk.press("tab")
    }

    desk.press("escape")
    expect desk.is_visible("Saving stopped at 1 Feb 2027")
    desk.click("Close")
    expect desk.count(css("dialog")) == 0
  })
}

test "a figure that misses its field stops the typing, and Space starts it again"
    with scenarios, test_tabs {
  play(() => {
    (ann, analyst) = (joined("ann"), signed_in("admin"))
    id = steady_voyage(ann, 2)
    desk = analyst.open_tab("/voyages/{id}")
    desk.click("Enter weather")
    desk.focus("Cancel")
    type_keys(desk, "7")
    expect desk.texts(css("dialog [role=alert] p")) == [
      "That day wasn't saved, since a “7” missed its fields. Nothing that you typed after that was saved.",
    ]
    type_keys(desk, "Tab 3 Tab 0.5 Enter")
    desk.press("space")
    type_keys(desk, "7 Tab 3 Enter")
    expect weather_of(ann, id) == [Weather { wind: 7, waves: 3 }, none]
  })
}

test "an analyst who leaves before a save fails is still told where to start again"
    with scenarios, test_tabs {
  play(() => {
    (ann, analyst) = (joined("ann"), signed_in("admin"))
    id = steady_voyage(ann, 4)
    desk = analyst.open_tab("/")
    desk.click("Petrel")
    desk.click("Enter weather")
    ann.send(Server.logbook.remove(id, Seen.of(entry(feb(3), 312))))

    desk.set_network(:late_reply(1500ms))
    type_keys(desk, "3 Tab 1 Enter", gap: 0ms)
    desk.set_network(:late_reply(1500ms))
    type_keys(desk, "7 Tab 3 Enter 4 Tab 1 Enter", gap: 0ms)
    goes_back = each(true, false)
    if goes_back { desk.back() } else { desk.click("Cancel") }
    wait(1m)
    expect desk.is_visible(
      if goes_back {
        "Start the weather for Petrel again from 3 Feb 2027. Saving stopped there."
      } else {
        "Saving stopped at 3 Feb 2027"
      }
    )
    expect weather_of(ann, id)
      == [Weather { wind: 3, waves: 1 }, Weather { wind: 7, waves: 3 }, none]
  })
}

// ## Two analysts

// 1 February is calm, and both analysts have the empty form open for a slower 2 February.
fn two_open_forms(client: TestClient) -> (Text, BrowserTab, BrowserTab) {
  analysts = [signed_in("admin"), invited("ida", :analyst).0]
  id = steady_voyage(client, 1)
  client.send(Server.logbook.add(id, entry(feb(2), 264)))
  _ = analysts[0].send(set_weather(id, feb(1), 3, 1))
  desks = analysts.map(analyst => analyst.open_tab("/voyages/{id}"))
  for desk in desks { desk.click("Enter weather") }
  (id, desks[0], desks[1])
}

test "two analysts who both enter force 1 save force 1" with scenarios, test_tabs {
  play(() => {
    ann = joined("ann")
    (id, first, second) = two_open_forms(ann)
    type_keys(first, "1 Tab 0.2 Enter")
    wait(3s)
    type_keys(second, "1 Tab 0.2 Enter")
    expect weather_of(ann, id)[1] == Weather { wind: 1, waves: 0.2 }
    expect second.count(css("dialog")) == 0 and key_figures(second)[2..] == ["3.69 h", "$2,768"]
    expect second.texts(css("#notices > *")) == []
    expect ann.send(Server.history.list(id)).count(it => it.text.contains("weather on 2 Feb")) == 1
  })
}

test "an analyst is shown the weather that another has just saved, and may choose their own"
    with scenarios, test_tabs {
  play(() => {
    ann = joined("ann")
    (id, first, second) = two_open_forms(ann)
    type_keys(first, "0 Tab 0.2 Enter")
    wait(3s)
    type_keys(second, "5 Tab 2 Enter")
    expect weather_of(ann, id)[1] == Weather { wind: 0, waves: 0.2 }
    expect second.texts(css("dialog dd"))
      == ["force 0 with 0.20 m waves", "force 5 with 2.00 m waves"]

    second.click("Save mine")
    expect weather_of(ann, id)[1] == Weather { wind: 5, waves: 2 }
    expect second.count(css("dialog")) == 0 and second.has_text(css(".verdict"), "Promise kept")
  })
}

test "two analysts' corrections to different figures of one day aren't merged"
    with scenarios, test_tabs {
  play(() => {
    (ann, analysts) = (joined("ann"), [signed_in("admin"), invited("ida", :analyst).0])
    id = weathered_voyage(ann, analysts[0])
    desks = analysts.map(analyst => analyst.open_tab("/voyages/{id}"))
    for desk in desks { desk.click("Set the weather on 1 Feb 2027") }
    desks[0].type("Wind (Beaufort force)", "7")
    desks[0].click("Save")
    wait(each(0s, 3s))
    desks[1].type("Wave height (meters)", "0.5")
    desks[1].click("Save")
    theirs = Weather { wind: 7, waves: 1.25 }
    expect weather_of(ann, id)[0] == theirs
    expect desks[1].texts(css("dialog dd"))
      == ["force 7 with 1.25 m waves", "force 4 with 0.50 m waves"]

    (answer, saved) = each(("Save mine", Weather { wind: 4, waves: 0.5 }), ("Keep theirs", theirs))
    desks[1].click(answer)
    expect weather_of(ann, id)[0] == saved and desks[1].count(css("dialog")) == 0
  })
}

test "an analyst who chooses their own weather is told that the other's current stays"
    with scenarios, test_tabs {
  play(() => {
    ann = joined("ann")
    (id, first, second) = two_open_forms(ann)
    type_keys(first, "0 Tab 0.2 Tab -1 Enter")
    type_keys(second, "5 Tab 2 Enter")
    expect second.is_visible("Their current stays either way, since a current can't be removed.")
    second.press("tab")
    second.press("space")
    expect weather_of(ann, id)[1] == Weather { wind: 5, waves: 2, current: -1 }
  })
}

test "a change to the rule on currents doesn't move the typing to another field"
    with scenarios, test_tabs {
  play(() => {
    (ann, analyst, (ida, _)) = (joined("ann"), signed_in("admin"), invited("ida", :analyst))
    id = steady_voyage(ann, 2)
    change_terms(ann, id, terms => Terms { ..terms, currents: :corrected })
    for day in 1..=2 {
      _ = ida.send(correct_weather(ida, id, feb(day), Weather { wind: 1, waves: 1 }))
    }

    desk = analyst.open_tab("/voyages/{id}")
    desk.click("Enter weather")
    change_terms(ida, id, terms => Terms { ..terms, currents: :ignored })
    wait(3s)
    type_keys(desk, "1 Enter 1 Enter")
    expect weather_of(ann, id).all(found => found == Weather { wind: 1, waves: 1, current: 1 })
  })
}

type Job = first_weather | missing_current | correction

test "another's save is never mixed with what's typed, nor replaced unless it's shown and chosen" (
  seed: Seed,
) with scenarios, test_tabs {
  set_time_limit(3m)
  var rng = random.new(seed)
  (job, wants_own) = (Job.all[each(0..3)], each(true, false))
  (is_behind, is_saved_twice) = (seed % 3 == 0, seed % 2 == 1)
  calm = Weather { wind: 1, waves: 1 }
  meant = List.filled_by(3, _ => {
    drawn = random_weather(edit rng)
    found = Weather { ..drawn, current: drawn.current else 0 }
    match job {
      :first_weather => found
      :missing_current => Weather { ..calm, current: found.current }
      :correction => Weather { ..found, wind: calm.wind }
    }
  })

  keys = meant.map(found => match job {
    :first_weather => keys_for(found)
    :missing_current => "{found.current else 0} Enter"
    :correction => "Tab {found.waves} Tab {found.current else 0} Enter"
  })

  // The other analyst saves 2 February at any point in the typing, or while its save is on the way.
  // No drawn day has waves this high.
  words = (if job is :correction { keys[1] } else { "{keys[0]} {keys[1]}" }).words().list()
  moment = if is_behind { words.size } else { rng.below(words.size) }
  var theirs = Weather { wind: rng.below(2), waves: 6, current: 1 }
  play(() => {
    (ann, analyst, (ida, _)) = (joined("ann"), signed_in("admin"), invited("ida", :analyst))
    id = steady_voyage(ann, 3)
    change_terms(ann, id, terms => Terms { ..terms, currents: :corrected })
    for day in 1..=3 {
      if job is :missing_current { _ = ida.send(correct_weather(ida, id, feb(day), calm)) }
      if job is :correction {
        _ = ida.send(correct_weather(ida, id, feb(day), Weather { ..calm, current: 0 }))
      }
    }

    var expected = weather_of(ann, id)
    desk = analyst.open_tab("/voyages/{id}")
    desk.click(if job is :correction { "Set the weather on 2 Feb 2027" } else { "Enter weather" })
    if is_behind { desk.set_network(:late_request(1500ms), only: "{feb(2)}") }
    type_keys(desk, words[..moment].join(" "))
    _ = ida.send(correct_weather(ida, id, feb(2), theirs))
    wait(3s)
    type_keys(desk, "{words[moment..].join(" ")} {keys[2]} Tab Enter Enter")
    if job is not :correction { expected[0] = meant[0] }
    expected[1] = theirs
    expect weather_of(ann, id) == expected
    expect desk.texts(css("dialog dd")) == [theirs.in_words(), meant[1].in_words()]

    if is_saved_twice and wants_own {
      theirs.waves = 7
      _ = ida.send(correct_weather(ida, id, feb(2), theirs))
      desk.click("Save mine")
      wait(1s)
      expect weather_of(ann, id)[1] == theirs
      expect desk.texts(css("dialog dd")) == [theirs.in_words(), meant[1].in_words()]
    }

    desk.click(if wants_own { "Save mine" } else { "Keep theirs" })
    if wants_own { expected[1] = meant[1] }
    if job is not :correction {
      type_keys(desk, keys[2])
      expected[2] = meant[2]
    }

    expect weather_of(ann, id) == expected and desk.count(css("dialog")) == 0
  })
}
