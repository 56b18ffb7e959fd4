// What it means for a change to be put in the history. These are only for proofs, and never run.
// In each, `self` is the state after a change.
part of state

import ../share/days { first_year }
import ./change_texts

// What's in a private row, whoever owns it.
pub spec fn inside<T: Copy + Owned>(stored: Private<T>?) -> T? {
  row = try stored
  row.read(private_rows.read_as(row.owner))
}

// Just this voyage's history has grown, by entries that have this change's user and time.
pub spec fn State.only_adds_entries(self, before: State, tx: saved_state.Tx, id: Str) -> Bool {
  (old_count, count) = (before.events.count_in(:under(id)), @events.count_in(:under(id)))
  has_same_people =
    identical(@names, before.names) and @voyages.row(id)?.owner == before.voyages.row(id)?.owner
  has_same_people and old_count <= count and every key: (Text, Int) {
    if not identical(@events.row(key), before.events.row(key)) {
      key.0 == id
        and old_count < key.1 <= count
        and before.events.row(key) is none
        and inside(@events.row(key)) is some(event)
        and @events.row(key)?.owner == before.voyages.row(id)?.owner
        and event.author_id == tx.user_id
        and event.author_name == before.names.row(tx.user_id)
        and event.at == tx.now
    }
  }
}

// A message with the same words doesn't count.
pub spec fn State.has_new_entry(self, before: State, voyage_id: Str, text: Str) -> Bool {
  any key: (Text, Int) {
    key.0 == voyage_id
      and before.events.row(key) is none
      and inside(@events.row(key)) is some(event)
      and not event.is_message
      and event.text == text
  }
}

spec fn State.records_voyages(self, before: State) -> Bool {
  every id: Text {
    match (inside(before.voyages.row(id)), inside(@voyages.row(id))) {
      (_, none) => true
      (none, some(_)) => @has_new_entry(before, id, change_texts.opened)
      (some(was), some(now)) => @records_edit(before, id, was, now)
    }
  }
}

spec fn State.records_edit(self, before: State, id: Str, was: Voyage, now: Voyage) -> Bool {
  has_marking = if was.has_arrived != now.has_arrived {
    @has_new_entry(before, id, change_texts.marked(now.has_arrived))
  }

  has_amendments = if was.charter != now.charter
      and change_texts.amended(was.charter, now.charter) returns texts {
    every text in texts { @has_new_entry(before, id, text) }
  }

  has_marking and has_amendments
}

pub spec fn State.records_log(self, before: State) -> Bool {
  every key: (Text, time.Date) {
    (was, now) = (inside(before.runs.row(key))?.run, inside(@runs.row(key))?.run)
    if was != now
        and @voyages.row(key.0) is not none
        and change_texts.of_run(key.1, was, now) returns text {
      @has_new_entry(before, key.0, text)
    }
  }
}

pub spec fn State.records_weather(self, before: State) -> Bool {
  every key: (Text, time.Date) {
    (was, now) = (inside(before.weather.row(key))?.weather, inside(@weather.row(key))?.weather)
    if was != now and change_texts.of_weather(key.1, was, now) returns text {
      @has_new_entry(before, key.0, text)
    }
  }
}

spec fn State.records_setting_aside(self, before: State) -> Bool {
  every key: (Text, time.Date) {
    (was, now) = (inside(before.weather.row(key))?.set_aside, inside(@weather.row(key))?.set_aside)
    if was != now and change_texts.of_reason(key.1, was, now) returns text {
      @has_new_entry(before, key.0, text)
    }
  }
}

spec fn State.records_reports(self, before: State) -> Bool {
  every key: (Text, Int) {
    identical(@reports.row(key), before.reports.row(key))
      or @has_new_entry(before, key.0, change_texts.issued(key.1))
  }
}

// ## Pastes
// These say that rows have only been added or filled in, on one voyage, and that each has its
// entry. That's true of saving one row, and the lemmas carry it from each row to the next.

pub spec fn State.extends_log(self, before: State, tx: saved_state.Tx, id: Str) -> Bool {
  added = @events.count_in(:under(id)) - before.events.count_in(:under(id))
  has_entries = every key: (Text, time.Date) {
    if not identical(@runs.row(key), before.runs.row(key)) {
      key.0 == id
        and added > 0
        and before.runs.row(key) is none
        and key.1.year >= first_year
        and if change_texts.of_run(key.1, none, inside(@runs.row(key))?.run) returns text {
          @has_new_entry(before, id, text)
        }
    }
  }

  has_entries and @only_adds_entries(before, tx, id)
}

proof fn log_extends_twice(first: State, second: State, third: State, tx: saved_state.Tx, id: Str) {
  about second.extends_log(first, tx, id), third.extends_log(second, tx, id)

  require second.extends_log(first, tx, id) and third.extends_log(second, tx, id)

  claim third.extends_log(first, tx, id)
}

// An added date that had weather keeps its first figures. If it had none, it was removed before
// they were kept, and they now say so.
pub spec fn State.keeps_first_runs(self, before: State) -> Bool {
  identical(@weather, before.weather) and every key: (Text, time.Date) {
    is_first_change = before.weather.row(key) is not none and before.first_runs.row(key) is none
    if identical(@first_runs.row(key), before.first_runs.row(key)) {
      not is_first_change or identical(@runs.row(key), before.runs.row(key))
    } else {
      is_first_change
        and before.runs.row(key) is none
        and inside(@first_runs.row(key)) is some(first)
        and first.run is none
    }
  }
}

pub spec fn State.extends_weather(self, before: State, tx: saved_state.Tx, id: Str) -> Bool {
  added = @events.count_in(:under(id)) - before.events.count_in(:under(id))
  has_entries = every key: (Text, time.Date) {
    if not identical(@weather.row(key), before.weather.row(key)) {
      (was, now) = (inside(before.weather.row(key)), inside(@weather.row(key)))
      key.0 == id
        and added > 0
        and @weather.row(key)?.owner == before.voyages.row(id)?.owner
        and only_fills_in(was, now)
        and if change_texts.of_weather(key.1, was?.weather, now?.weather) returns text {
          @has_new_entry(before, id, text)
        }
    }
  }

  has_entries and @only_adds_entries(before, tx, id)
}

// A date has been given its first weather, or a current that it lacked, and that's all.
pub spec fn only_fills_in(was: WeatherRow?, now: WeatherRow?) -> Bool {
  row = now else return false
  row.set_aside == was?.set_aside
    and if was?.weather is some(saved) {
      saved.current is none and row.weather.wind == saved.wind and row.weather.waves == saved.waves
    }
}

// A date that changed twice would have two entries, and none for the whole change.
proof fn weather_extends_twice(
  first: State,
  second: State,
  third: State,
  tx: saved_state.Tx,
  id: Str,
) {
  about second.extends_weather(first, tx, id), third.extends_weather(second, tx, id)

  require second.extends_weather(first, tx, id) and third.extends_weather(second, tx, id)
  require every key: (Text, time.Date) {
    identical(second.weather.row(key), first.weather.row(key))
      or identical(third.weather.row(key), second.weather.row(key))
  }

  claim third.extends_weather(first, tx, id)
}
