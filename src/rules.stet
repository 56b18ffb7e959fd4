// The rules that every change to the saved data has to follow, by subject.
//
// `tx.guard_rule` tests a rule on every change. So does `tx.keeps_rule`, and the `proved require`
// after it shows that no mutation can break that rule.
part of state

import ./access { Side }

pub State is saved_state.Stored {
  keeps_members = true
  keeps_jobs = true
  staff_role = Role.analyst.rank()  // The lowest rank for an export that takes `Staff`.

  // This runs after every change, whichever mutation, job or sign-up made it. If a rule is broken,
  // nothing is saved.
  fn rules(before: State, after: State, edit tx: saved_state.Tx) {
    // A new table won't compile until it's listed here. Give it rules below.
    State {
      names: _,
      offers: _,
      voyages: _,
      runs: _,
      weather: _,
      first_runs: _,
      reports: _,
      events: _,
      read_marks: _,
    } = after

    rules_on_names(before, after, edit tx)
    rules_on_owning_voyages(before, after, edit tx)
    rules_on_editing_voyages(before, after, edit tx)
    rules_on_the_log(before, after, edit tx)
    rules_on_weather(before, after, edit tx)
    rules_on_first_figures(before, after, edit tx)
    rules_on_reports(before, after, edit tx)
    rules_on_recording_changes(before, after, edit tx)
    rules_on_the_history(before, after, edit tx)
    rules_on_read_marks(before, after, edit tx)
    limits_on_storage(before, after, edit tx)

    // Each thing that changed has an entry in the history that says how. That's proved and not run,
    // since it would search the new entries once for every row of a paste.
    //
    // These have to stay here. Only a function with a `proved require` of its own passes those of
    // the functions above on to the mutations, where they can be proved.
    if not tx.skips_proof {
      proved require after.records_voyages(before)
      proved require after.records_log(before)
      proved require after.records_weather(before)
      proved require after.records_setting_aside(before)
      proved require after.records_reports(before)
    }
  }

  fn invariants(before: State, after: State, edit checks: saved_state.Checks) {
    State { names: _, offers: _, voyages, runs, weather, first_runs, reports, events, read_marks } =
      after

    is_clients = runs.all_changes(before.runs, (key, _, row) => after.fits(key.0, row?.owner))
      and weather.all_changes(before.weather, (key, _, row) => after.fits(key.0, row?.owner))
      and first_runs.all_changes(before.first_runs, (key, _, row) => after.fits(key.0, row?.owner))
      and reports.all_changes(before.reports, (key, _, row) => after.fits(key.0, row?.owner))
      and events.all_changes(before.events, (key, _, row) => after.fits(key.0, row?.owner))
      and read_marks.all_changes(before.read_marks, (key, _, row) => after.fits(key.0, row?.owner))
    checks.guard_rule("a voyage's rows belong to its client", is_clients)

    nothing_left = voyages.all_changes(before.voyages, (id, _, now) => {
      now is not none or after.row_count(id) == 0
    })

    checks.guard_rule("a deleted voyage leaves no rows behind", nothing_left)
  }
}

// ## People

fn rules_on_names(before: State, after: State, edit tx: saved_state.Tx) {
  only_own_name =
    after.names.all_changes(before.names, (member_id, _, _) => member_id == tx.user_id)
  tx.guard_rule(
    "only staff can set someone else's name",
    only_own_name or tx.role >= Role.analyst.rank(),
  )
}

// ## Voyages

fn rules_on_owning_voyages(before: State, after: State, edit tx: saved_state.Tx) {
  stays_with_client = after.voyages.all_changes(before.voyages, (_, was, now) => {
    now is none or now?.owner == (was?.owner else tx.user_id)
  })

  kept_stays_with_client =
    tx.keeps_rule("a voyage stays with the client who opened it", stays_with_client)
  proved require kept_stays_with_client

  opened_by_client = after.voyages.all_changes(before.voyages, (_, was, _) => {
    was is not none or tx.role < Role.analyst.rank()
  })

  kept_opened_by_client = tx.keeps_rule("only a client opens a voyage", opened_by_client)
  proved require kept_opened_by_client

  deleted_fairly = after.voyages.all_changes(before.voyages, (id, was, now) => {
    (some(stored), none) = (was, now) else return true
    is_clearing = tx.role >= Role.admin.rank() and tx.members.get(stored.owner)?.disabled == true
    (stored.owner == tx.user_id or is_clearing) and before.weather.count_under(id) == 0
  })

  kept_deleted_fairly = tx.keeps_rule(
    "a voyage is deleted before any weather, by its client or by an admin once they're disabled",
    deleted_fairly,
  )
  proved require kept_deleted_fairly
}

fn rules_on_editing_voyages(before: State, after: State, edit tx: saved_state.Tx) {
  arrival_by_client = after.voyages.all_changes(before.voyages, (_, was, now) => {
    (some(stored), some(saved)) = (was, now) else return true
    stored.owner == tx.user_id or contents(saved).has_arrived == contents(stored).has_arrived
  })

  kept_arrival_by_client =
    tx.keeps_rule("only its client says whether a ship has arrived", arrival_by_client)
  proved require kept_arrival_by_client

  opening_time_stays = after.voyages.all_changes(before.voyages, (_, was, now) => {
    (some(stored), some(saved)) = (was, now) else return true

    // A new field won't compile until it's listed here. Give it a rule, as each of these has.
    Voyage { opened_at, charter: _, has_arrived: _ } = contents(stored)
    contents(saved).opened_at == opened_at
  })

  kept_opening_time_stays =
    tx.keeps_rule("a voyage keeps the time that it was opened", opening_time_stays)
  proved require kept_opening_time_stays

  terms_amended_fairly = after.voyages.all_changes(before.voyages, (id, was, now) => {
    stored = was else return true
    is_same = now is some(saved) and contents(saved).charter == contents(stored).charter
    is_open = is_same or before.weather.count_under(id) == 0
    before.may_judge(tx, id) or (stored.owner == tx.user_id and is_open)
  })

  kept_terms_amended_fairly = tx.keeps_rule(
    "terms are changed by an analyst, or by the client before any weather",
    terms_amended_fairly,
  )
  proved require kept_terms_amended_fairly
}

// ## Days

fn rules_on_the_log(before: State, after: State, edit tx: saved_state.Tx) {
  log_by_client = after.runs.all_changes(before.runs, (key, _, now) => {
    goes_with_voyage = now is none and not after.voyages.has(key.0)
    before.client_of(key.0) == tx.user_id or goes_with_voyage
  })

  kept_log_by_client = tx.keeps_rule("only a voyage's client changes its log", log_by_client)
  proved require kept_log_by_client

  // This isn't in the date's type, since a day that's already saved may be older.
  none_before_2000 =
    after.runs.all_changes(before.runs, (key, was, _) => was is not none or key.1.year >= 2000)
  kept_none_before_2000 = tx.keeps_rule("no day before 2000 is added to a log", none_before_2000)
  proved require kept_none_before_2000
}

fn rules_on_weather(before: State, after: State, edit tx: saved_state.Tx) {
  // That includes the currents, and which days are set aside.
  weather_by_analyst =
    after.weather.all_changes(before.weather, (key, _, _) => before.may_judge(tx, key.0))
  kept_weather_by_analyst = tx.keeps_rule("only an analyst changes the weather", weather_by_analyst)
  proved require kept_weather_by_analyst

  // Otherwise the terms could be opened to the client again, or a date get its first weather twice.
  weather_stays = after.weather.all_changes(before.weather, (_, _, now) => now is not none)
  kept_weather_stays = tx.keeps_rule("weather is corrected, and never removed", weather_stays)
  proved require kept_weather_stays

  current_stays = after.weather.all_changes(before.weather, (_, was, now) => {
    (some(stored), some(saved)) = (was, now) else return true
    contents(stored).weather.current is none
      or saved.read(owners_reader(stored))?.weather.current is not none
  })

  kept_current_stays = tx.keeps_rule("a current is corrected, and never removed", current_stays)
  proved require kept_current_stays
}

// A date is revised while its log differs from these.
fn rules_on_first_figures(before: State, after: State, edit tx: saved_state.Tx) {
  first_figures_saved = after.runs.all_changes(before.runs, (key, _, _) => {
    not before.weather.has(key) or after.first_runs.has(key)
  })

  kept_first_figures_saved = tx.keeps_rule(
    "a date with weather isn't changed without its first figures",
    first_figures_saved,
  )
  proved require kept_first_figures_saved

  first_figures_true = after.first_runs.all_changes(before.first_runs, (key, was, now) => {
    (none, some(stored)) = (was, now) else return false
    before.weather.has(key)
      and contents(stored).run == before.runs.get(key)?.read(owners_reader(stored))?.run
  })

  kept_first_figures_true =
    tx.keeps_rule("first figures are those that got the weather, for good", first_figures_true)
  proved require kept_first_figures_true
}

// ## Reports

fn rules_on_reports(before: State, after: State, edit tx: saved_state.Tx) {
  issued_by_analyst =
    after.reports.all_changes(before.reports, (key, _, _) => before.may_judge(tx, key.0))
  kept_issued_by_analyst = tx.keeps_rule("only an analyst issues a report", issued_by_analyst)
  proved require kept_issued_by_analyst

  reports_stay = after.reports.all_old_rows(before.reports, _ => false)
  kept_reports_stay = tx.keeps_rule("an issued report is never changed or removed", reports_stay)
  proved require kept_reports_stay

  true_to_voyage = after.reports.all_changes(before.reports, (key, _, issued) => {
    stored = issued else return true
    before.bears_out(owners_reader(stored), key.0, stored)
  })

  kept_true_to_voyage =
    tx.keeps_rule("a report has its voyage's figures, all complete", true_to_voyage)
  proved require kept_true_to_voyage

  reports_in_order = after.reports.all_changes(before.reports, (key, _, issued) => {
    stored = issued else return true
    report = contents(stored).report
    key.1 == before.reports.count_under(key.0) + 1
      and report.number == key.1
      and report.issued_at == tx.now
  })

  kept_reports_in_order =
    tx.keeps_rule("a report has the next number, and the time of its issue", reports_in_order)
  proved require kept_reports_in_order
}

fn State.bears_out(self, reader: Reader, voyage_id: Str, stored: Private<ReportRow>) -> Bool {
  report = stored.read(reader)?.report else return false
  @figures(reader, voyage_id) == report.figures
    and report.figures.is_complete()
    and report.found == report.figures.assess()
    and report.working == work_out(report.figures, report.found)
}

// ## The history

// What each entry has to say is proved at the end of `State.rules`.
fn rules_on_recording_changes(before: State, after: State, edit tx: saved_state.Tx) {
  State { voyages, runs, weather, reports, .. } = after

  changes_recorded = voyages.all_changes(before.voyages, (id, _, _) => after.has_news(before, id))
    and runs.all_changes(before.runs, (key, _, _) => after.has_news(before, key.0))
    and weather.all_changes(before.weather, (key, _, _) => after.has_news(before, key.0))
    and reports.all_changes(before.reports, (key, _, _) => after.has_news(before, key.0))
  kept_changes_recorded =
    tx.keeps_rule("every change to a voyage adds to its history", changes_recorded)
  proved require kept_changes_recorded
}

// A deleted voyage has no history to add to.
fn State.has_news(self, before: State, voyage_id: Str) -> Bool {
  not @voyages.has(voyage_id)
    or @events.count_under(voyage_id) > before.events.count_under(voyage_id)
}

fn rules_on_the_history(before: State, after: State, edit tx: saved_state.Tx) {
  entries_stay = after.events.all_changes(
    before.events,
    (key, was, _) => was is none or not after.voyages.has(key.0),
  )
  kept_entries_stay = tx.keeps_rule("a voyage's history is never rewritten", entries_stay)
  proved require kept_entries_stay

  entries_signed = after.events.all_changes(before.events, (_, _, added) => {
    stored = added else return true
    event = contents(stored)
    event.author_id == tx.user_id
      and event.author_name == before.names.get(tx.user_id)
      and event.at == tx.now
  })

  kept_entries_signed =
    tx.keeps_rule("an entry in the history says who made it, and when", entries_signed)
  proved require kept_entries_signed

  // Clients see these numbers, so they mustn't count anyone else's entries.
  entries_in_order = after.events.all_changes(before.events, (key, _, added) => {
    added is none or before.events.count_under(key.0) < key.1 <= after.events.count_under(key.0)
  })

  kept_entries_in_order =
    tx.keeps_rule("an entry has its own history's next number", entries_in_order)
  proved require kept_entries_in_order

  // Only the first broken rule is reported, and `State.allows` in state.tests overlooks this one.
  // So keep it after the other rules on a voyage and its history, or it would hide them there.
  entries_by_a_side = after.events.all_changes(before.events, (key, _, added) => {
    added is none or after.client_of(key.0) == tx.user_id or tx.role >= Role.analyst.rank()
  })

  kept_entries_by_a_side =
    tx.keeps_rule("only its client and the analysts add to a history", entries_by_a_side)
  proved require kept_entries_by_a_side
}

fn rules_on_read_marks(before: State, after: State, edit tx: saved_state.Tx) {
  only_own_mark = after.read_marks.all_changes(before.read_marks, (key, _, _) => {
    is_clients = key.1 == Side.client.name and before.client_of(key.0) == tx.user_id
    is_firms = key.1 == Side.analyst.name and before.may_judge(tx, key.0)
    is_clients or is_firms or not after.voyages.has(key.0)
  })

  kept_only_own_mark =
    tx.keeps_rule("each side marks messages as read only for itself", only_own_mark)
  proved require kept_only_own_mark
}

// ## Storage

// An honest call can reach these limits, so they have messages, and no mutation tests them.
fn limits_on_storage(before: State, after: State, edit tx: saved_state.Tx) {
  history_fits = after.events.all_changes(before.events, (key, _, added) => {
    added?.owner != tx.user_id or limits.history_fits(after, key.0)
  })

  tx.guard_rule("a client's part of a history has a limit", history_fits, limits.history_is_full)

  voyages_fit = after.voyages.all_changes(before.voyages, (_, was, _) => {
    was is not none or limits.voyages_fit(after, tx.user_id)
  })

  tx.guard_rule("a client's waiting voyages have a limit", voyages_fit, limits.too_many_waiting)
}

// ## What the rules share

// The rules may look inside any row. main.stet keeps other code from calling this.
fn owners_reader<T>(stored: Private<T>) -> Reader { private_rows.read_as(stored.owner) }

fn contents<T>(stored: Private<T>) -> read T {
  stored.read(owners_reader(stored)) else panic("a row can be read by its own owner")
}

fn State.client_of(self, voyage_id: Str) -> Text? { @voyages.get(voyage_id)?.owner }

fn State.row_count(self, voyage_id: Str) -> Int {
  @runs.count_under(voyage_id)
    + @weather.count_under(voyage_id)
    + @first_runs.count_under(voyage_id)
    + @reports.count_under(voyage_id)
    + @events.count_under(voyage_id)
    + @read_marks.count_under(voyage_id)
}

// `row_owner` is none for a row that has been removed.
fn State.fits(self, voyage_id: Str, row_owner: Text?) -> Bool {
  row_owner is none or row_owner == @client_of(voyage_id)
}

fn State.may_judge(self, tx: saved_state.Tx, voyage_id: Str) -> Bool {
  tx.role >= Role.analyst.rank() and @client_of(voyage_id) != tx.user_id
}
