// The rules that every change to the saved data has to follow.
part of state

import ./access { Side }

pub State is saved_state.Stored {
  keeps_members = true
  keeps_jobs = true
  staff_role = Role.analyst.rank()  // The lowest rank for an export that takes `Staff`.

  // This runs after every change, whichever mutation, job or sign-up made it. If a rule is broken,
  // nothing is saved. A `proved require` shows that no mutation can break the rule above it.
  fn rules(before: State, after: State, edit tx: saved_state.Tx) {
    State { names, offers: _, voyages, runs, weather, first_runs, reports, events, read_marks } =
      after

    only_own_name = names.all_changes(before.names, (member_id, _, _) => member_id == tx.user_id)
    tx.guard_rule(
      "only staff can set someone else's name",
      only_own_name or tx.role >= Role.analyst.rank(),
    )

    stays_with_client = voyages.all_changes(before.voyages, (_, was, now) => {
      now is none or now?.owner == (was?.owner else tx.user_id)
    })

    kept_client = tx.keeps_rule("a voyage stays with the client who opened it", stays_with_client)
    proved require kept_client

    opened_by_client = voyages.all_changes(before.voyages, (_, was, _) => {
      was is not none or tx.role < Role.analyst.rank()
    })

    kept_opener = tx.keeps_rule("only a client opens a voyage", opened_by_client)
    proved require kept_opener

    may_delete = voyages.all_changes(before.voyages, (id, was, now) => {
      (some(stored), none) = (was, now) else return true
      is_clearing = tx.role >= Role.admin.rank() and tx.members.get(stored.owner)?.disabled == true
      (stored.owner == tx.user_id or is_clearing) and before.weather.count_under(id) == 0
    })

    kept_voyage = tx.keeps_rule(
      "a voyage is deleted before any weather, by its client or by an admin once they're disabled",
      may_delete,
    )
    proved require kept_voyage

    marked_by_client = voyages.all_changes(before.voyages, (_, was, now) => {
      (some(stored), some(saved)) = (was, now) else return true
      reader = private_rows.read_as(stored.owner)
      stored.owner == tx.user_id
        or saved.read(reader)?.has_arrived == stored.read(reader)?.has_arrived
    })

    kept_arrival =
      tx.keeps_rule("only its client says whether a ship has arrived", marked_by_client)
    proved require kept_arrival

    has_same_start = voyages.all_changes(before.voyages, (_, was, now) => {
      (some(stored), some(saved)) = (was, now) else return true
      reader = private_rows.read_as(stored.owner)

      // A new field won't compile until it's listed here. Give it a rule, as each of these has.
      Voyage { opened_at, charter: _, has_arrived: _ } = unseal(stored, reader)
      saved.read(reader)?.opened_at == opened_at
    })

    kept_start = tx.keeps_rule("a voyage keeps the time that it was opened", has_same_start)
    proved require kept_start

    may_amend = voyages.all_changes(before.voyages, (id, was, now) => {
      stored = was else return true
      reader = private_rows.read_as(stored.owner)
      is_same = now is some(saved) and saved.read(reader)?.charter == stored.read(reader)?.charter
      is_open = is_same or before.weather.count_under(id) == 0
      before.may_judge(tx, id) or (stored.owner == tx.user_id and is_open)
    })

    kept_terms = tx.keeps_rule(
      "terms are changed by an analyst, or by the client before any weather",
      may_amend,
    )
    proved require kept_terms

    by_client = runs.all_changes(before.runs, (key, _, now) => {
      goes_with_voyage = now is none and not voyages.has(key.0)
      before.client_of(key.0) == tx.user_id or goes_with_voyage
    })

    kept_log = tx.keeps_rule("only a voyage's client changes its log", by_client)
    proved require kept_log

    // This isn't in the date's type, since a day that's already saved may be older.
    is_recent =
      runs.all_changes(before.runs, (key, was, _) => was is not none or key.1.year >= 2000)
    kept_year = tx.keeps_rule("no day before 2000 is added to a log", is_recent)
    proved require kept_year

    // That includes the currents, and which days are set aside.
    by_analyst = weather.all_changes(before.weather, (key, _, _) => before.may_judge(tx, key.0))
    kept_weather = tx.keeps_rule("only an analyst changes the weather", by_analyst)
    proved require kept_weather

    // Otherwise the terms could be opened to the client again, or a date get its first weather
    // twice.
    is_still_there = weather.all_changes(before.weather, (_, _, now) => now is not none)
    kept_dates = tx.keeps_rule("weather is corrected, and never removed", is_still_there)
    proved require kept_dates

    keeps_current = weather.all_changes(before.weather, (_, was, now) => {
      (some(stored), some(saved)) = (was, now) else return true
      reader = private_rows.read_as(stored.owner)
      stored.read(reader)?.weather.current is none
        or saved.read(reader)?.weather.current is not none
    })

    kept_current = tx.keeps_rule("a current is corrected, and never removed", keeps_current)
    proved require kept_current

    is_noticed = runs.all_changes(before.runs, (key, _, _) => {
      not before.weather.has(key) or first_runs.has(key)
    })

    kept_notice =
      tx.keeps_rule("a date with weather isn't changed without its first figures", is_noticed)
    proved require kept_notice

    are_first = first_runs.all_changes(before.first_runs, (key, was, now) => {
      (none, some(stored)) = (was, now) else return false
      reader = private_rows.read_as(stored.owner)
      before.weather.has(key)
        and unseal(stored, reader).run == before.runs.get(key)?.read(reader)?.run
    })

    kept_first = tx.keeps_rule("first figures are those that got the weather, for good", are_first)
    proved require kept_first

    is_from_analyst =
      reports.all_changes(before.reports, (key, _, _) => before.may_judge(tx, key.0))
    kept_issuer = tx.keeps_rule("only an analyst issues a report", is_from_analyst)
    proved require kept_issuer

    is_untouched = reports.all_old_rows(before.reports, _ => false)
    kept_reports = tx.keeps_rule("an issued report is never changed or removed", is_untouched)
    proved require kept_reports

    is_faithful = reports.all_changes(before.reports, (key, _, issued) => {
      stored = issued else return true
      before.bears_out(private_rows.read_as(stored.owner), key.0, stored)
    })

    kept_figures = tx.keeps_rule("a report has its voyage's figures, all complete", is_faithful)
    proved require kept_figures

    is_next = reports.all_changes(before.reports, (key, _, issued) => {
      stored = issued else return true
      report = unseal(stored, private_rows.read_as(stored.owner)).report
      key.1 == before.reports.count_under(key.0) + 1
        and report.number == key.1
        and report.issued_at == tx.now
    })

    kept_number = tx.keeps_rule("a report has the next number, and the time of its issue", is_next)
    proved require kept_number

    only_grows =
      events.all_changes(before.events, (key, was, _) => was is none or not voyages.has(key.0))
    kept_history = tx.keeps_rule("a voyage's history is never rewritten", only_grows)
    proved require kept_history

    is_signed = events.all_changes(before.events, (_, _, added) => {
      stored = added else return true
      event = unseal(stored, private_rows.read_as(stored.owner))
      event.author_id == tx.user_id
        and event.author_name == before.names.get(tx.user_id)
        and event.at == tx.now
    })

    kept_author = tx.keeps_rule("an entry in the history says who made it, and when", is_signed)
    proved require kept_author

    // Clients see these numbers, so they mustn't count anyone else's entries.
    is_at_end = events.all_changes(before.events, (key, _, added) => {
      added is none or before.events.count_under(key.0) < key.1 <= events.count_under(key.0)
    })

    kept_order = tx.keeps_rule("an entry has its own history's next number", is_at_end)
    proved require kept_order

    is_recorded = voyages.all_changes(before.voyages, (id, _, _) => after.has_news(before, id))
      and runs.all_changes(before.runs, (key, _, _) => after.has_news(before, key.0))
      and weather.all_changes(before.weather, (key, _, _) => after.has_news(before, key.0))
      and reports.all_changes(before.reports, (key, _, _) => after.has_news(before, key.0))
    kept_record = tx.keeps_rule("every change to a voyage adds to its history", is_recorded)
    proved require kept_record

    // An honest call can reach these limits, so they have messages, and no mutation tests them.
    has_room = events.all_changes(before.events, (key, _, added) => {
      added?.owner != tx.user_id or limits.history_fits(after, key.0)
    })

    tx.guard_rule("a client's part of a history has a limit", has_room, limits.history_is_full)

    may_open = voyages.all_changes(before.voyages, (_, was, _) => {
      was is not none or limits.voyages_fit(after, tx.user_id)
    })

    tx.guard_rule("a client's waiting voyages have a limit", may_open, limits.too_many_waiting)

    is_from_a_side = events.all_changes(before.events, (key, _, added) => {
      added is none or after.client_of(key.0) == tx.user_id or tx.role >= Role.analyst.rank()
    })

    kept_sides = tx.keeps_rule("only its client and the analysts add to a history", is_from_a_side)
    proved require kept_sides

    is_own_mark = read_marks.all_changes(before.read_marks, (key, _, _) => {
      is_clients = key.1 == Side.client.name and before.client_of(key.0) == tx.user_id
      is_firms = key.1 == Side.analyst.name and before.may_judge(tx, key.0)
      is_clients or is_firms or not voyages.has(key.0)
    })

    kept_marks = tx.keeps_rule("each side marks messages as read only for itself", is_own_mark)
    proved require kept_marks

    // Each thing that changed has an entry that says how. That's proved and not run, since it would
    // search the new entries once for every row of a paste.
    if not tx.skips_proof {
      proved require after.records_voyages(before)
      proved require after.records_log(before)
      proved require after.records_weather(before)
      proved require after.records_setting_aside(before)
      proved require after.records_reports(before)
    }
  }

  fn invariants(before: State, after: State, edit checks: saved_state.Checks) {
    State { names: _, offers: _, voyages, runs, weather, first_runs, reports, events, read_marks } =
      after

    is_clients = runs.all_changes(before.runs, (key, _, row) => after.fits(key.0, row?.owner))
      and weather.all_changes(before.weather, (key, _, row) => after.fits(key.0, row?.owner))
      and first_runs.all_changes(before.first_runs, (key, _, row) => after.fits(key.0, row?.owner))
      and reports.all_changes(before.reports, (key, _, row) => after.fits(key.0, row?.owner))
      and events.all_changes(before.events, (key, _, row) => after.fits(key.0, row?.owner))
      and read_marks.all_changes(before.read_marks, (key, _, row) => after.fits(key.0, row?.owner))
    checks.guard_rule("a voyage's rows belong to its client", is_clients)

    nothing_left = voyages.all_changes(before.voyages, (id, _, now) => {
      now is not none or after.row_count(id) == 0
    })

    checks.guard_rule("a deleted voyage leaves no rows behind", nothing_left)
  }
}

fn State.client_of(self, voyage_id: Str) -> Text? { @voyages.get(voyage_id)?.owner }

fn State.row_count(self, voyage_id: Str) -> Int {
  @runs.count_under(voyage_id)
    + @weather.count_under(voyage_id)
    + @first_runs.count_under(voyage_id)
    + @reports.count_under(voyage_id)
    + @events.count_under(voyage_id)
    + @read_marks.count_under(voyage_id)
}

// `row_owner` is none for a row that has been removed.
fn State.fits(self, voyage_id: Str, row_owner: Text?) -> Bool {
  row_owner is none or row_owner == @client_of(voyage_id)
}

fn State.may_judge(self, tx: saved_state.Tx, voyage_id: Str) -> Bool {
  tx.role >= Role.analyst.rank() and @client_of(voyage_id) != tx.user_id
}

fn State.bears_out(self, reader: Reader, voyage_id: Str, stored: Private<ReportRow>) -> Bool {
  report = stored.read(reader)?.report else return false
  @figures(reader, voyage_id) == report.figures
    and report.figures.is_complete()
    and report.found == report.figures.assess()
    and report.working == work_out(report.figures, report.found)
}

// A deleted voyage has no history to add to.
fn State.has_news(self, before: State, voyage_id: Str) -> Bool {
  not @voyages.has(voyage_id)
    or @events.count_under(voyage_id) > before.events.count_under(voyage_id)
}
