// The days that weren't a fair test, and the analyst's form for setting one aside.
import calls { Edit }
import editing { Draft }
import widgets/dialog
import ../../share/days { Day, Reason, day_name }
import ../../share/figures { Figures }
import ../../src/unfair_days
import ./layout { Field }

// This is a list and not a table, so that a long reason is never cut short.
pub view SetAsideList(figures: Figures) {
  if not figures.has_days_set_aside() { return }

  <div class="alert set-aside">
    <div>
      <p>
        "An analyst set these days aside. They don't count, but their distance stays in the whole voyage."
      </p>
      <ul>
        for day in figures.days {
          reason = day.set_aside else continue
          <li>"{day_name(day.date)}: {reason}"</li>
        }
      </ul>
    </div>
  </div>
}

// Another analyst may change `day.set_aside` while this is open. Their reason mustn't get into the
// field, or be replaced or removed unseen, so the field and each button remember their own.
pub view SetAsideDialog(id: Text, day: Day, on.close) {
  // The field starts with the reason that the dialog opened with, and never follows the saved one.
  // A form that did would take in someone else's change unseen until the first key.
  var opened_with = day.set_aside
  var draft = Draft<Reason?>.blank().preset((edit new) => new.set(@opened_with))

  // Save replaces only the reason that this analyst knows of, and tells them of any newer one.
  var known_reason = day.set_aside

  // "Bring this day back" has Stet's own check, which stops its first press after a change.
  live bringing_back = calls.deciding_on(day.set_aside)

  live name = day_name(day.date)
  live title = if day.set_aside is none { "Set {@name} aside" } else { "{@name} is set aside" }

  fn save(reason: Reason) {
    if day.set_aside != @known_reason {
      @known_reason = day.set_aside
      fail calls.invalid(news_of(day.set_aside))
    }

    _ = await Server.unfair_days.set_aside(id, day.date, Edit<Reason?>.of(@known_reason, reason))
  }

  fn bring_back() {
    await Server.unfair_days.bring_back(id, day.date, @bringing_back.seen)
    await on.close()
  }

  <dialog.Dialog aria-label={@title} on.close={on.close()}>
    <form
      edits={edit @draft}
      key={day.date}
      on.submit={
        await save(form)
        await on.close()
      }
    >
      <hgroup>
        <h2>{@title}</h2>
        <p>
          "Use this for a day that wasn't a fair test. The client and each report will show your reason."
        </p>
      </hgroup>
      <Field
        label="Reason"
        value={edit @draft}
        placeholder="A canal, or an order to slow down"
        required
        autofocus
      />
      <footer>
        if day.set_aside is not none {
          <button type="button" class="ghost apart" on.click={await bring_back()}>
            "Bring this day back"
          </button>
        }
        <button type="button" on.click={on.close()}>"Cancel"</button>
        <button class="primary">
          if day.set_aside is none { "Set aside" } else { "Save" }
        </button>
      </footer>
    </form>
  </dialog.Dialog>
}

fn news_of(theirs: Reason?) -> Text {
  change = theirs.map(reason => "set this day aside as “{reason}”") else "brought this day back"
  "Someone else has just {change}. Press again to save your reason instead."
}
