// The days that weren't a fair test, and the analyst's form for setting one aside.
import calls { Edit }
import editing { Draft }
import widgets/dialog
import ../../share/days { Day, Reason, day_name }
import ../../share/figures { Figures }
import ../../src/unfair_days
import ./layout { Field }

pub view SetAsideList(figures: Figures) {
  if not figures.has_days_set_aside() { return }

  <div class="alert set-aside">
    <div>
      <p>
        "An analyst set these days aside. They don't count, but their distance stays in the whole voyage."
      </p>
      <ul>
        for day in figures.days {
          reason = day.set_aside else continue
          <li>"{day_name(day.date)}: {reason}"</li>
        }
      </ul>
    </div>
  </div>
}

pub view SetAsideDialog(id: Text, day: Day, on.close) {
  var at_first = day.set_aside
  var shown = day.set_aside

  // The form doesn't follow the saved reason, or someone else's would get into what's being typed.
  var draft = Draft<Reason?>.blank().preset((edit new) => new.set(@at_first))
  live decision = calls.deciding_on(day.set_aside)
  live name = day_name(day.date)
  live title = if day.set_aside is none { "Set {@name} aside" } else { "{@name} is set aside" }

  fn save(reason: Reason) {
    if day.set_aside != @shown {
      @shown = day.set_aside
      change = @shown.map(theirs => "set this day aside as “{theirs}”") else "brought this day back"
      fail calls.invalid("Someone else has just {change}. Press again to save your reason instead.")
    }

    _ = await Server.unfair_days.set_aside(id, day.date, Edit<Reason?>.of(@shown, reason))
  }

  fn bring_back() {
    await Server.unfair_days.bring_back(id, day.date, @decision.seen)
    await on.close()
  }

  <dialog.Dialog aria-label={@title} on.close={on.close()}>
    <form
      edits={edit @draft}
      key={day.date}
      on.submit={
        await save(form)
        await on.close()
      }
    >
      <hgroup>
        <h2>{@title}</h2>
        <p>
          "Use this for a day that wasn't a fair test. The client and each report will show your reason."
        </p>
      </hgroup>
      <Field
        label="Reason"
        value={edit @draft}
        placeholder="A canal, or an order to slow down"
        required
        autofocus
      />
      <footer>
        if day.set_aside is not none {
          <button type="button" class="ghost apart" on.click={await bring_back()}>
            "Bring this day back"
          </button>
        }
        <button type="button" on.click={on.close()}>"Cancel"</button>
        <button class="primary">
          if day.set_aside is none { "Set aside" } else { "Save" }
        </button>
      </footer>
    </form>
  </dialog.Dialog>
}
