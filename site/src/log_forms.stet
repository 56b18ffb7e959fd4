// The client's forms, which add a day to the log and correct one.
import calls
import editing { Draft }
import time
import widgets/dialog
import ../../share/days { Day, Run, day_name }
import ../../src/logbook { LogEntry }
import ./layout { Field }

// The form offers a full day after the last one, so most days only need a distance and Enter.
pub view NewDayForm(id: Text, last_date: time.Date?) {
  var draft = Draft<LogEntry>.blank().preset((edit new) => {
    new.run.hours.set(24)
    if last_date?.plus_days(1) is some(next) { new.date.set(next) }
  })

  <form
    class="card"
    aria-label="Log a day"
    edits={edit @draft}
    key={id}
    on.submit={
      await Server.logbook.add(id, form)
      form.reset()
      Window.focus("new-distance")
    }
  >
    <div class="columns fields">
      <Field label="Date" type="date" value={edit @draft.date} required/>
      <Field
        label="Distance (nautical miles)"
        id="new-distance"
        value={edit @draft.run.miles}
        inputmode="decimal"
        required
      />
      <Field label="Hours at sea" value={edit @draft.run.hours} inputmode="decimal" required/>
      <button class="primary beside-fields">"Add day"</button>
    </div>
  </form>
}

pub view RunDialog(id: Text, day: Day, on.close) {
  var draft = Draft.of(day.run)
  live decision = calls.deciding_on(LogEntry { date: day.date, run: day.run })
  live name = day_name(day.date)

  fn remove() {
    if await dialog.confirm(
      "Remove {@name} from the log?",
      accept: "Remove",
      is_destructive: true,
    ) {
      await Server.logbook.remove(id, @decision.seen)
      await on.close()
    }
  }

  <dialog.Dialog aria-label="The log for {@name}" on.close={on.close()}>
    <form
      edits={edit @draft}
      key={day.date}
      on.submit={
        await Server.logbook.correct(id, day.date, form)
        await on.close()
      }
    >
      <h2>"The log for {@name}"</h2>
      <div class="columns fields">
        <Field
          label="Miles sailed"
          value={edit @draft.miles}
          inputmode="decimal"
          required
          autofocus
        />
        <Field label="Hours sailed" value={edit @draft.hours} inputmode="decimal" required/>
      </div>
      <footer>
        <button type="button" class="ghost danger apart" on.click={await remove()}>
          "Remove this day"
        </button>
        <button type="button" on.click={on.close()}>"Cancel"</button>
        <button class="primary">"Save"</button>
      </footer>
    </form>
  </dialog.Dialog>
}
