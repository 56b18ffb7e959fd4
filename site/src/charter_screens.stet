// The screens that enter and amend a voyage's ship, ports and terms.
import calls
import editing { Draft }
import router
import widgets/dialog
import widgets/toasts
import ../../share/charter { Charter, CurrentRule }
import ../../src/voyages { ShownVoyage }
import ./layout { Field, Shell }
import ./viewer
import ./wording

view NewVoyageScreen() at "/voyages/new" in Shell {
  var draft = Draft<Charter>.blank()

  <title>"New voyage"</title>
  <hgroup>
    <h1>"New voyage"</h1>
    <p>"Copy the promise from your charter party. You'll log the days at sea next."</p>
  </hgroup>
  <form
    class="card short-form"
    edits={edit @draft}
    key={1}
    on.submit={
      id = await Server.voyages.open(form)
      form.reset()
      router.push("/voyages/{id}")
    }
  >
    <CharterFields draft={edit @draft}/>
    <footer>
      <button type="button" on.click={router.push("/")}>"Cancel"</button>
      <button class="primary">"Open voyage"</button>
    </footer>
  </form>
}

view AmendScreen(id: Text) at "/voyages/{id}/details" in Shell {
  live voyage = await Server.voyages.one(id)
  var draft = Draft.of(@voyage.figures.charter)

  <title>"Edit details"</title>
  <hgroup>
    <h1>"Edit details"</h1>
    <p>"A report that has already been issued keeps the details that it used."</p>
  </hgroup>
  <form
    class="card short-form"
    edits={edit @draft}
    key={id}
    on.submit={
      await Server.voyages.amend(id, form)
      router.push("/voyages/{id}")
    }
  >
    <CharterFields draft={edit @draft}/>
    <footer>
      if @voyage.allowed.has(:delete) {
        <DeleteButton voyage={@voyage}/>
      } else if not viewer.is_client_of(@voyage) {
        <StaffDeleteButton voyage={@voyage}/>
      }
      <button type="button" on.click={router.push("/voyages/{id}")}>"Cancel"</button>
      <button class="primary">"Save"</button>
    </footer>
  </form>
}

view StaffDeleteButton(voyage: ShownVoyage) {
  live may_clear = Server.voyages.may_clear(voyage.id)

  if @may_clear == true { <DeleteButton voyage={voyage}/> }
}

view DeleteButton(voyage: ShownVoyage) {
  live decision = calls.deciding_on(voyage.figures)

  fn delete() {
    if await dialog.confirm(
      "Delete this voyage and its log?",
      accept: "Delete",
      is_destructive: true,
    ) {
      await Server.voyages.delete(voyage.id, @decision.seen)
      toasts.show("The voyage has been deleted.")
      router.replace("/")
    }
  }

  <button type="button" class="ghost danger apart" on.click={await delete()}>
    "Delete voyage"
  </button>
}

view CharterFields(edit draft: Draft<Charter>) {
  <h2>"The voyage"</h2>
  <div class="columns fields">
    <Field label="Ship" value={edit @draft.ship} required autofocus/>
    <Field
      label="Hired by"
      value={edit @draft.company}
      required
      autocomplete="organization"
      placeholder="Company"
    />
  </div>
  <div class="columns fields">
    <Field label="From" value={edit @draft.from_port} required placeholder="Port"/>
    <Field label="To" value={edit @draft.to_port} required placeholder="Port"/>
  </div>
  <hgroup>
    <h2>"The promise"</h2>
    <p>"A day counts only if both its wind and its waves are at or under these limits."</p>
  </hgroup>
  <div class="columns fields">
    <Field
      label="Promised speed (knots)"
      value={edit @draft.terms.speed}
      inputmode="decimal"
      required
    />
    <Field label="Margin (knots, optional)" value={edit @draft.terms.margin} inputmode="decimal"/>
  </div>
  <div class="columns fields">
    <Field
      label="Wind limit (Beaufort)"
      value={edit @draft.terms.max_wind}
      inputmode="numeric"
      required
    />
    <Field
      label="Wave limit (meters)"
      value={edit @draft.terms.max_waves}
      inputmode="decimal"
      required
    />
  </div>
  <small class="muted">
    "Enter the speed as it's written. If the deal says “about”, enter its margin too. Douglas sea state 3 means waves of up to 1.25 meters."
  </small>
  <label>
    "Currents"
    <select value={edit @draft.terms.currents}>
      for rule in CurrentRule.all {
        <option value={rule.name}>{rule.label}</option>
      }
    </select>
  </label>
  if @draft.terms.currents.value() is some(rule) and rule is not :ignored {
    <small class="muted">"{wording.current_rule(rule)} Every day will need its current."</small>
  }
  <hgroup>
    <h2>"The hire"</h2>
    <p>"Give the rate, and we'll put a price on any hours lost."</p>
  </hgroup>
  <Field
    label="US dollars a day (optional)"
    value={edit @draft.terms.daily_hire}
    inputmode="numeric"
  />
}
