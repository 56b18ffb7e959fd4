// Tells an analyst which day's weather wasn't saved, and waits for their answer.
import time
import ../../share/days { Weather, day_name }
import ./weather_refusals { in_place_of }
import ./weather_walk { Stop }

// The analyst may still be typing. So Enter presses nothing here, and the answers are a focus trap,
// which Tab can't leave.
pub view StopNotice(stop: Stop, on.go_on, on.replace, on.close) {
  <form on.keydown={if event.key == "Enter" { event.prevent_default() }}>
    <div role="alert" class="stack">
      <h2>"Saving stopped at {day_name(stop.date)}"</h2>
      match stop.cause {
        :failure(reason) => <p>"{reason} Nothing that you typed after that was saved."</p>
        :clash(theirs, typed) => <Clash theirs={theirs} typed={typed} restart={stop.restart}/>
      }
    </div>
    <small class="muted">"To go on, click a button or press Space on it."</small>
    <footer>
      if stop.cause is :clash(_, _) {
        <button type="button" id={focus_trap_start} autofocus on.click={on.go_on()}>
          "Keep theirs"
        </button>
        <FocusTrapEnd on.click={on.replace()}>"Save mine"</FocusTrapEnd>
      } else if stop.restart is some(date) {
        <button type="button" id={focus_trap_start} on.click={on.close()}>"Close"</button>
        <FocusTrapEnd class="primary" autofocus on.click={on.go_on()}>
          "Start again from {day_name(date)}"
        </FocusTrapEnd>
      } else {
        <FocusTrapEnd id={focus_trap_start} autofocus on.click={on.close()}>"Close"</FocusTrapEnd>
      }
    </footer>
  </form>
}

const focus_trap_start = "focus-trap-start"  // The id of the trap's first button.

// The trap's last button, from which Tab goes back to its first.
view FocusTrapEnd(children: view(), ...button) {
  <button type="button" on.keydown.tab.prevent={Window.focus(focus_trap_start)} ...>
    children()
  </button>
}

view Clash(theirs: Weather, typed: Weather, restart: time.Date?) {
  <p>"Someone else has saved other weather for that day, so yours wasn't saved."</p>
  <dl>
    <dt>"Theirs"</dt><dd>{theirs.in_words()}</dd>
    <dt>"Yours"</dt><dd>{typed.in_words()}</dd>
  </dl>
  if in_place_of(theirs, typed) != typed {
    <p>"Their current stays either way, since a current can't be removed."</p>
  }
  if restart is some(date) {
    <p>
      "Nothing that you typed after that was saved. Choose, and then start again from {day_name(date)}."
    </p>
  }
}
