// Tells an analyst which day's weather wasn't saved, and waits for their answer.
import time
import ../../share/days { day_name }

// `restart` is none if there's no day left to type.
pub data Stop { date: time.Date, reason: Text, restart: time.Date? }

// The analyst may still be typing. So Enter presses nothing here, and Tab can't leave the page.
pub view StopNotice(stop: Stop, on.start_again, on.close) {
  <form on.keydown={if event.key == "Enter" { event.prevent_default() }}>
    <div role="alert" class="stack">
      <h2>"Saving stopped at {day_name(stop.date)}"</h2>
      <p>"{stop.reason} Nothing that you typed after that was saved."</p>
    </div>
    <small class="muted">"To go on, click a button or press Space on it."</small>
    <footer>
      <button type="button" id="first-answer" on.click={on.close()}>"Close"</button>
      if stop.restart is some(date) {
        <button
          type="button"
          class="primary"
          autofocus
          on.click={on.start_again()}
          on.keydown.tab.prevent={Window.focus("first-answer")}
        >
          "Start again from {day_name(date)}"
        </button>
      }
    </footer>
  </form>
}
