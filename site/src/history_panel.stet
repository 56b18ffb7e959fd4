// A voyage's messages and changes, newest first.
import ../../src/history { ShownEvent }
import ./wording

pub view HistoryPanel(id: Text, events: List<ShownEvent>, has_message: Bool) {
  <form
    class="short-form"
    on.submit={
      await Server.history.send(id, form)
      form.reset()
    }
  >
    <label>
      "Message"
      <textarea
        name="text"
        required
        placeholder="Ask about a figure. The client and the analysts can read this."
      ></textarea>
    </label>
    <div><button>"Send"</button></div>
  </form>
  if has_message and events.first() is some(newest) {
    <div class="row">
      <span class="badge hue-4">"New message"</span>
      <button on.click={await Server.history.mark_read(id, newest.number)}>"Mark as read"</button>
    </div>
  }
  <ol class="list history">
    for entry in events {
      <li>
        <div>
          <p class="typed" class.message={entry.is_message}>{entry.text}</p>
          <small>"{signature(entry)}, {wording.moment(entry.at)}"</small>
        </div>
      </li>
    }
  </ol>
}

fn signature(entry: ShownEvent) -> Text {
  side = if entry.is_by_client { "client" } else { "analyst" }
  if entry.author_now == entry.author { return "{entry.author} ({side})" }
  "{entry.author}, now called {entry.author_now} ({side})"
}
