// Buttons that take many days at once from a spreadsheet.
import calls
import icons { Icon }
import widgets/dialog
import widgets/toasts
import ../../share/pasting
import ../../src/logbook { LogEntry }
import ../../src/weather { WeatherEntry }

pub view PasteLogButton(id: Text) {
  fn add(text: Str) {
    rows = pasting.runs(text) catch bad { fail calls.invalid(bad.reason) }
    count = await Server.logbook.add_all(id, rows.map(((date, run)) => LogEntry { date, run }))
    toasts.show("Logged {count.with_noun("new day", "new days")}.", kind: :success)
  }

  <PasteButton
    label="Paste days"
    columns="three columns: the date, the distance in nautical miles, and the hours"
    example="2027-02-01, 301.5, 24"
    on.add={await add(value)}
  />
}

pub view PasteWeatherButton(id: Text) {
  fn add(text: Str) {
    rows = pasting.weather(text) catch bad { fail calls.invalid(bad.reason) }
    entries = rows.map(((date, found)) => WeatherEntry { date, weather: found })
    count = await Server.weather.add_all(id, entries)
    toasts.show("Added the weather for {count.with_noun("day", "days")}.", kind: :success)
  }

  <PasteButton
    label="Paste weather"
    columns="three or four columns: the date, the Beaufort force, the wave height in meters, and any current in knots"
    example="2027-02-01, 4, 1.25, -0.5"
    on.add={await add(value)}
  />
}

view PasteButton(label: Str, columns: Str, example: Str, on.add: Text) {
  var is_open = false
  var text = ""

  <button class="ghost end" on.click={@is_open = true}>
    <Icon name={icons.clipboard_paste}/>{label}
  </button>
  if @is_open {
    <dialog.Dialog aria-label="Paste from a spreadsheet" on.close={@is_open = false}>
      <form
        on.submit={
          await on.add(@text)
          (@text, @is_open) = ("", false)
        }
      >
        <hgroup>
          <h2>"Paste from a spreadsheet"</h2>
          <p>"Copy {columns}. Rows that are already here are skipped."</p>
        </hgroup>
        <textarea
          class="pasted"
          aria-label="Rows"
          value={edit @text}
          placeholder={example}
          required
          autofocus
        ></textarea>
        <footer>
          <button type="button" on.click={@is_open = false}>"Cancel"</button>
          <button class="primary">"Add rows"</button>
        </footer>
      </form>
    </dialog.Dialog>
  }
}
