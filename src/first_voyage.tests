// README.md's example, step by step.
import test_tabs { css, open_tab }
import server/scenarios
import ./account { join_by_form, sign_in_by_form }
import ./main { play }
import ./samples { key_figures, paste_rows }

const terms: List<(Text, Text)> = [
  ("Ship", "Petrel"),
  ("Hired by", "Northgate Grain"),
  ("From", "Santos"),
  ("To", "Rotterdam"),
  ("Promised speed (knots)", "13"),
  ("Wind limit (Beaufort)", "4"),
  ("Wave limit (meters)", "1.25"),
  ("US dollars a day (optional)", "18000"),
]

const log_rows = """
  Date,Miles,Hours
  2026-03-01,288,24
  2026-03-02,200,24
  2026-03-03,162,12
  """

const weather_rows = """
  Date,Wind,Waves
  2026-03-01,4,1.25
  2026-03-02,7,3.5
  2026-03-03,2,0.5
  """

test "a newcomer takes a voyage to its report on a fresh server" with scenarios, test_tabs {
  play(() => {
    tab = open_tab("/")
    join_by_form(tab, "ann")
    tab.click("New voyage")
    for (field, value) in terms { tab.type(field, value) }
    tab.click("Open voyage")
    paste_rows(tab, "Paste days", log_rows)
    tab.click("Mark as arrived")

    tab.click("Sign out")
    sign_in_by_form(tab, "admin", "a-password")
    tab.click("Petrel")
    paste_rows(tab, "Paste weather", weather_rows)
    tab.click("Issue a report")
    tab.click("Issue")
    expect tab.is_visible("Final report") and tab.is_visible("Promise missed")
    expect tab.texts(css(".verdict dt"))
      == ["Good weather days", "Good weather speed", "Hours lost", "Hire for those hours"]
    expect key_figures(tab) == ["2 of 3", "12.50 kn", "2.00 h", "$1,500"]
  })
}
