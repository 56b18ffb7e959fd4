// The page. Each screen is a view with an address. To add one, write it in a file of its own and
// import that file here.
import calls { CallError }
import site
import ../../share/charter { Terms }
import ../../share/days { Day }
import ../../share/figures { Figures }
import ../../share/measures
import ../../share/performance
import ./account_screen
import ./charter_screens
import ./layout { Layout }
import ./people_screen
import ./report_screen
import ./reset_screens
import ./voyage_screen
import ./voyages_screen
import ./welcome { Welcome }

// Only the screen of a voyage as it stands now judges a day, or works out a speed, a time or a
// price. So a report's screen and its spreadsheet have to use what the report saved.
claim never uses Day.standing except [voyage_screen.VoyageScreen]
claim never uses measures.divide_to_nearest except [voyage_screen.VoyageScreen]
claim never uses Terms.speed_to_meet except [voyage_screen.VoyageScreen]
claim never uses performance.hire_for except [voyage_screen.VoyageScreen]
claim never uses Figures.gaps except [voyage_screen.VoyageScreen]

// The page's settings, which an ordinary app leaves as they are.
const config = site.Config {}

// This takes a screen's place if there's no such address, or if a query that the screen awaits is
// refused.
view ErrorPage(error: CallError) at else in Layout {
  // If a session has just ended, the layout is already offering a sign-in.
  if error.kind is :signed_out and not Server.session_ended {
    <Welcome/>
  } else {
    <main class="flow narrow">
      <h1>{error.message}</h1>
      <a href="/">"Go to your voyages"</a>
    </main>
  }
}
