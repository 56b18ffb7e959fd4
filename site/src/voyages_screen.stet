// The first screen lists the voyages that this person may see.
import icons { Icon }
import ../../src/voyages { ListedVoyage }
import ./layout { Shell }
import ./viewer
import ./voyage_table { VoyageTable }
import ./wording

view VoyagesScreen() at "/" in Shell {
  live list = await Server.voyages.list()
  live is_client = viewer.is_client_in(@list)

  <title>"Voyages"</title>
  <header>
    <h1>"Voyages"</h1>
    if @is_client {
      <a class="button primary" href="/voyages/new"><Icon name={icons.plus}/>"New voyage"</a>
    }
  </header>
  if @list.voyages.is_empty() {
    <div class="empty">
      <Icon name={icons.ship}/>
      <h2>"No voyages yet"</h2>
      if @is_client {
        <p>
          "Open a voyage and log its days. Our analysts add the weather, and report on its speed."
        </p>
      } else {
        <p>"Voyages appear here as soon as clients open them."</p>
      }
    </div>
  } else {
    <Overview listed={@list.voyages}/>
    <FlaggedCount count={@list.voyages.count(it => it.has_message)}/>
    <VoyageTable listed={@list.voyages} is_client={@is_client}/>
  }
}

view Overview(listed: List<ListedVoyage>) {
  reported = listed.filter(voyage => voyage.stage is :reported)
  hours_lost = reported.filter_map(voyage => voyage.found.verdict?.hours_lost()).sum(hours => hours)

  <dl class="stats overview">
    <div><dt>"Needing weather"</dt><dd>"{listed.count(it => it.stage is :needs_weather)}"</dd></div>
    <div>
      <dt>"Needing a report"</dt><dd>"{listed.count(it => it.stage is :ready | :changed)}"</dd>
    </div>
    <div><dt>"Reported"</dt><dd>"{reported.size}"</dd></div>
    <div><dt>"Lost on reported voyages"</dt><dd>"{wording.amount(hours_lost)} h"</dd></div>
  </dl>
}

view FlaggedCount(count: Int) {
  if count > 0 {
    <p class="alert flagged">"{count.with_noun("voyage has", "voyages have")} a message."</p>
  }
}
