// One voyage, as it stands now.
import ../../src/voyages
import ./chart { VoyageChart }
import ./days_panel { DaysPanel }
import ./layout { Shell }
import ./verdict { VerdictCard, Working }
import ./wording

view VoyageScreen(id: Text) at "/voyages/{id}" in Shell {
  live voyage = await Server.voyages.one(id)
  live charter = @voyage.figures.charter

  <title>"{@charter.ship}, {@charter.route()}"</title>
  <header>
    <hgroup>
      <h1>{@charter.ship}</h1>
      <p>"{@charter.route()} · {@charter.company} ({@voyage.client})"</p>
    </hgroup>
  </header>
  <p class="promise">{wording.promise(@charter.terms)}</p>
  <VerdictCard figures={@voyage.figures} caption="Provisional"/>
  if not @voyage.figures.days.is_empty() { <VoyageChart figures={@voyage.figures}/> }
  <DaysPanel voyage={@voyage}/>
  <Working figures={@voyage.figures}/>
}
