// The first screen lists the voyages that this person may see.
import fields
import icons { Icon }
import extra/data_table { DataTable }
import ../../src/voyages { ListedVoyage }
import ./layout { Shell }

view VoyagesScreen() at "/" in Shell {
  live list = await Server.voyages.list()

  <title>"Voyages"</title>
  <header>
    <h1>"Voyages"</h1>
    if @list.may_open {
      <a class="button primary" href="/voyages/new"><Icon name={icons.plus}/>"New voyage"</a>
    }
  </header>
  if @list.voyages.is_empty() {
    <div class="empty">
      <Icon name={icons.ship}/>
      <h2>"No voyages yet"</h2>
      if @list.may_open {
        <p>
          "Open a voyage and log its days. Our analysts add the weather, and report on its speed."
        </p>
      } else {
        <p>"Voyages appear here as soon as clients open them."</p>
      }
    </div>
  } else {
    <VoyageTable listed={@list.voyages}/>
  }
}

data Row { id: Text, ship: Text, route: Text, company: Text }

Row is fields.Fields

fn Row.new(voyage: ListedVoyage) -> Row {
  charter = voyage.charter
  Row { id: voyage.id, ship: charter.ship, route: charter.route(), company: charter.company }
}

view VoyageTable(listed: List<ListedVoyage>) {
  live columns = [
    data_table.column("ship", "Ship"),
    data_table.column("route", "Route"),
    data_table.column("company", "Hired by"),
  ]
  live table = data_table.table(listed.map(it => Row(it)), row => row.id, @columns)

  <DataTable table={@table} label="Voyages">
    view cell(row, field) {
      match field {
        "ship" => <a class="row-link" href="/voyages/{row.id}">{row.ship}</a>
        else => "{@table.cell_text(row, field)}"
      }
    }
  </DataTable>
}
