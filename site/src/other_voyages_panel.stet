// How the same ship did on its other voyages.
import fields
import time
import extra/data_table { Column, column }
import ../../share/days { day_name }
import ../../share/measures { Hours, Knots }
import ../../src/other_voyages { OtherVoyage, OtherVoyages }
import ./wording

data Row {
  id: Text,
  route: Text,
  first_date: time.Date,
  good_days: Int,
  speed: Knots,
  hours_lost: Hours?,
  is_another_clients: Bool,
}

Row is fields.Fields

fn Row.new(voyage: OtherVoyage) -> Row {
  OtherVoyage { id, route, first_date, found, is_another_clients, .. } = voyage
  verdict = found.verdict else panic("only a voyage with a verdict is listed")
  Row {
    id,
    route,
    first_date,
    good_days: found.good.days,
    speed: verdict.speed,
    hours_lost: verdict.hours_lost(),
    is_another_clients,
  }
}

// The rows stay in the order that they came in, with the latest first.
fn columns() -> List<Column> {
  [
    column("route", "Route", sortable: false, cell_class: "wrap"),
    column("first_date", "First day", sortable: false),
    column("good_days", "Days that count", sortable: false),
    column("speed", "Good weather speed (kn)", sortable: false),
    column("hours_lost", "Hours lost", sortable: false),
  ]
}

pub view OtherVoyagesPanel(others: OtherVoyages) {
  live rows = others.voyages.map(voyage => Row(voyage))
  live table = data_table.table(@rows, row => row.id, columns())

  <section class="other-voyages">
    <h2>"This ship's other voyages"</h2>
    <p>
      "Its usual speed is " <strong>"{wording.amount(others.usual_speed)} kn"</strong>
      ", over the days that count on the voyages below."
      if @rows.any(row => row.is_another_clients) {
        " A client is shown only their own, so their usual speed may differ."
      }
    </p>
    // This stays a table on a phone, since cards would take more than a screen.
    <data_table.Table table={@table} label="Other voyages" class="two-lines" cards={false}>
      view cell(row, field) {
        match field {
          "route" => <div>
            <a class="row-link" href="/voyages/{row.id}">{row.route}</a>
            if row.is_another_clients { " " <small>"Another client's"</small> }
          </div>
          "first_date" => "{day_name(row.first_date)}"
          "speed" => "{wording.amount(row.speed)}"
          "hours_lost" => "{row.hours_lost.map(lost => wording.amount(lost)) else "Can't be worked out"}"
          else => "{@table.cell_text(row, field)}"
        }
      }
    </data_table.Table>
  </section>
}
