// The table of voyages, with each one's figures as they stand.
import fields
import time
import extra/data_table { Column, DataTable, FilterOption, Query, column }
import ../../share/days { day_name }
import ../../share/measures { Hours, Knots }
import ../../share/stage { Stage }
import ../../src/voyages { ListedVoyage }
import ./next_step { StageBadge }
import ./wording

data Row {
  id: Text,
  ship: Text,
  route: Text,
  company: Text,
  client: Text,
  first_date: time.Date?,
  days: Int,
  good_days: Int,
  promised: Knots,
  margin: Knots?,
  speed: Knots?,
  hours_lost: Hours?,
  stage: Stage,
  has_message: Bool,
}

Row is fields.Fields

fn Row.new(voyage: ListedVoyage) -> Row {
  ListedVoyage { id, charter, client, first_date, found, stage, has_message, .. } = voyage
  Row {
    id,
    ship: charter.ship,
    route: charter.route(),
    company: charter.company,
    client,
    first_date,
    days: found.whole.days,
    good_days: found.good.days,
    promised: charter.terms.speed,
    margin: charter.terms.margin,
    speed: found.verdict?.speed,
    hours_lost: found.verdict?.hours_lost(),
    stage,
    has_message,
  }
}

fn columns_for(is_client: Bool) -> List<Column> {
  stages = Stage.all.map(stage => FilterOption { value: stage.name, label: stage.label })
  [
    column("ship", "Ship", cell_class: "wrap", also_shows: ["route"]),
    column("company", "Hired by", hidden: is_client, cell_class: "wrap", also_shows: ["client"]),
    column("first_date", "First day"),
    column("good_days", "Good days"),
    column("promised", "Promised (kn)"),
    column("speed", "Made (kn)"),
    column("hours_lost", "Hours lost"),
    column("stage", "Stage", options: stages, cell_class: "card-top"),
  ]
}

// Messages come first, and then for an analyst the work that's waiting. Ties stay newest first.
fn in_opening_order(listed: [ListedVoyage], is_client: Bool) -> List<ListedVoyage> {
  listed.sorted_by(
    voyage => (not voyage.has_message, if is_client { 0 } else { Int(voyage.stage) })
  )
}

pub view VoyageTable(listed: List<ListedVoyage>, is_client: Bool) {
  var query = Query {}

  // A table's default sort has to be by its columns, and the flag isn't one.
  live ordered = if @query.sort.is_empty() { in_opening_order(listed, is_client) } else { listed }
  live rows = @ordered.map(voyage => Row(voyage))
  live table =
    data_table.table(@rows, row => row.id, columns_for(is_client), @query, on.query: @query = value)

  <DataTable table={@table} label="Voyages" class="two-lines">
    view cell(row, field) {
      match field {
        "ship" => <div>
          <a class="row-link" href="/voyages/{row.id}">{row.ship}</a> " " <small>{row.route}</small>
        </div>
        "company" => <div>"{row.company} " <small>{row.client}</small></div>
        "first_date" => "{row.first_date.map(date => day_name(date)) else "—"}"
        "good_days" => "{row.good_days} of {row.days}"
        "promised" => <div>
          "{@table.cell_text(row, field)}"
          if row.margin is some(margin) { " " <small>"margin {margin}"</small> }
        </div>
        "speed" => "{row.speed.map(speed => wording.amount(speed)) else "—"}"
        "hours_lost" => <HoursLost hours={row.hours_lost}/>
        "stage" => {
          <StageBadge stage={row.stage}/>
          if row.has_message { <span class="badge hue-4 after-badge">"Message"</span> }
        }
        else => "{@table.cell_text(row, field)}"
      }
    }
  </DataTable>
}

view HoursLost(hours: Hours?) {
  if hours is some(lost) {
    <span class.danger={lost > 0}>{wording.amount(lost)}</span>
  } else {
    "—"
  }
}
