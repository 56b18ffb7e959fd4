// A voyage's days, as a table. They're changed in dialogs and not in data_table's `grid`, since
// that saves one cell at a time, and a day's two figures have to be checked together.
import fields
import icons { Icon }
import time
import extra/data_table { Column, Query, column }
import ../../share/days { Day, Standing, day_name, max_days }
import ../../share/figures { Figures, Gap }
import ../../share/measures { Hours, Knots, Meters, Miles }
import ../../share/working { WorkedDay, Working }
import ./set_aside { SetAsideList }
import ./wording

data Row {
  date: time.Date,
  miles: Miles,
  hours: Hours,
  speed: Knots,
  wind: Int?,
  waves: Meters?,
  current: Knots?,
  standing: Standing,
  is_set_aside: Bool,
}

Row is fields.Fields

fn Row.new(day: Day, worked: WorkedDay) -> Row {
  Row {
    date: day.date,
    miles: day.run.miles,
    hours: day.run.hours,
    speed: worked.speed,
    wind: day.weather?.wind,
    waves: day.weather?.waves,
    current: day.weather?.current,
    standing: worked.standing,
    is_set_aside: day.set_aside is not none,
  }
}

fn columns_for(has_currents: Bool, has_buttons: Bool) -> List<Column> {
  var columns: List<Column> = [
    column("date", "Day"),
    column("miles", "Distance (nm)"),
    column("hours", "Hours"),
    column("speed", "Speed (kn)"),
    column("wind", "Wind (Bft)"),
    column("waves", "Waves (m)"),
    column("current", "Current (kn)", hidden: not has_currents),
    column("standing", "Good weather?", cell_class: "card-top"),
  ]

  if has_buttons { columns.push(data_table.actions_column("Change", width: 88)) }
  columns
}

// If there's an `edit_label`, each row has a button that's named by that and the row's date.
pub view DayTable(
  figures: Figures,
  working: Working,
  edit_label: Str? = none,
  may_set_aside: Bool = false,
  on.edit: time.Date,
  on.set_aside: time.Date,
) {
  // Every day is on one page.
  var query = Query { page_size: max_days }
  live columns = columns_for(figures.has_currents(), edit_label is not none)
  live rows = List.filled_by(figures.days.size, i => Row(figures.days[i], working.days[i]))
  live table = data_table.table(
    @rows,
    row => "{row.date}",
    @columns,
    @query,
    default_sort: "date",
    on.query: @query = value,
  )

  <GapNotice gaps={working.gaps}/>
  <SetAsideList figures={figures}/>
  <data_table.Table
    table={@table}
    label="Days at sea"
    class="days"
    class.with-currents={figures.has_currents()}
  >
    view cell(row, field) {
      match field {
        "date" => "{day_name(row.date)}"
        "wind" => if row.wind is some(wind) {
          <span class.over={row.standing.is_wind_over}>"{wind}"</span>
        }
        "waves" => if row.waves is some(waves) {
          <span class.over={row.standing.are_waves_over}>"{waves}"</span>
        }
        "current" => if row.current is some(current) {
          <span class.over={row.standing is :adverse_current}>"{current}"</span>
        }
        "standing" => <div class="standing">
          <StandingBadge standing={row.standing}/>
          if row.is_set_aside and row.standing is not :set_aside {
            <StandingBadge standing={:set_aside}/>
          }
        </div>
        "actions" => {
          name = day_name(row.date)
          <div class="row-buttons">
            <RowButton label="{edit_label else ""} {name}" on.click={on.edit(row.date)}>
              <Icon name={icons.pencil}/>
            </RowButton>
            if may_set_aside and row.standing is not :no_weather {
              <RowButton
                label={
                  if row.is_set_aside {
                    "Bring back {name}, or change its reason"
                  } else {
                    "Set {name} aside"
                  }
                }
                on.click={on.set_aside(row.date)}
              >
                <Icon
                  name={if row.is_set_aside { icons.calendar_check } else { icons.calendar_off }}
                />
              </RowButton>
            }
          </div>
        }
        else => "{@table.cell_text(row, field)}"
      }
    }
  </data_table.Table>
}

view RowButton(label: Str, children: view(), ...button) {
  <button class="ghost icon small" aria-label={label} data-tip={label} ...>children()</button>
}

pub view StandingBadge(standing: Standing) {
  <span
    class="badge"
    class.success={standing is :counts}
    class.warning={standing is :no_weather | :no_current}
  >
    {standing.label}
  </span>
}

pub view GapNotice(gaps: List<Gap>) {
  if not gaps.is_empty() { <p class="alert warning">{wording.skipped(gaps)}</p> }
}
