// Three plots over the same days: speed, wind and waves. A day that counts has a band through all
// three, so it's plain why the others were left out. Positions are percentages, so the chart fills
// any width and its text stays the same size. It's plain SVG, since Stet has no part for charts.
import zone
import ../../share/days { Day, day_name }
import ../../share/figures { Figures }
import ../../share/measures { Knots }
import ../../share/working { WorkedDay, Working }

// `average` is the good weather speed, if there is one.
pub view VoyageChart(figures: Figures, working: Working, average: Knots?) {
  (terms, worked) = (figures.charter.terms, working.days)

  <figure
    class="chart"
    class.dense={figures.days.size > 45}
    class.wordy={terms.margin is not none or terms.currents is :corrected}
  >
    <figcaption>
      <span class="key band-key">"Day that counts"</span>
      <span class="key limit-key">
        if terms.margin is none { "Promise or limit" } else { "Speed to meet, or limit" }
      </span>
      if average is not none {
        <span class="key average-key">
          "Good weather speed{if terms.currents is :corrected { ", corrected" } else { "" }}"
        </span>
      }
    </figcaption>
    <SpeedPlot figures={figures} working={working} average={average}/>
    <WeatherPlot
      worked={worked}
      name="Wind"
      limit_text="force {terms.max_wind}"
      limit={terms.max_wind}
      amounts={figures.days.map(day => day.weather.map(it => Int(it.wind)))}
      are_over={worked.map(day => day.standing.is_wind_over)}
    />
    <WeatherPlot
      worked={worked}
      name="Waves"
      limit_text="{terms.max_waves} m"
      limit={terms.max_waves.units}
      amounts={figures.days.map(day => day.weather.map(it => it.waves.units))}
      are_over={worked.map(day => day.standing.are_waves_over)}
    />
    <Dates days={figures.days}/>
  </figure>
}

// The amounts at the bottom and the top of a plot.
data Scale { low: Int, high: Int } where low < high

// Returns how far an amount is from the top, in percent.
fn Scale.y(self, amount: Int) -> F64 { 100.0 * F64(@high - amount) / F64(@high - @low) }

// Returns how far it is from the left to `part` of the way through a day, in percent.
fn x_of(index: Int, count: Int, part: F64 = 0.5) -> F64 { 100.0 * (F64(index) + part) / F64(count) }

fn percent(amount: F64) -> Text { "{amount.to_fixed(2)}%" }

// Speeds are plotted in hundredths of a knot.
const knot = 100

// Half a knot matters, so the scale covers just the whole knots around the speeds. An average
// that's corrected for currents can be beyond every day's own.
fn scale_around(to_meet: Knots, average: Knots, worked: [WorkedDay]) -> Scale {
  var low = min(to_meet, average).units, high = max(to_meet, average).units
  for day in worked {
    low = min(low, day.speed.units)
    high = max(high, day.speed.units)
  }

  Scale { low: low / knot * knot, high: (high / knot + 1) * knot }
}

view SpeedPlot(figures: Figures, working: Working, average: Knots?) {
  (days, terms, worked) = (figures.days, figures.charter.terms, working.days)
  to_meet = working.speed_to_meet_under(terms)
  scale = scale_around(to_meet, average else to_meet, worked)
  allowance = terms.margin.map(margin => " less {margin}, so {to_meet} to meet") else ""

  <h3>"Speed " <small>"in knots, promised {terms.speed}{allowance}"</small></h3>
  <svg class="speed" role="img" aria-label="Speed by day">
    <Bands worked={worked}/>
    <Ticks scale={scale}/>
    <Level class="limit" y={scale.y(to_meet.units)}/>
    if average is some(speed) {
      <Level class="average" y={scale.y(speed.units)}/>
    }
    for i, day in days {
      <circle
        class.counts={worked[i].standing is :counts}
        cx={percent(x_of(i, days.size))}
        cy={percent(scale.y(worked[i].speed.units))}
        r="5"
        data-tip="{day_name(day.date)}: {worked[i].speed} kn. {worked[i].standing.label}."
      />
    }
  </svg>
}

view Ticks(scale: Scale) {
  step = (scale.high - scale.low).ceil_div(5 * knot) * knot

  for i in 0..=(scale.high - scale.low) / step {
    amount = scale.low + i * step
    <Level class="tick" y={scale.y(amount)}/>
    <text x="-8" y={percent(scale.y(amount))} dy="4" text-anchor="end">"{amount / knot}"</text>
  }
}

// `amounts` has one for each day, which is none if the day has no weather yet.
view WeatherPlot(
  worked: List<WorkedDay>,
  name: Str,
  limit_text: Str,
  limit: Int,
  amounts: List<Int?>,
  are_over: List<Bool>,
) {
  highest = max(limit, amounts.filter_map(it => it).max() else 0)
  scale = Scale { low: 0, high: highest + highest / 8 + 1 }
  width = min(0.4, 0.04 * F64(amounts.size))  // As a part of a day, which may be very wide.

  <h3>"{name} " <small>"limit {limit_text}"</small></h3>
  <svg class="weather" role="img" aria-label="{name} by day">
    <Bands worked={worked}/>
    for i, found in amounts key i {
      amount = found else continue
      <rect
        class="bar"
        class.over={are_over[i]}
        x={percent(x_of(i, amounts.size, 0.5 - width / 2.0))}
        y={percent(scale.y(amount))}
        width={percent(x_of(0, amounts.size, width))}
        height={percent(100.0 - scale.y(amount))}
      />
    }
    <Level class="tick" y={100.0}/>
    <Level class="limit" y={scale.y(limit)}/>
  </svg>
}

view Bands(worked: List<WorkedDay>) {
  count = worked.size

  for i in 0..count if worked[i].standing is :counts {
    <rect
      class="band"
      x={percent(x_of(i, count, 0.0))}
      width={percent(x_of(0, count, 1.0))}
      height="100%"
    />
  }
}

view Level(y: F64, ...line) {<line x1="0" x2="100%" y1={percent(y)} y2={percent(y)} .../>}

// At most six days are named, which is as many as fit on a phone.
view Dates(days: List<Day>) {
  <svg class="dates" aria-hidden="true">
    for i, day in days if i % days.size.ceil_div(6) == 0 {
      <text x={percent(x_of(i, days.size))} y="16" text-anchor="middle">
        {zone.format("%-d %b", day.date.start_of_day())}
      </text>
    }
  </svg>
}
