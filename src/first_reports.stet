// The first reports were saved without their working, so it's added each time that the server reads
// one from the disk. These are the sums that they were issued with. They're a copy on purpose:
// don't change them, or replace them with those in share/, which may change.
import ../share/charter { Terms }
import ../share/days { Day, Standing }
import ../share/figures { Figures, Gap }
import ../share/measures { Hours, Knots }
import ../share/performance { Assessment }
import ../share/report { Remarks, Report }
import ../share/working { Shortfall, WorkedDay, Working }

pub data ReportV1 {
  key number: Int,
  issued_at: Moment,
  analyst: Text,
  remarks: Remarks,
  figures: Figures,
  found: Assessment,
}

pub fn ReportV1.with_working(take self) -> Report {
  ReportV1 { number, issued_at, analyst, remarks, figures, found } = take self
  terms = figures.charter.terms
  working = Working {
    days: figures.days.map(day => WorkedDay { speed: speed(day), standing: standing(day, terms) }),
    gaps: gaps(figures.days),
    shortfall: shortfall(found, terms.speed),
    hire_lost: price(found, terms),
  }

  Report { number, issued_at, analyst, remarks, figures, found, working }
}

fn speed(day: Day) -> Knots {
  (miles, hours) = (day.run.miles.units, day.run.hours.units)
  Knots.units((1_000 * miles + hours / 2) / hours)
}

fn standing(day: Day, terms: Terms) -> Standing {
  weather = day.weather else return :no_weather
  match (weather.wind > terms.max_wind, weather.waves > terms.max_waves) {
    (false, false) => :counts
    (true, false) => :too_windy
    (false, true) => :too_rough
    (true, true) => :both_over
  }
}

fn gaps(days: [Day]) -> List<Gap> {
  var found = List<Gap>()
  for i in 1..days.size {
    first = days[i - 1].date.plus_days(1) else continue
    last = days[i].date.plus_days(-1) else continue
    if first <= last { found.push(Gap { first, last }) }
  }

  found
}

fn shortfall(found: Assessment, promised: Knots) -> Shortfall? {
  verdict = try found.verdict
  if verdict.outcome is not :missed(_) { return none }
  (distance, good) = (found.whole.miles.units, found.good)
  Shortfall {
    knots: try promised.checked_sub(verdict.speed),
    time_taken: try good.hours.mul_div(distance, good.miles.units, :half_up),
    time_promised: try Hours.units(1_000).mul_div(distance, promised.units, :half_up),
  }
}

fn price(found: Assessment, terms: Terms) -> Int? {
  rate = try terms.daily_hire
  match try found.verdict?.outcome {
    :kept => 0
    :missed(lost) => lost.units.mul_div(rate, 2_400, :half_up)
    :stood_still => none
  }
}
