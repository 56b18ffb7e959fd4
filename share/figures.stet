// All that a voyage is judged on.
import time
import ./charter { Charter }
import ./days { Day, Run }
import ./performance { Assessment }

// The days and the revisions are in order of date.
pub data Figures {
  charter: Charter,
  days: List<Day>,
  has_arrived: Bool,
  revisions: List<Revision> = [],  // Reports from before these were listed have none.
}

// A date whose log isn't what it was when it first got weather. `present` is none if it's removed.
// `first` is none only for a date that had already been removed before revisions were listed.
pub data Revision { key date: time.Date, first: Run?, present: Run? }

pub fn Figures.assess(self) -> Assessment {
  claim result.is_right_for(@charter.terms, @days)

  performance.assess(@charter.terms, @days)
}

pub fn Figures.day_on(self, date: time.Date) -> Day? { @days.first_where(day => day.date == date) }

// The days have a column for currents only if this is true.
pub fn Figures.has_currents(self) -> Bool {
  @charter.terms.currents is not :ignored or @days.any(day => day.weather?.current is not none)
}

pub fn Figures.has_days_set_aside(self) -> Bool { @days.any(day => day.set_aside is not none) }

// The screens and the spreadsheet give the rule on currents only if this is true.
pub fn Figures.shows_current_rule(self) -> Bool {
  @charter.terms.margin is not none or @has_currents() or @has_days_set_aside()
}

pub fn Figures.awaits_weather(self) -> Bool { @days.any(day => day.awaits_weather(@charter.terms)) }

// Whether there's enough to issue a report on.
pub fn Figures.is_complete(self) -> Bool {
  claim result == (@days.size > 0 and every day in @days { not day.awaits_weather(@charter.terms) })

  not @days.is_empty() and not @awaits_weather()
}

// Dates that the log skips. They may be days in port, but a log that leaves out its fast days would
// look the same, so analysts and reports are told of them.
pub data Gap { first: time.Date, last: time.Date }

pub fn Figures.gaps(self) -> List<Gap> {
  var gaps = List<Gap>()
  for i in 1..@days.size {
    first = @days[i - 1].date.plus_days(1) else panic("a later date follows it")
    last = @days[i].date.plus_days(-1) else panic("an earlier date comes before it")
    if first <= last { gaps.push(Gap { first, last }) }
  }

  gaps
}
