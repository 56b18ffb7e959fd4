// All that a voyage is judged on.
import time
import ./charter { Charter }
import ./days { Day }
import ./performance { Assessment }

// The days are in order of date.
pub data Figures { charter: Charter, days: List<Day>, has_arrived: Bool }

pub fn Figures.assess(self) -> Assessment { performance.assess(@charter.terms, @days) }

pub fn Figures.day_on(self, date: time.Date) -> Day? { @days.first_where(day => day.date == date) }

// Whether there's enough to issue a report on.
pub fn Figures.is_complete(self) -> Bool {
  claim result == (@days.size > 0 and every day in @days { day.weather is not none })

  not @days.is_empty() and @days.all(day => day.weather is not none)
}
