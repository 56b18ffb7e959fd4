// All that a voyage is judged on.
import time
import ./charter { Charter }
import ./days { Day }
import ./performance { Assessment }

// The days are in order of date.
pub data Figures { charter: Charter, days: List<Day> }

pub fn Figures.assess(self) -> Assessment { performance.assess(@charter.terms, @days) }

pub fn Figures.day_on(self, date: time.Date) -> Day? { @days.first_where(day => day.date == date) }
