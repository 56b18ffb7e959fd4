// An analyst's way through the days whose weather they're typing: which day they're on, and whether
// they're typing, waiting for the saves or stopped.
import time
import ../../share/charter { CurrentRule }
import ../../share/days { Day }
import ../../share/figures { Figures }
import ./weather_refusals { Cause }

// `date` is the first day that wasn't saved. `restart` is none if there's no day left to type.
pub data Stop { date: time.Date, cause: Cause, restart: time.Date? }

pub type Phase =
  | typing         // A day's form is open, and earlier days may still be on their way.
  | saving         // No more is typed, but a save is still on its way.
  | stopped(Stop)  // The analyst has to answer before anything more is saved.
  | done

// The days and the rule on currents are as they stood when the walk began, so nobody else's change
// can alter which day comes next, what its form holds or which field has the focus.
pub type Walk {
  days: List<Day>,
  pub readonly currents: CurrentRule,
  position: Size = 0,
  progress: Progress = :under_way,
}

type Progress = under_way | ended | stopped(Stop)

// A day that awaits weather leads on to the later ones that do, and a correction to none.
pub fn Walk.new(figures: Figures, first: time.Date) -> Walk {
  terms = figures.charter.terms
  days: List<Day> = if figures.day_on(first) is some(day) and not day.awaits_weather(terms) {
    [day]
  } else {
    figures.days.filter(day => day.date >= first and day.awaits_weather(terms))
  }

  Walk { days, currents: terms.currents }
}

// The day that's being typed, or else the last one that was.
pub fn Walk.day(self) -> Day? { @days.get(@position) }

pub fn Walk.has_next(self) -> Bool { @position + 1 < @days.size }

// A stop is held back while a save is on its way, since an earlier day may yet fail.
pub fn Walk.phase(self, is_saving: Bool) -> Phase {
  match @progress {
    :under_way => :typing
    _ if is_saving => :saving
    :stopped(stop) => :stopped(stop)
    :ended => :done
  }
}

pub fn Walk.go_to_next(edit self) {
  if @has_next() { @position += 1 } else { @end() }
}

// This isn't an answer to a stop.
pub fn Walk.end(edit self) {
  if @progress is :under_way { @progress = :ended }
}

pub fn Walk.has_stopped_by(self, date: time.Date) -> Bool {
  @progress is :stopped(stop) and stop.date <= date
}

// `present` is the voyage as it now stands.
pub fn Walk.stop_at(edit self, date: time.Date, cause: Cause, present: Figures) {
  require not @has_stopped_by(date)

  // The answer to a clash settles that day, and one that has left the log can't be saved.
  restart = @days.first_where(day => {
    is_unsaved = day.date > date or (day.date == date and cause is :failure(_))
    is_unsaved and present.day_on(day.date) is not none
  })

  @progress = :stopped(Stop { date, cause, restart: restart?.date })
}

pub fn Walk.go_on(edit self, stop: Stop) {
  match @days.find_where(day => day.date == stop.restart) {
    some(position) => (@position, @progress) = (position, :under_way)
    none => @progress = :ended
  }
}
