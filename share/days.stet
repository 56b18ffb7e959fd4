// A day at sea, and whether its weather was good enough for it to count.
import time
import zone
import ./charter { Terms }
import ./measures { Current, DayHours, DayMiles, ExactMiles, Knots, WaveHeight, WindForce }

// What the client logs.
pub data Run { miles: DayMiles, hours: DayHours }
  where is_plausible(miles, hours), "That's over 50 knots. Check the distance and the hours."

// No hired ship makes over 50 knots, so this catches a distance with a digit too many.
pub fn is_plausible(miles: DayMiles, hours: DayHours) -> Bool {
  top_speed: Knots = 50
  miles.units * measures.speed_scale <= hours.units * top_speed.units
}

// What the analyst finds.
pub data Weather { wind: WindForce, waves: WaveHeight, current: Current? = none }

pub const current_stays = "A current can be corrected, but not removed."

// Why an analyst thinks that a day wasn't a fair test.
pub type Reason = Text
  where not it.is_blank() and it.char_count() <= 200, "Give a reason of up to 200 characters."

pub data Day { key date: time.Date, run: Run, weather: Weather?, set_aside: Reason? = none }

pub fn Run.speed(self) -> Knots { measures.speed(measures.exact(@miles), @hours) }

pub fn Run.in_words(self) -> Text { "{@miles} nm in {@hours} h" }

pub fn Weather.in_words(self) -> Text {
  current = @current.map(knots => " and a current of {knots} kn") else ""
  "force {@wind} with {@waves} m waves{current}"
}

pub table Standing | label: Str             | is_wind_over: Bool | are_waves_over: Bool {
  counts           | "Counts"               | false              | false
  too_windy        | "Wind over limit"      | true               | false
  too_rough        | "Waves over limit"     | false              | true
  both_over        | "Both over limit"      | true               | true
  no_weather       | "Awaiting weather"     | false              | false
  no_current       | "Awaiting current"     | false              | false
  adverse_current  | "Current against ship" | false              | false
  set_aside        | "Set aside"            | false              | false
}

// Unless currents are ignored, a blank one isn't zero, but is still to be found.
pub fn Day.awaits_weather(self, terms: Terms) -> Bool {
  claim result == (@weather is none or (terms.currents != :ignored and @weather?.current is none))

  weather = @weather else return true
  weather.current is none and terms.currents is not :ignored
}

// A day that fails in several ways gets the first. The screens always say if it's set aside too.
pub fn Day.standing(self, terms: Terms) -> Standing {
  weather = @weather else return :no_weather
  if @awaits_weather(terms) { return :no_current }
  is_adverse = terms.currents is :no_adverse and weather.current is some(knots) and knots < 0
  standing_for(
    weather.wind > terms.max_wind,
    weather.waves > terms.max_waves,
    is_adverse,
    @set_aside is not none,
  )
}

table standing_for(
  is_windy: Bool,
  is_rough: Bool,
  is_adverse: Bool,
  is_set_aside: Bool,
) -> Standing {
  true  | false | _     | _     => :too_windy
  false | true  | _     | _     => :too_rough
  true  | true  | _     | _     => :both_over
  false | false | true  | _     => :adverse_current
  false | false | false | true  => :set_aside
  false | false | false | false => :counts
}

pub fn Day.counts(self, terms: Terms) -> Bool {
  spec is_calm =
    @weather is some(seen) and seen.wind <= terms.max_wind and seen.waves <= terms.max_waves
  spec has_fair_current = match terms.currents {
    :ignored => true
    :corrected => @weather?.current is not none
    :no_adverse => @weather?.current is some(knots) and knots >= 0
  }

  claim result == (is_calm and @set_aside is none and has_fair_current)

  @standing(terms) is :counts
}

// What's added to this day's distance for its current, if anything is.
pub fn Day.correction(self, terms: Terms) -> ExactMiles? {
  if terms.currents is not :corrected or not @counts(terms) { return none }
  current = @weather?.current else panic("under this rule, a day that counts has a current")
  ExactMiles.units(-current.units * @run.hours.units)
}

// Every screen and report has all of a voyage's days, so there has to be a limit.
pub const max_days = 366

// A new day from before this is taken for a mistyped year.
pub const first_year = 2000

// We don't know where the ship is, and the first clocks are 14 hours ahead of UTC.
pub fn has_begun(date: time.Date, now: Moment) -> Bool { date <= time.date(now + 14h) }

// Reports cross borders, so the month is always a word.
pub fn day_name(date: time.Date) -> Text { zone.format("%-d %b %Y", date.start_of_day()) }
