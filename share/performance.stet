// Judges a ship's speed by its good weather days, and applies that speed to the whole voyage.
import ./charter { Terms }
import ./days { Day }
import ./measures { DailyHire, ExactMiles, Hours, Knots, Miles, PromisedSpeed, divide_to_nearest }

pub data Totals { days: Int, miles: Miles, hours: Hours }

// A ship that `stood_still` on every good day would never arrive, so its loss has no figure.
pub type Outcome = kept | missed(hours_lost: Hours) | stood_still

// `speed` is the average over the days that count.
pub data Verdict { speed: Knots, outcome: Outcome }

// What the currents add to the good days' distance, and what that then comes to.
pub data Correction { added: ExactMiles, miles: ExactMiles }

// The totals are as logged. There's a correction only if the terms ask for one.
pub data Assessment {
  whole: Totals,
  good: Totals,
  verdict: Verdict?,
  correction: Correction? = none,
}

pub fn assess(terms: Terms, days: [Day]) -> Assessment {
  claim result.is_right_for(terms, days)

  good_days = days.filter(day => day.counts(terms))
  (whole, good) = (add_up(days), add_up(good_days))
  added = ExactMiles.units(good_days.sum(day => day.correction(terms)?.units else 0))
  miles = measures.exact(good.miles) + added
  Assessment {
    whole,
    good,
    verdict: if good.days > 0 {
      some(judge(terms.speed_to_meet(), miles, good.hours, whole.miles))
    } else {
      none
    },
    correction: if terms.currents is :corrected { some(Correction { added, miles }) } else { none },
  }
}

fn add_up(days: [Day]) -> Totals {
  claim are_totals_of(result, days)

  Totals {
    days: days.size,
    miles: Miles.units(days.sum(day => day.run.miles.units)),
    hours: Hours.units(days.sum(day => day.run.hours.units)),
  }
}

// `miles` and `hours` are the good days', and `distance` is the whole voyage's.
fn judge(to_meet: PromisedSpeed, miles: ExactMiles, hours: Hours, distance: Miles) -> Verdict {
  claim is_fair(result, to_meet, miles.units, hours.units, distance)

  if miles <= 0 { return Verdict { speed: 0, outcome: :stood_still } }
  speed = measures.speed(miles, hours)

  // This is how much farther the ship should have gone on its good days.
  shortfall = to_meet.units * hours.units - miles.units
  if shortfall <= 0 { return Verdict { speed, outcome: :kept } }

  // The two times are subtracted as one fraction, so that the answer is rounded only once.
  lost = divide_to_nearest(measures.exact(distance).units * shortfall, miles.units * to_meet.units)
  Verdict { speed, outcome: :missed(Hours.units(lost)) }
}

// The distance that the good weather speed comes from. Currents can take it below 0.
pub fn Assessment.good_miles(self) -> ExactMiles {
  @correction?.miles else measures.exact(@good.miles)
}

// Returns how long the whole voyage takes at the good weather speed.
pub fn Assessment.time_taken(self) -> Hours {
  miles = @good_miles()
  Hours.units(
    divide_to_nearest(measures.exact(@whole.miles).units * @good.hours.units, miles.units)
  )
}

pub fn Verdict.hours_lost(self) -> Hours? {
  match @outcome {
    :kept => Hours.units(0)
    :missed(lost) => lost
    :stood_still => none
  }
}

// Returns what the hire costs for that long, to the nearest dollar.
pub fn hire_for(hours: Hours, daily_hire: DailyHire) -> Int {
  one_day: Hours = 24

  // A current can leave so little speed that this product doesn't fit in an Int.
  hours.units.mul_div(daily_hire, one_day.units, :half_up)
    else panic("the slowest voyage that can be logged has a price")
}

// ## What the claims mean

pub spec fn Assessment.is_right_for(self, terms: Terms, days: [Day]) -> Bool {
  none_counts = every day in days { not day.counts(terms) }
  good_days = days.filter(day => day.counts(terms))
  added = good_days.sum(day => added_for_current(day, terms))
  miles = 1_000 * @good.miles.units + added
  are_totals_of(@whole, days)
    and are_totals_of(@good, good_days)
    and (@correction is not none) == (terms.currents is :corrected)
    and (if @correction is some(made) { made.added.units == added and made.miles.units == miles })
    and (@verdict is none) == none_counts
    and if @verdict is some(found) {
      is_fair(found, terms.speed_to_meet(), miles, @good.hours.units, @whole.miles)
    }
}

// In ten-thousandths of a mile, for a day that counts.
pub spec fn added_for_current(day: Day, terms: Terms) -> Int {
  if terms.currents is :corrected and day.weather?.current is some(knots) {
    -(knots.units * day.run.hours.units)
  } else {
    0
  }
}

spec fn are_totals_of(totals: Totals, days: [Day]) -> Bool {
  totals.days == days.size
    and totals.miles.units == days.sum(day => day.run.miles.units)
    and totals.hours.units == days.sum(day => day.run.hours.units)
}

// Whether `rounded` is within a half of the exact fraction.
pub spec fn is_nearest(rounded: Int, numerator: Int, denominator: Int) -> Bool {
  denominator > 0 and -denominator <= 2 * (rounded * denominator - numerator) <= denominator
}

// `miles` is in ten-thousandths. In hundredths, the exact speed is miles / hours. The voyage takes
// 1000 × distance × hours / miles at that speed, and 1000 × distance / knots at the speed to meet.
spec fn is_fair(verdict: Verdict, to_meet: Knots, miles: Int, hours: Int, distance: Miles) -> Bool {
  knots = to_meet.units
  is_slow = miles < knots * hours
  extra_time = 1_000 * distance.units * hours * knots - 1_000 * distance.units * miles
  has_speed = miles > 0 and is_nearest(verdict.speed.units, miles, hours)
  match verdict.outcome {
    :kept => has_speed and not is_slow
    :missed(lost) =>
      has_speed and is_slow and lost >= 0 and is_nearest(lost.units, extra_time, miles * knots)
    :stood_still => miles <= 0 and verdict.speed == 0
  }
}

// ## Harm that must never happen

// However slowly a ship sails through a storm, that day doesn't touch the totals that its speed
// comes from.
pub proof fn a_storm_never_lowers_the_speed(terms: Terms, days: [Day], with_storm: [Day], at: Int) {
  require 0 <= at < with_storm.size and days == with_storm[..at] + with_storm[at + 1..]
  require with_storm[at].weather is some(storm)
    and (storm.wind > terms.max_wind or storm.waves > terms.max_waves)
  claim assess(terms, with_storm).good == assess(terms, days).good
  claim assess(terms, with_storm).correction == assess(terms, days).correction
}

// Nor does a day that's set aside, though its distance is still in the whole voyage.
pub proof fn an_unfair_day_never_lowers_the_speed(
  terms: Terms,
  days: [Day],
  with_unfair: [Day],
  at: Int,
) {
  require 0 <= at < with_unfair.size and days == with_unfair[..at] + with_unfair[at + 1..]
  require with_unfair[at].set_aside is not none
  claim assess(terms, with_unfair).good == assess(terms, days).good
  claim assess(terms, with_unfair).correction == assess(terms, days).correction
  claim assess(terms, with_unfair).whole.miles.units
    == assess(terms, days).whole.miles.units + with_unfair[at].run.miles.units
}

// A current that was against the ship is never held against it.
pub proof fn an_adverse_current_never_shortens_the_distance(terms: Terms, days: [Day]) {
  require every day in days {
    if day.weather?.current is some(knots) { knots <= 0 }
  }

  claim if assess(terms, days).correction is some(made) { made.added >= 0 }
}

// An owner is never charged for a ship that made the speed to meet on every day that counts.
pub proof fn a_ship_that_keeps_up_loses_nothing(terms: Terms, days: [Day]) {
  require every day in days {
    if day.counts(terms) { keeps_up(day, terms) }
  }

  claim if assess(terms, days).verdict is some(found) { found.outcome is :kept }

  totals_keep_up(days.filter(day => day.counts(terms)), terms)
}

spec fn keeps_up(day: Day, terms: Terms) -> Bool {
  1_000 * day.run.miles.units + added_for_current(day, terms)
    >= terms.speed_to_meet().units * day.run.hours.units
}

proof fn totals_keep_up(days: [Day], terms: Terms) {
  require every day in days { keeps_up(day, terms) }
  claim 1_000 * days.sum(day => day.run.miles.units)
      + days.sum(day => added_for_current(day, terms))
    >= terms.speed_to_meet().units * days.sum(day => day.run.hours.units)

  if days.size > 0 { totals_keep_up(days[1..], terms) }
}

// With no margin, currents ignored and nothing set aside, just the wind and the waves decide which
// days count. Their speed as logged is held to the promise as written, whatever their currents.
pub proof fn only_wind_and_waves_matter_by_default(terms: Terms, days: [Day]) {
  require terms.margin is none and terms.currents is :ignored
  require every day in days { day.set_aside is none }

  spec found = assess(terms, days)
  claim are_totals_of(found.good, days.filter(day => is_calm(day, terms)))
  claim found.correction is none
  claim if found.verdict is some(verdict) {
    is_fair_as_logged(verdict, terms.speed, found.good, found.whole.miles)
  }
}

spec fn is_calm(day: Day, terms: Terms) -> Bool {
  day.weather is some(seen) and seen.wind <= terms.max_wind and seen.waves <= terms.max_waves
}

// What `is_fair` has to come to with no margin and no correction. It's written out apart on
// purpose, so that a slip in how those are allowed for can't change both.
spec fn is_fair_as_logged(
  verdict: Verdict,
  promised: Knots,
  good: Totals,
  distance: Miles,
) -> Bool {
  (miles, hours, knots) = (good.miles.units, good.hours.units, promised.units)
  is_slow = 1_000 * miles < knots * hours
  extra_time = distance.units * hours * knots - 1_000 * distance.units * miles
  is_nearest(verdict.speed.units, 1_000 * miles, hours) and match verdict.outcome {
    :kept => not is_slow
    :missed(lost) => is_slow and lost >= 0 and is_nearest(lost.units, extra_time, miles * knots)
    :stood_still => miles == 0
  }
}
