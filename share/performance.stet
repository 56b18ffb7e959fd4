// Judges a ship's speed by its good weather days, and applies that speed to the whole voyage.
import ./charter { Terms }
import ./days { Day }
import ./measures { DailyHire, Hours, Knots, Miles, PromisedSpeed, divide_to_nearest, speed_scale }

pub data Totals { days: Int, miles: Miles, hours: Hours }

// A ship that `stood_still` on every good day would never arrive, so its loss has no figure.
pub type Outcome = kept | missed(hours_lost: Hours) | stood_still

// `speed` is the average over the days that count.
pub data Verdict { speed: Knots, outcome: Outcome }

pub data Assessment { whole: Totals, good: Totals, verdict: Verdict? }

pub fn assess(terms: Terms, days: [Day]) -> Assessment {
  claim result.is_right_for(terms, days)

  (whole, good) = (add_up(days), add_up(days.filter(day => day.counts(terms))))
  verdict = if good.days > 0 { some(judge(terms.speed_to_meet(), good, whole.miles)) } else { none }
  Assessment { whole, good, verdict }
}

fn add_up(days: [Day]) -> Totals {
  claim are_totals_of(result, days)

  Totals {
    days: days.size,
    miles: Miles.units(days.sum(day => day.run.miles.units)),
    hours: Hours.units(days.sum(day => day.run.hours.units)),
  }
}

fn judge(to_meet: PromisedSpeed, good: Totals, distance: Miles) -> Verdict {
  claim is_fair(result, to_meet, good, distance)

  speed = measures.speed(good.miles, good.hours)
  if good.miles == 0 { return Verdict { speed, outcome: :stood_still } }

  // This is how much farther the ship should have gone on its good days.
  shortfall = to_meet.units * good.hours.units - good.miles.units * speed_scale
  if shortfall <= 0 { return Verdict { speed, outcome: :kept } }

  // The two times are subtracted as one fraction, so that the answer is rounded only once.
  lost = divide_to_nearest(distance.units * shortfall, good.miles.units * to_meet.units)
  Verdict { speed, outcome: :missed(Hours.units(lost)) }
}

// Returns how long a distance takes at these days' speed.
pub fn Totals.time_for(self, distance: Miles) -> Hours {
  Hours.units(divide_to_nearest(distance.units * @hours.units, @miles.units))
}

pub fn Verdict.hours_lost(self) -> Hours? {
  match @outcome {
    :kept => Hours.units(0)
    :missed(lost) => lost
    :stood_still => none
  }
}

// Returns what the hire costs for that long, to the nearest dollar.
pub fn hire_for(hours: Hours, daily_hire: DailyHire) -> Int {
  one_day: Hours = 24
  divide_to_nearest(hours.units * daily_hire, one_day.units)
}

// ## What the claims mean

pub spec fn Assessment.is_right_for(self, terms: Terms, days: [Day]) -> Bool {
  none_counts = every day in days { not day.counts(terms) }
  are_totals_of(@whole, days)
    and are_totals_of(@good, days.filter(day => day.counts(terms)))
    and (@verdict is none) == none_counts
    and if @verdict is some(found) { is_fair(found, terms.speed_to_meet(), @good, @whole.miles) }
}

spec fn are_totals_of(totals: Totals, days: [Day]) -> Bool {
  totals.days == days.size
    and totals.miles.units == days.sum(day => day.run.miles.units)
    and totals.hours.units == days.sum(day => day.run.hours.units)
}

// Whether `rounded` is within a half of the exact fraction.
pub spec fn is_nearest(rounded: Int, numerator: Int, denominator: Int) -> Bool {
  denominator > 0 and -denominator <= 2 * (rounded * denominator - numerator) <= denominator
}

// In hundredths, the exact speed is 1000 × miles / hours. The voyage takes distance × hours / miles
// at that speed, and 1000 × distance / knots at the speed to meet.
spec fn is_fair(verdict: Verdict, to_meet: Knots, good: Totals, distance: Miles) -> Bool {
  (miles, hours, knots) = (good.miles.units, good.hours.units, to_meet.units)
  is_slow = 1_000 * miles < knots * hours
  extra_time = distance.units * hours * knots - 1_000 * distance.units * miles
  is_nearest(verdict.speed.units, 1_000 * miles, hours) and match verdict.outcome {
    :kept => not is_slow
    :missed(lost) => is_slow and lost >= 0 and is_nearest(lost.units, extra_time, miles * knots)
    :stood_still => miles == 0
  }
}

// ## Harm that must never happen

// However slowly a ship sails through a storm, that day doesn't touch the totals that its speed
// comes from.
pub proof fn a_storm_never_lowers_the_speed(terms: Terms, days: [Day], with_storm: [Day], at: Int) {
  require 0 <= at < with_storm.size and days == with_storm[..at] + with_storm[at + 1..]
  require with_storm[at].weather is some(storm)
    and (storm.wind > terms.max_wind or storm.waves > terms.max_waves)
  claim assess(terms, with_storm).good == assess(terms, days).good
}

// An owner is never charged for a ship that made the speed to meet on every day that counts.
pub proof fn a_ship_that_keeps_up_loses_nothing(terms: Terms, days: [Day]) {
  require every day in days {
    if day.counts(terms) { keeps_up(day, terms.speed_to_meet()) }
  }

  claim if assess(terms, days).verdict is some(found) { found.outcome is :kept }

  totals_keep_up(days.filter(day => day.counts(terms)), terms.speed_to_meet())
}

spec fn keeps_up(day: Day, promised: Knots) -> Bool {
  1_000 * day.run.miles.units >= promised.units * day.run.hours.units
}

proof fn totals_keep_up(days: [Day], promised: Knots) {
  require every day in days { keeps_up(day, promised) }
  claim 1_000 * days.sum(day => day.run.miles.units)
    >= promised.units * days.sum(day => day.run.hours.units)

  if days.size > 0 { totals_keep_up(days[1..], promised) }
}
