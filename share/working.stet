// All that's shown beside a verdict, and takes a sum to find.
import ./charter { Terms }
import ./days { Day, Standing }
import ./figures { Figures, Gap }
import ./measures { ExactMiles, Hours, Knots }
import ./performance { Assessment, added_for_current, hire_for, is_nearest }

pub data WorkedDay { speed: Knots, standing: Standing, correction: ExactMiles? = none }

// How far a ship was under the speed to meet, and how long the whole voyage takes at each speed.
// `time_promised` is the time at the speed to meet, so it allows for any margin. Reports have saved
// it under that name.
pub data Shortfall { knots: Knots, time_taken: Hours, time_promised: Hours }

pub data Working {
  days: List<WorkedDay>,  // One for each of the figures' days.
  gaps: List<Gap>,
  shortfall: Shortfall?,
  hire_lost: Int?,               // In dollars.
  speed_to_meet: Knots? = none,  // With no margin there's only the promise.
}

// The speed to meet, with or without a margin. This does no sum, so a report can use it.
pub fn Working.speed_to_meet_under(self, terms: Terms) -> Knots { @speed_to_meet else terms.speed }

pub fn work_out(figures: Figures, found: Assessment) -> Working {
  spec terms = figures.charter.terms
  claim result.days.size == figures.days.size
  claim every i, day in figures.days { result.days[i].is_right_for(day, terms) }
  claim result.speed_to_meet
    == if terms.margin is none { none } else { some(terms.speed_to_meet()) }
  claim is_shortfall_of(result.shortfall, found, terms.speed_to_meet())
  claim is_price_of(result.hire_lost, found, terms)

  to_meet: Knots = figures.charter.terms.speed_to_meet()
  Working {
    days: figures.days.map(day => WorkedDay {
      speed: day.run.speed(),
      standing: day.standing(figures.charter.terms),
      correction: day.correction(figures.charter.terms),
    }),
    gaps: figures.gaps(),
    shortfall: shortfall_of(found, to_meet),
    hire_lost: price_of(found, figures.charter.terms),
    speed_to_meet: figures.charter.terms.margin.map(_ => to_meet),
  }
}

fn shortfall_of(found: Assessment, to_meet: Knots) -> Shortfall? {
  verdict = try found.verdict
  if verdict.outcome is not :missed(_) { return none }
  Shortfall {
    knots: to_meet - verdict.speed,
    time_taken: found.time_taken(),
    time_promised: measures.time_for(found.whole.miles, to_meet),
  }
}

fn price_of(found: Assessment, terms: Terms) -> Int? {
  hire_for(try found.verdict?.hours_lost(), try terms.daily_hire)
}

// ## What the claims mean

spec fn WorkedDay.is_right_for(self, day: Day, terms: Terms) -> Bool {
  is_windy = day.weather is some(seen) and seen.wind > terms.max_wind
  is_rough = day.weather is some(seen) and seen.waves > terms.max_waves
  is_adverse = terms.currents is :no_adverse and day.weather?.current is some(knots) and knots < 0
  is_known = not day.awaits_weather(terms)
  is_fair_weather = is_known and not is_windy and not is_rough and not is_adverse
  has_speed = is_nearest(@speed.units, 1_000 * day.run.miles.units, day.run.hours.units)
  has_correction = if terms.currents is :corrected and @standing is :counts {
    @correction?.units == added_for_current(day, terms)
  } else {
    @correction is none
  }

  has_speed and has_correction and match @standing {
    :no_weather => day.weather is none
    :no_current => day.weather is not none and not is_known
    :too_windy => is_known and is_windy and not is_rough
    :too_rough => is_known and is_rough and not is_windy
    :both_over => is_known and is_windy and is_rough
    :adverse_current => is_adverse and not is_windy and not is_rough
    :set_aside => is_fair_weather and day.set_aside is not none
    :counts => is_fair_weather and day.set_aside is none
  }
}

spec fn is_shortfall_of(shortfall: Shortfall?, found: Assessment, to_meet: Knots) -> Bool {
  verdict = found.verdict else return shortfall is none
  if verdict.outcome is not :missed(_) { return shortfall is none }
  (distance, good) = (found.whole.miles.units, found.good)
  miles = found.correction?.miles.units else (1_000 * good.miles.units)
  shortfall is some(short)
    and short.knots.units == to_meet.units - verdict.speed.units
    and is_nearest(short.time_taken.units, 1_000 * distance * good.hours.units, miles)
    and is_nearest(short.time_promised.units, 1_000 * distance, to_meet.units)
}

// A day has 2,400 hundredths of an hour.
spec fn is_price_of(dollars: Int?, found: Assessment, terms: Terms) -> Bool {
  match (found.verdict?.outcome, terms.daily_hire) {
    (some(:missed(lost)), some(rate)) =>
      dollars is some(price) and is_nearest(price, lost.units * rate, 2_400)
    (some(:kept), some(_)) => dollars == 0
    else => dollars is none
  }
}
