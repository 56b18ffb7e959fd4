import ./days { Weather }
import ./measures { Current }
import ./sample_days { sailed }

const usual = Terms { speed: 13, max_wind: 4, max_waves: 1.25, daily_hire: none }

test "a day on both limits counts, and one that's over either doesn't" {
  expect sailed(300, 24, wind: 4, waves: 1.25).standing(usual) is :counts
  expect sailed(300, 24, wind: 5, waves: 1.25).standing(usual) is :too_windy
  expect sailed(300, 24, wind: 4, waves: 1.26).standing(usual) is :too_rough
  expect sailed(300, 24, wind: 5, waves: 1.26).standing(usual) is :both_over
}

test "the good days' speed is weighted by their hours, and applied to the whole distance" {
  // 450 miles in 36 hours is 12.5 knots. 650 miles take 52 hours at that, and 50 at 13 knots.
  found = assess(usual, [sailed(288, 24), sailed(200, 24, wind: 7), sailed(162, 12)])
  expect found.good == Totals { days: 2, miles: 450, hours: 36 }
  expect found.whole == Totals { days: 3, miles: 650, hours: 60 }
  expect found.verdict == Verdict { speed: 12.5, outcome: :missed(2) }
  expect hire_for(2, 18_000) == 1_500
}

test "there's no verdict unless a day counts" {
  unweathered = Day { ..sailed(300, 24), weather: none }
  expect assess(usual, []).verdict is none
  expect assess(usual, [unweathered, sailed(200, 24, waves: 3)]).verdict is none
}

test "a ship that's on or over its promise loses nothing, however slow it is in a storm" {
  days = [sailed(each(312, 340), 24), sailed(40, 24, wind: 10)]
  expect assess(usual, days).verdict?.outcome == :kept
}

test "a speed that only rounds up to the promise has still missed it" {
  expect assess(usual, [sailed(311.9, 24)]).verdict == Verdict { speed: 13, outcome: :missed(0.01) }
}

test "a ship that didn't move in good weather has no figure for its loss" {
  days = [sailed(0, 24), sailed(200, 24, wind: 7)]
  expect assess(usual, days).verdict == Verdict { speed: 0, outcome: :stood_still }
}

test "the worst year that can be logged doesn't overflow" {
  terms = Terms { ..usual, speed: 50 }
  days = List.filled(182, sailed(0, 25))
    + [sailed(0.1, 25)]
    + List.filled(183, sailed(1_250, 25, wind: 9))
  lost = assess(terms, days).verdict?.hours_lost() else never
  expect lost == 10_465_312_500 and hire_for(lost, 1_000_000) == 436_054_687_500_000
}

const correcting = Terms { ..usual, currents: :corrected }

fn Day.in_current(self, current: Current) -> Day {
  Day { ..self, weather: @weather.map(seen => Weather { ..seen, current }) }
}

test "a corrected distance isn't rounded, and a storm's current isn't in it" {
  days = [sailed(287.4, 23.5).in_current(0.33), sailed(200, 24, wind: 7).in_current(each(0, -5))]
  found = assess(correcting, days)
  expect found.correction == Correction { added: -7.755, miles: 279.645 }
  expect found.verdict == Verdict { speed: 11.9, outcome: :missed(3.47) }
  expect found.whole.miles == 487.4 and hire_for(3.47, 18_000) == 2_603
}

test "a ship stood still if its corrected total is 0 or less, and not if just one day's is" {
  drifted = sailed(12, 24).in_current(each(0.5, 1))
  expect assess(correcting, [drifted]).verdict == Verdict { speed: 0, outcome: :stood_still }
  days = [sailed(12, 24).in_current(1), sailed(300, 24).in_current(0)]
  expect assess(correcting, days).verdict?.speed == 6
}

test "the worst year that currents can make doesn't overflow" {
  // The days that count come to 0.0001 nm in 5,000.01 h, and the voyage to 231,250 nm.
  days = List.filled(200, sailed(125, 25).in_current(5))
    + [sailed(0, 0.01).in_current(-0.01)]
    + List.filled(165, sailed(1_250, 25, wind: 9).in_current(0))
  lost = assess(Terms { ..correcting, speed: 50 }, days).verdict?.hours_lost() else never
  expect lost == 11_562_523_120_375 and hire_for(lost, 1_000_000) == 481_771_796_682_291_667

  // This has the largest product on the way: 251,625 nm, of which 205,875 are through the water.
  halfway = List.filled(366, sailed(687.5, 25).in_current(5))
  expect assess(Terms { ..correcting, speed: 50 }, halfway).verdict
    == Verdict { speed: 22.5, outcome: :missed(6_150.83) }
}

fn as_float<D: Decimal>(amount: D) -> F64 { "{amount}".to_float() else never }

test "agrees with the sum as it's done on a calculator" (terms: Terms, days: List<Day>) {
  var distance = 0.0, miles = 0.0, hours = 0.0
  for day in days {
    distance += as_float<Miles>(day.run.miles)
    weather = day.weather else continue
    if day.set_aside is not none { continue }
    if weather.wind > terms.max_wind or weather.waves > terms.max_waves { continue }
    if terms.currents is not :ignored and weather.current is none { continue }
    if terms.currents is :no_adverse and (weather.current else 0) < 0 { continue }
    miles += as_float<Miles>(day.run.miles)
    hours += as_float<Hours>(day.run.hours)
    if terms.currents is :corrected and weather.current is some(current) {
      miles -= as_float<Knots>(current) * as_float<Hours>(day.run.hours)
    }
  }

  // The exact distance has four decimal places, so this only takes out the floats' own error.
  miles = max(0.0, (miles * 10_000.0).round() / 10_000.0)
  found = assess(terms, days).verdict
  expect (found is none) == (hours == 0.0)
  verdict = found else return
  expect (as_float(verdict.speed) - miles / hours).abs() < 0.00501
  expect (verdict.hours_lost() is none) == (miles == 0.0)
  lost = verdict.hours_lost() else return
  to_meet = as_float<Knots>(terms.speed) - as_float<Knots>(terms.margin else 0)
  expected = max(0.0, distance / (miles / hours) - distance / to_meet)
  expect (as_float(lost) - expected).abs() < 0.00501
}
