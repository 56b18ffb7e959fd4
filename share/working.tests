import ./charter { Charter }
import ./measures { WaveHeight, WindForce }
import ./sample_days { sailed }

const usual = Terms { speed: 13, max_wind: 4, max_waves: 1.25, daily_hire: 18_000 }

fn working_for(terms: Terms, days: [Day]) -> Working {
  charter = Charter { ship: "Petrel", company: "Grain", from_port: "A", to_port: "B", terms }
  figures = Figures { charter, days, has_arrived: true }
  work_out(figures, figures.assess())
}

test "a slow ship's times and price" {
  working = working_for(usual, [sailed(288, 24), sailed(200, 24, wind: 7), sailed(162, 12)])
  expect working.days.map(day => day.speed) == [12, 8.33, 13.5]
  expect working.shortfall == Shortfall { knots: 0.5, time_taken: 52, time_promised: 50 }
  expect working.hire_lost == 1_500
}

test "just the figures that are over their limits are marked" (wind: WindForce, waves: WaveHeight) {
  standing = working_for(usual, [sailed(288, 24, wind, waves)]).days[0].standing
  expect standing.is_wind_over == (wind > 4) and standing.are_waves_over == (waves > 1.25)
}

test "the worst year that can be logged has a working" {
  days = List.filled(182, sailed(0, 25))
    + [sailed(0.1, 25)]
    + List.filled(183, sailed(1_250, 25, wind: 9))
  working = working_for(Terms { ..usual, speed: 50, daily_hire: 1_000_000 }, days)
  expect working.shortfall
    == Shortfall { knots: 50, time_taken: 10_465_317_075, time_promised: 4_575 }
  expect working.hire_lost == 436_054_687_500_000
}
