// Days for the tests of the sums, which never look at a date.
import time
import ./days { Day, Run, Weather }
import ./measures { DayHours, DayMiles, WaveHeight, WindForce }

pub fn sailed(miles: DayMiles, hours: DayHours, wind: WindForce = 3, waves: WaveHeight = 1) -> Day {
  Day {
    date: time.date(Moment.epoch()),
    run: Run { miles, hours },
    weather: Weather { wind, waves },
  }
}
