// The quantities that people enter. They're exact decimals, so a wave that's on the limit is never
// pushed over it by rounding. A form shows the message that follows each `where`.

pub type Knots = Decimal(2)
pub type Meters = Decimal(2)
pub type Miles = Decimal(1)
pub type Hours = Decimal(2)

// This holds any speed times any time, with nothing rounded.
pub type ExactMiles = Decimal(4)

pub type PromisedSpeed = Knots where 1 <= it <= 50, "Enter a speed from 1 to 50 knots."
pub type Margin = Knots where 0 <= it <= 2, "Enter a margin from 0 to 2 knots."
pub type WindForce = Int where 0 <= it <= 12, "Enter a Beaufort force from 0 to 12."
pub type WaveHeight = Meters where 0 <= it <= 30, "Enter a wave height from 0 to 30 meters."
pub type DayMiles = Miles where 0 <= it <= 1_250, "Enter a distance from 0 to 1,250 miles."

// Plus helps the ship, and minus is against it.
pub type Current = Knots where -5 <= it <= 5, "Enter a current from -5 to 5 knots."

// The weather's ranges, for the refusals that don't come from a form's field.
pub const wind_range = "from 0 to 12"
pub const wave_range = "from 0 to 30"
pub const current_range = "from -5 to 5"

// A ship that sails west puts its clocks back, so noon to noon can take 25 hours.
pub type DayHours = Hours where 0 < it <= 25, "Enter more than 0 and up to 25 hours."

// In whole US dollars.
pub type DailyHire = Int where 1 <= it <= 1_000_000, "Enter from 1 to 1,000,000 dollars a day."

// Miles are counted in tenths, and hours and knots in hundredths. So in those units, a speed is
// this many times the distance over the time.
pub const speed_scale = 1_000

pub fn exact(miles: Miles) -> ExactMiles { ExactMiles.units(miles.units * speed_scale) }

pub fn speed(miles: ExactMiles, hours: Hours) -> Knots {
  Knots.units(divide_to_nearest(miles.units, hours.units))
}

pub fn time_for(miles: Miles, knots: Knots) -> Hours {
  Hours.units(divide_to_nearest(miles.units * speed_scale, knots.units))
}

// A half goes up.
pub fn divide_to_nearest(amount: Int, divisor: Int) -> Int {
  require amount >= 0 and divisor > 0
  claim result >= 0 and -divisor < 2 * (result * divisor - amount) <= divisor

  (amount + divisor / 2) / divisor
}
