// The quantities that people enter. They're exact decimals, so a wave that's on the limit is never
// pushed over it by rounding. A form shows the message that follows each `where`.

pub type Knots = Decimal(2)
pub type Meters = Decimal(2)

pub type PromisedSpeed = Knots where 1 <= it <= 50, "Enter a speed from 1 to 50 knots."
pub type WindForce = Int where 0 <= it <= 12, "Enter a Beaufort force from 0 to 12."
pub type WaveHeight = Meters where 0 <= it <= 30, "Enter a wave height from 0 to 30 meters."

// In whole US dollars.
pub type DailyHire = Int where 1 <= it <= 1_000_000, "Enter from 1 to 1,000,000 dollars a day."
