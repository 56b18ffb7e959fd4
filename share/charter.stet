// The deal under which a ship is hired for a voyage.
import ./measures { DailyHire, Margin, PromisedSpeed, WaveHeight, WindForce }

pub type Name = Text
  where not it.is_blank() and it.char_count() <= 60, "Enter a name of up to 60 characters."

pub table CurrentRule | label: Str {
  ignored             | "Ignored"
  corrected           | "Corrected for"
  no_adverse          | "No adverse current"
}

// The owner promises `speed` for as long as the wind and the waves stay within their limits.
pub data Terms {
  speed: PromisedSpeed,
  max_wind: WindForce,
  max_waves: WaveHeight,
  daily_hire: DailyHire?,
  margin: Margin? = none,  // What the deal allows for the word "about".
  currents: CurrentRule = :ignored,
}
  where leaves_a_knot(speed, margin),
    "The promised speed less the margin has to be at least 1 knot."

pub fn leaves_a_knot(speed: PromisedSpeed, margin: Margin?) -> Bool { speed - (margin else 0) >= 1 }

pub fn Terms.speed_to_meet(self) -> PromisedSpeed {
  claim result.units == @speed.units - (@margin?.units else 0)

  @speed - (@margin else 0)
}

pub data Charter { ship: Name, company: Name, from_port: Name, to_port: Name, terms: Terms }

pub fn Charter.route(self) -> Text { "{@from_port} to {@to_port}" }

// Anyone who has seen the weather could pick the limits that suit them.
pub const terms_are_fixed =
  "This voyage has weather, so only an analyst can change its details or terms."
