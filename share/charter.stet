// The deal under which a ship is hired for a voyage.
import ./measures { DailyHire, PromisedSpeed, WaveHeight, WindForce }

pub type Name = Text
  where not it.is_blank() and it.char_count() <= 60, "Enter a name of up to 60 characters."

// The owner promises `speed` for as long as the wind and the waves stay within their limits.
pub data Terms {
  speed: PromisedSpeed,
  max_wind: WindForce,
  max_waves: WaveHeight,
  daily_hire: DailyHire?,
}

pub data Charter { ship: Name, company: Name, from_port: Name, to_port: Name, terms: Terms }

pub fn Charter.route(self) -> Text { "{@from_port} to {@to_port}" }

// Returns each part's name and its value.
pub fn Charter.in_words(self) -> List<(Text, Text)> {
  Charter { ship, company, from_port, to_port, terms } = self
  Terms { speed, max_wind, max_waves, daily_hire } = terms
  [
    ("the ship", ship),
    ("the company", company),
    ("the port of departure", from_port),
    ("the port of arrival", to_port),
    ("the promised speed", "{speed} kn"),
    ("the wind limit", "force {max_wind}"),
    ("the wave limit", "{max_waves} m"),
    ("the daily hire", daily_hire.map(rate => "${rate.with_commas()}") else "none"),
  ]
}
