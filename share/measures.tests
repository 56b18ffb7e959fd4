fn range_where(fits: fn(Int) -> Bool) -> Text {
  fitting = List.filled_by(201, i => i - 100).filter(fits)
  "from {fitting[0]} to {fitting[fitting.size - 1]}"
}

test "a refusal gives the range that its type takes" {
  expect wind_range == range_where(n => WindForce.of(n) is not none)
  expect wave_range == range_where(n => WaveHeight.of(Meters.units(100 * n)) is not none)
  expect current_range == range_where(n => Current.of(Knots.units(100 * n)) is not none)
}
