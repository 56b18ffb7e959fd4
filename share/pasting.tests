test "reads tabs, commas or semicolons, and skips a heading and blank lines" {
  text = "Date|Miles|Hours\r\n2027-02-01|288|24\r\n\r\n2027-02-02| 162.5 |12.25\r\n"
  found = runs(text.replace("|", each("\t", ",", ";")))
  expect found.map(((date, run)) => "{date}: {run.in_words()}")
    == ["2027-02-01: 288.0 nm in 24.00 h", "2027-02-02: 162.5 nm in 12.25 h"]
}

test "a first row that's wrong isn't taken for a heading" {
  expect runs("01/02/2027,288,24\n2027-02-02,288,24") fails e
    and e.reason.starts_with("Row 1 needs a date")
}

test "says which row is wrong, and how" {
  (row, reason) = each(
    ("2027-02-02,288", "exactly three columns"),
    ("2027-02-02,288,5,24", "exactly three columns"),
    ("2027-02-30,288,24", "a date"),
    ("2027-02-02,-1,24", "a distance"),
    ("2027-02-02,24,288", "more than 0 and up to 25 hours"),
    ("2027-02-02,288,0", "more than 0 and up to 25 hours"),
    ("2027-02-02,288,2", "checking"),
  )
  expect runs("2027-02-01,288,24\n{row}") fails e and e.reason.starts_with("Row 2 needs {reason}")
}

test "weather is never rounded into its limits" {
  expect weather("2027-02-01,4,1.25")[0].1 == Weather { wind: 4, waves: 1.25 }
  expect weather(each("2027-02-01,4.4,1.25", "2027-02-01,4,1.254", "2027-02-01,13,1", "")) fails _
}

test "any row of weather may have a current, and a blank one isn't zero" {
  heading = each("", "Date|Wind|Waves|Current\n")
  text = "{heading}2027-02-01|4|1\n2027-02-02|4|1|-0.5\n2027-02-03|4|1| \n2027-02-04|4|1.0|0\n2027-02-05|4|1|+5"
  found = weather(text.replace("|", each("\t", ",", ";")))
  expect found.map(row => row.1.current.map(knots => "{knots}") else "none")
    == ["none", "-0.50", "none", "0.00", "5.00"]
}

test "a current that doesn't fit is refused, and not dropped or rounded" {
  expect weather("2027-02-01,4,1,{each("5.01", "-5.01", "0.255", "n/a")}") fails e
    and e.reason.starts_with("Row 1 needs a current")
  expect weather("2027-02-01,4,1,0,0") fails e and e.reason == "Row 1 needs three or four columns."
}

test "weather is refused if its headings aren't the wind, the waves and the current" {
  (text, reason) = each(
    (
      "Date,Wind,Waves,Swell\n2026-03-01,4,1,2.5",
      "Column 4 has to be the current, with “current” in its heading.",
    ),
    ("Date;Waves;Wind\n2026-03-01;2;3", "Column 2 has to be the wind, with “wind” in its heading."),
    ("Date,Wind,Waves\n2026-03-01,4,1,0.5", "Row 2 has a figure with no heading above it."),
  )
  expect weather(text) fails e and e.reason.starts_with(reason)
}

test "weather with no headings is refused where a comma may be a decimal one" {
  (text, number) = each(("2026-03-01, 3, 0.5\n2026-03-02, 4, 1,5", 2), ("2026-03-01,4,1,0", 1))
  expect weather(text) fails e and e.reason.starts_with("Row {number} may have a decimal comma.")
}

test "a whole current is taken where nothing else can be meant" {
  found = weather(
    each(
      "Day,WIND (Bft),Wave height (m),Current (kn)\n2026-03-01,4,1,2",
      "2026-03-01,4,1,+2",
      "2026-03-01,4,1.0,2",
      "2026-03-01;4;1;2",
      "2026-03-01\t4\t1\t2",
    )
  )
  expect found.map(row => row.1) == [Weather { wind: 4, waves: 1, current: 2 }]
}

// A column that a weather sheet might have. No two have the same figure.
table Kind | heading: Str      | figure: Str {
  wind     | "WIND (Bft)"      | "4"
  waves    | "Wave height (m)" | "1.5"
  current  | "current"         | "-0.25"
  swell    | "Swell"           | "2"
  unnamed  | ""                | "3"
}

test "under any headings, a figure is saved as what its heading says, or the paste is refused" {
  kinds = [Kind.all[each(0..5)], Kind.all[each(0..5)], Kind.all[each(0..5)]]
  (named, filled, separator) = (each(0..=3), each(2, 3), each(",", ";", "\t"))
  headings = kinds[..named].map(kind => "{separator}{kind.heading}").join("")
  figures = kinds[..filled].map(kind => "{separator}{kind.figure}").join("")
  text = "Date{headings}\n2026-03-01{figures}"

  has_current = named == 3 and kinds[2] is :current
  has_no_fourth = filled == 2 and (named == 2 or kinds[2] is :unnamed)
  if named >= 2 and kinds[0] is :wind and kinds[1] is :waves and (has_current or has_no_fourth) {
    current: Current? = if filled == 3 { -0.25 } else { none }
    expect weather(text)[0].1 == Weather { wind: 4, waves: 1.5, current }
  } else {
    expect weather(text) fails _
  }
}

test "waves that are written with a decimal comma never become a current" (
  wind: WindForce,
  waves: WaveHeight,
) {
  (above, gap) = (each("", "\n", ",,,\n", "Date,Wind,Waves\n", "2026-02-28,3,0.5\n"), each("", " "))
  written = "{waves}".replace(".", ",")
  shortest = written.strip_suffix("0") else written
  expect weather("{above}2026-03-01,{gap}{wind},{gap}{shortest}{gap}") fails _
}

test "a paste of days takes any headings, and whole numbers" {
  found = runs("{each("", "Date,Hours,Miles,Notes\n", "Log\n")}2026-03-01,288,24")
  expect found.map(row => row.1) == [Run { miles: 288, hours: 24 }]
}

test "every row's columns and date are checked before the headings, and those before any figure" {
  (text, reason) = each(
    ("Date,Swell,Waves\n2026-03-01,13,1\n2026-03-02,4", "Row 3 needs three or four columns."),
    ("Date,Swell,Waves\n2026-03-01,13,1\n2 March,4,1\n2026-03-03", "Row 3 needs a date"),
    ("Date,Swell,Waves\n2026-03-01,13,1", "Column 2 has to be the wind"),
  )
  expect weather(text) fails e and e.reason.starts_with(reason)
}

test "a fourth heading of just a no-break space is no heading" {
  expect weather("Date,Wind,Waves,\u{a0}\n2026-03-01,4,1,")[0].1 == Weather { wind: 4, waves: 1 }
}
