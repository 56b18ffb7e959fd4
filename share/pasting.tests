test "reads tabs, commas or semicolons, and skips a heading and blank lines" {
  text = "Date|Miles|Hours\r\n2027-02-01|288|24\r\n\r\n2027-02-02| 162.5 |12.25\r\n"
  found = runs(text.replace("|", each("\t", ",", ";")))
  expect found.map(((date, run)) => "{date}: {run.in_words()}")
    == ["2027-02-01: 288.0 nm in 24.00 h", "2027-02-02: 162.5 nm in 12.25 h"]
}

test "a first row that's wrong isn't taken for a heading" {
  expect runs("01/02/2027,288,24\n2027-02-02,288,24") fails e
    and e.reason.starts_with("Row 1 needs a date")
}

test "says which row is wrong, and how" {
  (row, reason) = each(
    ("2027-02-02,288", "exactly three columns"),
    ("2027-02-02,288,5,24", "exactly three columns"),
    ("2027-02-30,288,24", "a date"),
    ("2027-02-02,-1,24", "a distance"),
    ("2027-02-02,24,288", "more than 0 and up to 25 hours"),
    ("2027-02-02,288,0", "more than 0 and up to 25 hours"),
    ("2027-02-02,288,2", "checking"),
  )
  expect runs("2027-02-01,288,24\n{row}") fails e and e.reason.starts_with("Row 2 needs {reason}")
}

test "weather is never rounded into its limits" {
  expect weather("2027-02-01,4,1.25")[0].1 == Weather { wind: 4, waves: 1.25 }
  expect weather(each("2027-02-01,4.4,1.25", "2027-02-01,4,1.254", "2027-02-01,13,1", "")) fails _
}
