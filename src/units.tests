test points_at {
  100.00, 1.00          => 100
  0.99, 1.00            => 0
  19.99, 1.50           => 29
  0.25, 4.00            => 1
  10_000_000_000, 1_000 => 10_000_000_000_000
}

test "a quarter ends with its third month" {
  for (day, quarter) in [
    ("2027-01-01", "2027-Q1"),
    ("2027-03-31", "2027-Q1"),
    ("2027-04-01", "2027-Q2"),
    ("9999-12-31", "9999-Q4"),
  ] {
    expect "{quarter_of(time.Date.parse(day) else panic("that's a date"))}" == quarter
  }
}

test "a quarter reads back from its text" (quarter: Quarter) {
  expect Quarter.read("{quarter}") == quarter
}

test "other text isn't a quarter" {
  expect Quarter.read(each("", "2027", "2027-Q0", "2027-Q5", "27-Q1", "2027-Q01", "+027-Q1"))
    is none
}

test "quarters are ordered by year first" {
  expect Quarter { year: 2026, number: 4 } < Quarter { year: 2027, number: 1 }
}

test "a name fits on one line" {
  expect is_name("Zoë 7") and not is_name(each("", "a\nb", "\u{1b}[2J"))
}
