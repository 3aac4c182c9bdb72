test "every period reads back from its label" {
  frequency = each(Frequency.all)
  for period in 0..10_000 * frequency.per_year {
    expect frequency.parse(frequency.label(period)) == period
  }
}

test "the period after the end of a year starts the next" {
  (frequency, last, next) = each(
    (Frequency.annual, "1999", "2000"),
    (Frequency.quarterly, "1999-Q4", "2000-Q1"),
    (Frequency.monthly, "1999-12", "2000-01"),
  )
  expect frequency.parse(last).map(period => frequency.label(period + 1)) == next
}

test "a period has only one spelling, and only one frequency" {
  frequency = each(Frequency.all)
  for text in ["", "97", "19970", "+997", "1997-", "1997-Q0", "1997-Q5", "1997-8", "1997-13"] {
    expect frequency.parse(text) is none
  }

  other = each(Frequency.all)
  expect (frequency.parse(other.example) is not none) == (frequency == other)
}
