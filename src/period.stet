// Years, quarters and months.

// A run has one frequency, so a period is just a count of them from the start of the year 0.
pub type Period = Int where 0 <= it < 10_000 * 12

pub table Frequency | per_year: Int | example: Str {
  annual            | 1             | "1997"
  quarterly         | 4             | "1997-Q3"
  monthly           | 12            | "1997-08"
}

pub fn Frequency.parse(self, text: Str) -> Period? {
  (year_digits, rest) = text.cut('-')
  year = try number_of_width(year_digits, 4)
  part = match self {
    :annual => if rest is none { 1 } else { return none }
    :quarterly => try number_of_width(try (try rest).strip_prefix("Q"), 1)
    :monthly => try number_of_width(try rest, 2)
  }

  if not (1 <= part <= @per_year) { return none }
  Period.of(year * @per_year + part - 1)
}

fn number_of_width(digits: Str, width: Int) -> Int? {
  if digits.size != width { return none }
  Int.of(try digits.parse_digits(10))
}

pub fn Frequency.label(self, period: Period) -> Text {
  claim result == @spelling(period)

  year = (period / @per_year).zero_pad(4)
  part = period % @per_year + 1
  match self {
    :annual => year
    :quarterly => "{year}-Q{part}"
    :monthly => "{year}-{part.zero_pad(2)}"
  }
}

pub spec fn Frequency.spelling(self, period: Period) -> [u8] {
  match self {
    :annual => zero_padded(period, 4)
    :quarterly => zero_padded(period / 4, 4) + "-Q" + decimal(period % 4 + 1)
    :monthly => zero_padded(period / 12, 4) + "-" + zero_padded(period % 12 + 1, 2)
  }
}

// The periods from `first` to `last`, with both included.
pub data Span { first: Period, last: Period } where first <= last

pub fn Span.of(period: Period) -> Span { Span { first: period, last: period } }

pub fn Span.size(self) -> Size { @last - @first + 1 }

pub fn Span.has(self, period: Int) -> Bool { @first <= period <= @last }

pub fn Span.joined(self, other: Span) -> Span {
  claim result.first == min(@first, other.first) and result.last == max(@last, other.last)

  Span { first: min(@first, other.first), last: max(@last, other.last) }
}
