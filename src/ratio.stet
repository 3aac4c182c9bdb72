// Exact fractions. Figures and linking factors stay exact until they're printed, so a long chain of
// links adds no error.
part proofs/ratio

import big { Integer, Nat }

// A fraction isn't kept in its lowest terms, so `==` can tell two equal ones apart.
pub type Ratio { pub readonly numerator: Integer, pub readonly denominator: Integer }
  claim @denominator.value() > 0

// As many as a spreadsheet keeps.
const significant_digits = 15

pub spec fn Ratio.top(self) -> Int { @numerator.value() }
pub spec fn Ratio.bottom(self) -> Int { @denominator.value() }

// A fraction that a claim works out. Its numbers have no limit.
pub spec data Fraction { top: Int, bottom: Int }

pub spec fn Ratio.equals(self, fraction: Fraction) -> Bool {
  fraction.bottom > 0 and @top() * fraction.bottom == fraction.top * @bottom()
}

pub fn Ratio.whole(number: Int) -> Ratio {
  claim result.top() == number and result.bottom() == 1

  Ratio { numerator: Integer.from_int(number), denominator: Integer.from_int(1) }
}

// Reads a plain decimal, such as 12, 0.50 or -3.25.
pub fn Ratio.parse(text: Str) -> Ratio? {
  claim (result is not none) == (is_plain_decimal(text) and digit_count(text) <= 5000)
  claim if result is some(number) { number.equals(written_value(text)) }

  (whole, after_point) = text.trim_prefix("-").cut('.')
  if not is_digits(whole) { return none }
  if after_point is some(digits) and not is_digits(digits) { return none }

  fraction = after_point else ""
  magnitude = try Nat.parse_decimal("{whole}{fraction}")
  proof value_of_joined(whole, fraction)
  Ratio {
    numerator: Integer.from_sign_and_magnitude(text.starts_with("-"), magnitude),
    denominator: power_of_ten(fraction.size),
  }
}

fn is_digits(text: Str) -> Bool {
  claim result == are_digits(text)

  not text.is_empty() and text.bytes.all(byte => byte.is_digit())
}

fn power_of_ten(exponent: Size) -> Integer {
  claim result.value() == pow10(exponent)

  var power = Integer.from_int(1)
  for done in 0..exponent {
    invariant power.value() == pow10(done)

    power = power.mul_int(10)
  }

  power
}

pub fn Ratio.is_positive(self) -> Bool {
  claim result == (@top() > 0)

  not @numerator.negative and not @numerator.is_zero()
}

pub fn Ratio.plus(take self, other: Ratio) -> Ratio {
  claim result.top() * @bottom() * other.bottom()
    == (@top() * other.bottom() + other.top() * @bottom()) * result.bottom()

  // Keeping the denominator where it will do stops a long sum of decimals from growing.
  if @denominator.div_rem_truncated(other.denominator) is some(division)
      and division.remainder.is_zero() {
    numerator = @numerator.add(other.numerator.mul(division.quotient))
    return Ratio { numerator, denominator: @denominator }
  }

  Ratio {
    numerator: @numerator.mul(other.denominator).add(other.numerator.mul(@denominator)),
    denominator: @denominator.mul(other.denominator),
  }
}

pub fn Ratio.times(self, other: Ratio) -> Ratio {
  claim result.top() == @top() * other.top() and result.bottom() == @bottom() * other.bottom()

  Ratio {
    numerator: @numerator.mul(other.numerator),
    denominator: @denominator.mul(other.denominator),
  }
}

// Returns none if the divisor is zero.
pub fn Ratio.divided_by(self, divisor: Ratio) -> Ratio? {
  claim (result is none) == (divisor.top() == 0)
  claim if result is some(quotient) {
    quotient.top() * divisor.top() * @bottom() == @top() * quotient.bottom() * divisor.bottom()
  }

  claim if result is some(quotient) { (quotient.top() > 0) == (@top() * divisor.top() > 0) }

  if divisor.numerator.is_zero() { return none }
  numerator = @numerator.mul(divisor.denominator)
  Ratio {
    numerator: if divisor.numerator.negative { numerator.neg() } else { numerator },
    denominator: @denominator.mul(divisor.numerator.abs()),
  }
}

// Rounds the fractional part to significant digits and not to a count of places, so that a small
// figure keeps its growth rate and never prints as 0.
pub fn Ratio.decimal(self) -> Text {
  claim is_printed_as(self, result)

  if @numerator.is_zero() { return "0" }

  enough = @denominator.mul(power_of_ten(significant_digits - 1))
  var scaled = @numerator.abs(), places = 0
  while scaled.compare(enough) < 0 {
    invariant places >= 0 and scaled.value() == @top().abs() * pow10(places)

    scaled = scaled.mul_int(10)
    places += 1
  }

  rounded = scaled.div_rounded(@denominator, :half_even) else panic("a denominator isn't zero")
  text = with_point(@numerator.negative, rounded.magnitude, places)
  prove rounded.value() >= 0
  proof rounds_closely(self, rounded.value(), places, written_value(text))
  text
}

// Writes `units` with its last `places` digits after the point, less any trailing zeros.
fn with_point(is_negative: Bool, units: Nat, places: Size) -> Text {
  claim is_plain_decimal(result)
  claim written_value(result).top * pow10(places)
    == signed(is_negative, units.value()) * written_value(result).bottom

  digits = units.decimal().pad_start(places + 1, '0')
  proof padding_keeps_value(decimal(units.value()), places + 1)
  point = digits.size - places
  (whole, fraction) = (digits[..point], digits[point..].trim_end_chars("0"))
  proof trimming_keeps_value(digits, point, fraction)
  from_parts(is_negative, whole, fraction)
}

fn from_parts(is_negative: Bool, whole: Str, fraction: Str) -> Text {
  proved require are_digits(whole), fraction.is_empty() or are_digits(fraction)
  claim is_plain_decimal(result)
  claim written_value(result) == value_of_parts(is_negative, whole, fraction)

  sign = if is_negative { "-" } else { "" }
  if fraction.is_empty() { "{sign}{whole}" } else { "{sign}{whole}.{fraction}" }
}

// ## What a decimal means

spec fn unsigned(text: [u8]) -> [u8] {
  if text.starts_with("-") { text[1..] } else { text }
}

spec fn are_digits(text: [u8]) -> Bool {
  text.size > 0 and every byte in text { '0' <= byte <= '9' }
}

// Digits, which may have a minus sign before them, and a point and more digits after them.
pub spec fn is_plain_decimal(text: [u8]) -> Bool {
  (whole, after_point) = unsigned(text).cut('.')
  are_digits(whole) and if after_point is some(fraction) { are_digits(fraction) } else { true }
}

pub spec fn digit_count(text: [u8]) -> Int {
  (whole, after_point) = unsigned(text).cut('.')
  whole.size + (after_point?.size else 0)
}

pub spec fn written_value(text: [u8]) -> Fraction {
  (whole, after_point) = unsigned(text).cut('.')
  value_of_parts(text.starts_with("-"), whole, after_point else [])
}

spec fn value_of_parts(is_negative: Bool, whole: [u8], fraction: [u8]) -> Fraction {
  bottom = pow10(fraction.size)
  magnitude = value_of_digits(whole, 10) * bottom + value_of_digits(fraction, 10)
  Fraction { top: signed(is_negative, magnitude), bottom }
}

spec fn signed(is_negative: Bool, magnitude: Int) -> Int {
  if is_negative { -magnitude } else { magnitude }
}

pub spec fn is_printed_as(exact: Ratio, text: [u8]) -> Bool {
  is_plain_decimal(text) and is_within_rounding(written_value(text), exact)
}

// The error is at most half of the 15th significant digit, and at most a half. It's also at most 5
// parts in 10^15 of the number, so the sign is kept, and only a zero is printed as one.
spec fn is_within_rounding(printed: Fraction, exact: Ratio) -> Bool {
  error = distance(printed, exact)
  (every places: Size {
    if exact.top().abs() * pow10(places) < 1_000_000_000_000_000 * exact.bottom() {
      2 * error.top * pow10(places) <= error.bottom
    }
  })
    and 2 * error.top <= error.bottom
    and 1_000_000_000_000_000 * error.top <= 5 * exact.top().abs() * printed.bottom
}

spec fn distance(printed: Fraction, exact: Ratio) -> Fraction {
  Fraction {
    top: (printed.top * exact.bottom() - exact.top() * printed.bottom).abs(),
    bottom: printed.bottom * exact.bottom(),
  }
}
