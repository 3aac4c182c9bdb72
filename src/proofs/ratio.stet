// Lemmas for reading and printing decimals.
part of ratio

proof fn rounds_closely(exact: Ratio, units: Int, places: Int, printed: Fraction) {
  require places >= 0, printed.bottom > 0
  require exact.top().abs() * pow10(places) >= 100_000_000_000_000 * exact.bottom()
  require 2 * (units * exact.bottom() - exact.top().abs() * pow10(places)).abs() <= exact.bottom()
  require printed.top * pow10(places) == signed(exact.top() < 0, units) * printed.bottom
  claim is_within_rounding(printed, exact)

  error = distance(printed, exact)
  size = exact.top().abs()
  slip = units * exact.bottom() - size * pow10(places)
  prove (printed.top * exact.bottom() - exact.top() * printed.bottom) * pow10(places)
    == signed(exact.top() < 0, slip) * printed.bottom
  prove error.top * pow10(places) == slip.abs() * printed.bottom

  // The error is at most half of the last place, and each bound follows from that.
  prove 2 * error.top * pow10(places) <= error.bottom
  prove every fewer in 0..=places { 2 * error.top * pow10(fewer) <= error.bottom } by {
    pow10_grows(fewer, places)
  }

  prove every more: Size {
    if more > places { size * pow10(more) >= 1_000_000_000_000_000 * exact.bottom() }
  } by {
    pow10_grows(places + 1, more)
  }
}

proof fn padding_keeps_value(digits: [u8], width: Int) {
  require are_digits(digits)
  claim are_digits(digits.pad_start(width, '0'))
  claim value_of_digits(digits.pad_start(width, '0'), 10) == value_of_digits(digits, 10)

  zeros = repeated_byte('0', width - digits.char_count())
  value_of_zeros(zeros)
  value_of_joined(zeros, digits)
}

proof fn trimming_keeps_value(digits: [u8], point: Int, fraction: [u8]) {
  require are_digits(digits), 0 < point <= digits.size, fraction.is_prefix_of(digits[point..])
  require every at in point + fraction.size..digits.size { digits[at] == '0' }

  spec trimmed = value_of_parts(false, digits[..point], fraction)
  claim trimmed.top * pow10(digits.size - point) == value_of_digits(digits, 10) * trimmed.bottom

  zeros = digits[point + fraction.size..]
  value_of_zeros(zeros)
  value_of_joined(digits[..point] + fraction, zeros)
  pow10_of_sum(fraction.size, zeros.size)
}

proof fn value_of_zeros(zeros: [u8]) {
  require every byte in zeros { byte == '0' }
  claim value_of_digits(zeros, 10) == 0
}

proof fn value_of_joined(front: [u8], back: [u8]) {
  claim value_of_digits(front + back, 10)
    == value_of_digits(front, 10) * pow10(back.size) + value_of_digits(back, 10)

  if back.size > 0 { value_of_joined(front, back[..back.size - 1]) }
}
