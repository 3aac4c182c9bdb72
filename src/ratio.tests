fn number(text: Str) -> Ratio { Ratio.parse(text) else panic("that's a decimal") }

fn quotient(dividend: Str, divisor: Str) -> Text? {
  number(dividend).divided_by(number(divisor)).map(ratio => ratio.decimal())
}

test "a decimal prints as it was read" {
  text = each("0", "7", "100", "-3.25", "0.001", "100.5", "123456789012345678901234567890")
  expect number(text).decimal() == text
}

test "only a plain decimal is read" {
  expect Ratio.parse(each("", "-", ".5", "5.", "+5", "--5", "1e3", "1,000", " 1", "1.-2", "1.2.3"))
    is none
}

test "a figure may have 5,000 digits, apart from its sign and its point" {
  longest = "-{"9".repeat(2500)}.{"9".repeat(2500)}"
  expect number(longest).decimal() == "-1{"0".repeat(2500)}"
  expect Ratio.parse("{longest}9") is none
}

expect number("-0.00").decimal() == "0"
expect number("012.50").decimal() == "12.5"
expect number("0.1").plus(number("0.02")).plus(number("3")).decimal() == "3.12"
expect number("1.5").times(number("-0.2")).decimal() == "-0.3"
expect quotient("1", "0") is none
expect quotient("-1", "-8") == "0.125"

test "printing keeps 15 significant digits, however small the number" {
  expect quotient("200", "3") == "66.6666666666667"
  expect quotient("-1", "3000000000000000000") == "-0.000000000000000000333333333333333"
  expect number("9.9999999999999999").decimal() == "10"
  expect number("1.000000000000005").decimal() == "1"
  expect number("1.000000000000015").decimal() == "1.00000000000002"
}

test "a long whole part keeps all of its digits" {
  expect number("1234567890123456789.4").decimal() == "1234567890123456789"
  expect number("-1234567890123456789.5").decimal() == "-1234567890123456790"
}

test "a long sum keeps a small denominator" {
  var total = number("0")
  for _ in 0..100 { total = total.plus(number("0.1")).plus(number("0.01")) }
  expect total.decimal() == "11" and total.denominator.decimal() == "1000"
}
