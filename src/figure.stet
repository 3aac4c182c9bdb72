// What a table says of one industry in one period.
import ./ratio { Fraction, Ratio }

pub type Figure =
  | amount(Ratio)
  | suppressed  // The source has a figure, and withholds it.
  | missing     // The source has no figure.

pub fn Figure.parse(text: Str) -> Figure? {
  claim if result is some(figure) { is_written_as(figure, text) }
  claim (result is not none)
    == (text == "suppressed"
      or text == ""
      or (ratio.is_plain_decimal(text) and ratio.digit_count(text) <= 5000))

  match text {
    "suppressed" => :suppressed
    "" => :missing
    else => :amount(try Ratio.parse(text))
  }
}

// Returns the figure for several industries together. Suppression outranks a missing part, since an
// older edition may fill in a missing figure, and mustn't fill in a suppressed one.
pub fn total(parts: [Figure]) -> Figure {
  claim (result is :suppressed) == any part in parts { part is :suppressed }
  claim (result is :amount(_)) == every part in parts { part is :amount(_) }
  claim is_total(result, parts)

  if parts.any(part => part is :suppressed) { return :suppressed }

  var sum = Ratio.whole(0)
  for at, part in parts {
    // The two are the same number, though `plus` may keep a smaller denominator.
    invariant sum.equals(exact_sum(parts[..at]))

    :amount(amount) = part else return :missing
    spec before = sum
    sum = sum.plus(amount)
    proof adds_exactly(before, amount, sum, exact_sum(parts[..at]))
  }

  :amount(sum)
}

// ## Terms for the claims

pub spec fn is_written_as(figure: Figure, text: [u8]) -> Bool {
  match figure {
    :suppressed => text == "suppressed"
    :missing => text.is_empty()
    :amount(amount) => ratio.is_plain_decimal(text) and amount.equals(ratio.written_value(text))
  }
}

// A total is suppressed if any part is. Otherwise it's missing if any part is, or else their sum.
pub spec fn is_total(whole: Figure, parts: [Figure]) -> Bool {
  is_withheld = any part in parts { part is :suppressed }
  match whole {
    :suppressed => is_withheld
    :missing => not is_withheld and any part in parts { part is :missing }
    :amount(sum) => sum.equals(exact_sum(parts)) and every part in parts { part is :amount(_) }
  }
}

pub spec fn exact_sum(parts: [Figure]) -> Fraction {
  last = parts.last() else return Fraction { top: 0, bottom: 1 }
  rest = exact_sum(parts[..parts.size - 1])
  :amount(amount) = last else return rest
  Fraction {
    top: rest.top * amount.bottom() + amount.top() * rest.bottom,
    bottom: rest.bottom * amount.bottom(),
  }
}

proof fn adds_exactly(before: Ratio, amount: Ratio, after: Ratio, exact: Fraction) {
  require before.equals(exact)
  require after.top() * before.bottom() * amount.bottom()
    == (before.top() * amount.bottom() + amount.top() * before.bottom()) * after.bottom()
  claim after.equals(Fraction {
    top: exact.top * amount.bottom() + amount.top() * exact.bottom,
    bottom: exact.bottom * amount.bottom(),
  })
}
