// What a table says of one industry in one period.
import ./ratio { Ratio }

pub type Figure =
  | amount(Ratio)
  | suppressed  // The source has a figure, and withholds it.
  | missing     // The source has no figure.

pub fn Figure.parse(text: Str) -> Figure? {
  match text {
    "suppressed" => :suppressed
    "" => :missing
    else => :amount(try Ratio.parse(text))
  }
}

// Returns the figure for several industries together. Suppression outranks a missing part, since an
// older edition may fill in a missing figure, and mustn't fill in a suppressed one.
pub fn total(parts: [Figure]) -> Figure {
  claim (result is :suppressed) == any part in parts { part is :suppressed }
  claim (result is :amount(_)) == every part in parts { part is :amount(_) }

  if parts.any(part => part is :suppressed) { return :suppressed }

  var sum = Ratio.whole(0)
  for part in parts {
    :amount(amount) = part else return :missing
    sum = sum.plus(amount)
  }

  :amount(sum)
}
