// Shorthand for the tests.
import ./figure { Figure }

// Reads figures that are separated by spaces, with x for suppressed and _ for missing.
pub fn figures(text: Str) -> List<Figure> {
  text.words().map(word => match word {
    "x" => Figure.suppressed
    "_" => Figure.missing
    else => Figure.parse(word) else panic("that's a figure")
  })
}

pub fn shown(figure: Figure) -> Text {
  match figure {
    :amount(amount) => amount.decimal()
    :suppressed => "x"
    :missing => "_"
  }
}
