// Reads figures that are separated by spaces, with x for suppressed and _ for missing.
pub fn figures(text: Str) -> List<Figure> {
  text.words().map(word => match word {
    "x" => Figure.suppressed
    "_" => Figure.missing
    else => Figure.parse(word) else panic("that's a figure")
  })
}

pub fn shown(figure: Figure) -> Text {
  match figure {
    :amount(amount) => amount.decimal()
    :suppressed => "x"
    :missing => "_"
  }
}

expect Figure.parse("suppressed") is some(:suppressed)
expect Figure.parse("") is some(:missing)
expect Figure.parse("0") is some(:amount(_))
expect Figure.parse("n/a") is none

test "a total needs every one of its parts" {
  expect shown(total(figures("1.5 0 -0.25"))) == "1.25"
  expect shown(total(figures("0 0"))) == "0"
  expect shown(total(figures("4 x"))) == "x"
  expect shown(total(figures("4 _"))) == "_"
  expect shown(total(figures("_ x"))) == "x"
}
