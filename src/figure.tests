import ./helpers { figures, shown }

expect Figure.parse("suppressed") is some(:suppressed)
expect Figure.parse("") is some(:missing)
expect Figure.parse("0") is some(:amount(_))
expect Figure.parse("n/a") is none

test "a total needs every one of its parts" {
  expect shown(total(figures("1.5 0 -0.25"))) == "1.25"
  expect shown(total(figures("0 0"))) == "0"
  expect shown(total(figures("4 x"))) == "x"
  expect shown(total(figures("4 _"))) == "_"
  expect shown(total(figures("_ x"))) == "x"
}
