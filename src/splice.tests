import ./helpers { figures, shown }

// Takes the editions with the newest first, and shows the values with a | at each break.
fn spliced(editions: [Str]) -> Text {
  history = splice(editions.map(text => figures(text)), figures(editions[0]).size)
  marks = breaks(history)
  var words = List<Text>()
  for at, point in history {
    if marks[at] { words.push("|") }
    words.push(match point {
      some(placed) => placed.value().map(value => value.decimal()) else shown(placed.figure)
      none => "_"
    })
  }

  words.join(" ")
}

test "an older stretch is rescaled at the overlap that's next to it" {
  expect spliced(["_ _ 100 110", "40 45 50 70"]) == "80 90 100 110"
}

test "factors multiply along a chain of editions, with no rounding" {
  expect spliced(["_ _ 1", "_ 1 3", "9 1 _"]) == "3 0.333333333333333 1"
}

test "an older edition that runs later is linked at that end" {
  expect spliced(["_ 100 120 _", "25 50 40 50"]) == "50 100 120 150"
}

test "each stretch of one edition has the overlap after it, even if one before it is closer" {
  expect spliced(["_ 20 _ x x 30 40 _", "1 10 1 1 1 10 10 1"]) == "2 20 3 x x 30 40 4"
}

test "a hole in a newer edition is filled, but a suppressed figure isn't" {
  expect spliced(["10 _ 30 x 50", "5 10 15 20 25"]) == "10 20 30 x 50"
}

test "zeros and suppressed figures come through rescaling as they were" {
  expect spliced(["_ _ _ 10", "0 x -1 5"]) == "0 x -2 10"
}

test "an overlap that's suppressed, zero or of the other sign is passed over" {
  expect spliced(["_ x 8 0 8 8 20", "3 1 x 1 0 -1 10"]) == "6 x 8 0 8 8 20"
  expect spliced(["_ -10", "3 -5"]) == "6 -10"
}

test "with no usable overlap, a stretch keeps its own prices behind a break" {
  expect spliced(["_ _ 100", "1 2 _"]) == "1 2 | 100"
  expect spliced(["_ 0 100", "1 0 _"]) == "1 | 0 100"
  expect spliced(["_ 0 100", "1 2 x"]) == "1 | 0 100"
  expect spliced(["_ _ x 100", "1 _ _ _"]) == "1 _ x | 100"
}

test "the editions behind a break are still linked to each other" {
  expect spliced(["_ _ _ 100", "_ 4 5 _", "1 2 _ _"]) == "2 4 5 | 100"
}

test "a figure that a newer edition suppresses can't link an older one" {
  expect spliced(["_ x 10", "_ 4 5", "1 2 _"]) == "1 x | 10"
}

test "an edition with only suppressed figures makes no break" {
  expect spliced(["_ _ 10", "_ x _", "1 2 5"]) == "2 x 10"
}

test "no editions leave every period open" {
  expect splice([], 3).map(point => point is none) == [true, true, true]
}
