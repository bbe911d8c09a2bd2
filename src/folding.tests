fn folded(low: Int, high: Int) -> (Int, Int) {
  image = fold(Span { low, high }, 100)
  (image.low, image.high)
}

test "a signal in the band stays, and one outside is mirrored" {
  expect folded(10, 20) == (10, 20)
  expect folded(110, 120) == (80, 90)
  expect folded(210, 220) == (10, 20)
  expect folded(-20, -10) == (10, 20)
}

test "a signal that crosses a fold reaches the band's edge" {
  expect folded(95, 110) == (90, 100)
  expect folded(190, 205) == (0, 10)
  expect folded(-5, 5) == (0, 5)
}

test "a signal that crosses two folds covers the band" {
  expect folded(90, 210) == (0, 100)
  expect folded(190, 310) == (0, 100)
  expect folded(0, 1000) == (0, 100)
}
