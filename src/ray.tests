import ./fixtures { ratio }

fn ray(comparison: Comparison, top: Int, bottom: Int = 1) -> Ray {
  Ray { comparison, boundary: ratio(top, bottom) }
}

test "an interval has a square bracket where its boundary is included" {
  expect ray(:less, 3).interval("3") == "(−∞, 3)"
  expect ray(:at_most, -3).interval("−3") == "(−∞, −3]"
  expect ray(:greater, 0).interval("0") == "(0, ∞)"
  expect ray(:at_least, 4, 3).interval("4/3") == "[4/3, ∞)"
}

test "the first whole number is strictly beyond the boundary, even if that's included" {
  boundaries = [(3, 1), (0, 1), (-3, 1), (1, 2), (-1, 2), (-7, 3)]
  (up, down) =
    (each(Comparison.greater, Comparison.at_least), each(Comparison.less, Comparison.at_most))
  expect boundaries.map(((top, bottom)) => "{ray(up, top, bottom).first_whole()}").join(" ")
    == "4 1 −2 1 0 −2"
  expect boundaries.map(((top, bottom)) => "{ray(down, top, bottom).first_whole()}").join(" ")
    == "2 −1 −4 0 −1 −3"
}
