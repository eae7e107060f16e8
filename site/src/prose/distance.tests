import ./tokens { tokenize }
import ../helpers { calls_in, expect_drawn }

fn reading(text: Str) -> Reading<Length>? { read(tokenize(text), 0)?.reading }

test "a distance is converted to micrometers" {
  expect reading(each("120 feet", "120.00'", "120 ft.", "40 yards", "36.576 m"))
    == :good(36_576_000)
}

test "a smaller unit can finish a distance" {
  expect reading(each("10 feet 6 inches", "10'-6\"", "3 yards, 1½ feet")) == :good(3_200_400)
  expect reading(each("3 chains and 25 links", "13 rods", "3 ch. 1 pole")) == :good(65_379_600)
  expect reading("10 feet, 5 feet from the wall") == :good(3_048_000)
}

test "a number needs a unit to be a distance" {
  expect reading(each("120", "120 paces", "feet")) is none
}

test "a distance that's nothing, negative or vast is refused" {
  expect reading(each("0 feet", "-5 feet", "1,000,001 m", "900000000000000 chains"))
    == :refused(:out_of_range)
  expect reading("120,5 m") == :refused(:unclear_number)
}

test "a length keeps its leading point" {
  expect calls_in("thence N 42 E{each(",", "\u{a0}")}.5 chains") == ["N 42 E 33"]
}

test "a leading point is kept after any space or punctuation" {
  gap = each(" ", "\u{a0}", "\u{202f}", ",", ":", " ~", " =", "-")
  expect_drawn("thence N 42 E{gap}.5 chains", ["N 42 E 33"])
}
