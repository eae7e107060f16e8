// The harm to rule out is a curve that's drawn as a straight line.
import ./description
import ../helpers { drawn }

test "a course that says in any of the four ways that it goes along a curve is refused" {
  text = each(
    "N 45 E 35 feet, a curved line, to a pin",
    "N 45 E 35 feet to a pin, following a curve",
    "along a curve, N 45 E 35 feet",
    "a chord, N 45 E 35 feet",
  )
  expect description.read(text).calls.map(it => it.problem()) == [:curve_without_thence]
  expect drawn(text.replace("curved", "ditch").replace("curve", "wall").replace("chord", "course"))
    != [none]
}
