import ../helpers {
  area_in, area_of, drawn, expect_drawn, expect_refused, plain_lot_with, reviewed,
}
import ../review { Review }

test "a length in words with a figure on each side of its unit has to agree with both" {
  expect area_of(plain_lot_with("North one hundred twenty (120) feet [120']")) == "9,600 sq ft"
  figures = each("(120) feet (210')", "(210) feet (120')")
  found = reviewed(plain_lot_with("North one hundred twenty {figures}"))
  expect found.description.calls[0].problem() == :unclear_number
}

test "words that disagree with a round figure may still be a piece of the length after them" {
  expect_refused("thence N 42 E along the wall two hundred (300) and 50 feet")
  expect_drawn("thence N 42 E along Lot two (3) and 50 feet", ["N 42 E 50"])
}

fn lot_with(figure: Str) -> Review {
  reviewed(plain_lot_with("North one hundred twenty {figure} feet"))
}

test "a figure before the unit has to agree, even with a unit of its own or in square brackets" {
  wrong = lot_with(each("(210.00')", "(210')", "(210 ft.)", "[210]"))
  expect wrong.description.calls[0].problem() == :unclear_number
  right = lot_with(each("(120.00')", "(120 ft.)", "[120]"))
  expect area_in(right) == "9,600 sq ft"
}

test "a length in words is refused if the figure after its unit disagrees" {
  found = reviewed(plain_lot_with("North one hundred twenty feet {each("(210')", "(210)")}"))
  expect found.description.calls[0].problem() == :unclear_number
}

test "a figure that agrees, and any other bracket, leaves a length alone" {
  length = each(
    "one hundred twenty feet (120.00')",
    "one hundred twenty feet (121.5' by deed)",
    "120 feet (121.5')",
  )
  expect area_of(plain_lot_with("North {length}")) == "9,600 sq ft"
}

test "a length in words is drawn just when the figure after its unit agrees" {
  set_time_limit(120s)
  (words, right, wrong) = each(
    ("forty-five", "45", "54"),
    ("a hundred and twenty", "120.00", "120.01"),
    ("one thousand two hundred", "1,200", "1,20"),
    ("eight and one half", "8½", "8"),
    ("ninety (90)", "90", "900"),
  )
  (unit, mark) = each(("feet", "'"), ("ft.", " feet"), ("rods", " poles"), ("meters", "m"))
  for aside in [" (#)", " (#{mark})", " [#{mark}]", "\n(#)"] {
    plain = "thence N 42 E {words} {unit}"
    expect drawn("{plain}{aside.replace("#", right)} to a pin") == drawn(plain)
    expect_refused("{plain}{aside.replace("#", wrong)} to a pin")
  }
}

test "a length or a radius in words is drawn just when the figure before its unit agrees" {
  set_time_limit(120s)
  (words, right, wrong) = each(
    ("forty-five", "45", "54"),
    ("a hundred and twenty", "120.00", "120.01"),
    ("one thousand two hundred", "1,200", "1,20"),
    ("eight and one half", "8½", "8"),
  )
  (unit, mark) = each(("feet", "'"), ("ft.", " feet"), ("rods", " poles"), ("meters", "m"))
  for aside in [
    "(#)",
    "[#]",
    "(#{mark})",
    "[#{mark}]",
    "\n(#{mark})\n",
    "({right}) [#{mark}]",
    "(by tape) (#)",
  ] {
    for text in [
      "thence N 42 E @ {unit} to a pin",
      "thence along a curve to the left, radius @ {unit}, delta 90°, chord bearing N 42 E",
    ] {
      plain = drawn(text.replace("@", words))
      expect plain != [none]
      expect drawn(text.replace("@", "{words} {aside.replace("#", right)}")) == plain
      expect_refused(text.replace("@", "{words} {aside.replace("#", wrong)}"))
    }
  }
}

test "brackets before a unit or in an angle are skipped, unless they repeat its words" {
  aside = each("(36.576 m)", "[36.576 m]", "(121' by deed)", "(ninety)")
  expect_drawn("thence North one hundred twenty {aside} feet", ["due North 120"])
  expect_drawn("thence North ten {each("(40°)", "[40]")} degrees East 9 feet", ["N 10 E 9"])
}

test "the figure after a length in two units is its last part, or the whole" {
  (length, right, wrong): (Str, List<Str>, List<Str>) = each(
    ("six chains twenty-five links", ["25", "25 lks", "6.25", "6.25 ch", "625"], ["52", "6.52 ch"]),
    ("ten feet four inches", ["4", "4\"", "10.33", "10.333'", "124\""], ["10'", "10.4", "4'"]),
  )
  plain = "thence N 42 E {length}"
  for figure in right { expect drawn("{plain} ({figure})") == drawn(plain) }
  for figure in wrong { expect_refused("{plain} ({figure})") }
}

test "brackets that hold anything but the length's own figure are skipped" {
  aside = each("(36.576 m)", "(121 by deed)", "(ninety)", "(Lot 5)", "to a pin (5)", ", (5)")
  expect_drawn("thence North one hundred twenty feet {aside}", ["due North 120"])
  list = "(1) North thirty feet{each("\n", ". ")}(2) East forty feet"
  expect_drawn(list, ["due North 30", "due East 40"])
}
