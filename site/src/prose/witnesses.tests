import ../helpers { area_of, calls_in, expect_drawn, plain_lot_with, reviewed }

test "a witness tree isn't a course" {
  oak = "to a pin, from which an oak bears N 10 E 12 feet"
  (first, courses) = each(
    ("North 120 feet {oak}, and a pine N 5 W 20 feet", 4),
    ("North 120 feet to a pin witnessed by an oak South 10 degrees West 5 feet", 4),
    ("North 50 feet {oak}, and running North 70 feet", 5),
  )
  expect reviewed(plain_lot_with(first)).description.calls.size == courses
  expect area_of(plain_lot_with(first)) == "9,600 sq ft"
}

test "a witness that has a curve's label among its words is still a sighting" {
  expect calls_in(
    "By the curve an oak bears S 5 W 9 feet and Smith's CB S 1 E 3 feet N 10 W 50 feet"
  ) == ["N 10 W 50"]
}

test "a course that comes after a witness tree is still a course" {
  set_time_limit(120s)
  witness = each(
    ", from which an oak bears N 10 E 12 feet",
    " witnessed by an oak N 10 E 12 feet",
    " witnessed by an oak",
  )
  for way in [
    ", and", ", and running", ", and then", ", and continuing by the wall", ", and along the wall",
    ", and leaving the pin", ", and finally", ", thense", ", and the line turns", ", by a line",
    ", a corner of Lot 5, then", "; by the wall", "; thence by the wall", ".",
  ] {
    text = "thence North 50 feet to a pin{witness}{way} East 70 feet"
    expect_drawn(text, ["due North 50", "due East 70"])
  }

  for opening in ["", "thence as follows:\n"] {
    text = "{opening}North 50 feet to a pin{witness}\nEast 70 feet, by the wall South 9 feet"
    expect_drawn(text, ["due North 50", "due East 70", "due South 9"])
  }
}

test "a thing and a bearing are a course where nothing has been sighted" {
  text = "thence North 50 feet to a pin, and by the wall East 70 feet"
  expect_drawn(text, ["due North 50", "due East 70"])
}
