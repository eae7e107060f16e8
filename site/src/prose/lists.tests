import ./description
import ../helpers {
  area_of, calls_in, closes_exactly, drawn, expect_drawn, expect_refused, reviewed,
}

test "a direction after a colon may be the same course's, unlike one after a semicolon" {
  expect_drawn("thence North along the wall: N 2 E 120 feet", ["N 2 E 120"])
  expect drawn("thence North along the wall; N 2 E 120 feet") == [none, "N 2 E 120"]
}

test "an item after a colon can open by going along a curve" {
  text = "Beginning at a pin as follows: along a curve, N 45 E 35 feet"
  expect drawn(text) == [none]
  expect_drawn(text.replace(":", ""), ["N 45 E 35"])
}

test "a unit just after an item's semicolon is taken for the end of its length" {
  text = "30; feet N 10 E\n40 feet S 80 E"
  expect description.read(text).calls[0].problem() == :length_first
}

test "a list of courses needs no thence" {
  expect calls_in("N 42 E 120'\nSouth 80'\nS 10 W 5 feet")
    == ["N 42 E 120", "due South 80", "S 10 W 5"]
  expect calls_in(
    "Beginning at a stake and running N 42 E 120 feet; thence these two: S 1 E 2 ft; S 3 W 4 ft"
  ) == ["N 42 E 120", "S 1 E 2", "S 3 W 4"]
}

test "a course in a list doesn't take the next one's length" {
  expect calls_in("30 feet N 10 E\n40 feet S 80 E") == ["refused", "no distance"]
}

test "feet in a list aren't taken for minutes" {
  expect calls_in("North 30', East 40'") == ["due North 30", "due East 40"]
}

test "each line of a list is a course, whichever way it says that it goes" {
  way = each("along the wall", "by the shore,", "to a pin,", ", parallel with the road,")
  text = "{each("", "Beginning at a pin:\n")}North {way} 30 feet\nEast {way} 40 feet"
  expect_drawn(text, ["due North 30", "due East 40"])
}

test "however a list is laid out, no course is drawn with a part of another" {
  set_time_limit(120s)
  headings = each(["North", "East", "South"], ["N 10 E", "S 80 E", "S 10 W"])
  item = each("@ #'", "@, # feet", "#' @", "# feet, @", "# feet @ to a pin")
  var items = List<Text>()
  for i, heading in headings {
    items.push(item.replace("@", heading).replace("#", "{30 + i}"))
  }

  meant = drawn(items.map(it => "thence {it}").join("; "))
  found = drawn(items.join(each("\n", "; ", ",\n")))
  for i, course in found { expect course is none or course == meant[i] }
  if item.starts_with("@") { expect found == meant and drawn(items.join(", ")) == meant }
}

test "a course can still wrap before its length" {
  text = each("N 42 E\n120 feet\nS 10 E\n50 feet", "N 42 E 120 feet, S 10 E\n50 feet")
  expect_drawn(text, ["N 42 E 120", "S 10 E 50"])
}

test "a list can be numbered with periods" {
  expect area_of("1. North 120 feet\n2. East 80 feet\n3. South 120 feet\n4. West 80 feet")
    == "9,600 sq ft"
}

const list_lines: List<Str> = [
  "North 120 feet",
  "East 80'",
  "due South 12 feet to a pin",
  "W. 8 ft. along Main Street North",
  "N 42°15' E 5 feet.",
  "S 8 W 4 chains to the point of beginning",
  "South, 5 feet;",
  "East along the wall, 30 feet",
  "West",
  "North 42",
  "N 95 E 9 feet",
  "thence East 7 feet",
  "by the wall South 9 feet",
]

test "a list reads the same whether it's numbered 1. or 1)" (picks: List<u8>, start: u8) {
  set_time_limit(120s)
  for opening in ["", "Beginning at a pin:\n", "Beginning at a pin; thence as follows:\n"] {
    var lines = List<Text>()
    for i, pick in picks {
      lines.push("{Int(start) + i}# {list_lines[Int(pick) % list_lines.size]}")
    }

    text = opening + lines.join("\n")
    expect (text, drawn(text.replace("#", "."))) == (text, drawn(text.replace("#", ")")))
  }
}

test "a line's number doesn't end the sentence that arrives at the beginning" {
  expect_drawn("1. West 8 feet to the point of beginning\n2. Thence East 7 feet\n3. North 9 feet", [
    "due West 8", "due East 7", "due North 9",
  ])
}

test "a number that wraps onto a new line doesn't number a list" {
  expect_drawn("thence N.\n42. E. 120 feet", ["N 42 E 120"])
  expect_drawn("thence N. 42 deg.\n15. E. 120 feet", ["N 42°15'00\" E 120"])
  expect_refused("thence N 42 E along the wall\n120. 50 feet")
}

const list = "North 120 feet\nEast 80 feet\nSouth 120 feet\nWest 80 feet"

test "a list's misspelled first line is refused, and not dropped" {
  expect reviewed("Nroth 5 feet\n{list}").description.calls.map(it => it.course() is none)
    == [true, false, false, false, false]
  expect area_of("Nroth 5 feet\n{list}") is none
  expect area_of("Beginning at a pin east of the road 5 feet\n{list}") == "9,600 sq ft"
}

const square_lines: List<Str> = ["East 9 feet", "South 9 feet", "West 9 feet", "North 9 feet"]

test "a line that ends in a distance isn't dropped from the top of a list" {
  set_time_limit(120s)
  line =
    each("Nroth 5 feet", "Northerly 5'", "Nroth 4 Esat, five rods", "Up the bank 5 ft (by tape)")
  above = each(
    "",
    "Lot 9\n",
    "Beginning at a pin.\n",
    "Beginning at a pin\n\n",
    "Commencing at an oak; thence East 2 feet to the point of beginning.\n\n",
  )
  for item in ["@", "@;", "@.", "#) @", "#. @", "(#) @", "Course #: @"] {
    var lines = List<Text>()
    for i, words in [line] + square_lines {
      lines.push(item.replace("#", "{i + 1}").replace("@", words))
    }

    text = above + lines.join("\n")
    expect (text, drawn(text).map(it => it is none)) == (text, [true, false, false, false, false])
  }
}

test "what stands above a list is still prose, if it opens the description or has no distance" {
  above = each(
    "Beginning at a pin east of the road 5 feet",
    "COMMENCING at a pin\neast of the road 5 feet:",
    "Lot 9\nStarting from a pin east of the road 5 feet.",
    "Parcel 1: Beginning at a pin east of the road 5 feet",
    "Frontage 80 feet\n",
    "Frontage 80 feet\nBeginning at a pin",
    "From a pin 5 feet east of the road",
    "From a pin witnessed by an oak S 10 W 5 feet",
    "From a pin, from which an oak bears S 10 W 5 feet",
  )
  expect closes_exactly("{above}\n{square_lines.join("\n")}")
  expect_drawn("Declination 14°30'\nN 42 E 120 feet", ["N 42 E 120"])
}
