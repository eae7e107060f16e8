// The harm to rule out is a course that's drawn as something that its writer didn't mean. Each test
// builds one kind of wording from its parts, and another beside it has sound wordings that look
// alike.
import ../helpers { closes_exactly, drawn, expect_drawn, expect_refused }

const square = "thence East 9 feet; thence South 9 feet; thence West 9 feet; thence North 9 feet"

test "a course that leaves the outline open isn't passed over to give an area" {
  set_time_limit(120s)
  course = each(
    "North 30 feet",
    "North along the wall 30 feet",
    "due North by the wall, 30 feet",
    "30 feet North",
    "northerly 30 feet",
    "Nroth 30 feet",
    "along the shore 30 feet",
    "on a bearing of N 5 E 30 feet",
    "on a line bearing N 95 E 30 feet",
  )
  text = each(
    "Beginning at a pin and running {course}; {square}",
    "Begin at a pin; run {course}; {square}",
    "{square}, and {course}",
    "{square}\n{course}",
  )
  expect not closes_exactly(text)
}

test "each line of a list is a course, whichever way it says that it goes" {
  way = each("along the wall", "by the shore,", "to a pin,", ", parallel with the road,")
  text = "{each("", "Beginning at a pin:\n")}North {way} 30 feet\nEast {way} 40 feet"
  expect_drawn(text, ["due North 30", "due East 40"])
}

test "what's said of the first corner still isn't a course" {
  opening = each(
    "Beginning at a pin 50 feet along the road and running",
    "Beginning on a road 50 feet wide and running north and south;",
    "Beginning on a wall running north 5 feet from the road;",
    "Beginning at a pin 50 feet\nnorth from the church and 20 feet along the wall;",
    "Beginning at a pin that's found by going\nNorth along the road 50 feet;",
    "North Street lot\nBeginning at a pin 50 feet along the road;",
  )
  expect closes_exactly("{opening} {square}")
}

test "however a list is laid out, no course is drawn with a part of another" {
  set_time_limit(120s)
  headings = each(["North", "East", "South"], ["N 10 E", "S 80 E", "S 10 W"])
  item = each("@ #'", "@, # feet", "#' @", "# feet, @", "# feet @ to a pin")
  var items = List<Text>()
  for i, heading in headings {
    items.push(item.replace("@", heading).replace("#", "{30 + i}"))
  }

  meant = drawn(items.map(it => "thence {it}").join("; "))
  found = drawn(items.join(each("\n", "; ", ",\n")))
  for i, course in found { expect course is none or course == meant[i] }
  if item.starts_with("@") { expect found == meant and drawn(items.join(", ")) == meant }
}

test "a course can still wrap before its length" {
  text = each("N 42 E\n120 feet\nS 10 E\n50 feet", "N 42 E 120 feet, S 10 E\n50 feet")
  expect_drawn(text, ["N 42 E 120", "S 10 E 50"])
}

test "a course that's said to curve is never drawn straight, wherever that's said" {
  curve = each(
    "along a curve",
    "along a curved line",
    "along the arc",
    "along the curves of the road",
    "along a chord",
    "curving to the left",
  )
  text = each(
    "#, N 42 E 120 feet",
    "N 42 E, #, 120 feet",
    "N 42 E 120 feet #",
    "N 42 E 120 feet to a pin, #",
  )
  expect_refused("thence {text.replace("#", curve)}")
}

test "a straight course can still end at a curve" {
  corner = each(
    "a point on a curve",
    "a point along the curve of Shore Road",
    "where the road curves",
    "a curving wall",
  )
  expect_drawn("thence N 42 E 120 feet to {corner}", ["N 42 E 120"])
}

test "a course that only mentions a curve is straight" {
  mention = each(
    "tangent to said curve",
    "leaving said curve",
    "departing from the last described curve",
    "not tangent to said curve",
    "tangent to the aforementioned curve",
    "tangent to said 25 foot radius curve",
    "beyond the end of said curve",
    "along a line tangent with said arc",
    "along a radial line of said curve",
    "on a radius of said curve",
    "leaving said curve having a radius of 300 feet",
    "to the beginning of a curve",
    "to a point on a curve to the left having a radius of 300 feet",
  )
  text = each("#, N 42 E 120 feet", "N 42 E, #, 120 feet", "N 42 E 120 feet #")
  expect_drawn("thence {text.replace("#", mention)}", ["N 42 E 120"])
}

test "a course that mentions one curve and follows another is never drawn straight" {
  way = each(
    "tangent to said curve, along a curve",
    "tangent to the last course on a curve",
    "leaving the road on a curve",
    "leaving said curve on a radius of 25 feet",
    "to a pin along a curve",
    "to a pin, on a curve",
    "to the left on a curve",
    "to the northeast on a curve",
    "continuing to follow said curve",
    "along the arc of said curve",
  )
  expect_refused("thence {way}, N 42 E 120 feet")
}

const list_lines: List<Str> = [
  "North 120 feet",
  "East 80'",
  "due South 12 feet to a pin",
  "W. 8 ft. along Main Street North",
  "N 42°15' E 5 feet.",
  "S 8 W 4 chains to the point of beginning",
  "South, 5 feet;",
  "East along the wall, 30 feet",
  "West",
  "North 42",
  "N 95 E 9 feet",
  "thence East 7 feet",
  "by the wall South 9 feet",
]

test "a list reads the same whether it's numbered 1. or 1)" (picks: List<u8>, start: u8) {
  set_time_limit(120s)
  for opening in ["", "Beginning at a pin:\n", "Beginning at a pin; thence as follows:\n"] {
    var lines = List<Text>()
    for i, pick in picks {
      lines.push("{Int(start) + i}# {list_lines[Int(pick) % list_lines.size]}")
    }

    text = opening + lines.join("\n")
    expect (text, drawn(text.replace("#", "."))) == (text, drawn(text.replace("#", ")")))
  }
}

test "a line's number doesn't end the sentence that arrives at the beginning" {
  expect_drawn("1. West 8 feet to the point of beginning\n2. Thence East 7 feet\n3. North 9 feet", [
    "due West 8", "due East 7", "due North 9",
  ])
}

test "a number that wraps onto a new line doesn't number a list" {
  expect_drawn("thence N.\n42. E. 120 feet", ["N 42 E 120"])
  expect_drawn("thence N. 42 deg.\n15. E. 120 feet", ["N 42°15'00\" E 120"])
  expect_refused("thence N 42 E along the wall\n120. 50 feet")
}

const square_lines: List<Str> = ["East 9 feet", "South 9 feet", "West 9 feet", "North 9 feet"]

test "a line that ends in a distance isn't dropped from the top of a list" {
  set_time_limit(120s)
  line =
    each("Nroth 5 feet", "Northerly 5'", "Nroth 4 Esat, five rods", "Up the bank 5 ft (by tape)")
  above = each(
    "",
    "Lot 9\n",
    "Beginning at a pin.\n",
    "Beginning at a pin\n\n",
    "Commencing at an oak; thence East 2 feet to the point of beginning.\n\n",
  )
  for item in ["@", "@;", "@.", "#) @", "#. @", "(#) @", "Course #: @"] {
    var lines = List<Text>()
    for i, words in [line] + square_lines {
      lines.push(item.replace("#", "{i + 1}").replace("@", words))
    }

    text = above + lines.join("\n")
    expect (text, drawn(text).map(it => it is none)) == (text, [true, false, false, false, false])
  }
}

test "what stands above a list is still prose, if it opens the description or has no distance" {
  above = each(
    "Beginning at a pin east of the road 5 feet",
    "COMMENCING at a pin\neast of the road 5 feet:",
    "Lot 9\nStarting from a pin east of the road 5 feet.",
    "Parcel 1: Beginning at a pin east of the road 5 feet",
    "Frontage 80 feet\n",
    "Frontage 80 feet\nBeginning at a pin",
    "From a pin 5 feet east of the road",
    "From a pin witnessed by an oak S 10 W 5 feet",
    "From a pin, from which an oak bears S 10 W 5 feet",
  )
  expect closes_exactly("{above}\n{square_lines.join("\n")}")
  expect_drawn("Declination 14°30'\nN 42 E 120 feet", ["N 42 E 120"])
}

const ways_along: List<Str> = [
  "along",
  "running along",
  "northeasterly along",
  "around",
  "following",
  "parallel to",
  "parallel with",
  "concentric to",
  "concentric with",
  "parallel with and 25 feet from",
  "concentric to and distant 25 feet easterly from",
  "along the east line of Elm Street on",
  "along Elm Street, on",
  "said course running along",
  "which course follows",
  "this line being parallel to",
  "said course being on",
  "said course being the chord of",
  "being the long chord of",
]

const curve_names: List<Str> = [
  "said curve",
  "a tangent curve to the right with a radius of 25 feet",
  "a 25 foot radius curve",
  "the arc of the last described curve",
  "the curvature of the road",
]

test "however a course says that it goes along a curve, it's never drawn straight" {
  set_time_limit(120s)
  curve = "{each(ways_along)} {each(curve_names)}"
  for text in [
    "#, N 42 E 120 feet",
    "N 42 E, #, 120 feet",
    "N 42 E 120 feet #",
    "N 42 E 120 feet\n#",
    "N 42 E 120 feet, next to the road, #",
    "N 42 E 120 feet at right angles to the wall #",
    "N 42 E 120 feet to a pin, #",
    "N 42 E 120 feet to a pin,\n#",
    "N 42 E 120 feet to a pin and #",
    "N 42 E 120 feet to a point of reverse curvature, #",
    "to a pin, #, N 42 E 120 feet",
  ] {
    expect_refused("thence {text.replace("#", curve)}")
  }

  for item in ["N 42 E 120 feet #", "N 42 E 120 feet to a pin, #", "#, N 42 E 120 feet"] {
    for between in ["\n", "; "] {
      text = "West 9 feet to a pin{between}{item.replace("#", curve)}"
      expect (text, drawn(text)[1]) == (text, none)
    }
  }
}

test "a course that goes along a curve needs no comma to say so" {
  rest = each(
    "to a pin following the curvature of the road",
    "to a pin\nparallel to said curve",
    "to a pin, running\nalong said curve",
    "to a pin along a curve to the right",
    "to a pin along a curve having a radius of 25 feet",
    "to a pin being the chord of a curve",
    "to a pin; said course being the chord of a curve",
    "to a pin. This line follows a curve",
    "to a pin in the line of Elm Street following a curve",
    "tangent to the last course on a curve",
    "to the right on a curve",
  )
  expect_refused("thence N 42 E 120 feet {rest}")
}

test "a curve that's only where a course ends leaves it straight, whatever is said of that curve" {
  set_time_limit(120s)
  corner = each(
    "a point of curvature",
    "a point of reverse curvature",
    "the following curve",
    "a pin, on a curve to the right",
    "a pin, said pin lying along a curve",
    "the point of beginning, containing 2 acres along the curve of the road",
    "a pin, which is along the curve of the road",
    "a wall that follows the curve of the road",
    "a point on a line parallel to said curve",
    "a point on a curve concentric with and 25 feet from said curve",
    "a curve to the right, concentric with the last curve",
    "a curve, said curve running along the curve of the road",
    "a curve, said curve being tangent to this course and having a radius of 25 feet",
    "a curve having a chord of 35.36 feet",
    "a curve, the chord of said curve being N 45 E 35.36 feet",
    "the east line of Elm Street, said line being a curve to the right",
    "the east line of Elm Street, said line following a curve",
    "a line 25 feet from and parallel to said curve",
    "a pin, said course being tangent to said curve",
    "a pin, along a radial line of said curve",
    "a pin, and along the wall to a curve",
  )
  way = each("", "along the wall", "parallel to the road", "through a point of curvature")
  expect_drawn("thence N 42 E {way} 120 feet to {corner}", ["N 42 E 120"])
  expect_drawn("thence N 42 E 120 feet {way} to {corner}", ["N 42 E 120"])
}

test "a course that's parallel to a straight line of a curve is straight" {
  line = each("the tangent of", "a radial line of", "the chord of", "a line tangent to")
  expect_drawn("thence N 42 E 120 feet parallel to {line} said curve", ["N 42 E 120"])
}

test "a curve at the first corner leaves a first course with no thence straight" {
  place = each("a point along a curve", "a point of curvature", "a line parallel to a curve")
  expect_drawn("Beginning at {place}, N 42 E 120 feet", ["N 42 E 120"])
}
