// The harm to rule out is a course that's drawn as something that its writer didn't mean. Each test
// builds one kind of wording from its parts, and another beside it has sound wordings that look
// alike.
import ./description
import ../helpers { closes_exactly, drawn, expect_drawn, expect_refused, tenth_of_a_foot }
import ../survey/course { Course }

const before_lengths: List<Str> = [
  "thence N 42 E, ",
  "N 42 E ",
  "thence North ",
  "thence North along the wall a distance of ",
]

fn expect_length_refused(length: Str) {
  for before in before_lengths { expect_refused("{before}{length} to a pin") }
}

test "a length in two units is refused if either can't be read" {
  set_time_limit(120s)
  (larger, smaller) = each(
    ("1 mile", "200 feet"),
    ("1 km", "200 m"),
    ("6 rds.", "5 feet"),
    ("6 chians", "25 links"),
    ("6 chains", "25 lnks"),
    ("6 ch.", "25 l."),
    ("120 feet", "6 in."),
    ("120 ft.", "6 ins."),
    ("12 m", "50 cm"),
    ("10 rods", "6 inches"),
  )
  length = "{larger}{each(" ", ", ", " and ", " & ")}{smaller}"
  expect_length_refused(length)
  expect_refused("thence N 42 E along the wall {length}")
}

test "a length is refused if a number that goes with it would be left out" {
  set_time_limit(120s)
  for joiner in [", ", "-", " or ", " and ", " to ", "+", ":", " ± "] {
    expect_length_refused("1{joiner}200 feet")
  }

  for length in ["l 20 feet", "one half of one chain", "6 chains 25", "ten rods and a half"] {
    expect_length_refused(length)
  }
}

test "a leading point is kept after any space or punctuation" {
  gap = each(" ", "\u{a0}", "\u{202f}", ",", ":", " ~", " =", "-")
  expect_drawn("thence N 42 E{gap}.5 chains", ["N 42 E 33"])
}

test "a number that's about something else leaves a length alone" {
  rest = each(
    "along Lots 4, 5 and 6, 120 feet",
    "by the deed of 1871, 120 feet",
    "along 8 Mile Road 120 feet",
    "along 3rd, 120 feet",
    "in all 120 feet, 5 meters along a wall",
    "120 feet, 2 in. pipe",
    "120 feet 2-inch pipe",
    "120 feet, 2 acres",
    "120 feet. 2 acres in all",
    "120 feet and 25 feet from the wall",
    "120 feet\n2.",
    "120 feet and 2)",
  )
  expect_drawn("thence N 42 E {rest}", ["N 42 E 120"])
  expect_drawn("1. N 42 E 120 feet 2. S 10 E 50 feet", ["N 42 E 120", "S 10 E 50"])
}

test "the size of what's at a corner never lengthens a course" {
  (length, corner) = each(
    ("120 feet", "18 inch oak"),
    ("120'", "5/8\" iron rod"),
    ("120.00 ft.", "2 in. pipe"),
    ("40 yards", "4 foot wall"),
    ("40 yds.", "4' fence"),
    ("40 yards", "4 ft. post"),
  )
  text = "thence N 42 E {length}{each(" ", ", ", " - ", " to a ")}{corner}"
  expect drawn(text) == [none] or drawn(text) == [some("N 42 E 120")]
}

test "inches still finish a length, whatever goes on from there" {
  length = each("120'-6\"", "120 feet, 6 inches", "120 ft. 6 inch")
  rest = each("", " to a pin", " more or less", " along the wall", " northerly", ". Two acres")
  expect_drawn("thence N 42 E {length}{rest}", ["N 42 E 120.5"])
  expect_drawn("thence {length} due North", ["due North 120.5"])
}

const square = "thence East 9 feet; thence South 9 feet; thence West 9 feet; thence North 9 feet"

test "a course that leaves the outline open isn't passed over to give an area" {
  set_time_limit(120s)
  course = each(
    "North 30 feet",
    "North along the wall 30 feet",
    "due North by the wall, 30 feet",
    "30 feet North",
    "northerly 30 feet",
    "Nroth 30 feet",
    "along the shore 30 feet",
    "on a bearing of N 5 E 30 feet",
    "on a line bearing N 95 E 30 feet",
  )
  text = each(
    "Beginning at a pin and running {course}; {square}",
    "Begin at a pin; run {course}; {square}",
    "{square}, and {course}",
    "{square}\n{course}",
  )
  expect not closes_exactly(text)
}

test "each line of a list is a course, whichever way it says that it goes" {
  way = each("along the wall", "by the shore,", "to a pin,", ", parallel with the road,")
  text = "{each("", "Beginning at a pin:\n")}North {way} 30 feet\nEast {way} 40 feet"
  expect_drawn(text, ["due North 30", "due East 40"])
}

test "what's said of the first corner still isn't a course" {
  opening = each(
    "Beginning at a pin 50 feet along the road and running",
    "Beginning on a road 50 feet wide and running north and south;",
    "Beginning on a wall running north 5 feet from the road;",
    "Beginning at a pin 50 feet\nnorth from the church and 20 feet along the wall;",
    "Beginning at a pin that's found by going\nNorth along the road 50 feet;",
    "North Street lot\nBeginning at a pin 50 feet along the road;",
  )
  expect closes_exactly("{opening} {square}")
}

test "however a list is laid out, no course is drawn with a part of another" {
  set_time_limit(120s)
  headings = each(["North", "East", "South"], ["N 10 E", "S 80 E", "S 10 W"])
  item = each("@ #'", "@, # feet", "#' @", "# feet, @", "# feet @ to a pin")
  var items = List<Text>()
  for i, heading in headings {
    items.push(item.replace("@", heading).replace("#", "{30 + i}"))
  }

  meant = drawn(items.map(it => "thence {it}").join("; "))
  found = drawn(items.join(each("\n", "; ", ",\n")))
  for i, course in found { expect course is none or course == meant[i] }
  if item.starts_with("@") { expect found == meant and drawn(items.join(", ")) == meant }
}

test "a course can still wrap before its length" {
  text = each("N 42 E\n120 feet\nS 10 E\n50 feet", "N 42 E 120 feet, S 10 E\n50 feet")
  expect_drawn(text, ["N 42 E 120", "S 10 E 50"])
}

test "a course that's said to curve is never drawn straight, wherever that's said" {
  curve = each(
    "along a curve",
    "along a curved line",
    "along the arc",
    "along the curves of the road",
    "along a chord",
    "curving to the left",
  )
  text = each(
    "#, N 42 E 120 feet",
    "N 42 E, #, 120 feet",
    "N 42 E 120 feet #",
    "N 42 E 120 feet to a pin, #",
  )
  expect_refused("thence {text.replace("#", curve)}")
}

test "a straight course can still end at a curve" {
  corner = each(
    "a point on a curve",
    "a point along the curve of Shore Road",
    "where the road curves",
    "a curving wall",
  )
  expect_drawn("thence N 42 E 120 feet to {corner}", ["N 42 E 120"])
}

test "a course that only mentions a curve is straight" {
  mention = each(
    "tangent to said curve",
    "leaving said curve",
    "departing from the last described curve",
    "not tangent to said curve",
    "tangent to the aforementioned curve",
    "tangent to said 25 foot radius curve",
    "beyond the end of said curve",
    "along a line tangent with said arc",
    "along a radial line of said curve",
    "on a radius of said curve",
    "leaving said curve having a radius of 300 feet",
    "to the beginning of a curve",
    "to a point on a curve to the left having a radius of 300 feet",
  )
  text = each("#, N 42 E 120 feet", "N 42 E, #, 120 feet", "N 42 E 120 feet #")
  expect_drawn("thence {text.replace("#", mention)}", ["N 42 E 120"])
}

test "a course that mentions one curve and follows another is never drawn straight" {
  way = each(
    "tangent to said curve, along a curve",
    "tangent to the last course on a curve",
    "leaving the road on a curve",
    "leaving said curve on a radius of 25 feet",
    "to a pin along a curve",
    "to a pin, on a curve",
    "to the left on a curve",
    "to the northeast on a curve",
    "continuing to follow said curve",
    "along the arc of said curve",
  )
  expect_refused("thence {way}, N 42 E 120 feet")
}

test "a length in words is drawn just when the figure beside it agrees" {
  set_time_limit(120s)
  (words, right, wrong) = each(
    ("forty-five", "45", "54"),
    ("a hundred and twenty", "120.00", "120.01"),
    ("one thousand two hundred", "1,200", "1,20"),
    ("eight and one half", "8½", "8"),
    ("ninety (90)", "90", "900"),
  )
  (unit, mark) = each(("feet", "'"), ("ft.", " feet"), ("rods", " poles"), ("meters", "m"))
  for aside in [" (#)", " (#{mark})", " [#{mark}]", "\n(#)"] {
    plain = "thence N 42 E {words} {unit}"
    expect drawn("{plain}{aside.replace("#", right)} to a pin") == drawn(plain)
    expect_refused("{plain}{aside.replace("#", wrong)} to a pin")
  }
}

test "so is one whose figure comes before its unit, in a curve too" {
  set_time_limit(120s)
  (words, right, wrong) = each(
    ("forty-five", "45", "54"),
    ("a hundred and twenty", "120.00", "120.01"),
    ("one thousand two hundred", "1,200", "1,20"),
    ("eight and one half", "8½", "8"),
  )
  (unit, mark) = each(("feet", "'"), ("ft.", " feet"), ("rods", " poles"), ("meters", "m"))
  for aside in [
    "(#)",
    "[#]",
    "(#{mark})",
    "[#{mark}]",
    "\n(#{mark})\n",
    "({right}) [#{mark}]",
    "(by tape) (#)",
  ] {
    for text in [
      "thence N 42 E @ {unit} to a pin",
      "thence along a curve to the left, radius @ {unit}, delta 90°, chord bearing N 42 E",
    ] {
      plain = drawn(text.replace("@", words))
      expect plain != [none]
      expect drawn(text.replace("@", "{words} {aside.replace("#", right)}")) == plain
      expect_refused(text.replace("@", "{words} {aside.replace("#", wrong)}"))
    }
  }
}

test "other brackets before a unit or in an angle are skipped" {
  aside = each("(36.576 m)", "[36.576 m]", "(121' by deed)", "(ninety)")
  expect_drawn("thence North one hundred twenty {aside} feet", ["due North 120"])
  expect_drawn("thence North ten {each("(40°)", "[40]")} degrees East 9 feet", ["N 10 E 9"])
}

test "the figure after a length in two units is its last part, or the whole" {
  (length, right, wrong): (Str, List<Str>, List<Str>) = each(
    ("six chains twenty-five links", ["25", "25 lks", "6.25", "6.25 ch", "625"], ["52", "6.52 ch"]),
    ("ten feet four inches", ["4", "4\"", "10.33", "10.333'", "124\""], ["10'", "10.4", "4'"]),
  )
  plain = "thence N 42 E {length}"
  for figure in right { expect drawn("{plain} ({figure})") == drawn(plain) }
  for figure in wrong { expect_refused("{plain} ({figure})") }
}

test "brackets that hold anything but the length's own figure are skipped" {
  aside = each("(36.576 m)", "(121 by deed)", "(ninety)", "(Lot 5)", "to a pin (5)", ", (5)")
  expect_drawn("thence North one hundred twenty feet {aside}", ["due North 120"])
  list = "(1) North thirty feet{each("\n", ". ")}(2) East forty feet"
  expect_drawn(list, ["due North 30", "due East 40"])
}

const list_lines: List<Str> = [
  "North 120 feet",
  "East 80'",
  "due South 12 feet to a pin",
  "W. 8 ft. along Main Street North",
  "N 42°15' E 5 feet.",
  "S 8 W 4 chains to the point of beginning",
  "South, 5 feet;",
  "East along the wall, 30 feet",
  "West",
  "North 42",
  "N 95 E 9 feet",
  "thence East 7 feet",
  "by the wall South 9 feet",
]

test "a list reads the same whether it's numbered 1. or 1)" (picks: List<u8>, start: u8) {
  set_time_limit(120s)
  for opening in ["", "Beginning at a pin:\n", "Beginning at a pin; thence as follows:\n"] {
    var lines = List<Text>()
    for i, pick in picks {
      lines.push("{Int(start) + i}# {list_lines[Int(pick) % list_lines.size]}")
    }

    text = opening + lines.join("\n")
    expect (text, drawn(text.replace("#", "."))) == (text, drawn(text.replace("#", ")")))
  }
}

test "a line's number doesn't end the sentence that arrives at the beginning" {
  expect_drawn("1. West 8 feet to the point of beginning\n2. Thence East 7 feet\n3. North 9 feet", [
    "due West 8", "due East 7", "due North 9",
  ])
}

test "a number that wraps onto a new line doesn't number a list" {
  expect_drawn("thence N.\n42. E. 120 feet", ["N 42 E 120"])
  expect_drawn("thence N. 42 deg.\n15. E. 120 feet", ["N 42°15'00\" E 120"])
  expect_refused("thence N 42 E along the wall\n120. 50 feet")
}

const square_lines: List<Str> = ["East 9 feet", "South 9 feet", "West 9 feet", "North 9 feet"]

test "a line that ends in a distance isn't dropped from the top of a list" {
  set_time_limit(120s)
  line =
    each("Nroth 5 feet", "Northerly 5'", "Nroth 4 Esat, five rods", "Up the bank 5 ft (by tape)")
  above = each(
    "",
    "Lot 9\n",
    "Beginning at a pin.\n",
    "Beginning at a pin\n\n",
    "Commencing at an oak; thence East 2 feet to the point of beginning.\n\n",
  )
  for item in ["@", "@;", "@.", "#) @", "#. @", "(#) @", "Course #: @"] {
    var lines = List<Text>()
    for i, words in [line] + square_lines {
      lines.push(item.replace("#", "{i + 1}").replace("@", words))
    }

    text = above + lines.join("\n")
    expect (text, drawn(text).map(it => it is none)) == (text, [true, false, false, false, false])
  }
}

test "what stands above a list is still prose, if it opens the description or has no distance" {
  above = each(
    "Beginning at a pin east of the road 5 feet",
    "COMMENCING at a pin\neast of the road 5 feet:",
    "Lot 9\nStarting from a pin east of the road 5 feet.",
    "Parcel 1: Beginning at a pin east of the road 5 feet",
    "Frontage 80 feet\n",
    "Frontage 80 feet\nBeginning at a pin",
    "From a pin 5 feet east of the road",
    "From a pin witnessed by an oak S 10 W 5 feet",
    "From a pin, from which an oak bears S 10 W 5 feet",
  )
  expect closes_exactly("{above}\n{square_lines.join("\n")}")
  expect_drawn("Declination 14°30'\nN 42 E 120 feet", ["N 42 E 120"])
}

const ways_along: List<Str> = [
  "along",
  "running along",
  "northeasterly along",
  "around",
  "following",
  "parallel to",
  "parallel with",
  "concentric to",
  "concentric with",
  "parallel with and 25 feet from",
  "concentric to and distant 25 feet easterly from",
  "along the east line of Elm Street on",
  "along Elm Street, on",
  "said course running along",
  "which course follows",
  "this line being parallel to",
  "said course being on",
  "said course being the chord of",
  "being the long chord of",
]

const curve_names: List<Str> = [
  "said curve",
  "a tangent curve to the right with a radius of 25 feet",
  "a 25 foot radius curve",
  "the arc of the last described curve",
  "the curvature of the road",
]

test "however a course says that it goes along a curve, it's never drawn straight" {
  set_time_limit(120s)
  curve = "{each(ways_along)} {each(curve_names)}"
  for text in [
    "#, N 42 E 120 feet",
    "N 42 E, #, 120 feet",
    "N 42 E 120 feet #",
    "N 42 E 120 feet\n#",
    "N 42 E 120 feet, next to the road, #",
    "N 42 E 120 feet at right angles to the wall #",
    "N 42 E 120 feet to a pin, #",
    "N 42 E 120 feet to a pin,\n#",
    "N 42 E 120 feet to a pin and #",
    "N 42 E 120 feet to a point of reverse curvature, #",
    "to a pin, #, N 42 E 120 feet",
  ] {
    expect_refused("thence {text.replace("#", curve)}")
  }

  for item in ["N 42 E 120 feet #", "N 42 E 120 feet to a pin, #", "#, N 42 E 120 feet"] {
    for between in ["\n", "; "] {
      text = "West 9 feet to a pin{between}{item.replace("#", curve)}"
      expect (text, drawn(text)[1]) == (text, none)
    }
  }
}

test "a course that goes along a curve needs no comma to say so" {
  rest = each(
    "to a pin following the curvature of the road",
    "to a pin\nparallel to said curve",
    "to a pin, running\nalong said curve",
    "to a pin along a curve to the right",
    "to a pin along a curve having a radius of 25 feet",
    "to a pin being the chord of a curve",
    "to a pin; said course being the chord of a curve",
    "to a pin. This line follows a curve",
    "to a pin in the line of Elm Street following a curve",
    "tangent to the last course on a curve",
    "to the right on a curve",
  )
  expect_refused("thence N 42 E 120 feet {rest}")
}

test "a curve that's only where a course ends leaves it straight, whatever is said of that curve" {
  set_time_limit(120s)
  corner = each(
    "a point of curvature",
    "a point of reverse curvature",
    "the following curve",
    "a pin, on a curve to the right",
    "a pin, said pin lying along a curve",
    "the point of beginning, containing 2 acres along the curve of the road",
    "a pin, which is along the curve of the road",
    "a wall that follows the curve of the road",
    "a point on a line parallel to said curve",
    "a point on a curve concentric with and 25 feet from said curve",
    "a curve to the right, concentric with the last curve",
    "a curve, said curve running along the curve of the road",
    "a curve, said curve being tangent to this course and having a radius of 25 feet",
    "a curve having a chord of 35.36 feet",
    "a curve, the chord of said curve being N 45 E 35.36 feet",
    "the east line of Elm Street, said line being a curve to the right",
    "the east line of Elm Street, said line following a curve",
    "a line 25 feet from and parallel to said curve",
    "a pin, said course being tangent to said curve",
    "a pin, along a radial line of said curve",
    "a pin, and along the wall to a curve",
  )
  way = each("", "along the wall", "parallel to the road", "through a point of curvature")
  expect_drawn("thence N 42 E {way} 120 feet to {corner}", ["N 42 E 120"])
  expect_drawn("thence N 42 E 120 feet {way} to {corner}", ["N 42 E 120"])
}

test "a course that's parallel to a straight line of a curve is straight" {
  line = each("the tangent of", "a radial line of", "the chord of", "a line tangent to")
  expect_drawn("thence N 42 E 120 feet parallel to {line} said curve", ["N 42 E 120"])
}

test "a curve at the first corner leaves a first course with no thence straight" {
  place = each("a point along a curve", "a point of curvature", "a line parallel to a curve")
  expect_drawn("Beginning at {place}, N 42 E 120 feet", ["N 42 E 120"])
}

const joiners: List<Str> = [" ", ", ", " and ", ", and ", " & ", " plus ", " + ", "\nand "]

// Each is a part of a foot.
const pieces: List<Str> = [
  "two thirds",
  "three-fourths",
  "threee quarters",
  "a quarter",
  "one half",
  "half a foot",
  "five tenths of a foot",
  "5 tenths",
  "fifty one-hundredths",
  "twenty-five hundredths (.25)",
  "five one hundredths",
  "50/100",
  "50/100ths",
  "1/2 foot",
  "½",
  "⅝",
  "0.5",
  "6 inches",
  "6 in.",
  "6⅛ inches",
  "six (6) ins.",
  "an inch",
  "half an inch",
]

// A length is drawn with its piece added, or not at all. The piece is less than a foot.
fn expect_kept(text: Str, feet: Int, measure: fn(Course) -> Int?) {
  for call in description.read(text, tenth_of_a_foot).calls {
    course = call.course() else continue
    whole = feet * 304_800
    expect (text, measure(course) is some(it) and whole < it < whole + 304_800) == (text, true)
  }
}

test "no fraction or inches after a length's unit are dropped" {
  set_time_limit(120s)
  piece = "{each(joiners)}{each(pieces)}"
  for text in [
    "thence N 42 E 120 feet#",
    "thence N 42 E 120 ft.# to a pin",
    "thence North 120'# northerly along the wall",
    "thence 120 feet# N 42 E",
    "thence N 42 E 120 feet# running along the wall",
    "thence N 42 E 50 feet to a pin, and on for a total distance of 120 feet#",
    "N 42 E 120 feet#, more or less",
  ] {
    expect_kept(text.replace("#", piece), 120, it => it.length)
  }
}

test "no fraction or inches after the unit of a curve's figure are dropped" {
  set_time_limit(120s)
  piece = "{each(joiners)}{each(pieces)}"
  curve = "thence along a curve to the right, chord bearing N 45 E,"
  for rest in [
    ", delta 90°",
    " delta 90°",
    " having a central angle of 90°",
    " and a delta of 90°",
  ] {
    expect_kept("{curve} radius 25 feet{piece}{rest}", 25, it => it.curve?.radius)
  }

  for rest in [", radius 25 feet", " radius 25 feet", " R=25'"] {
    expect_kept("{curve} chord 35 feet{piece}{rest}", 35, it => it.length)
    expect_kept("{curve} arc 39 feet{piece}{rest}", 39, it => it.distance() - 1000)
  }
}

test "a fraction that's the size or the name of something leaves a length alone" {
  rest = each(
    " to a 1/2 inch iron rod",
    " to a ½\" pipe",
    " to a half-inch rod",
    " to the 1/4 corner",
    ", a 1/2 inch iron rod",
    ", a half inch iron rod",
    ", three-quarter inch pipe",
    ", ½\" pipe",
    ", 1/2 in. pipe",
    ", 5/8 rebar",
    ", a quarter corner",
    ", 1/2 acre",
    ", plus or minus 6 inches",
    " and 1/2 foot from the wall",
    " along Third Street",
    ". Five tenths of an acre",
    ". Less 1/2 of the road",
  )
  expect_drawn("thence N 42 E 120 feet{rest}", ["N 42 E 120"])
}
