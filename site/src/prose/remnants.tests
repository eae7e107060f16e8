import ./description
import ../helpers {
  area_in, area_of, calls_in, expect_drawn, expect_refused, plain_lot, reviewed, tenth_of_a_foot,
}
import ../survey/course { Course }

test "a length is unclear if a piece after its unit can't be added to it" {
  length = each(
    "7 rods and two thirds",
    "120 feet and five tenths of a foot",
    "120 feet, five tenths",
    "one hundred twenty feet and five tenths (120.5)",
    "120 feet and 50/100",
    "120 feet and 1/2",
    "120 feet ½",
    "120 feet ⅓",
    "120 ft. & 6 in.",
    "120 feet less 6 inches",
  )
  found = reviewed(plain_lot.replace("120 feet", length))
  expect area_in(found) is none and found.description.calls[0].problem() == :unclear_number
}

test "inches after a length's unit are added to it, unless they're the size of something" {
  (length, area) = each(
    ("120 feet & 6 inches", "9,640 sq ft"),
    ("120 feet plus 6 inches", "9,640 sq ft"),
    ("120 feet and 6 inches", "9,640 sq ft"),
    ("120 feet to a 1/2 inch iron rod", "9,600 sq ft"),
  )
  expect area_of(plain_lot.replace("120 feet", length)) == area
}

test "a part of a length isn't drawn as the whole" {
  length = each("1 mile 200 feet", "120 ft. 6 in.", "ten rods and a half", "1, 200 feet")
  expect calls_in("thence N 42 E, {length} to a pin") == ["refused"]
}

const before_lengths: List<Str> = [
  "thence N 42 E, ",
  "N 42 E ",
  "thence North ",
  "thence North along the wall a distance of ",
]

fn expect_length_refused(length: Str) {
  for before in before_lengths { expect_refused("{before}{length} to a pin") }
}

test "a length in two units is refused if either can't be read" {
  set_time_limit(120s)
  (larger, smaller) = each(
    ("1 mile", "200 feet"),
    ("1 km", "200 m"),
    ("6 rds.", "5 feet"),
    ("6 chians", "25 links"),
    ("6 chains", "25 lnks"),
    ("6 ch.", "25 l."),
    ("120 feet", "6 in."),
    ("120 ft.", "6 ins."),
    ("12 m", "50 cm"),
    ("10 rods", "6 inches"),
  )
  length = "{larger}{each(" ", ", ", " and ", " & ")}{smaller}"
  expect_length_refused(length)
  expect_refused("thence N 42 E along the wall {length}")
}

test "a length is refused if a number that goes with it would be left out" {
  set_time_limit(120s)
  for joiner in [", ", "-", " or ", " and ", " to ", "+", ":", " ± "] {
    expect_length_refused("1{joiner}200 feet")
  }

  for length in ["l 20 feet", "one half of one chain", "6 chains 25", "ten rods and a half"] {
    expect_length_refused(length)
  }
}

test "a number that's about something else leaves a length alone" {
  rest = each(
    "along Lots 4, 5 and 6, 120 feet",
    "by the deed of 1871, 120 feet",
    "along 8 Mile Road 120 feet",
    "along 3rd, 120 feet",
    "in all 120 feet, 5 meters along a wall",
    "120 feet, 2 in. pipe",
    "120 feet 2-inch pipe",
    "120 feet, 2 acres",
    "120 feet. 2 acres in all",
    "120 feet and 25 feet from the wall",
    "120 feet\n2.",
    "120 feet and 2)",
  )
  expect_drawn("thence N 42 E {rest}", ["N 42 E 120"])
  expect_drawn("1. N 42 E 120 feet 2. S 10 E 50 feet", ["N 42 E 120", "S 10 E 50"])
}

const joiners: List<Str> = [" ", ", ", " and ", ", and ", " & ", " plus ", " + ", "\nand "]

// Each is a part of a foot.
const pieces: List<Str> = [
  "two thirds",
  "three-fourths",
  "threee quarters",
  "a quarter",
  "one half",
  "half a foot",
  "five tenths of a foot",
  "5 tenths",
  "fifty one-hundredths",
  "twenty-five hundredths (.25)",
  "five one hundredths",
  "50/100",
  "50/100ths",
  "1/2 foot",
  "½",
  "⅝",
  "0.5",
  "6 inches",
  "6 in.",
  "6⅛ inches",
  "six (6) ins.",
  "an inch",
  "half an inch",
]

// A length is drawn with its piece added, or not at all. The piece is less than a foot.
fn expect_kept(text: Str, feet: Int, measure: fn(Course) -> Int?) {
  for call in description.read(text, tenth_of_a_foot).calls {
    course = call.course() else continue
    whole = feet * 304_800
    expect (text, measure(course) is some(it) and whole < it < whole + 304_800) == (text, true)
  }
}

test "no fraction or inches after a length's unit are dropped" {
  set_time_limit(120s)
  piece = "{each(joiners)}{each(pieces)}"
  for text in [
    "thence N 42 E 120 feet#",
    "thence N 42 E 120 ft.# to a pin",
    "thence North 120'# northerly along the wall",
    "thence 120 feet# N 42 E",
    "thence N 42 E 120 feet# running along the wall",
    "thence N 42 E 50 feet to a pin, and on for a total distance of 120 feet#",
    "N 42 E 120 feet#, more or less",
  ] {
    expect_kept(text.replace("#", piece), 120, it => it.length)
  }
}

test "no fraction or inches after the unit of a curve's figure are dropped" {
  set_time_limit(120s)
  piece = "{each(joiners)}{each(pieces)}"
  curve = "thence along a curve to the right, chord bearing N 45 E,"
  for rest in [
    ", delta 90°",
    " delta 90°",
    " having a central angle of 90°",
    " and a delta of 90°",
  ] {
    expect_kept("{curve} radius 25 feet{piece}{rest}", 25, it => it.curve?.radius)
  }

  for rest in [", radius 25 feet", " radius 25 feet", " R=25'"] {
    expect_kept("{curve} chord 35 feet{piece}{rest}", 35, it => it.length)
    expect_kept("{curve} arc 39 feet{piece}{rest}", 39, it => it.distance() - 1000)
  }
}

test "a fraction that's the size or the name of something leaves a length alone" {
  rest = each(
    " to a 1/2 inch iron rod",
    " to a ½\" pipe",
    " to a half-inch rod",
    " to the 1/4 corner",
    ", a 1/2 inch iron rod",
    ", a half inch iron rod",
    ", three-quarter inch pipe",
    ", ½\" pipe",
    ", 1/2 in. pipe",
    ", 5/8 rebar",
    ", a quarter corner",
    ", 1/2 acre",
    ", plus or minus 6 inches",
    " and 1/2 foot from the wall",
    " along Third Street",
    ". Five tenths of an acre",
    ". Less 1/2 of the road",
  )
  expect_drawn("thence N 42 E 120 feet{rest}", ["N 42 E 120"])
}
