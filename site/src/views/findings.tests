import test_tabs { css, open_tab }
import ../helpers { area, corner_lot, full_curve, gap, lot, marked, open_with, write }

with test_tabs

fn headline(tab: test_tabs.BrowserTab) -> Text { tab.texts(css(".findings h2")).join("") }

fn explanation(tab: test_tabs.BrowserTab) -> List<Text> {
  tab.texts(css(".findings > p, .refusals li"))
}

test "a correction says what it would do, and then does it" {
  tab = open_tab("/")
  before = tab.value("Description")
  expect headline(tab) == "The boundary doesn't close"
  expect tab.texts(css(".corrections h3")) == ["Course 3: Two digits swapped"]
  expect tab.texts(css(".corrections :is(del, ins)")) == ["183.25", "138.25"]
  expect tab.texts(css(".corrections small"))
    == ["Leaves a gap of 0.00 ft, and encloses 37,969 sq ft."]

  tab.click("Apply to course 3")
  expect tab.value("Description") == before.replace("183.25", "138.25")
  expect headline(tab) == "The boundary closes"
  expect area(tab) == ["37,969 sq ft", "0.872 acres"]
  expect tab.count(css(".corrections li")) == 0 and marked(tab, "likeliest").is_empty()
}

test "a correction is only called most likely if no other is as likely" {
  tab = open_with(lot.replace("West 40", "West 140"))
  expect tab.texts(css(".corrections li:first-child .badge")) == ["Most likely"]
  expect tab.count(css(".badge")) == 1
  write(tab, lot.replace("West 40", "West 70"))
  expect tab.count(css(".corrections li")) == 2 and tab.count(css(".badge")) == 0
}

test "the second correction changes its own course" {
  tab = open_with(lot.replace("West 40", "West 140"))
  tab.click("Apply to course 2")
  expect tab.value("Description") == lot.replace(" 40", " 140")
}

test "the tolerance decides whether a small gap closes" {
  tab = open_with(lot.replace("West 40", "West 39.63"))
  expect headline(tab) == "The boundary doesn't close"
  tab.type("Tolerance", "0.5 ft")
  expect explanation(tab) == ["It ends within 0.5 ft of where it began, and never crosses itself."]
  expect gap(tab)[0] == "0.37 ft"
  tab.type("Tolerance", "0.1 m")
  expect area(tab)[0] == "Not given"
}

test "a gap that no slip explains is still told where to look" {
  tab = open_with(lot.replace("West 40", "West 27.7"))
  expect explanation(tab) == [
    "No common slip explains the gap. The direction of the gap points to the distance of course 2, or the distance of course 4.",
  ]
  write(tab, lot.replace("West 40", "West 27.7").replace("North 30", "North 17"))
  expect explanation(tab)[0]
    .ends_with("A course may be missing, or more than one thing may be wrong.")
}

test "a boundary with too few courses is told how many it takes" {
  (courses, miss, needed) = each(
    ("North 120 feet; thence East 80 feet", "144.22 ft", "three"),
    ("along a curve to the right, R=25', CB=N 45 E 35.36'", "35.36 ft", "two"),
  )
  tab = open_with("Beginning at a pin; thence {courses} to the point of beginning.")
  expect gap(tab)[0] == miss
  expect explanation(tab)
    == ["No common slip explains the gap. It takes at least {needed} courses to enclose a parcel."]
}

test "each refused course is listed with its reason" {
  tab = open_with("thence N 42°75' E 5 feet; thence West 5 feet; thence N 4 S 5 feet; thence N 4 E")
  expect headline(tab) == "A course is refused"
  expect explanation(tab) == [
    "Course 1. Minutes have to be less than 60.",
    "Course 3. A bearing starts from North or South, and turns toward East or West.",
    "Course 4. Give it a distance with a unit, such as 120 feet.",
  ]
  tab.type("Description", "thence N 4 E")
  expect headline(tab) == "A course is unfinished"
}

test "a crossing names its two courses, and marks them" {
  tab = open_with("North 10 ft\nEast 20 ft\nNorth 10 ft\nWest 10 ft\nSouth 20 ft\nWest 10 ft")
  expect explanation(tab) == ["Course 5 runs into course 2, so there's no area to give."]
  expect marked(tab, "crossing") == ["East 20 ft", "South 20 ft"]
}

test "an unfinished boundary can be finished with the line home" {
  tab = open_with("thence North 30 feet; thence East 40 feet to a pin. ")
  expect tab.texts(css(".closing .rewording")) == [`South 53°07'48" West, 50.00 feet`]
  tab.click("Add this course")
  expect tab.value("Description")
    == `thence North 30 feet; thence East 40 feet to a pin; thence South 53°07'48" West, 50.00 feet to the point of beginning.`
  expect area(tab)[0] == "600 sq ft" and not tab.is_visible("Add this course")
}

test "the line home isn't offered after one course, or once the words claim to be home" {
  tab = open_with("thence North 30 feet")
  expect explanation(tab) == ["Go on with the next course."]
  write(tab, lot.replace("West 40", "West 27.7"))
  expect not tab.is_visible("Add this course")
}

test "a road's width isn't taken for the length of the course along it" {
  tab = open_with(
    "Beginning at a post; thence North along Shore Road, 50 feet wide, 120 feet; thence East 80 feet; thence South along a public 50 foot right of way, 120 feet; thence West 80 feet to the point of beginning."
  )
  expect area(tab)[0] == "9,600 sq ft"
  expect tab.texts(css("#perimeter dd")) == ["400.00 ft", "4 courses"]
  expect marked(tab, "sound")[0] == "North along Shore Road, 50 feet wide, 120 feet"
  expect tab.texts(css("tbody td")).chunks(7).map(row => row[2])
    == ["120.00", "80.00", "120.00", "80.00"]
}

test "a correction changes a course's total, and not a point that it passes" {
  sound = "Beginning at a post; thence North 10 degrees East, passing at a distance of 50.00 feet an iron rod, and continuing for a total distance of 120.00 feet; thence South 80 degrees East, 80.00 feet; thence South 10 degrees West, parallel with and 80.00 feet distant from the first line, 120.00 feet; thence North 80 degrees West, 80.00 feet to the point of beginning."
  tab = open_with(sound)
  expect area(tab)[0] == "9,600 sq ft" and marked(tab, "sound").size == 4

  write(tab, sound.replace("of 120.00", "of 210.00"))
  expect gap(tab)[0] == "90.00 ft"
  expect tab.texts(css(".corrections li:first-child h3")) == ["Course 1: Two digits swapped"]
  expect tab.texts(css(".corrections li:first-child :is(del, ins)")) == ["210.00", "120.00"]
  tab.click("Apply to course 1")
  expect tab.value("Description") == sound
}

test "a course with two distances is refused, and the page says how to settle it" {
  written = "thence North 42 degrees East, 50 feet to a pin and continuing 70 feet to a post"
  tab = open_with(written)
  expect headline(tab) == "A course is refused"
  expect explanation(tab)
    == ["Course 1. It has more than one distance. Those that aren't its length can go in brackets."]
  expect marked(tab, "refused")
    == ["North 42 degrees East, 50 feet to a pin and continuing 70 feet"]
  write(tab, written.replace("70 feet", "(70 feet)"))
  expect gap(tab)[0] == "50.00 ft"
}

test "a second parcel is marked, and the page says what to do about it" {
  first = "Beginning at a pin; {lot.replace("the beginning", "the true point of beginning")}"
  tab = open_with("{first} Parcel 2: Commencing at a pipe; {lot}")
  expect headline(tab) == "A second parcel is refused"
  expect explanation(tab) == [
    "A second parcel starts with “Commencing at”. Each parcel or exception needs a description of its own.",
  ]
  expect marked(tab, "refused") == ["Commencing at"] and marked(tab, "sound").size == 4
  expect gap(tab) == ["Unknown"] and area(tab) == ["Not given", "There's a second parcel"]
  expect tab.texts(css(".courses strong")) == ["The table stops at the second parcel."]
  expect tab.is_disabled("Download CSV") and tab.count(css(".land")) == 0
}

test "a misspelled first line is marked as course 1" {
  tab = open_with("Nroth 5 feet\nNorth 120 feet\nEast 80 feet\nSouth 120 feet\nWest 80 feet")
  expect headline(tab) == "A course is refused" and marked(tab, "refused") == ["Nroth 5 feet"]
  expect explanation(tab) == [
    "Course 1. This line has a distance, but no bearing that can be read. Give it one, or put the line in brackets if it isn't a course.",
  ]
  expect area(tab)[0] == "Not given"
}

test "a gap that's just over the tolerance doesn't show as equal to it" {
  tab = open_with(lot.replace("North 30", "North 30.104"))
  expect headline(tab) == "The boundary doesn't close"
  expect gap(tab)[0] == "0.104 ft"
}

test "a gap shows as over the tolerance whenever it is, in either unit" {
  set_time_limit(120s)
  tab = open_with("")
  for choice in [Tolerance.hundredth_foot, :tenth_foot, :one_centimeter, :one_meter] {
    tab.type("Tolerance", choice.label)
    for (unit, micrometers) in [("feet", 304_800.0), ("m", 1e6)] {
      limit = F64(choice.micrometers) / micrometers
      longer = (30.0001 + limit).to_fixed(4)
      write(tab, lot.replace("North 30", "North {longer}").replace("feet", unit))
      expect headline(tab) == "The boundary doesn't close"
      shown = gap(tab)[0].cut(' ').0.to_float() else panic("the gap starts with a number")
      expect (choice, unit, shown > limit + 1e-9) == (choice, unit, true)
    }
  }
}

test "a curve whose figures disagree shows both, until the tolerance allows it" {
  tab = open_with(corner_lot(full_curve.replace("39.27", "39.38")))
  expect headline(tab) == "A course is refused" and gap(tab) == ["Unknown"]
  expect explanation(tab) == [
    "Course 2. Its figures disagree. The arc is given as 39.38 ft, but the other figures make it 39.27 ft, which is 0.11 ft off.",
  ]
  tab.type("Tolerance", "0.5 ft")
  expect area(tab)[0] == "9,866 sq ft"
  expect tab.texts(css("#perimeter dd")) == ["399.27 ft", "5 courses"]
}

test "a curve's corrections are offered and applied" {
  short = "along a curve to the right with a radius of 25 feet and a central angle of 90°"
  tab = open_with("")
  for (text, miss, offer) in [
    (corner_lot(full_curve.replace("39.27", "93.27")), "Unknown", "Course 2: Two digits swapped"),
    (corner_lot(short.replace("right", "left")), "50.00 ft", "Course 2: Left and right mixed up"),
    (
      corner_lot(short).replace("North", "South"),
      "254.95 ft",
      "Course 1: North and south mixed up",
    ),
  ] {
    write(tab, text)
    expect gap(tab)[0] == miss and tab.texts(css(".corrections h3"))[0].starts_with(offer)
    tab.click(css(".corrections li:first-child button"))
    expect area(tab)[0] == "9,866 sq ft"
  }
}

test "each refused curve has its own reason, and one that only waits for another has none" {
  right = "along a curve to the right with a radius of 25 feet"
  curves: List<Text> = [
    "{right} and a central angle of 90°",
    "along a curve to the right, 39.27 feet",
    "along a curve with a radius of 25 feet, 39.27 feet",
    right,
    "{right} and a chord of 60 feet",
    "{right} and a central angle of 89°60'",
    "{right} and a central angle of 360°",
    "{right} and a central angle of 90°",
  ]
  expect explanation(open_with("thence {curves.join("; thence ")}")) == [
    "Course 1. There's no course before this curve for it to be tangent to, so give it a chord bearing.",
    "Course 2. Give the curve a radius, as in “a radius of 25 feet”.",
    "Course 3. Give the curve a side, as in “to the left” or “concave easterly”.",
    "Course 4. Give the curve a central angle, an arc length or a chord length.",
    "Course 5. A chord can't be longer than twice the radius.",
    "Course 6. Minutes have to be less than 60.",
    "Course 7. A central angle has to be over 0° and under 360°.",
  ]
}

test "a curve's side and its concavity are said to disagree" {
  tab = open_with(corner_lot(full_curve.replace("right", "left, concave southeasterly")))
  expect headline(tab) == "A course is refused" and area(tab)[0] == "Not given"
  expect explanation(tab)[0].starts_with("Course 2. Its side and its concavity disagree.")
  tab.click("Apply to course 2")
  expect area(tab)[0] == "9,866 sq ft"
}

test "the offset that places the first corner isn't tinted" {
  tab = open_with("Beginning at a point North 100 feet and East 50 feet from the SW corner; {lot}")
  expect headline(tab) == "The boundary closes" and area(tab)[0] == "1,200 sq ft"
  expect tab.texts(css("mark"))
    == ["North 30 feet", "East 40 feet", "South 30 feet", "West 40 feet"]
}
