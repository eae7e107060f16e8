import test_tabs { BrowserTab, becomes_true, css, open_tab, wait }
import ../helpers { corner_lot, full_curve, lot, marked, open_with, write }

with test_tabs

fn points(tab: BrowserTab, selector: Str) -> Text? { tab.attribute(css(selector), "points") }

// The lot's 30 feet fill 448 units of the sheet, so its 40 feet take 597.33.
test "the lot is drawn to scale, with north up and each side labeled" {
  tab = open_with(lot)
  expect points(tab, ".land") == "61.33,504.00 61.33,56.00 658.67,56.00 658.67,504.00 61.33,504.00"
  expect points(tab, `.side[data-course="2"] .ink`) == "61.33,56.00 658.67,56.00"
  expect tab.texts(css(`.side[data-course="2"] text`)) == ["due East", "40.00 ft", "2"]
  expect tab.texts(css(".scale-bar text")) == ["5 ft"]
  expect tab.attribute(css(".scale-bar rect:not(.filled)"), "width")?.starts_with("74.66") == true
}

test "numbers go outside the lot, whichever way around it's described" {
  tab = open_with(each(lot, "North 30 ft\nWest 40 ft\nSouth 30 ft\nEast 40 ft"))
  top = tab.bounding_box(css(".land")).y
  expect tab.bounding_box(css(`.side[data-course="2"] .number-tag`)).y < top
}

test "the gap runs from the end to the start" {
  tab = open_with("North 30 ft\nEast 40 ft")
  expect points(tab, ".gap polyline") == "658.67,56.00 61.33,504.00"
}

test "the likeliest correction is previewed, until another is pointed at" {
  tab = open_with(lot.replace("West 40", "West 20"))
  expect tab.texts(css(".legend")) == ["With course 2 corrected"]
  expect points(tab, ".preview") == "61.33,56.00 360.00,56.00 360.00,504.00 61.33,504.00"
  tab.hover("Apply to course 4")
  expect tab.texts(css(".legend")) == ["With course 4 corrected"]
  expect points(tab, ".preview") == "658.67,504.00 61.33,504.00"
  tab.click("Apply to course 4")
  expect tab.count(css(".preview")) == 0 and tab.count(css(".side.current")) == 0
}

test "a crossing is ringed where it happens" {
  tab = open_with("North 10 ft\nEast 20 ft\nNorth 10 ft\nWest 10 ft\nSouth 20 ft\nWest 10 ft")
  expect tab.attribute(css(".crossing"), "transform") == "translate(360.00,280.00) scale(1)"
}

test "ties lead up to the point of beginning, and aren't sides" {
  tab = open_with("Commencing at an oak; thence East 2 feet to the point of beginning; {lot}")
  expect tab.count(css(".side")) == 4
  expect points(tab, ".ties") == "56.00,497.14 84.95,497.14"
}

test "a course lights up on the plat while the caret is in it" {
  tab = open_with(lot)
  expect tab.attribute(css(".side.current"), "data-course") == "4"
  tab.click(css(`.side[data-course="2"] .number-tag`))
  expect tab.is_focused("Description")
  expect tab.texts(css("mark.current")) == ["East 40 feet"]
}

test "a click in the words picks out its course" {
  tab = open_tab("/")
  tab.resize(1366, 800)
  expect tab.count(css(".side.current")) == 0
  phrase = tab.bounding_box(css(`mark[data-course="5"]`))
  field = tab.bounding_box("Description")
  tab.point_at("Description", phrase.x - field.x + 20.0, phrase.y - field.y + 8.0)
  tab.pointer_down()
  tab.pointer_up()
  expect tab.attribute(css(".side.current"), "data-course") == "5"
}

test "a short course gets its label once it's zoomed in on, until another parcel is opened" {
  tab = open_with("North 100 ft\nEast 15 ft")
  labels = css(`.side[data-course="2"] text`)
  expect tab.texts(labels) == ["2"]
  tab.click("Zoom in")
  wait(1s)
  expect tab.texts(labels) == ["due East", "15.00 ft", "2"]
  tab.click("New")
  write(tab, "North 100 ft\nEast 15 ft")
  expect tab.texts(labels) == ["2"]
}

fn spots(tab: BrowserTab, selector: Str) -> List<Spot> {
  (points(tab, selector) else "").words().list().map(pair => {
    (x, y) = pair.cut(',')
    Spot { x: x.to_float() else panic("it has an x"), y: y?.to_float() else panic("it has a y") }
  })
}

// The corner lot's 125 feet fill 448 units, so its curve has a radius of 89.6 about this center.
fn expect_rounded_corner(drawn: [Spot]) {
  on_arc = drawn.filter(it => it.x < 306.2 and it.y < 145.5)
  expect on_arc.size > 20
  expect on_arc.all(it => it.apart_from(Spot { x: 306.24, y: 145.6 }).is_near(89.6, 0.02))
}

test "a curve is one course, drawn as an arc with its radius and length" {
  tab = open_with(corner_lot(full_curve))
  expect marked(tab, "sound").size == 5 and marked(tab, "sound")[1] == full_curve
  expect tab.texts(css(`.side[data-course="2"] text`)) == ["R 25.00 ft", "L 39.27 ft", "2"]
  expect_rounded_corner(spots(tab, `.side[data-course="2"] .ink`))
  expect_rounded_corner(spots(tab, ".land"))
}

test "a curve whose figures disagree is only drawn in its correction's sketch" {
  tab = open_with(corner_lot(full_curve.replace("39.27", "93.27")))
  expect tab.count(css(".side")) == 1
  expect_rounded_corner(spots(tab, ".preview"))
  expect tab.texts(css(".preview-label text")) == ["R 25.00 ft", "L 39.27 ft"]
}

test "the sheet has room for an arc that goes far beyond its ends, and a tie's is drawn too" {
  tab = open_with(
    `Commencing at an oak; thence along a curve to the right, radius 10 feet, chord East 20 feet to the point of beginning; thence East 60 feet; thence along a curve to the left, radius 50 feet, delta 286°15'37", chord bearing West`
  )
  expect (spots(tab, ".land") + spots(tab, ".ties")).all(it => 55.0 < it.y < 505.0)
  expect spots(tab, ".ties").size > 20
}

// The arc comes up to the top side 11.85 feet to either side of its middle.
test "an arc's crossing is ringed on the arc" {
  tab = open_with(
    "thence North 20 feet; thence East 100 feet; thence South 20 feet; thence along a curve to the left, radius 70 feet, chord West 100 feet"
  )
  top = spots(tab, `.side[data-course="2"] .ink`)[0]
  place =
    (tab.attribute(css(".crossing"), "transform") else "").trim_prefix("translate(").cut(')').0
  (x, y) = place.cut(',')
  expect ((x.to_float() else 0.0) - 360.0).abs().is_near(11.85 * 6.08, 0.1)
  expect y == top.y.to_fixed(2)
}

// 97 courses of about 35 feet wander east, and three more come home. Course 60 has a slip.
fn shoreline() -> Text {
  shore = List.filled_by(97, i => match i {
    59 => "thence S 70 E 53.12 feet"
    96 => "thence East 35 feet"
    else => if i % 2 == 0 { "thence N 70 E 35.12 feet" } else { "thence S 70 E 35.12 feet" }
  })

  "{shore.join("; ")}; thence South 400 feet; thence West 3203.19 feet; thence North 400 feet to the point of beginning."
}

fn numbers(tab: BrowserTab) -> List<Text> { tab.texts(css(".number-tag text")) }

fn expect_apart(tab: BrowserTab, others: [Text]) {
  selectors = numbers(tab).map(it => `.side[data-course="#"] .number-tag`.replace("#", it)) + others
  boxes = selectors.map(it => tab.bounding_box(css(it)))
  for j, b in boxes {
    for a in boxes[..j] {
      expect a.x + a.width <= b.x
        or b.x + b.width <= a.x
        or a.y + a.height <= b.y
        or b.y + b.height <= a.y
    }
  }
}

test "no two numbers overlap, the likeliest correction's stays, and zooming brings the rest back" {
  set_time_limit(120s)
  tab = open_with(shoreline())
  tab.resize(each(390, 1366), 800)
  expect becomes_true(30s, () => tab.is_visible("With course 60 corrected"))
  expect numbers(tab).has("60") and 10 < numbers(tab).size < 50
  expect_apart(tab, [".legend"])
  for _ in 0..4 {
    tab.click("Zoom in")
    wait(1s)
  }

  expect numbers(tab).size == 100
  expect_apart(tab, [])
}

test "the legend is clear of the drawing, and so of a number in its top left corner" {
  tab = open_with("North 100 ft\nEast 70 ft\nSouth 9 ft\nEast 65 ft\nSouth 19 ft\nWest 135 ft")
  tab.resize(390, 800)
  legend = tab.bounding_box(css(".legend"))
  expect legend.y + legend.height <= tab.bounding_box(css(`svg[role="img"]`)).y
  expect numbers(tab).has("2")
  expect_apart(tab, [".legend"])
}
