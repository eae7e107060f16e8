// What the tests share: some lots, and ways to read back their figures, their calls and the page.
import test_tabs { BrowserTab, css, open_tab }
import ./prose/calls { Call }
import ./prose/description
import ./prose/phrase { Problem }
import ./review { Review }

// In micrometers. It's the tolerance that a new parcel has.
pub const tenth_of_a_foot = 30_480

// A lot of 30 by 40 feet, whose sides are parallel to the axes.
pub const lot = "thence North 30 feet; thence East 40 feet; thence South 30 feet; thence West 40 feet to the beginning."

// This has 9,600 square feet.
pub const plain_lot = "Beginning at a pin; thence North 120 feet; thence East 80 feet; thence South 120 feet; thence West 80 feet to the point of beginning."

pub fn plain_lot_with(first_course: Str) -> Text {
  plain_lot.replace("North 120 feet", first_course)
}

// This has 9,866 square feet if its curve is a quarter turn to the right, of radius 25 feet.
pub fn corner_lot(curve: Str) -> Text {
  "Beginning at a pin; thence North 100 feet; thence {curve}; thence East 55 feet; thence South 125 feet; thence West 80 feet to the point of beginning."
}

pub const full_curve = `along a curve to the right having a radius of 25.00 feet, a central angle of 90°00'00", an arc length of 39.27 feet, and a chord which bears N 45°00'00" E, 35.36 feet`

pub const reverse_curves = `Beginning at a pin on Shore Road; thence N 12°30'15" E 150.00 feet to a point of curvature; thence along a curve to the right having a radius of 300.00 feet and a central angle of 24°10'30", an arc distance of 126.58 feet to a point of reverse curvature; thence along a curve to the left having a radius of 450.00 feet and a central angle of 11°05'20", a distance of 87.09 feet; thence leaving said curve, S 64°24'35" E 140.00 feet; thence S 20°15' W 335.00 feet; thence N 74°11'36" W 145.54 feet to the point of beginning.`

pub fn reviewed(text: Str) -> Review { Review(text, tenth_of_a_foot) }

// The area as the page words it, if it gives one.
pub fn area_in(found: Review) -> Text? {
  if found.status is :closed(area) { found.system.area(area) } else { none }
}

pub fn area_of(text: Str) -> Text? { area_in(reviewed(text)) }

pub fn gap_in(found: Review) -> Text? { found.system.length(try found.gap()) }

// The gap, and the area if there is one. It's "refused" if there's no gap either.
pub fn gap_and_area(text: Str, tolerance: Int = tenth_of_a_foot) -> Text {
  found = Review(text, tolerance)
  gap = gap_in(found) else return "refused"
  if area_in(found) is some(area) { "{gap}, {area}" } else { gap }
}

// Whether it has an area at a tolerance of just a millimeter.
pub fn closes_exactly(text: Str) -> Bool { area_in(Review(text, 1000)) is not none }

pub fn expect_corner_lot(curve: Str) {
  expect (curve, gap_and_area(corner_lot(curve))) == (curve, "0.00 ft, 9,866 sq ft")
}

// Each course as its bearing and its feet, or none if it's refused.
pub fn drawn(text: Str) -> List<Text?> {
  description.read(text).calls.map(call => call.course().map(course => {
    feet = (F64(course.length) / 304_800.0).to_fixed(2).without_trailing_zeros()
    "{course.bearing.label().replace("°00'00\"", "")} {feet}"
  }))
}

pub fn expect_drawn(text: Str, meant: [Str]) {
  expect (text, drawn(text)) == (text, meant.map(it => some(Text(it))))
}

pub fn expect_refused(text: Str) { expect (text, drawn(text)) == (text, [none]) }

// Each call as its bearing and its feet, or else as its problem.
pub fn summarize(calls: [Call]) -> List<Text> {
  calls.map(call => match call.reading {
    :good(course) => "{course.bearing.label().replace("°00'00\"", "")} {course.length / 304_800}"
    :refused(:no_direction) => "no direction"
    :refused(:no_distance) => "no distance"
    :refused(:broken_direction) => "broken"
    :refused(:curve_without_thence) => "curve"
    :refused(_) => "refused"
  })
}

pub fn calls_in(text: Str) -> List<Text> { summarize(description.read(text).calls) }

pub fn problems(text: Str) -> List<Problem?> {
  reviewed(text).description.calls.map(it => it.problem())
}

pub fn expect_curve_refused(curve: Str, problem: Problem) {
  expect (curve, problems(corner_lot(curve))) == (curve, [none, some(problem), none, none, none])
}

pub fn open_with(text: Str) -> BrowserTab {
  tab = open_tab("/")
  write(tab, text)
  tab
}

// This pastes, which is much quicker than typing a key at a time.
pub fn write(tab: BrowserTab, text: Str) {
  tab.type("Description", "")
  if not text.is_empty() { tab.paste("Description", text) }
}

pub fn gap(tab: BrowserTab) -> List<Text> { tab.texts(css("#gap dd")) }
pub fn area(tab: BrowserTab) -> List<Text> { tab.texts(css("#area dd")) }

// The phrases that the editor marks in one tone.
pub fn marked(tab: BrowserTab, tone: Str) -> List<Text> { tab.texts(css("mark[data-tone={tone}]")) }
