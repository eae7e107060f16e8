// Writes deeds for a lot whose sides are known, in many wordings, and checks what's read from them.
import ./calls { Call }
import ./corrections
import ./description
import ./phrase { Problem }
import ./slips { Slip }
import ../advice
import ../helpers { reviewed, tenth_of_a_foot }
import ../review { Status }

fn pick_from(all: [Str], pick: u8) -> Str { all[Int(pick) % all.size] }

type Lot = square | slanted | tight

table headings(lot: Lot) -> List<Str> {
  :square  => ["North", "East", "South", "West"]
  :slanted => ["North 10 degrees East", "S 80° E", "South 10°00' West", "N. 80 deg. W."]
  :tight   => ["N42E", "S48E", "S42W", "N48W"]
}

table Layout | opening: Str                   | between: Str {
  prose      | "Beginning at a post; thence " | "; thence "
  lines      | ""                             | "\n"
  items      | "Begin at a post and running " | "; "
}

// Each of these has a distance that isn't the course's length, which goes in place of the #.
const asides: List<Str> = [
  "along Shore Road, # feet wide",
  "along a lane #' wide",
  "along a way # feet in width",
  "along a public # foot right of way",
  "along Smith's # ft. right-of-way",
  "along a strip having a width of # feet",
  "along Main Street East, # feet wide",
  "to a point # feet from the wall",
  "# feet from the wall",
  "parallel with and # feet distant from the first line",
  "distant # feet from the wall",
  "along a line # feet west of the wall",
  "#' west of the wall",
  "# feet north-east of a pin",
  "along a line # feet westerly of the centerline",
  "# feet southeasterly from the wall",
  "# feet south of a 20 foot right of way",
  "passing at a distance of # feet an iron rod",
  "passing an iron rod at a distance of # feet",
  "passing a pin at # feet",
]

data Aside { wording: u8, feet: u8 }
type Asides = List<Aside> where it.size <= 2

fn worded(all: [Aside]) -> List<Text> {
  all.map(it => pick_from(asides, it.wording).replace("#", "{Int(it.feet) + 1}.5"))
}

// Each of these says that the length is #, and mentions parts of it too.
const totals: List<Str> = [
  "50 feet to a pin and continuing for a total distance of # feet",
  "50 feet to a pin and continuing 70 feet, in all # feet",
  "50 feet to a pin and continuing 70 feet, in all, a distance of # feet",
  "50 feet to a pin and continuing 70 feet, # feet in all",
  "# feet in all, 50 feet along a wall and 70 feet along a fence",
  "a total distance of # feet, the last 70 of them along 50 feet of wall",
]

// What's written around a side's length.
data Wording { before: Asides = [], total: u8? = none, after: Asides = [] }

fn side(heading: Str, feet: Int, wording: Wording) -> Text {
  length = wording.total.map(pick => pick_from(totals, pick)) else "# feet"
  pieces = [Text(heading)] + worded(wording.before) + [length.replace("#", "{feet}")]
  (pieces + worded(wording.after)).join(", ")
}

// The lot is 120 by 80 feet, unless its first side has a slip.
data Deed { lot: Lot, layout: Layout, has_slip: Bool, wordings: [Wording; 4] }

fn Deed.feet(self) -> List<Int> {
  [if @has_slip { 210 } else { 120 }, 80, 120, 80]
}

fn Deed.text(self) -> Text {
  var sides = List<Text>()
  for i, heading in headings(@lot) { sides.push(side(heading, @feet()[i], @wordings[i])) }
  "{@layout.opening}{sides.join(@layout.between)} to the point of beginning."
}

fn Deed.plain(self) -> Deed { Deed { ..self, wordings: [Wording {}; 4] } }

fn feet_of(calls: [Call]) -> List<Int?> {
  calls.map(call => call.course().map(course => course.length / 304_800))
}

// Each correction, as its course, its slip, the words that it replaces and what it puts there.
fn offered(text: Str) -> List<(Int, Slip, Text, Text)> {
  corrections.find(text, tenth_of_a_foot)
    .map(it => (it.call, it.slip, it.changed.of(text), it.replacement))
}

// The text has this deed's four sides, and the gap, area and corrections of its plain wording.
fn expect_lot(text: Str, deed: Deed) {
  plain_text = deed.plain().text()
  (found, plain) = (reviewed(text), reviewed(plain_text))
  expect feet_of(found.description.calls) == deed.feet().map(feet => some(feet))
  expect found.outline.courses == plain.outline.courses
  expect (found.status, found.gap()) == (plain.status, plain.gap())
  expect (found.status is :closed(_)) != deed.has_slip
  expect offered(text) == offered(plain_text)
}

test "no width, offset, point passed or part of a total changes the lot" (deed: Deed) {
  set_time_limit(120s)
  expect_lot(deed.text(), deed)
}

test "each width, offset and point passed is left out, on either side of the length" {
  set_time_limit(120s)
  aside = Aside { wording: u8(each(0..asides.size)), feet: 49 }
  wording = each(Wording { before: [aside] }, Wording { after: [aside] })
  (lot, layout) = each((Lot.square, Layout.prose), (:square, :lines), (:slanted, :items))
  deed = Deed { lot, layout, has_slip: false, wordings: [wording; 4] }
  expect_lot(deed.text(), deed)
}

const two_distances: List<Str> = [
  "# feet to a pin and continuing % feet",
  "# feet along the wall, % feet",
  "# feet, or % feet",
  "# feet and continuing on a line bearing N 5 E % feet",
  "# feet and continuing along a line which bears N 5 E % feet",
  "# feet in all, or a total distance of % feet",
]

test "a course with two distances that could be its length is refused, and never corrected" (
  lot: Lot,
  pick: u8,
  other_feet: u8,
  before: Asides,
  after: Asides,
) {
  set_time_limit(120s)
  both = pick_from(two_distances, pick).replace("%", "{Int(other_feet) + 1}")
  wordings = [Wording { before, after }, Wording {}, Wording {}, Wording {}]

  // An aside's distance always has a fraction, so this only replaces the first side's length.
  text = Deed { lot, layout: :prose, has_slip: true, wordings }.text()
    .replace("210 feet", both.replace("#", "120"))
  calls = description.read(text).calls
  expect feet_of(calls) == [none, 80, 120, 80]
  expect advice.explain(calls[0].problem() else :curve_without_thence)
    .contains("more than one distance")
  expect offered(text).is_empty()
}

const openings: List<Str> = ["Beginning at", "Commencing at", "Starting from", "From"]

// The words around the length of a tie that ends at the true point of beginning, and of one that
// doesn't.
const arrivals: List<Str> = [
  "# to the true point of beginning",
  "# to the TRUE POINT OF BEGINNING of this parcel",
  "# to a pin, being the true\nplace of beginning",
  "# to the true point and place of beginning",
  "# to the true P.O.B.",
  "#, crossing a brook, and ending at the true point of beginning",
  "to the true point of beginning, a distance of #",
  "3 feet to a pin, and on to the true point of beginning, in all #",
]

const ways_there: List<Str> = [
  "#",
  "# to a pin on the true line",
  "# to a point 25 feet south of the true point of beginning",
  "along a line 25 feet from said true point of beginning, #",
  "#, passing the true point of beginning at 2 feet",
]

data Approach { opening: u8, ways: List<u8>, arrival: u8 } where ways.size <= 4

// The deed, after ties of 7 feet each and a last one of 200.
fn Approach.before(self, deed: Deed) -> Text {
  ties = @ways.map(way => "thence East {pick_from(ways_there, way).replace("#", "7 feet")}; ")
  last = pick_from(arrivals, @arrival).replace("#", "200 feet")
  boundary = deed.text().trim_prefix(deed.layout.opening)
  "{pick_from(openings, @opening)} a corner; {ties.join("")}thence North {last}; thence {boundary}"
}

test "the courses up to the true point of beginning are ties, however the deed opens" (
  approach: Approach,
  lot: Lot,
  has_slip: Bool,
  ends_at_true: Bool,
) {
  set_time_limit(120s)
  deed = Deed { lot, layout: :prose, has_slip, wordings: [Wording {}; 4] }
  ending = if ends_at_true { "the true point of beginning." } else { "the point of beginning." }
  text = approach.before(deed).trim_suffix("the point of beginning.") + ending
  expect feet_of(description.read(text).ties) == approach.ways.map(_ => some(7)) + [some(200)]
  expect_lot(text, deed)
}

test "a boundary that only ends at the true point of beginning has no ties" (deed: Deed) {
  set_time_limit(120s)
  text = deed.text().replace("the point of beginning", "the true point of beginning")
  expect description.read(text).ties.is_empty()
  expect_lot(text, deed)
}

const remarks: List<Str> = [
  "Bearings are based on the line of Shore Road, North 42 degrees East.",
  "BASIS OF BEARINGS: N. 42°15' E., 500.00 FT., PER PLAT.",
  "(See the plat.) The west line runs North 95 degrees East.",
  "North is taken from a line N 1 E.",
  "Subject to an easement of 10 feet.",
  "LESS the North 20 feet thereof.",
  "The road frontage is 400 feet in all.",
  "The road follows a curve, S 3 W 20 feet, to the true point of beginning.",
]

const endings: List<Str> = [
  "the point of beginning. ",
  "the true point of beginning.\n",
  "the point of beginning\n\n",
  "the P.O.B. ",
  "the point of beginning (an iron pin). ",
  "the point of beginning, a pin from which an oak bears N. 10 deg. E. 12 ft. ",
  "THE POINT OF BEGINNING, CONTAINING 9,600 SQ. FT. ",
]

test "no closing remark changes the lot" (
  deed: Deed,
  approach: Approach?,
  ending: u8,
  first: u8,
  second: u8,
) {
  set_time_limit(120s)
  prose = Deed { ..deed, layout: :prose }
  written = approach?.before(prose) else prose.text()
  text = written.trim_suffix("the point of beginning.") + pick_from(endings, ending)
  expect_lot("{text}{pick_from(remarks, first)} {pick_from(remarks, second)}", prose)
}

// The ways in which a length follows its direction, each with the words up to the length.
const lead_ins: List<Str> = [
  "thence North 42 degrees East, ",
  "thence North ",
  "West ",
  "thence N42E ",
  "thence S 8 W, 50 feet to a pin and continuing for a total distance of ",
]

fn problems_in(text: Str) -> List<Problem?> {
  description.read(text).calls.map(call => call.problem())
}

test "a length with any one digit scanned as something else is refused as unclear" {
  set_time_limit(120s)
  written = each("120", "1,205.75")
  at = each(0..written.size)
  if not written[at].is_digit() { return }
  garbled = "{written[..at]}{each("O", "o", "l", "I", "B", "Z", "|")}{written[at + 1..]}"
  for lead_in in lead_ins {
    expect problems_in("{lead_in}{garbled} feet") == [some(:unclear_number)]
  }
}

test "no letter in a length leaves a part of it to be drawn" {
  set_time_limit(120s)
  letter = Char(u8(each(65..=90)))
  garbled = each("{letter}20", "1{letter}5", "12{letter}.50", "1{letter}{letter}5")
  expect feet_of(description.read("thence N 42 E, {garbled} feet").calls) == [none]
}

const lengths_in_words: List<(Text, Int)> = [
  ("forty-five", 45),
  ("a hundred and twenty", 120),
  ("one hundred twenty five", 125),
  ("a thousand and sixty", 1060),
  ("two thousand, three hundred and ninety-six", 2396),
]

// Each way to drop, double or change one letter, or to swap it with the next.
fn misspellings(written: Str) -> List<Text> {
  var all = List<Text>()
  for at in 0..written.size {
    if written[at] is not 'a'..='z' { continue }
    (before, letter, after) = (written[..at], written[at..=at], written[at + 1..])
    all.extend([before + after, "{before}{letter}{letter}{after}", "{before}x{after}"])
    if after.get(0) is some('a'..='z') { all.push("{before}{after[..1]}{letter}{after[1..]}") }
  }

  all
}

test "a length in words is read whole or not at all, however one word is misspelled" {
  set_time_limit(120s)
  (written, feet) = lengths_in_words[each(0..lengths_in_words.size)]
  lead_in = lead_ins[each(0..lead_ins.size)]
  expect feet_of(description.read("{lead_in}{written} feet").calls) == [some(feet)]
  for garbled in misspellings(written) {
    drawn = feet_of(description.read("{lead_in}{garbled} feet").calls).filter_map(it => it)
    expect (garbled, drawn.filter(it => it != feet)) == (garbled, [])
  }
}

const first_endings: List<Str> = [
  "the point of beginning. ",
  "the true point of beginning.\n\n",
  "the P.O.B.; ",
  "the place of beginning\n",
  "the point of beginning at a post, ",
]

const second_openings: List<Str> = [
  "Beginning at",
  "Parcel 2: BEGINNING AT",
  "excepting a strip commencing at",
  "and beginning\nat",
]

// What follows the second opening. It needn't close, or be readable.
const second_courses: List<Str> = [
  "; thence N 5 E 10 feet",
  "; thence northerly to the shore",
  " and running northerly 10 feet",
  ":\nNorth 10 feet\nEast 20 feet\nSouth 10 feet\nWest 20 feet to the point of beginning.",
  "; thence North 10 feet; thence East 20 feet; thence South 10 feet; thence West 20 feet.",
  "; thence North 10 feet; thence East 21 feet; thence South 10 feet; thence West 12 feet.",
]

test "no figure or correction is given for a deed that goes on to a second parcel" (
  deed: Deed,
  approach: Approach?,
  ending: u8,
  opening: u8,
  courses: u8,
) {
  set_time_limit(120s)
  first = (approach?.before(deed) else deed.text()).trim_suffix("the point of beginning.")
    + pick_from(first_endings, ending)
  text = "{first}{pick_from(second_openings, opening)} a pipe{pick_from(second_courses, courses)}"
  found = reviewed(text)
  expect (text, found.status is :closed(_), found.gap(), offered(text)) == (text, false, none, [])
}

test "words that only look like a second parcel leave the lot alone" {
  deed = Deed {
    lot: :square,
    layout: :prose,
    has_slip: each(false, true),
    wordings: [Wording {}; 4],
  }

  boundary = deed.text().trim_prefix("Beginning at a post; ")
  two_ties = "Commencing at an oak; thence East 7 feet; thence North 7 feet"
  text = each(
    "{deed.text()} Subject to a path beginning at the road.",
    "{deed.text()} Bearings are from a line commencing at the church, N 42 E.",
    "{deed.text()} (Excepting: Beginning at a pipe; thence North 10 feet.)",
    "{two_ties} to the point of beginning. Beginning at that point; {boundary}",
    "{two_ties}; thence East 7 feet to the true point of beginning at a post; {boundary}",
    "{two_ties}; thence East 7 feet to the P.O.B., said point of beginning at a post; {boundary}",
    "{two_ties}; thence East 7 feet to a post. Beginning at that post; {boundary}",
  )
  expect_lot(text, deed)
}

const things: List<Str> = [
  "an oak",
  "a 12 inch pine",
  "a pine 2 feet in diameter",
  "a pine, 12 inches in diameter,",
  "the north corner of a barn",
  "another oak,",
  "a spike in a pole",
  "Smith's well",
  "white birch",
  "a large, dead chestnut, blazed,",
  "a nail and cap",
  "a line tree which bears",
]

const sights: List<Str> = [
  "N 5 W 20 feet",
  "South 10 degrees West, 5 feet",
  "due East 40 links",
  "North 8 feet",
  "North, a distance of 8 feet",
  "S 3°15' E 9'",
]

const next_witnesses: List<Str> = [", and", " and", ",", "; and", " and by"]

data Tree { joiner: u8, thing: u8, sight: u8 }

fn Tree.words(self) -> Text { "{pick_from(things, @thing)} {pick_from(sights, @sight)}" }

data Witnesses { has_verb: Bool, first: Tree, others: List<Tree> } where others.size <= 2

fn Witnesses.words(self) -> Text {
  first = if @has_verb {
    ", from which an oak bears {pick_from(sights, @first.sight)}"
  } else {
    " witnessed by {@first.words()}"
  }

  first + @others.map(it => "{pick_from(next_witnesses, it.joiner)} {it.words()}").join("")
}

// In each of these the length goes in place of the #, and the pin's witnesses in place of the %.
const corners: List<Str> = [
  "# feet to a pin%",
  "# feet, continuing along the wall to a pin%",
  "along the wall to a pin%, for a distance of # feet",
]

test "no witness tree changes the lot" (
  lot: Lot,
  layout: Layout,
  has_slip: Bool,
  corner: u8,
  witnesses: [Witnesses?; 5],
) {
  set_time_limit(120s)
  deed = Deed { lot, layout, has_slip, wordings: [Wording {}; 4] }
  trees = witnesses.map(it => it?.words() else "")

  // After "and running", a list's items are only read if each has its length first.
  choices = if layout == :items { corners[..2] } else { corners[..] }
  var sides = List<Text>()
  for i, heading in headings(lot) {
    rest = pick_from(choices, corner).replace("#", "{deed.feet()[i]}").replace("%", trees[i])
    sides.push("{heading} {rest}")
  }

  opening = layout.opening.replace("post", "post{trees[4]}")
  expect_lot("{opening}{sides.join(layout.between)}, the point of beginning.", deed)
}

test "a semicolon between witness trees doesn't end an item of a list" {
  deed = Deed { lot: :square, layout: :lines, has_slip: false, wordings: [Wording {}; 4] }
  thing = each("a pine, 12 inches in diameter,", "a nail and cap")
  trees = "witnessed by an oak N 5 W 20 feet; and {thing} N 5 W 20 feet"
  expect_lot(deed.text().replace("West,", "West along the wall to a pin {trees},"), deed)
}

test "a witness tree is still one wherever its line wraps" {
  deed = Deed { lot: :square, layout: :prose, has_slip: false, wordings: [Wording {}; 4] }
  words = "witnessed by an oak S 10 W 5 feet, and a pine North 20 feet".words().list()
  at = each(1..words.size)
  trees = "{words[..at].join(" ")}\n{words[at..].join(" ")}"
  corner = each("a post", "North, 120 feet")
  expect_lot(deed.text().replace(corner, "{corner} {trees}"), deed)
}

// The ties, the courses and the status, which tells an unfinished boundary from one that misses.
fn outcome(text: Str) -> (List<Int?>, List<Int?>, Status) {
  found = reviewed(text)
  (feet_of(found.description.ties), feet_of(found.description.calls), found.status)
}

// Each is what follows the last length, with the point's name in place of the #.
const last_words: List<Str> = [
  " to the #.",
  " to said #. Bearings are from a line N 42 E, 500 feet.",
  " to a pin, being the #",
  " to a point 25 feet south of the #",
  " to a pin 5 feet from the #",
  ", passing the # at 2 feet",
  " to the #. Excepting: Beginning at a pipe; thence North 10 feet.",
]

test "the other names for the point of beginning end a boundary just as it does" (
  deed: Deed,
  approach: Approach?,
  pick: u8,
) {
  set_time_limit(120s)
  written = (approach?.before(deed) else deed.text()).trim_suffix(" to the point of beginning.")
  ending = pick_from(last_words, pick)
  for name in ["starting point", "STARTING-POINT", "point of commencement"] {
    text = written + ending.replace("#", name)
    expect (text, outcome(text))
      == (text, outcome(written + ending.replace("#", "point of beginning")))
  }
}

test "a starting point ends ties as a plain point of beginning does, and no other name does" {
  (opening, name, ties) = each(
    ("Commencing", "the starting point", 1),
    ("Commencing", "the starting point of this parcel", 1),
    ("Starting", "the starting point", 0),
    ("Starting", "the true starting point", 0),
    ("Commencing", "the starting point of a curve", 0),
    ("Commencing", "the point of commencement", 0),
    ("Commencing", "the true point of commencement", 0),
    ("Commencing", "the point of commencement; thence East 7 feet to the point of beginning", 2),
    ("Commencing", "the point of beginning, east of the point of commencement", 1),
    ("Commencing", "the point of beginning, being the point of commencement", 1),
  )
  text = "{opening} at an oak; thence East 7 feet to {name}; thence North 9 feet"
  expect description.read(text).ties.size == ties
}

const offset_legs: List<Str> = [
  "North 100 feet",
  "due East 50'",
  "N 10 E 100 feet",
  "South 10 degrees West, 6 chains 25 links",
  "N. 42°15' W. a distance of one hundred (100) ft.",
  "West 50 feet, more or less",
  "S 80 E along the section line 50 feet",
]

const before_offsets: List<Str> = [
  "Beginning at a point ",
  "BEGINNING at a pin located ",
  "Beginning at a point which is ",
  "Parcel 1: Commencing at a pipe in land deeded to Smith, ",
  "From a point ",
  "Starting from a post 5 feet from the road and ",
]

const before_landmarks: List<Str> = [
  " from",
  ", from",
  " distant from",
  ", more or less, from",
  " along the section line from",
  ", as measured along a road 50 feet wide, from",
  " of",
]

data Offset { opening: u8, legs: List<u8>, joiner: u8, ending: u8 } where 1 <= legs.size <= 3

fn Offset.words(self) -> Text {
  legs = @legs.map(it => pick_from(offset_legs, it))
  joined = legs.join(pick_from([" and ", ", ", ", and ", " & ", " and\n"], @joiner))
  "{pick_from(before_offsets, @opening)}{joined}{pick_from(before_landmarks, @ending)} the SW corner"
}

test "no offset that places the first corner changes the lot" (deed: Deed, offset: Offset) {
  set_time_limit(120s)
  onward = match deed.layout {
    :prose => "; thence "
    :lines => "\n"
    :items => " and running "
  }

  text = "{offset.words()}{onward}{deed.text().trim_prefix(deed.layout.opening)}"
  expect (text, description.read(text).ties.size, description.read(text).calls.size) == (text, 0, 4)
  expect_lot(text, deed)
}

test "an offset is still one wherever its line wraps" {
  deed = Deed { lot: :square, layout: :prose, has_slip: false, wordings: [Wording {}; 4] }
  words = "a post N 10 E 100 feet and East 50 feet along the wall from the corner".words().list()
  at = each(1..words.size)
  expect_lot(
    deed.text().replace("a post", "{words[..at].join(" ")}\n{words[at..].join(" ")}"),
    deed,
  )
}

test "a first course with no thence is kept, whatever it says is from something" {
  set_time_limit(120s)
  deed = Deed { lot: :square, layout: :prose, has_slip: false, wordings: [Wording {}; 4] }
  rest = each(
    "to a pin 5 feet from an oak",
    "to a pin across the road from the church",
    "along a line 5 feet from the wall",
    "along a line 5 feet east from the wall",
    "parallel with and 5 feet from the wall",
    "along the wall from said post",
    "along the wall from the point of beginning",
    "along the wall from the gate to a pin",
    "along the road leading from Salem",
    "along the wall, from which an oak bears N 10 E 12 feet",
    ", where an oak lies N 10 E 12 feet from the wall",
  )
  for way in [", ", " ", "; ", ":\n", "\n", " and running "] {
    expect_lot(deed.text().replace("; thence North, 120 feet", "{way}North 120 feet {rest}"), deed)
  }
}

test "a first course that's set off from the opening words can go from anywhere but a corner" {
  deed = Deed { lot: :square, layout: :prose, has_slip: false, wordings: [Wording {}; 4] }
  course = each(
    "North 120 feet along the road from Salem",
    "North 120 feet away from the road",
    "North 120 feet and 5 feet west of the wall",
    "N 0 E from the post 120 feet",
    "N 0 E along a line 5 feet from the wall, 120 feet",
  )
  way = each(", ", "; ", " running ", " then ")
  expect_lot(deed.text().replace("; thence North, 120 feet", "{way}{course}"), deed)
}

test "a list's courses are kept, though one goes along something from somewhere" {
  deed = Deed { lot: :square, layout: :lines, has_slip: false, wordings: [Wording {}; 4] }
  side = each("North, 120 feet", "East, 80 feet", "South, 120 feet")
  lines = deed.text().replace(side, "{side} along the wall from the gate")
  between = each("\n", ",\n", "; ", ", ")
  expect_lot("Beginning at a post{between}{lines.replace("\n", between)}", deed)
  expect_lot(lines, deed)
}
