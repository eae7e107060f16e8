import ./description
import ./tokens { tokenize }
import ../helpers { calls_in, drawn, expect_drawn, expect_refused }

fn reading(text: Str) -> Reading<Bearing> {
  (read(tokenize(text), 0) else panic("{text} should be a direction")).phrase.reading
}

fn label(text: Str) -> Text {
  :good(found) = reading(text) else panic("{text} was refused")
  found.label()
}

test "a bearing reads the same in every style" {
  written = each(
    "South 42 degrees 15 minutes 30 seconds West",
    "south 42 degrees, 15 minutes and 30 seconds, west",
    "S. 42 deg. 15 min. 30 sec. W.",
    "S42°15'30\"W",
    "S 42-15-30 W",
    "S 42 15 30 W",
    "S 42d15m30s W",
    "S 42° 15.5' W",
    "SOUTH 42°15'\n30\"\nWEST",
  )
  expect label(written) == "S 42°15'30\" W"
}

test "a part can be left out" {
  expect label("North 42 degrees East") == "N 42°00'00\" E"
  expect label("N 42½ E") == "N 42°30'00\" E"
  expect label("N 15 minutes E") == "N 0°15'00\" E"
  expect label("N 42° 30\" E") == "N 42°00'30\" E"
}

test "a compass word by itself is due that way" {
  expect label(
    each("North 120 feet", "N 120'", "North, 120 m", "North along", "North 120'\nEast 50'")
  ) == "due North"
  expect label("West") == "due West"
}

test "half a bearing isn't taken for due north" {
  written = each(
    "North 42 degrees, 120 feet",
    "North 42",
    "North East",
    "North-easterly",
    "North by East",
    "N 42° 15' 30' E",
  )
  expect reading(written) == :refused(:broken_direction)
}

test "an impossible bearing is refused" {
  expect reading("N 94 E") == :refused(:impossible(:over_90_degrees))
  expect reading("N 90°00'01\" E") == :refused(:impossible(:over_90_degrees))
  expect reading("N 42°60' E") == :refused(:impossible(:over_59_minutes))
  expect reading("N 42°15'75\" E") == :refused(:impossible(:over_59_seconds))
  expect reading("N -5 E") == :refused(:impossible(:negative))
  expect reading(each("N 42 S", "E 42 N", "East 42 degrees West")) == :refused(:wrong_axes)
  expect reading("N 42.00001 E") == :refused(:unclear_number)
}

test "written parts are kept, or else the bearing is refused" (
  degrees: u8,
  minutes: u8,
  seconds: u8,
) {
  found = reading("N {degrees}°{minutes}'{seconds}\" W")
  if minutes < 60 and seconds < 60 and (degrees, minutes, seconds) <= (90, 0, 0) {
    :good(kept) = found else panic("it should be accepted")
    expect kept.angle.label() == "{degrees}°{minutes.zero_pad(2)}'{seconds.zero_pad(2)}\""
  } else {
    expect found is :refused(:impossible(_))
  }
}

test "a minus sign isn't lost on zero degrees" {
  expect reading(each("N -0°30' E", "N -00 00 15 E")) == :refused(:impossible(:negative))
}

// Each of these could be a part of the number before it, so none can be taken for the next part.
test "a stray fraction, or the second half of a number, isn't read as minutes or seconds" {
  written = each(
    "N 42°.5 E",
    "N 42°15'.5 E",
    "N 42° .5 E",
    "N 42° 1/2 E",
    "N 42°15' 1/2 E",
    "North 42 degrees and 1/2 East",
    "North 5 and 20 East",
  )
  expect reading(written) == :refused(:unclear_number)
}

test "a number that a space has split isn't read as two parts of the angle" {
  expect reading(each("N 4. 2 E", "N 42. 5 E", "N 9 5 E")) == :refused(:unclear_number)
}

test "a part with no mark of its own still follows the one before it" {
  written =
    each("N 42°30 E", "N. 42. 30. E.", "N 42 deg.30 E", "N 42 degrees and 30 E", "N.42°.30'.E.")
  expect label(written) == "N 42°30'00\" E"
  expect label(each("N 1/2 E", "N 0° 30 E")) == "N 0°30'00\" E"
  expect label(each("N 42° 0.5' E", "N 42 0 30 E", "N 42 00.5 E")) == "N 42°00'30\" E"
}

test "any bearing that the page prints is read back as it was" (bearing: Bearing) {
  for written in [bearing.label(), bearing.in_words()] {
    calls = description.read("thence {written}, 10 feet").calls
    course = calls[0].course() else panic("{written} was refused")

    // Due north has no side to turn toward, and due east has no pole to turn from.
    expect calls.size == 1 and course.bearing.angle == bearing.angle
    expect course.bearing.from == bearing.from or bearing.angle == Angle.of(90, 0, 0)
    expect course.bearing.toward == bearing.toward or bearing.angle == Angle.of(0, 0, 0)
  }
}

const styles: List<Str> = [
  "South D degrees M minutes C seconds West",
  "south D degrees, M minutes and C seconds, west",
  "S. D deg. M min. C sec. W.",
  "SD°M'C\"W",
  "S D\u{ba} M\u{2019} C\u{201d} W",
  "SD-M-CW",
  "S D M C W",
  "S D:M:C W",
  "S DdMmCs W",
  "S D°\nM'\nC\"\nW",
]

type Written = Int where 0 <= it <= 99
type Decimals = Int where 0 <= it <= 9999

test "in every style, a course keeps its angle exactly, or is refused as impossible" (
  degrees: Written,
  minutes: Written,
  seconds: Written,
  decimals: Decimals?,
) {
  set_time_limit(120s)
  ticks = ((degrees * 60 + minutes) * 60 + seconds) * 10_000 + (decimals else 0)
  is_possible = minutes < 60 and seconds < 60 and ticks <= 3_240_000_000
  for style in styles {
    written = style
      .replace("D", "{degrees}")
      .replace("M", minutes.zero_pad(2))
      .replace("C", "{seconds}{decimals.map(it => ".{it.zero_pad(4)}") else ""}")
    [call] = description.read("thence {written}, 10 feet").calls else panic("{written} is one call")
    if is_possible {
      bearing = (call.course() else panic("{written} was refused")).bearing
      expect (bearing.from, bearing.angle.ticks, bearing.toward) == (:south, ticks, :west)
    } else {
      expect call.problem() is some(:impossible(_))
    }
  }
}

test "a mistyped bearing is refused, and never read as due east" {
  text = each(
    "thence Nroth 42 degrees East, 120 feet",
    "thence 42°15' East, 120 feet",
    "thence North 42 degres East, 120 feet",
    "thence North fourty degrees East, 120 feet",
    "thence North 4O East, 120 feet",
    "thence N 42 15 30 10 E 120 feet",
  )
  expect calls_in(text) == ["broken"]
  expect calls_in("thence West 9 feet; thense Suoth 4 E 5 feet") == ["due West 9", "broken"]
}

test "an angle that can't be made out is refused, and never left out" {
  angle = each("½", "half", "fourty", "twnety", "IO", "¾")
  expect calls_in("thence North {angle} East, 120 feet") == ["broken"]
  expect calls_in("N 1 E 2 feet\nN {angle} E 120 feet") == ["N 1 E 2", "broken"]
  expect calls_in("thence North along East Street, 120 feet") == ["due North 120"]
}

test "half of a bearing that can't be read isn't drawn as due north" {
  written = each("North fiften East", "North-northeast", "10 degrees east of north")
  expect calls_in("thence {written}, 120 feet") == ["broken"]
}

const lead_ins: List<Str> = ["thence", "thence along the wall,", "thence by the wall"]

test "a compass word that turns toward another is never drawn as due that way" {
  set_time_limit(120s)
  pole = each("North", "S.")
  turn = each("frtyy", "fiften", "XLII", "??", "a little", "half a point", "about 95°", "and", "by")
  side = each("East", "w", "westerly", "northeast")
  for lead_in in lead_ins { expect_refused("{lead_in} {pole} {turn} {side}, 120 feet") }
}

test "a compass word that's turned from is never drawn as due that way" {
  turn = each("10 degrees", "95°15'", "a little")
  rest = each("east of north", "W. of S.", "north of due west")
  expect_refused("{each(lead_ins)} {turn} {rest}, 120 feet")
}

test "a compass word is still due that way when the prose has others" {
  text = each(
    "thence North following East Street 120 feet",
    "thence North, just west of the wall, 120 feet",
    "thence North by Smith's north and east lines, 120 feet",
    "thence North along a line 25 feet west of North Street, 120 feet",
    "thence North, making an angle of 90 degrees, 120 feet",
    "thence North along Main Street East, westerly side, 120 feet",
    "thence along West Street North 120 feet",
    "thence along Old West Road, North 120 feet",
  )
  expect_drawn(text, ["due North 120"])
}

type Degrees = Int where 1 <= it <= 99
type Digit = Int where 1 <= it <= 9

test "a stray space never makes one angle into another" (degrees: Degrees, digit: Digit) {
  set_time_limit(120s)
  for angle in ["{degrees}", "{degrees}°", "{degrees}.{digit}", "{degrees}°3{digit}"] {
    meant = drawn("thence N {angle} E 120 feet")
    for at in 1..angle.char_count() {
      head = angle.first_chars(at)
      text = "thence N {head} {angle[head.size..]} E 120 feet"
      expect (text, drawn(text).all(it => it is none or it == meant[0])) == (text, true)
    }
  }
}

test "parts with one digit are still read where they can't be one number" {
  expect_drawn("N {each("4°2", "4 2'", "4-2", "4 02", "4 2 00")} E 9 feet", ["N 4°02'00\" E 9"])
  expect_drawn("N {each("42 5", "42 5 00")} E 9 feet", ["N 42°05'00\" E 9"])
  expect_drawn("N {each("90 0 0", "90. 0. 0.")} E 9 feet", ["due East 9"])
}
