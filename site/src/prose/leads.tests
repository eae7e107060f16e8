// The harm to rule out is a course that's drawn with the direction of something else.
import ../helpers { area_of, calls_in, drawn, expect_drawn, plain_lot_with, reviewed }

test "the course is picked out of the prose around it" {
  text = each(
    "thence along the north line of Smith's 40 acres, N 42 E, a distance of 120 feet",
    "thence North along the wall, N 42 E 120 feet",
    "thence along U.S. 1, N 42 E 120 feet",
    "thence 120 feet N 42 E to a point 5 feet from the wall",
    "thence N 42 E along a 20 foot lane, passing a pin at 50 feet, 120 feet in all",
    "thence N 42 E (N 41 E by deed) (118 feet by deed) 120 feet",
    "thence N 42 E 120 feet to a pin, from which an oak bears S 10 W, 12 feet",
    "thence N 42 E 120 feet to a point 20 feet north of the\nNorth line",
    "thence N 42 E 120 feet to the beginning of a curve",
    "thence N 42 E along Main Street East to an old 5/8\" pin, 120 feet",
    "thence on a line bearing N 42 E 120 feet",
    "Beginning at a pin S 10 W, 50 feet from the church; thence N 42 E 120 feet",
  )
  expect calls_in(text) == ["N 42 E 120"]
}

test "a compass word is a course only where it's meant as one" {
  expect calls_in(
    each(
      "thence North along the wall, 120 feet",
      "thence 120 feet due north",
      "thence by the wall North 120 feet",
    )
  ) == ["due North 120"]
  expect calls_in(each("thence along Smith's north line 120 feet", "thence northerly 120 feet"))
    == ["no direction"]
}

test "a bearing to a witness tree isn't a course" {
  oak = "to a pin from which an oak bears"
  (text, meant) = each(
    ("thence along the shore {oak} N 10 E, 12 feet", "no direction"),
    ("thence N 42 E 120 feet {oak} due South 12 feet", "N 42 E 120"),
    ("thence North to a pin N 10 E 12 feet from an oak, 120 feet", "due North 120"),
  )
  expect calls_in(text) == [meant]
}

test "a compass word in a name isn't a course's direction" {
  way = each("by land of Smith, E. Jones and others", "northerly along Main Street East")
  expect calls_in("thence {way}, 120 feet") == ["no direction"]
}

// Each has a direction that isn't the course's, which goes in place of the #.
const mentions: List<Str> = [
  "to a pin from which an oak bears # 12 feet",
  "to a pin from which an oak bears, # 12 feet",
  "to a pin from which an oak bears about # 12 feet",
  "passing a pin from which an oak lies #, 12 feet",
  "to a pin which is # 12 feet from an oak",
  "to a pin # 12 feet from an oak",
]

test "a direction that's only mentioned changes nothing that's drawn" {
  set_time_limit(120s)
  mention = each(mentions).replace("#", each("S 10 W", "due South", "West"))
  for own in ["N 42 E", "North", "northerly", "along the shore"] {
    for text in ["thence {own} 120 feet {mention}", "thence {own} {mention}, 120 feet"] {
      expect (text, drawn(text)) == (text, drawn("thence {own} 120 feet"))
    }
  }
}

test "a compass word in a name changes nothing that's drawn" {
  name = each("Main Street East", "Lot E", "the shore, West Bay", "land of Smith, W. Jones")
  own = each("N 42 E", "North", "northerly", "running northeasterly", "in a southerly direction")
  expect drawn("thence {own} along {name}, 120 feet") == drawn("thence {own} 120 feet")
}

test "a course's own direction is still found late in its words" {
  text = each(
    "thence northerly along the wall # 120 feet",
    "thence along the wall, # by the ditch, 120 feet",
    "thence parallel to the road, #, 25 feet from the wall, 120 feet",
    "thence to a pin which bears # 120 feet",
    "thence 120 feet to a pin, #",
    "thence on a bearing of # 120 feet",
  )
  expect_drawn(text.replace("#", each("North", "due North", "N 0 E")), ["due North 120"])
}

test "a course doesn't take the bearing of the wall that it ends at" {
  first = each(
    "North to a wall which bears N 80 E, 120 feet",
    "northerly 120 feet to a wall which bears N 80 E",
  )
  expect reviewed(plain_lot_with(first)).description.calls.map(it => it.course() is none)
    == [true, false, false, false]
}

test "a course with a bearing of its own, or only its line's, is still drawn" {
  first =
    each("North 120 feet to a wall which bears N 80 E", "along a line which bears N 0 E 120 feet")
  expect area_of(plain_lot_with(first)) == "9,600 sq ft"
}

test "a course that names its direction is never drawn along what it ends at" {
  set_time_limit(120s)
  own = each(
    "North",
    "due North",
    "northerly",
    "running northeasterly",
    "in a northerly direction",
    "by the ditch North",
    "northerly along the west line of Lot 5",
    "North straight",
  )
  wall = "to a wall {each("which", "that")} bears{each(" ", ", ", " about ")}{each("S 80 E", "due East")}"
  for text in ["thence {own} {wall}, 120 feet", "thence {own} 120 feet {wall}"] {
    expect (text, drawn(text).all(it => it is none or it == "due North 120")) == (text, true)
  }
}

test "a course that names no direction before its end still takes the one that's given" {
  way = each(
    "along the north line of Lot 5 to a pin",
    "along West Street to a pin",
    "along a line 25 feet west of the wall to a pin",
    "passing a post from which an oak bears S 10 W 5 feet, to a pin",
    "northerly along a line",
    "northerly parallel to a line",
  )
  expect_drawn("thence {way} which bears N 2 E 120 feet", ["N 2 E 120"])
}
