// The harm to rule out is a course that's drawn with the distance of something else.
import ../helpers { calls_in, drawn, expect_drawn }

test "an offset or a part of the way isn't a course's length" {
  rest = each(
    " along a line 25 feet westerly of the centerline, a distance of 120 feet",
    " to a point 25 feet from the wall, 120 feet",
    ", 120 feet to a point 25 feet south of a pin",
    ", 50 feet to a pin and continuing 70 feet, in all 120 feet to a post",
  )
  expect calls_in("thence North 42 degrees East{rest}") == ["N 42 E 120"]
}

test "a total is the length, on whichever side it's called so" {
  rest = each(
    "50 feet to a pin and continuing 70 feet in all 120 feet",
    "50 feet to a pin and continuing 70 feet, in all, 120 feet",
    "50 feet to a pin and continuing 70 feet, 120 feet, more or less, in all",
    "50 feet to a pin, and continuing N 42 E 70 feet, in all 120 feet",
    "passing a pin at 50 feet, and continuing N 42 E for a total distance of 120 feet",
    "120 feet in all 25 feet from the wall",
    "50 feet to a pin, and on to a post at a total distance of 120 feet from the road",
    "along a road 50 feet wide in all, 120 feet",
    "50 feet to a pin, the total distance being approximately 120 feet",
    "a total distance of some 120 feet",
    "120 feet total distance",
  )
  expect calls_in("thence total N 42 E") == ["no distance"]
  expect calls_in("thence N 42 E, {rest}") == ["N 42 E 120"]
  expect calls_in("thence N 42 E, 120 feet, in all, 30 feet by the wall") == ["refused"]
}

test "what's said of a corner isn't a second distance" {
  text = each(
    "thence N 42 E 120 feet from which an oak bears S 10°15' W, a distance of 12 feet",
    "thence N 42 E, passing a pin from which an oak bears S 10 W, 12 feet, 120 feet",
    "thence N 42 E 120 feet, recorded as N 41°30' E 118 feet",
    "thence N 42 E along a fence which bears N 41 E, 120 feet",
    "thence N 42 E 120 feet to a wall, at an angle of 90°15'",
    "thence N 42 E 120 feet to the beginning of a curve with a radius of 50 feet",
    "thence N 42 E, passing a pin at 50 feet, to a post at a distance of 120 feet",
    "thence N 42 E 120 feet to a point 25 feet NW of a pin",
    "Beginning at a point\nNorth 9 feet from a pin and 5 feet up the bank; thence N 42 E 120 feet",
    "thence N 42 E 120 feet. West of this corner is a well",
    "Beginning at a pin S 10 W, 50 feet distant from the church; thence N 42 E 120 feet",
  )
  expect calls_in(text) == ["N 42 E 120"]
}

test "a width or an offset in feet doesn't finish a length in a larger unit" {
  text = each(
    "thence N 42 E 40 yards, 25 feet from the wall",
    "N 42 E 40 yards, 50 feet wide",
    "thence N 42 E, passing at a distance of 2 rods, 120 feet",
    "thence N 42 E to a point 2 rods, 5 feet from the wall, 39 yards, 3 feet",
  )
  expect calls_in(text) == ["N 42 E 120"]
}

test "a course with only a width, an offset or a part of the way has no distance" {
  rest = each(
    "along Shore Road, 50 feet wide",
    "to a point 25 ft. from the wall",
    "TO A POINT 25 FT. WEST OF THE WALL",
    "passing at a distance of 50 feet a pin",
    "50 feet to a pin, and continuing for a total distance of 120",
  )
  expect calls_in("thence N 42 E {rest}") == ["no distance"]
}

test "a course's second leg isn't left out as a sighting" {
  expect calls_in("thence N 42 E 120 feet, and on a bearing of S 10 E 50 feet") == ["refused"]
}

test "the size of a tree or a pin isn't added to the length" {
  expect calls_in("thence N 42 E, 120 feet, {each("18 inch oak", "5/8\" iron rod")}") == ["refused"]
}

test "the size of what's at a corner never lengthens a course" {
  (length, corner) = each(
    ("120 feet", "18 inch oak"),
    ("120'", "5/8\" iron rod"),
    ("120.00 ft.", "2 in. pipe"),
    ("40 yards", "4 foot wall"),
    ("40 yds.", "4' fence"),
    ("40 yards", "4 ft. post"),
  )
  text = "thence N 42 E {length}{each(" ", ", ", " - ", " to a ")}{corner}"
  expect drawn(text) == [none] or drawn(text) == [some("N 42 E 120")]
}

test "inches still finish a length, whatever goes on from there" {
  length = each("120'-6\"", "120 feet, 6 inches", "120 ft. 6 inch")
  rest = each("", " to a pin", " more or less", " along the wall", " northerly", ". Two acres")
  expect_drawn("thence N 42 E {length}{rest}", ["N 42 E 120.5"])
  expect_drawn("thence {length} due North", ["due North 120.5"])
}
