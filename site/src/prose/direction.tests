import ./tokens { tokenize }

fn reading(text: Str) -> Reading<Bearing> {
  (read(tokenize(text), 0) else panic("{text} should be a direction")).phrase.reading
}

fn label(text: Str) -> Text {
  :good(found) = reading(text) else panic("{text} was refused")
  found.label()
}

test "a bearing reads the same in every style" {
  written = each(
    "South 42 degrees 15 minutes 30 seconds West",
    "south 42 degrees, 15 minutes and 30 seconds, west",
    "S. 42 deg. 15 min. 30 sec. W.",
    "S42°15'30\"W",
    "S 42-15-30 W",
    "S 42 15 30 W",
    "S 42d15m30s W",
    "S 42° 15.5' W",
    "SOUTH 42°15'\n30\"\nWEST",
  )
  expect label(written) == "S 42°15'30\" W"
}

test "a part can be left out" {
  expect label("North 42 degrees East") == "N 42°00'00\" E"
  expect label("N 42½ E") == "N 42°30'00\" E"
  expect label("N 15 minutes E") == "N 0°15'00\" E"
  expect label("N 42° 30\" E") == "N 42°00'30\" E"
}

test "a compass word by itself is due that way" {
  expect label(
    each("North 120 feet", "N 120'", "North, 120 m", "North along", "North 120'\nEast 50'")
  ) == "due North"
  expect label("West") == "due West"
}

test "half a bearing isn't taken for due north" {
  written = each(
    "North 42 degrees, 120 feet",
    "North 42",
    "North East",
    "North-easterly",
    "North by East",
    "N 42° 15' 30' E",
  )
  expect reading(written) == :refused(:broken_direction)
}

test "an impossible bearing is refused" {
  expect reading("N 94 E") == :refused(:impossible(:over_90_degrees))
  expect reading("N 90°00'01\" E") == :refused(:impossible(:over_90_degrees))
  expect reading("N 42°60' E") == :refused(:impossible(:over_59_minutes))
  expect reading("N 42°15'75\" E") == :refused(:impossible(:over_59_seconds))
  expect reading("N -5 E") == :refused(:impossible(:negative))
  expect reading(each("N 42 S", "E 42 N", "East 42 degrees West")) == :refused(:wrong_axes)
  expect reading("N 42.00001 E") == :refused(:unclear_number)
}

test "written parts are kept, or else the bearing is refused" (
  degrees: u8,
  minutes: u8,
  seconds: u8,
) {
  found = reading("N {degrees}°{minutes}'{seconds}\" W")
  if minutes < 60 and seconds < 60 and (degrees, minutes, seconds) <= (90, 0, 0) {
    :good(kept) = found else panic("it should be accepted")
    expect kept.angle.label() == "{degrees}°{minutes.zero_pad(2)}'{seconds.zero_pad(2)}\""
  } else {
    expect found is :refused(:impossible(_))
  }
}

test "a minus sign isn't lost on zero degrees" {
  expect reading(each("N -0°30' E", "N -00 00 15 E")) == :refused(:impossible(:negative))
}

// Each of these could be a part of the number before it, so none can be taken for the next part.
test "a stray fraction, or the second half of a number, isn't read as minutes or seconds" {
  written = each(
    "N 42°.5 E",
    "N 42°15'.5 E",
    "N 42° .5 E",
    "N 42° 1/2 E",
    "N 42°15' 1/2 E",
    "North 42 degrees and 1/2 East",
    "North 5 and 20 East",
  )
  expect reading(written) == :refused(:unclear_number)
}

test "a part with no mark of its own still follows the one before it" {
  written =
    each("N 42°30 E", "N. 42. 30. E.", "N 42 deg.30 E", "N 42 degrees and 30 E", "N.42°.30'.E.")
  expect label(written) == "N 42°30'00\" E"
  expect label(each("N 1/2 E", "N 0° 30 E")) == "N 0°30'00\" E"
  expect label(each("N 42° 0.5' E", "N 42 0 30 E", "N 42 00.5 E")) == "N 42°00'30\" E"
}
