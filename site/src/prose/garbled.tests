// The harm to rule out is a number that's read from its last piece alone.
import ./description
import ../helpers { calls_in }

test "a distance with a stray space in it is refused" {
  expect calls_in(each("thence N 42 E 1 200 feet", "thence N 42 E 120. 50 feet")) == ["refused"]
}

test "a garbled number is refused, and never read as its tail" {
  length = each("1O5 feet", "l20 feet", "one hundred twnety five feet")
  expect description.read("thence North 42 degrees East, {length}").calls.map(call => call.reading)
    == [:refused(:unclear_number)]
}

test "a hundred is one hundred, and tight writing still reads" {
  text = each("thence North 42 degrees East, a hundred and twenty feet", "thence N42E120ft")
  expect calls_in(text) == ["N 42 E 120"]
}

test "a number isn't cut short by the way that it's joined" {
  length = each(
    "one hundred, twenty",
    "one-hundred-twenty",
    "one hundred and 20",
    "hundred and twenty",
    "one hundred twnety",
    "five and twenty",
    "twenty point five",
    "3 chains l5",
  )
  expect description.read("thence N 42 E, {length} links").calls.map(call => call.reading)
    == [:refused(:unclear_number)]
  expect calls_in("thence N 42 E, half a hundred feet") == ["no distance"]
}

test "a sound number isn't spoiled by what comes before it" {
  text = each(
    "thence N42d00'00\"E.120'",
    "thence N 42 E a distance of120 feet",
    "thence N 42 E along the wall,120 feet",
    "thence N 42 E along Lot 5,Shore Rd.120 feet",
    "thence N 42 E along Lot Two, one hundred twenty feet",
    "thence N 42 E along Route Nine for one hundred twenty feet",
    "thence N 42 E along the line one hundred twenty feet",
    "thence N 42 E along Sixth 120 feet",
    "thence North forty-two East a hundred twenty feet",
    "thence N 42 E along a hundred foot lane, 120 feet",
    "thence N 42 E along a road 5O feet wide, passing a pin at l05 feet, 120 feet",
    "thence N 42 E 120 feet to a pin, from which an oak bears S10W12ft",
  )
  expect calls_in(text) == ["N 42 E 120"]
}
