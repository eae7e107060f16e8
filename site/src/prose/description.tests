import ../helpers { calls_in, plain_lot }

test "each thence begins a call" {
  text =
    "Beginning at a stone; thence North 42 degrees East, 120 feet to a pin; THENCE West 80 feet."
  expect calls_in(text) == ["N 42 E 120", "due West 80"]
  first = read(text).calls[0]
  expect first.phrase.of(text) == "North 42 degrees East, 120 feet"
  expect first.clause.of(text) == "thence North 42 degrees East, 120 feet to a pin;"
}

test "a call that can't be drawn is kept, with its problem" {
  expect calls_in("thence N 42 E; thence; thence North 42, 9 feet; thence N 94 E 9 feet")
    == ["no distance", "no direction", "broken", "refused"]
  expect calls_in("N 1 E 2 feet\nN 42\nS 3 W 4 feet") == ["N 1 E 2", "broken", "S 3 W 4"]
  expect calls_in("thence North\nS 3 W 4 feet") == ["no distance", "S 3 W 4"]
}

test "courses stop at the first call that's refused" {
  found = read("thence North 1 foot; thence N 94 E 2 feet; thence South 3 feet")
  expect courses_of(found.calls).size == 1 and not found.is_readable()
}

test "thousands of bearings with no length between them are read in good time" {
  expect read("m 6 inch ° N 42 E ".repeat(10_000)).calls.all(call => call.course() is none)
}

const vocabulary: List<Str> = [
  "thence", "N", "south", "E", "West", "42", "7.5", "°", "'", "feet", "m", "links", ",", ";", "\n",
  "(", ")", "to", "the", "of", "by", "-", "beginning", "commencing", "N 42 E", "120 feet",
  ".", "true", "in all", "total", "wide", "from", "passing at", "bears", "1O5", "twnety five",
  "a hundred", "and running", "along", "northerly", "due", "on a bearing of", "mile", "6 inch",
  ".5", "½", "curve", ":", "\u{a0}", "witnessed by", "an oak", "beginning at",
  "\n2. ", "(210')", "which bears", "starting point", "point of commencement", "and",
  "thence along a curve", "to the left", "concave", "radius", "R=", "arc", "chord", "delta",
  "non-tangent", "radial", "said", "of a reverse curve", "25-foot", "90°", "CB",
  "parallel to", "curvature", "said course", "following", "&", "two thirds", "[", "]",
  "more or less",
]

test "whatever is written, the calls are in order and don't overlap" (
  picks: List<u8>,
  is_tight: Bool,
) {
  words = picks.map(pick => vocabulary[Int(pick) % vocabulary.size])
  text = words.join(if is_tight { "" } else { " " })
  expect_in_order(read(text))

  // The words alone seldom make a whole parcel, and so a second.
  expect_in_order(read("{plain_lot} Beginning at {text}"))
}

fn expect_in_order(found: Description) {
  var end = 0
  for call in found.ties + found.calls {
    expect end <= call.clause.start <= call.phrase.start < call.phrase.end <= call.clause.end
    expect call.parts.all(part => call.extent().join(part.span) == call.extent())
    end = call.clause.end
  }

  if found.second_parcel is some(opening) { expect end <= opening.start }
}

// These take far longer than the limit if each direction has the words around it read again.
test "no wording that's repeated without end stalls the reader" {
  set_time_limit(60s)
  heading = each("N 42 E", "West")
  for between in [",", "6 inch ,", "120 feet wide ,", "120 feet , recorded as"] {
    expect not read("thence {"{heading} {between} ".repeat(6000)}").calls.is_empty()
  }

  for between in ["120 feet , recorded as", "9 feet , and a pine", "bank , an oak bears"] {
    expect read("thence North witnessed {"{between} {heading} ".repeat(6000)}").calls.size == 1
  }

  expect read("{heading} beginning ".repeat(20_000)).ties.is_empty()
  for offset in ["9 feet and", "9 feet , more or less , from the corner and"] {
    expect read("Beginning {"{heading} {offset} ".repeat(6000)} from a pin").ties.is_empty()
  }
}

test "no wording of a curve that's repeated without end stalls the reader" {
  set_time_limit(120s)
  opening = each("thence along a curve", "thence North 9 feet to a curve")
  for words in [
    "radius 25 feet ,",
    "R=25'",
    "9 feet",
    "90°",
    "chord N 42 E",
    "to a curve having",
    "concave east",
    "to the left",
    "of the arc",
    "radial",
    "; thence along said curve",
    "West ,",
    "parallel with and from said curve",
    "to a pin , along said course",
  ] {
    expect not read("{opening} {"{words} ".repeat(3000)}; thence along said curve").calls.is_empty()
  }
}
