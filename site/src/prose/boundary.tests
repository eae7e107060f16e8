import ./corrections
import ./description
import ../helpers { area_of, calls_in, plain_lot, reviewed, summarize, tenth_of_a_foot }

test "the calls from a commencement to the point of beginning are ties" {
  ties =
    "Commencing at the church; thence North 1 foot; thence East 2 feet to the Point of Beginning"
  found = description.read("{ties}; thence South 3 feet")
  expect summarize(found.ties) == ["due North 1", "due East 2"]
  expect summarize(found.calls) == ["due South 3"]
  expect description.read(ties).ties.is_empty()
  expect description.read("{ties}; thence South 3 feet".replace("Commencing", "Starting")).ties
    .is_empty()
}

test "the ties end at the first arrival at the true point of beginning that has courses after it" {
  (first, second, ties) = each(
    ("the point of beginning", "the T.P.O.B.", 2),
    ("the true point of beginning", "the true point of beginning", 1),
    ("the point of beginning", "a pin", 1),
    ("a pin", "a pin", 0),
  )
  found = description.read(
    "Commencing at an oak; thence North 1 foot to {first}; thence East 2 feet to {second}; thence South 3 feet to the true point of beginning"
  )
  expect (found.ties.size, found.calls.size) == (ties, 3 - ties)
}

test "once the boundary is back at its beginning and the sentence is over, only a thence goes on" {
  home = "thence 9 feet West to the point of beginning"
  expect calls_in("{home}. Bearings are from a line N 42 E, 5 feet") == ["due West 9"]
  expect calls_in("{home}; N 42 E 5 feet") == ["due West 9", "N 42 E 5"]
  expect calls_in("{home}. Thence South 3 feet. Bearings are from a line N 42 E.")
    == ["due West 9", "due South 3"]
  expect calls_in("thence West to the point of beginning, 9 feet. Basis: N 42 E.") == ["due West 9"]
  expect calls_in("thence to the P.O.B., N. 42 deg. E. 9 ft. Basis: S 1 W.") == ["N 42 E 9"]
}

test "a list goes on after the point of beginning, but its last course ends with its sentence" {
  home = "West 9 feet to the point of beginning."
  expect calls_in("{home}\nN 42 E 5 feet") == ["due West 9", "N 42 E 5"]
  expect calls_in("{home} Subject to an easement of 10 feet.") == ["due West 9"]
}

test "a sentence that ends before the boundary does takes nothing from it" {
  expect calls_in(
    "Parcel 1. Beginning at a pin and running N 42 E by St. Anne's Road 9 feet; thence"
  ) == ["N 42 E 9", "no direction"]
  found = description.read(
    "Commencing at an oak; thence East 2 feet to the point of beginning. North 3 feet; East 4 feet; S 53 W 5 feet."
  )
  expect summarize(found.ties) == ["due East 2"]
  expect summarize(found.calls) == ["due North 3", "due East 4", "S 53 W 5"]
}

const small_lot = "Beginning at a pipe; thence North 10 feet; thence East 20 feet; thence South 10 feet; thence West 20 feet to the point of beginning."

test "a deed of two parcels has no gap, area or correction" {
  to_true = plain_lot.replace("the point", "the true point")
  text = each(
    "{to_true} Parcel 2: {small_lot}",
    "{to_true.replace("North 120", "North 210")} Parcel 2: {small_lot}",
    "{plain_lot} EXCEPTING: {small_lot}",
  )
  expect (area_of(text), reviewed(text).gap()) == (none, none)
  expect corrections.find(text, tenth_of_a_foot).is_empty()
}

test "a deed that says Beginning at after its tie is one parcel" {
  text = plain_lot.replace(
    "Beginning at a pin",
    "Commencing at a stone; thence East 50 feet to the point of beginning. Beginning at that point",
  )
  expect reviewed(text).description.ties.size == 1 and area_of(text) == "9,600 sq ft"
}
