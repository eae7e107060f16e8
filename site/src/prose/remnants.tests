import ../helpers { area_in, area_of, plain_lot, reviewed }

test "a length is unclear if a piece after its unit can't be added to it" {
  length = each(
    "7 rods and two thirds",
    "120 feet and five tenths of a foot",
    "120 feet, five tenths",
    "one hundred twenty feet and five tenths (120.5)",
    "120 feet and 50/100",
    "120 feet and 1/2",
    "120 feet ½",
    "120 feet ⅓",
    "120 ft. & 6 in.",
    "120 feet less 6 inches",
  )
  found = reviewed(plain_lot.replace("120 feet", length))
  expect area_in(found) is none and found.description.calls[0].problem() == :unclear_number
}

test "inches after a length's unit are added to it, unless they're the size of something" {
  (length, area) = each(
    ("120 feet & 6 inches", "9,640 sq ft"),
    ("120 feet plus 6 inches", "9,640 sq ft"),
    ("120 feet and 6 inches", "9,640 sq ft"),
    ("120 feet to a 1/2 inch iron rod", "9,600 sq ft"),
  )
  expect area_of(plain_lot.replace("120 feet", length)) == area
}
