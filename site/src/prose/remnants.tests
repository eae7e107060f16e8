import ../helpers { plain_lot }
import ../review { Review }

// The plain lot's area with this for both of its long sides, or none if the first is unclear.
fn area_with(length: Str) -> Text? {
  found = Review(plain_lot.replace("120 feet", length), 30_480)
  if found.status is :closed(area) { return found.system.area(area) }
  expect found.description.calls[0].problem() == :unclear_number
  none
}

test area_with {
  "7 rods and two thirds"                           => none
  "120 feet and five tenths of a foot"              => none
  "120 feet, five tenths"                           => none
  "one hundred twenty feet and five tenths (120.5)" => none
  "120 feet and 50/100"                             => none
  "120 feet and 1/2"                                => none
  "120 feet ½"                                      => none
  "120 ft. & 6 in."                                 => none
  "120 feet less 6 inches"                          => none
  "120 feet & 6 inches"                             => "9,640 sq ft"
  "120 feet plus 6 inches"                          => "9,640 sq ft"
  "120 feet and 6 inches"                           => "9,640 sq ft"
  "120 feet to a 1/2 inch iron rod"                 => "9,600 sq ft"
}
