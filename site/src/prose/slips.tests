import ./description

fn tried(text: Str, slip: Slip) -> List<Text> {
  call = description.read(text).calls[0]
  rewordings(text, call.parts)
    .filter(it => it.slip == slip)
    .map(it => it.applied_to(text, call.phrase))
}

test "a compass word is turned in the writer's own style" {
  expect tried("North 42 degrees East, 9 feet", :east_for_west) == ["North 42 degrees West, 9 feet"]
  expect tried("S.42°w. 9'", :backward) == ["N.42°e. 9'"]
  expect tried("NORTH 9 FEET", :north_for_south) == ["SOUTH 9 FEET"]
  expect tried("West 9 feet", :east_for_west) == ["East 9 feet"]
}

test "each pair of neighboring digits is swapped" {
  expect tried("N 42 E 13.5 ft", :swapped_digits)
    == ["N 24 E 13.5 ft", "N 42 E 31.5 ft", "N 42 E 15.3 ft"]
  expect tried("East 1,200 ft", :swapped_digits) == ["East 2,100 ft", "East 1,020 ft"]
}

test "the point is moved by one or two places" {
  expect tried("East 12.5 ft", :moved_point)
    == ["East 125 ft", "East 1.25 ft", "East 1250 ft", "East 0.125 ft"]
}

test "a digit is dropped, changed or added" {
  expect tried("East 12.5 ft", :extra_digit) == ["East 2.5 ft", "East 1.5 ft"]
  expect tried("East 12 ft", :wrong_digit).size == 17
  expect tried("East 12 ft", :missing_digit).has("East 192 ft")
}

test "the parts of an angle trade places" {
  expect tried("N 1°02'03\" E 9'", :swapped_parts) == ["N 02°1'03\" E 9'", "N 1°03'02\" E 9'"]
}

test "another unit is tried, with a space before it" {
  expect tried("East 9'", :wrong_unit).has("East 9 meters")
  expect not tried("East 9 ft", :wrong_unit).has("East 9 feet")
}

const digit_slips: List<Slip> = [:swapped_digits, :extra_digit, :wrong_digit, :missing_digit]

test "no length is reworded with a zero in front, unless it was written with one" (whole: u16) {
  set_time_limit(120s)
  for written in ["{whole}", "{whole}.05", "{whole}½", Int(whole).with_commas()] {
    for slip in digit_slips {
      for text in tried("East {written} ft", slip) {
        expect (text, text.bytes[5..] is ['0', '0'..='9' | ',', ..]) == (text, false)
      }
    }
  }
}

test "a zero in front is kept where it's usual, or is the writer's own style" {
  expect tried("N 50°30' E 9 ft", :swapped_digits) == ["N 05°30' E 9 ft", "N 50°03' E 9 ft"]
  expect tried("N 102 E 9 ft", :swapped_digits) == ["N 120 E 9 ft"]
  expect tried("East 012 ft", :swapped_digits) == ["East 102 ft", "East 021 ft"]
  expect tried("East 5.0 ft", :swapped_digits) == ["East 0.5 ft"]
}
