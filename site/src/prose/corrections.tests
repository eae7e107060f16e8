import ../figures { System }
import ../helpers { corner_lot, full_curve, reverse_curves, tenth_of_a_foot }
import ../survey/bearing { Angle, Bearing, Compass, Figure }
import ../survey/course { bearing_to }

// This closes to within a hundredth of a foot.
const parcel = """
  Beginning at a stone;
  thence North 42°15' East, 120.00 feet;
  thence South 63°30' East, 185.40 feet;
  thence South 18°05' West, 147.25 feet;
  thence North 56°19'16" West, 241.42 feet to the point of beginning.
  """

fn new_phrase(found: Correction) -> Text {
  description.read(found.text).calls[found.call].phrase.of(found.text)
}

fn offered(text: Str) -> List<(Int, Slip, Text)> {
  find(text, tenth_of_a_foot).map(it => (it.call + 1, it.slip, new_phrase(it)))
}

test "a boundary that closes needs no correction" {
  expect Outline(courses_of(description.read(parcel).calls)).closes(tenth_of_a_foot)
  expect offered(parcel).is_empty()
}

test "each kind of slip is found and undone" {
  (right, wrong, call, slip) = each(
    ("42°15' East", "42°15' West", 0, Slip.east_for_west),
    ("South 63", "North 63", 1, Slip.north_for_south),
    ("South 18°05' West", "North 18°05' East", 2, Slip.backward),
    ("185.40", "158.40", 1, Slip.swapped_digits),
    ("63°30'", "36°30'", 1, Slip.swapped_digits),
    ("147.25", "1472.5", 2, Slip.moved_point),
    ("120.00 feet", "120.00 meters", 0, Slip.wrong_unit),
    ("42°15'", "15°42'", 0, Slip.swapped_parts),
    ("147.25", "1447.25", 2, Slip.extra_digit),
    ("185.40", "135.40", 1, Slip.wrong_digit),
    ("147.25", "17.25", 2, Slip.missing_digit),
  )
  best = find(parcel.replace(right, wrong), tenth_of_a_foot)[0]
  expect (best.call, best.slip, best.text) == (call, slip, parcel)
}

test "a course with an impossible bearing gets a correction" {
  expect offered(parcel.replace("18°05'", "118°05'"))
    == [(3, :extra_digit, "South 18°05' West, 147.25 feet")]
}

test "swapped digits are found in a number with a fraction" {
  text = "N 12½ E 30 ft\nS 77½ E 40 ft\nS 21½ W 30 ft\nN 77½ W 40 ft"
  expect offered(text)
    == [(1, :swapped_digits, "N 21½ E 30 ft"), (3, :swapped_digits, "S 12½ W 30 ft")]
}

test "two slips get no correction" {
  expect offered(parcel.replace("185.40", "158.40").replace("42°", "24°")).is_empty()
  expect offered(parcel.replace("185.40", "158.40").replace("42°", "142°")).is_empty()
}

test "where either of two courses could be wrong, both are offered, likeliest first" {
  expect offered("North 50 ft\nEast 120 ft\nSouth 50 ft\nWest 210 ft")
    == [(2, :swapped_digits, "East 210 ft"), (4, :swapped_digits, "West 120 ft")]
  expect offered("North 50 ft\nEast 12 ft\nSouth 50 ft\nWest 112 ft")
    == [(4, :extra_digit, "West 12 ft"), (2, :missing_digit, "East 112 ft")]
}

test "within one course, the likelier slip is offered ahead of the closer fit" {
  found = find("North 50 ft\nEast 44 ft\nSouth 50 ft\nWest 24 ft", 30 * tenth_of_a_foot)
  expect new_phrase(found[0]) == "West 42 ft"
}

test "a correction that makes the outline cross itself comes last" {
  // Turning the second course around would close this, but by running it back along the first.
  found = find("North 30 ft\nNorth 10 ft\nEast 20 ft\nSouth 20 ft\nWest 20 ft", tenth_of_a_foot)
  expect found.map(it => (new_phrase(it), it.verdict is :crossed(_))).sorted()
    == [("North 10 ft", false), ("South 10 ft", true), ("South 40 ft", false)]
  expect found[2].slip == :north_for_south
}

test "a tie is never corrected, and one that's refused stops all corrections" {
  slipped = parcel.replace("185.40", "158.40")
  expect offered("Commencing at an oak; thence N 9 E 5 feet to the point of {slipped}").size == 1
  expect offered("Commencing at an oak; thence N 99 E 5 feet to the point of {slipped}").is_empty()
}

// This takes no short cuts: it confirms every rewording of every call.
fn calls_to_blame(text: Str, tolerance: Int) -> List<Size> {
  before = description.read(text, tolerance)
  var found = List<Size>()
  for i, call in before.calls {
    if slips.rewordings(text, call.parts)
        .any(it => confirm(text, before, i, it, tolerance) is not none) {
      found.push(i)
    }
  }

  found
}

test "the short cuts miss no call that a full search would blame" {
  set_time_limit(120s)
  text = parcel.replace("120.00", each("120.20", "126.00", "210.00"))
  tolerance = each(1, 5, 50) * tenth_of_a_foot
  if Outline(courses_of(description.read(text).calls)).closes(tolerance) { return }
  expect find(text, tolerance).map(it => it.call).sorted() == calls_to_blame(text, tolerance)
}

test "whichever digit is miscopied, its call is blamed, unless the boundary still closes" {
  set_time_limit(120s)
  at = each(0..parcel.size)
  digit = parcel[at].to_digit(10) else return
  text = "{parcel[..at]}{(digit + 7) % 10}{parcel[at + 1..]}"
  found = description.read(text)
  if found.is_readable() and Outline(courses_of(found.calls)).closes(tenth_of_a_foot) { return }
  expect find(text, tenth_of_a_foot).any(it => it.call == parcel[..at].count("thence") - 1)
}

test "a slip in the digits is undone, however the number is written" {
  set_time_limit(120s)
  fraction = each("", ".25", "¼", " ¼", " 1/4", "-1/4", " 25/100")
  first_three = "North 30 ft\nEast 137{fraction} ft\nSouth 30 ft\n"
  slipped = "{first_three}West {each("173", "187", "1337", "17")}{fraction} ft"
  expect find(slipped, tenth_of_a_foot).any(it => it.text == "{first_three}West 137{fraction} ft")
}

test "a correction shows every word that it changes, even with others between them" {
  text = parcel.replace("South 18°05' West", "North 18°05' (by compass) East")
  best = find(text, tenth_of_a_foot)[0]
  expect best.changed.of(text) == "North 18°05' (by compass) East"
  expect best.replacement == "South 18°05' (by compass) West"
  expect best.text == parcel.replace("18°05'", "18°05' (by compass)")
}

// The search never proposes these, so only this test sees them turned away.
test "a rewording is turned away unless it mends its own call, and nothing else" {
  text = "thence North 30 ft; thence East 40 ft; thence South 30 ft; thence West 70 ft"
  (old_words, words, call, is_offered) = each(
    ("70", "40", 3, true),
    ("70", "40", 1, false),
    ("70", "41", 3, false),
    ("70 ft", "40 ft; thence North 0.01 ft", 3, false),
    ("thence West 70", "thence West 40", 3, false),
    (
      "40 ft; thence South 30 ft; thence West 70",
      "50 ft; thence South 30 ft; thence West 50",
      1,
      false,
    ),
  )
  start = text.find_bytes(old_words) else panic("it's in the text")
  edits = [slips.Edit { span: Span { start, end: start + old_words.size }, words }]
  rewording = Rewording { slip: :wrong_digit, edits }
  found = confirm(text, description.read(text), call, rewording, tenth_of_a_foot)
  expect (found is not none) == is_offered
}

type Minutes = Int where 0 <= it <= 90 * 60
type Inches = Int where 120 <= it <= 6000
data Leg { is_north: Bool, minutes: Minutes, is_east: Bool, inches: Inches }

fn Leg.course(self) -> Course {
  bearing = Bearing {
    from: if @is_north { :north } else { :south },
    angle: Angle.of(Figure(@minutes / 60), Figure(@minutes % 60), 0),
    toward: if @is_east { :east } else { :west },
  }

  Course { bearing, length: @inches * 25_400 }
}

// These legs and then the way home, with each length before or after its bearing.
fn written_out(legs: [Leg], is_length_first: Bool) -> Text {
  courses = legs.map(leg => leg.course())
  home = origin.minus(Outline(courses).end())
  sides = courses.map(it => (it.bearing, F64(it.length))) + [(bearing_to(home), home.reach())]
  sides
    .map(((bearing, length)) => {
      feet = "{(length / 304_800.0).to_fixed(2)} feet"
      "thence {if is_length_first { "{feet} {bearing.label()}" } else { "{bearing.label()}, {feet}" }}"
    })
    .join(";\n")
}

// The proofs would let the search offer nothing at all.
test "a slip in any parcel gets its course blamed, unless the boundary still closes" (
  legs: [Leg; 3],
  is_length_first: Bool,
  call_pick: u8,
  slip_pick: u16,
) {
  set_time_limit(120s)
  sound = written_out(legs, is_length_first)
  right = description.read(sound)

  // The three legs came home by themselves.
  if right.calls[3].problem() == :out_of_range { return }

  // Each of these kinds of slip is undone by another of its kind.
  call = Int(call_pick) % 4
  kinds: List<Slip> = [
    :east_for_west, :north_for_south, :backward, :swapped_digits, :wrong_digit, :wrong_unit,
  ]
  choices = slips.rewordings(sound, right.calls[call].parts)
    .filter(it => it.slip == kinds[Int(slip_pick) % kinds.size])
  if choices.is_empty() { return }
  text = choices[Int(slip_pick) / kinds.size % choices.size].applied_to(sound, Span {
    start: 0,
    end: sound.size,
  })

  wrong = description.read(text)

  // A distance in inches is only a mention, so that course has no length to correct.
  if text.contains("inches") {
    expect wrong.calls[call].problem() == :no_distance
    return
  }

  if wrong.is_readable() and Outline(courses_of(wrong.calls)).closes(tenth_of_a_foot) { return }
  expect (text, find(text, tenth_of_a_foot).any(it => it.call == call)) == (text, true)
}

// The likeliest correction, as its course, its slip, its old and new words and its area.
fn likeliest(text: Str) -> (Int, Slip, Text, Text, Text?)? {
  it = try find(text, tenth_of_a_foot).first()
  area = if it.verdict is :closed(area) { some(System.feet.area(area)) } else { none }
  (it.call + 1, it.slip, it.changed.of(text), it.replacement, area)
}

const turning_right =
  "along a curve to the right with a radius of 25 feet and a central angle of 90°"

test "a curve's figures are corrected when they disagree" {
  (right, wrong, slip) = each(
    ("39.27", "93.27", Slip.swapped_digits),
    ("25.00", "52.00", :swapped_digits),
    ("35.36", "353.6", :moved_point),
    ("90", "190", :extra_digit),
  )
  expect likeliest(corner_lot(full_curve.replace(right, wrong)))
    == (2, slip, wrong, right, "9,866 sq ft")
}

test "of the corrections that fit, the one whose figures agree best is offered" {
  expect likeliest(corner_lot(full_curve.replace("39.27", "39.47")))?.3 == "39.27"
}

test "left is tried for right, and a tangent curve swings with the course before it" {
  to_left = corner_lot(turning_right.replace("right", "left"))
  expect likeliest(to_left) == (2, :left_for_right, "left", "right", "9,866 sq ft")
  southward = corner_lot(turning_right).replace("North 100", "South 100")
  expect likeliest(southward) == (1, :north_for_south, "South", "North", "9,866 sq ft")

  // This curve changes sides too.
  concave = southward.replace("to the right", "concave easterly")
  expect likeliest(concave) == (1, :north_for_south, "South", "North", "9,866 sq ft")
}

test "a slip is found in what the course before says of a curve" {
  (corner, curve, slip, old_words, new_words) = each(
    ("to the right, R=52'", "", Slip.swapped_digits, "52", "25"),
    ("concave Southwesterly, R=25'", "", :east_for_west, "Southwesterly", "Southeasterly"),
    ("concave SW, R=25'", "", :east_for_west, "SW", "SE"),
    ("TO THE LEFT, R=25'", "", :left_for_right, "LEFT", "RIGHT"),
    ("to the left, R=25'", "to the right", :left_for_right, "left", "right"),
    (
      "to the left, R=25'",
      "to the left",
      :left_for_right,
      "left, R=25'; thence along it on an arc to the left",
      "right, R=25'; thence along it on an arc to the right",
    ),
  )
  text = corner_lot("along it on an arc {curve}, delta 90°")
    .replace("100 feet", "100 feet to a curve {corner}")
  expect likeliest(text) == (2, slip, old_words, new_words, "9,866 sq ft")
}

test "no correction is offered while another curve's figures disagree" {
  text = reverse_curves.replace("87.09", "87.90")
  expect likeliest(text) == (3, :swapped_digits, "87.90", "87.09", "54,500 sq ft")
  expect likeliest(text.replace(each("126.58", "335.00"), "162.58")) is none
}

test "whichever digit of a lot with curves is miscopied, its call is blamed" {
  set_time_limit(120s)
  sound = each(reverse_curves, corner_lot(full_curve))
  at = each(0..sound.size)
  digit = sound[at].to_digit(10) else return
  text = "{sound[..at]}{(digit + 7) % 10}{sound[at + 1..]}"
  found = description.read(text, tenth_of_a_foot)
  if found.is_readable() and Outline(courses_of(found.calls)).closes(tenth_of_a_foot) { return }
  blamed = find(text, tenth_of_a_foot).map(it => it.call)
  expect (text, blamed.has(sound[..at].count("thence") - 1)) == (text, true)
}

test "the short cuts miss no curve that a full search would blame" {
  set_time_limit(120s)
  (right, wrong) = each(("12°30", "12°33"), ("24°10", "24°13"), ("145.54", "145.34"))
  text = reverse_curves.replace(right, wrong)
  expect find(text, tenth_of_a_foot).map(it => it.call).sorted()
    == calls_to_blame(text, tenth_of_a_foot)
}

test "a side that disagrees with the concavity is turned, whichever comes first" {
  sides = each("to the left, concave southeasterly", "concave southeasterly, curving left")
  expect likeliest(corner_lot(full_curve.replace("to the right", sides)))
    == (2, :left_for_right, "left", "right", "9,866 sq ft")
}
