import ../survey/bearing { Angle, Bearing, Compass, Figure }
import ../survey/course { bearing_to }

const tenth_of_a_foot = 30_480

// This closes to within a hundredth of a foot.
const parcel = """
  Beginning at a stone;
  thence North 42°15' East, 120.00 feet;
  thence South 63°30' East, 185.40 feet;
  thence South 18°05' West, 147.25 feet;
  thence North 56°19'16" West, 241.42 feet to the point of beginning.
  """

fn new_phrase(found: Correction) -> Text {
  description.read(found.text).calls[found.call].phrase.of(found.text)
}

fn offered(text: Str) -> List<(Int, Slip, Text)> {
  find(text, tenth_of_a_foot).map(it => (it.call + 1, it.slip, new_phrase(it)))
}

test "a boundary that closes needs no correction" {
  expect Outline(courses_of(description.read(parcel).calls)).closes(tenth_of_a_foot)
  expect offered(parcel).is_empty()
}

test "each kind of slip is found and undone" {
  (right, wrong, call, slip) = each(
    ("42°15' East", "42°15' West", 0, Slip.east_for_west),
    ("South 63", "North 63", 1, Slip.north_for_south),
    ("South 18°05' West", "North 18°05' East", 2, Slip.backward),
    ("185.40", "158.40", 1, Slip.swapped_digits),
    ("63°30'", "36°30'", 1, Slip.swapped_digits),
    ("147.25", "1472.5", 2, Slip.moved_point),
    ("120.00 feet", "120.00 meters", 0, Slip.wrong_unit),
    ("42°15'", "15°42'", 0, Slip.swapped_parts),
    ("147.25", "1447.25", 2, Slip.extra_digit),
    ("185.40", "135.40", 1, Slip.wrong_digit),
    ("147.25", "17.25", 2, Slip.missing_digit),
  )
  best = find(parcel.replace(right, wrong), tenth_of_a_foot)[0]
  expect (best.call, best.slip, best.text) == (call, slip, parcel)
}

test "an impossible bearing gets a correction too" {
  expect offered(parcel.replace("18°05'", "118°05'"))
    == [(3, :extra_digit, "South 18°05' West, 147.25 feet")]
}

test "swapped digits are found in a number with a fraction" {
  text = "N 12½ E 30 ft\nS 77½ E 40 ft\nS 21½ W 30 ft\nN 77½ W 40 ft"
  expect offered(text)
    == [(1, :swapped_digits, "N 21½ E 30 ft"), (3, :swapped_digits, "S 12½ W 30 ft")]
}

test "two slips get no correction" {
  expect offered(parcel.replace("185.40", "158.40").replace("42°", "24°")).is_empty()
  expect offered(parcel.replace("185.40", "158.40").replace("42°", "142°")).is_empty()
}

test "where either of two courses could be wrong, both are offered, likeliest first" {
  expect offered("North 50 ft\nEast 120 ft\nSouth 50 ft\nWest 210 ft")
    == [(2, :swapped_digits, "East 210 ft"), (4, :swapped_digits, "West 120 ft")]
  expect offered("North 50 ft\nEast 12 ft\nSouth 50 ft\nWest 112 ft")
    == [(4, :extra_digit, "West 12 ft"), (2, :missing_digit, "East 112 ft")]
}

test "within one course, the likelier slip is offered ahead of the closer fit" {
  found = find("North 50 ft\nEast 44 ft\nSouth 50 ft\nWest 24 ft", 30 * tenth_of_a_foot)
  expect new_phrase(found[0]) == "West 42 ft"
}

test "a correction that makes the outline cross itself comes last" {
  // Turning the second course around would close this, but by running it back along the first.
  found = find("North 30 ft\nNorth 10 ft\nEast 20 ft\nSouth 20 ft\nWest 20 ft", tenth_of_a_foot)
  expect found.map(it => (new_phrase(it), it.verdict is :crossed(_))).sorted()
    == [("North 10 ft", false), ("South 10 ft", true), ("South 40 ft", false)]
  expect found[2].slip == :north_for_south
}

test "a tie is never corrected, and one that's refused stops all corrections" {
  slipped = parcel.replace("185.40", "158.40")
  expect offered("Commencing at an oak; thence N 9 E 5 feet to the point of {slipped}").size == 1
  expect offered("Commencing at an oak; thence N 99 E 5 feet to the point of {slipped}").is_empty()
}

// This takes no short cuts: it confirms every rewording of every call.
fn calls_to_blame(text: Str, tolerance: Int) -> List<Size> {
  before = description.read(text)
  var found = List<Size>()
  for i, call in before.calls {
    if slips.rewordings(text, call.parts)
        .any(it => confirm(text, before, i, it, tolerance) is not none) {
      found.push(i)
    }
  }

  found
}

test "the short cuts miss no call that a full search would blame" {
  set_time_limit(120s)
  text = parcel.replace("120.00", each("120.20", "126.00", "210.00"))
  tolerance = each(1, 5, 50) * tenth_of_a_foot
  if Outline(courses_of(description.read(text).calls)).closes(tolerance) { return }
  expect find(text, tolerance).map(it => it.call).sorted() == calls_to_blame(text, tolerance)
}

test "whichever digit is miscopied, its call is blamed, unless the boundary still closes" {
  set_time_limit(120s)
  at = each(0..parcel.size)
  digit = parcel[at].to_digit(10) else return
  text = "{parcel[..at]}{(digit + 7) % 10}{parcel[at + 1..]}"
  found = description.read(text)
  if found.is_readable() and Outline(courses_of(found.calls)).closes(tenth_of_a_foot) { return }
  expect find(text, tenth_of_a_foot).any(it => it.call == parcel[..at].count("thence") - 1)
}

test "a slip in the digits is undone, however the number is written" {
  set_time_limit(120s)
  fraction = each("", ".25", "¼", " ¼", " 1/4", "-1/4", " 25/100")
  first_three = "North 30 ft\nEast 137{fraction} ft\nSouth 30 ft\n"
  slipped = "{first_three}West {each("173", "187", "1337", "17")}{fraction} ft"
  expect find(slipped, tenth_of_a_foot).any(it => it.text == "{first_three}West 137{fraction} ft")
}

test "a correction shows every word that it changes, even with others between them" {
  text = parcel.replace("South 18°05' West", "North 18°05' (by compass) East")
  best = find(text, tenth_of_a_foot)[0]
  expect best.changed.of(text) == "North 18°05' (by compass) East"
  expect best.replacement == "South 18°05' (by compass) West"
  expect best.text == parcel.replace("18°05'", "18°05' (by compass)")
}

// The search never proposes these, so only this test sees them turned away.
test "a rewording is turned away unless it mends its own call, and nothing else" {
  text = "thence North 30 ft; thence East 40 ft; thence South 30 ft; thence West 70 ft"
  (old_words, words, call, is_offered) = each(
    ("70", "40", 3, true),
    ("70", "40", 1, false),
    ("70", "41", 3, false),
    ("70 ft", "40 ft; thence North 0.01 ft", 3, false),
    ("thence West 70", "thence West 40", 3, false),
    (
      "40 ft; thence South 30 ft; thence West 70",
      "50 ft; thence South 30 ft; thence West 50",
      1,
      false,
    ),
  )
  start = text.find_bytes(old_words) else panic("it's in the text")
  edits = [slips.Edit { span: Span { start, end: start + old_words.size }, words }]
  rewording = Rewording { slip: :wrong_digit, edits }
  found = confirm(text, description.read(text), call, rewording, tenth_of_a_foot)
  expect (found is not none) == is_offered
}

type Minutes = Int where 0 <= it <= 90 * 60
type Inches = Int where 120 <= it <= 6000
data Leg { is_north: Bool, minutes: Minutes, is_east: Bool, inches: Inches }

fn Leg.course(self) -> Course {
  bearing = Bearing {
    from: if @is_north { :north } else { :south },
    angle: Angle.of(Figure(@minutes / 60), Figure(@minutes % 60), 0),
    toward: if @is_east { :east } else { :west },
  }

  Course { bearing, length: @inches * 25_400 }
}

// These legs and then the way home, with each length before or after its bearing.
fn written_out(legs: [Leg], is_length_first: Bool) -> Text {
  courses = legs.map(leg => leg.course())
  home = origin.minus(Outline(courses).end())
  sides = courses.map(it => (it.bearing, F64(it.length))) + [(bearing_to(home), home.reach())]
  sides
    .map(((bearing, length)) => {
      feet = "{(length / 304_800.0).to_fixed(2)} feet"
      "thence {if is_length_first { "{feet} {bearing.label()}" } else { "{bearing.label()}, {feet}" }}"
    })
    .join(";\n")
}

// The proofs would let the search offer nothing at all.
test "a slip in any parcel gets its course blamed, unless the boundary still closes" (
  legs: [Leg; 3],
  is_length_first: Bool,
  call_pick: u8,
  slip_pick: u16,
) {
  set_time_limit(120s)
  sound = written_out(legs, is_length_first)
  right = description.read(sound)

  // The three legs came home by themselves.
  if right.calls[3].problem() == :out_of_range { return }

  // Each of these kinds of slip is undone by another of its kind.
  call = Int(call_pick) % 4
  kinds: List<Slip> = [
    :east_for_west, :north_for_south, :backward, :swapped_digits, :wrong_digit, :wrong_unit,
  ]
  choices = slips.rewordings(sound, right.calls[call].parts)
    .filter(it => it.slip == kinds[Int(slip_pick) % kinds.size])
  if choices.is_empty() { return }
  text = choices[Int(slip_pick) / kinds.size % choices.size].applied_to(sound, Span {
    start: 0,
    end: sound.size,
  })

  wrong = description.read(text)

  // A distance in inches is only a mention, so that course has no length to correct.
  if text.contains("inches") {
    expect wrong.calls[call].problem() == :no_distance
    return
  }

  if wrong.is_readable() and Outline(courses_of(wrong.calls)).closes(tenth_of_a_foot) { return }
  expect (text, find(text, tenth_of_a_foot).any(it => it.call == call)) == (text, true)
}
