// Quadrant bearings, such as North 42°15'30" East. No angle here is ever a float.
part proofs/bearing

// A number as it's written in a description.
pub type Figure = Decimal(4)

const whole = 10_000  // The units in a Figure of 1.
const second = whole
const minute = 60 * second
const degree = 60 * minute
pub const right_angle = 90 * degree
pub const full_turn = 4 * right_angle

pub type Impossible =
  | negative
  | over_90_degrees
  | over_59_minutes
  | over_59_seconds
  | mixed_fraction

// An angle from 0° to 90°, counted in ten-thousandths of a second.
pub type Angle { pub readonly ticks: Int } where 0 <= ticks <= right_angle

// Only the last part may have a fraction, as in 42.5° or 42°15.5'.
pub fn Angle.of(degrees: Figure, minutes: Figure, seconds: Figure) -> Angle fails Impossible {
  spec written = degrees.units * 3600 + minutes.units * 60 + seconds.units
  spec is_possible =
    degrees >= 0 and 0 <= minutes < 60 and 0 <= seconds < 60 and written <= 90 * 3600 * 10_000
  spec is_plain = degrees.units % 10_000 == 0 and minutes.units % 10_000 == 0
  claim if not is_possible { fails }
  claim if is_possible and is_plain { succeeds }
  claim if succeeds { result.ticks == written }
  claim if succeeds and is_plain {
    result.degrees() * 10_000 == degrees.units
      and result.minutes() * 10_000 == minutes.units
      and result.seconds() == seconds
  }

  if degrees < 0 or minutes < 0 or seconds < 0 { fail :negative }
  if degrees > 90 { fail :over_90_degrees }
  if minutes >= 60 { fail :over_59_minutes }
  if seconds >= 60 { fail :over_59_seconds }
  if has_fraction(degrees) and (minutes > 0 or seconds > 0) { fail :mixed_fraction }
  if has_fraction(minutes) and seconds > 0 { fail :mixed_fraction }
  ticks = degrees.units * 3600 + minutes.units * 60 + seconds.units
  if ticks > right_angle { fail :over_90_degrees }
  Angle { ticks }
}

fn has_fraction(figure: Figure) -> Bool { figure.units % whole != 0 }

// The nearest whole second, for a bearing that's worked out rather than written.
pub fn Angle.nearest(radians: F64) -> Angle {
  seconds = (radians.to_degrees() * 3600.0).round().to_int_clamped(0, 90 * 3600)
  Angle { ticks: seconds * second }
}

// An angle's parts add up to it, with nothing to carry.
claim every angle: Angle {
  angle.ticks == (angle.degrees() * 3600 + angle.minutes() * 60) * 10_000 + angle.seconds().units
    and 0 <= angle.degrees() <= 90
    and 0 <= angle.minutes() < 60
    and 0 <= angle.seconds() < 60
}

pub fn Angle.degrees(self) -> Int { @ticks / degree }
pub fn Angle.minutes(self) -> Int { @ticks % degree / minute }
pub fn Angle.seconds(self) -> Figure { Figure.units(@ticks % minute) }

pub fn Angle.radians(self) -> F64 {
  claim (result - F64(@ticks) * 3.141592653589793 / (180.0 * 3600.0 * 10_000.0)).abs() <= 1e-14

  (F64(@ticks) / F64(degree)).to_radians()
}

// Such as 42°05'30", or 42°05'30.25".
pub fn Angle.label(self) -> Text {
  claim ticks_in_label(result) == @ticks

  (seconds, fraction) = (@seconds().units / second, @seconds().units % second)
  proof label_reads_back(@degrees(), @minutes(), seconds, decimals(fraction))
  "{@degrees()}°{@minutes().zero_pad(2)}'{seconds.zero_pad(2)}{decimals(fraction)}\""
}

// Reads a label as a person would.
spec fn ticks_in_label(label: [u8]) -> Int? {
  (degrees, some(mark_and_rest)) = label.cut(0xC2) else return none  // A ° is these two bytes.
  after_degrees = try mark_and_rest.strip_prefix([0xB0])
  (minutes, some(after_minutes)) = after_degrees.cut('\'') else return none
  seconds = try after_minutes.strip_suffix("\"")
  if minutes.size != 2 or seconds.size < 2 { return none }
  (
    (try parsed_int(degrees)) * 3600 + (try parsed_int(minutes)) * 60
      + (try parsed_int(seconds[..2]))
  ) * 10_000 + (try ten_thousandths(seconds[2..]))
}

spec fn ten_thousandths(written: [u8]) -> Int? {
  if written.is_empty() { return 0 }
  digits = try written.strip_prefix(".")
  number = try parsed_int(digits)
  match digits.size {
    1 => number * 1000
    2 => number * 100
    3 => number * 10
    4 => number
    else => none
  }
}

// The point and the digits for so many ten-thousandths, with no zeros at the end.
fn decimals(fraction: Int) -> Text {
  require 0 <= fraction < whole
  claim ten_thousandths(result) == fraction

  if fraction == 0 { return "" }
  if fraction % 1000 == 0 { return ".{fraction / 1000}" }
  if fraction % 100 == 0 { return ".{(fraction / 100).zero_pad(2)}" }
  if fraction % 10 == 0 { return ".{(fraction / 10).zero_pad(3)}" }
  ".{fraction.zero_pad(4)}"
}

// A curve's central angle, in the same ticks as an Angle.
pub data Sweep { ticks: Int } where 0 < ticks < full_turn

// It's none unless it's over 0° and under 360°. Its minutes and seconds are as strict as an
// Angle's.
pub fn Sweep.of(degrees: Figure, minutes: Figure, seconds: Figure) -> Sweep? fails Impossible {
  spec written = degrees.units * 3600 + minutes.units * 60 + seconds.units
  spec is_possible =
    degrees >= 0 and 0 <= minutes < 60 and 0 <= seconds < 60 and 0 < written < 360 * 3600 * 10_000
  spec is_plain = degrees.units % 10_000 == 0 and minutes.units % 10_000 == 0
  claim if succeeds and result is some(sweep) { is_possible and sweep.ticks == written }
  claim if is_possible and is_plain { succeeds and result is not none }

  if not (0 <= degrees < 360) { return none }
  quarters = degrees.units / (90 * whole)
  rest = Angle.of(Figure.units(degrees.units % (90 * whole)), minutes, seconds)
  Sweep.checked(quarters * right_angle + rest.ticks)
}

pub fn Sweep.nearest(radians: F64) -> Sweep? {
  Sweep.checked(try (radians.to_degrees() * F64(degree)).round().to_int())
}

fn Sweep.checked(ticks: Int) -> Sweep? {
  if 0 < ticks < full_turn { Sweep { ticks } } else { none }
}

pub fn Sweep.radians(self) -> F64 { (F64(@ticks) / F64(degree)).to_radians() }

// Such as 286°15'37".
pub fn Sweep.label(self) -> Text { label_of(@ticks) }

// For an angle that's worked out rather than written.
pub fn Sweep.rounded_label(self) -> Text { label_of(to_the_second(@ticks)) }

fn label_of(ticks: Int) -> Text {
  "{ticks / degree}{Angle { ticks: ticks % degree }.label().trim_prefix("0")}"
}

// Half of a written angle may end in half a second, which is exact, and so is kept.
fn to_the_second(ticks: Int) -> Int {
  if ticks % (second / 2) == 0 { ticks } else { (ticks + second / 2) / second * second }
}

// A figure with no zeros at the end of its fraction.
pub fn shortest(figure: Figure) -> Text { "{figure}".without_trailing_zeros() }

pub table Compass | letter: Str | word: Str {
  north           | "N"         | "North"
  east            | "E"         | "East"
  south           | "S"         | "South"
  west            | "W"         | "West"
}

pub fn Compass.is_pole(self) -> Bool { self is :north | :south }

pub table Compass.opposite(self) -> Compass {
  :north => :south
  :south => :north
  :east  => :west
  :west  => :east
}

// A bearing faces north or south, and then turns by its angle toward east or west.
pub data Bearing { from: Compass, angle: Angle, toward: Compass }
  where from.is_pole() and not toward.is_pole()

pub fn Bearing.due(point: Compass) -> Bearing {
  if point.is_pole() {
    Bearing { from: point, angle: Angle { ticks: 0 }, toward: :east }
  } else {
    Bearing { from: :north, angle: Angle { ticks: right_angle }, toward: point }
  }
}

// The ticks clockwise from north.
pub fn Bearing.azimuth(self) -> Int {
  from_north = if @from == :north { @angle.ticks } else { 2 * right_angle - @angle.ticks }
  if @toward == :east { from_north } else { -from_north }
}

pub fn Bearing.at_azimuth(ticks: Int) -> Bearing {
  claim (result.azimuth() - ticks) % full_turn == 0

  clockwise = ticks.floor_mod(full_turn)
  from_north = min(clockwise, full_turn - clockwise)
  Bearing {
    from: if from_north <= right_angle { :north } else { :south },
    angle: Angle { ticks: min(from_north, 2 * right_angle - from_north) },
    toward: if clockwise == from_north { :east } else { :west },
  }
}

// Such as N 42°05'30" E.
pub fn Bearing.label(self) -> Text { @spelled(@from.letter, @toward.letter) }

// For a bearing that's worked out rather than written.
pub fn Bearing.rounded_label(self) -> Text {
  Bearing { ..self, angle: Angle { ticks: to_the_second(@angle.ticks) } }.label()
}

// Such as North 42°05'30" East.
pub fn Bearing.in_words(self) -> Text { @spelled(@from.word, @toward.word) }

fn Bearing.spelled(self, from: Str, toward: Str) -> Text {
  if @angle.ticks == 0 { return "due {@from.word}" }
  if @angle.ticks == right_angle { return "due {@toward.word}" }
  "{from} {@angle.label()} {toward}"
}
