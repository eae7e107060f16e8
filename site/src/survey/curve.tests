import ./bearing { Figure }
import ./course { Unit }
import ../helpers { tenth_of_a_foot }

fn feet(amount: Figure) -> Length { Int(Unit.foot.times(amount)) }
fn azimuth(degrees: Int) -> Int { degrees * 3600 * 10_000 }
fn sweep(degrees: Int) -> Sweep { Sweep { ticks: azimuth(degrees) } }

const right_25 = Figures { side: :right, radius: feet(25) }
const quarter = Figures { ..right_25, angle: sweep(90) }

fn after_north(figures: Figures) -> Course { figures.course(0, tenth_of_a_foot) }

fn flaw_in(figures: Figures, heading: Int? = 0) -> Flaw? {
  _ = figures.course(heading, tenth_of_a_foot) catch flaw { return flaw }
  none
}

test "a tangent curve starts the way that the course before it ended" {
  (side, heading, chord, last) = each(
    (Side.right, 0, `N 45°00'00" E`, "due East"),
    (:left, 0, `N 45°00'00" W`, "due West"),
    (:right, 170, `S 35°00'00" W`, `S 80°00'00" W`),
    (:left, -170, `S 35°00'00" E`, `S 80°00'00" E`),
  )
  found = Figures { ..quarter, side }.course(azimuth(heading), tenth_of_a_foot)
  expect (found.bearing.label(), Bearing.at_azimuth(found.last_heading()).label()) == (chord, last)
  expect (found.length, found.distance()) == (10_776_307, 11_969_468)
}

test "the central angle is the stated one, else the arc's, else the chord's" {
  (figures, degrees) = each(
    (Figures { ..quarter, arc: feet(39.3), chord: feet(35.3) }, 90.0),
    (Figures { ..right_25, arc: feet(39.3), chord: feet(35.3) }, 90.069),
    (Figures { ..right_25, chord: feet(35.3) }, 89.821),
    (Figures { ..right_25, chord: feet(50) }, 180.0),
    (Figures { ..right_25, arc: feet(117.81), chord: feet(35.36) }, 270.001),
  )
  expect (after_north(figures).curve?.sweep.radians() else 0.0).to_degrees().is_near(degrees, 0.001)
}

test "a stated arc or chord may be off by the tolerance, and no more" {
  miss = each(-1, 1) * tenth_of_a_foot
  expect flaw_in(Figures { ..quarter, arc: 11_969_468 + miss, chord: 10_776_307 + miss }) is none
  over = miss + miss / tenth_of_a_foot
  expect flaw_in(Figures { ..quarter, arc: 11_969_468 + over })
    == :disagrees(Mismatch { measure: :arc, stated: 11_969_468 + over, computed: 11_969_468 })
  expect flaw_in(Figures { ..quarter, chord: 10_776_307 + over })
    == :disagrees(Mismatch { measure: :chord, stated: 10_776_307 + over, computed: 10_776_307 })
}

test "a curve that lacks something or can't exist has a flaw" {
  expect flaw_in(Figures { ..quarter, radius: none }) == :no_radius
  expect flaw_in(Figures { ..quarter, side: none }) == :no_side
  expect flaw_in(right_25) == :no_size
  expect flaw_in(Figures { ..right_25, chord: feet(50.01) }) == :chord_over_diameter
  expect flaw_in(Figures { ..right_25, arc: feet(157.08) }) == :arc_out_of_range
  expect flaw_in(Figures { ..right_25, angle: Sweep { ticks: 1 } }) == :chord_out_of_range
  expect flaw_in(quarter, heading: none) == :nothing_before
  expect flaw_in(Figures { ..quarter, is_non_tangent: true }) == :non_tangent
}

test "a chord bearing sets the direction, whatever came before" {
  figures = Figures { ..quarter, chord_bearing: Bearing.due(:west), is_non_tangent: true }
  found = figures.course(each(none, some(azimuth(10))), tenth_of_a_foot)
  expect found.bearing == Bearing.due(:west) and found.last_heading() == azimuth(-45)
}

test "a concave side goes by the middle of the arc, and gives way to left or right" {
  sideless = Figures { ..quarter, side: none }
  expect after_north(Figures { ..sideless, concave: [azimuth(135)] }).curve?.side == :right
  expect after_north(Figures { ..sideless, concave: [azimuth(-90)] }).curve?.side == :left
  expect flaw_in(Figures { ..sideless, concave: [azimuth(each(0, 180))] }) == :either_side
  expect after_north(Figures { ..quarter, concave: [azimuth(-90)] }).curve?.side == :right

  // Three quarters of the way round to the left, the middle is northwest of the center.
  long = Figures { ..sideless, angle: sweep(270), concave: [azimuth(90)] }
  expect after_north(long).curve?.side == :left
}

test "a curve that has only an arc or only a chord is that long" (radius: Length, given: Length) {
  base = Figures { side: :left, radius }
  expect flaw_in(Figures { ..base, arc: given }) is not some(:disagrees(_))
  expect flaw_in(Figures { ..base, chord: given }) is not some(:disagrees(_))
  if 2000 <= given <= radius {
    expect (after_north(Figures { ..base, arc: given }).distance() - given).abs() <= 250
    expect (after_north(Figures { ..base, chord: given }).length - given).abs() <= 250
  }
}

test "a central angle is over 0° and under 360°, and as strict as a bearing's" {
  expect Sweep.of(286, 15, 37.5)?.label() == `286°15'37.5"`
  expect Sweep.of(359, 59, 59.9999)?.label() == `359°59'59.9999"`
  expect Sweep.of(90, 0, 1)?.label() == `90°00'01"`
  expect Sweep.of(each(0, 360, -1), 0, 0) is none
  expect Sweep.of(89, 60, 0) fails :over_59_minutes
  expect Sweep.of(189, 0, 60) fails :over_59_seconds
  expect Sweep.of(189.5, 1, 0) fails :mixed_fraction
}
