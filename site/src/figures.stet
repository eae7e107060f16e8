// How lengths and areas are written on the page.
import ./survey/plane { Point }
import ./tolerance { Tolerance }

pub table System | micrometers: F64 | symbol: Str | places: Int | plot: Str
    | plot_square_meters: F64 {
  feet   | 304_800.0   | "ft" | 2 | "acres"    | 4046.8564224
  meters | 1_000_000.0 | "m"  | 3 | "hectares" | 10_000.0
}

pub fn System.number(self, micrometers: F64) -> Text {
  // Adding zero turns a negative zero into a plain one.
  ((micrometers / @micrometers).round_to(@places) + 0.0).to_fixed(@places)
}

pub fn System.length(self, micrometers: F64) -> Text {
  "{@number(micrometers).with_commas()} {@symbol}"
}

// A gap that's over the tolerance gets as many more decimals as it takes to show that.
pub fn System.gap(self, miss: Point, tolerance: Tolerance) -> Text {
  if miss.is_within(tolerance.micrometers) { return @length(miss.reach()) }
  var places = @places
  loop {
    scale = F64(10.pow(places))
    shown = (miss.reach() / @micrometers * scale).round()
    if shown * @micrometers > F64(tolerance.micrometers) * scale {
      return "{(shown / scale).to_fixed(places).with_commas()} {@symbol}"
    }

    places += 1
  }
}

pub fn System.area(self, square_meters: F64) -> Text {
  side = @micrometers / 1e6
  places = if self == :feet { 0 } else { 1 }
  "{(square_meters / (side * side)).to_fixed(places).with_commas()} sq {@symbol}"
}

pub fn System.plots(self, square_meters: F64) -> Text {
  "{(square_meters / @plot_square_meters).to_fixed(3).with_commas()} {@plot}"
}

// Surveyors judge a gap against the perimeter, as in "1 in 20,000".
pub fn precision(gap: F64, perimeter: Int) -> Text {
  ratio = F64(perimeter) / max(gap, 1.0)
  if ratio > 1e6 {
    "Better than 1 in 1,000,000"
  } else {
    "1 in {ratio.round_to(3).floor().to_fixed(0).with_commas()}"
  }
}

expect System.feet.length(457_200_000.0) == "1,500.00 ft"
expect System.meters.length(-0.2) == "0.000 m"
expect System.feet.area(4046.8564224) == "43,560 sq ft"
expect System.meters.plots(25_000.0) == "2.500 hectares"
expect precision(3.0, 10_000) == "1 in 3,333"

test "a gap has just enough decimals to tell it from the tolerance" {
  (north, shown) = each(
    (30_479, "0.10 ft"),
    (30_480, "0.10 ft"),
    (30_481, "0.100003 ft"),
    (30_602, "0.1004 ft"),
    (31_699, "0.104 ft"),
    (32_309, "0.11 ft"),
    (457_200_000, "1,500.00 ft"),
  )
  expect System.feet.gap(Point { east: 0, north }, :tenth_foot) == shown
}

test "even the least gap that's over a tolerance is told from it" {
  (system, tolerance) = (each(System.all), each(Tolerance.all))
  shown = system.gap(Point { east: 1, north: tolerance.micrometers }, tolerance).cut(' ').0
  expect (shown.to_float() else 0.0) * system.micrometers > F64(tolerance.micrometers)
}
