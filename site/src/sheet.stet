// Fits the ground onto a sheet of drawing paper, with north at the top.
import ./figures { System }
import ./survey/edge { Edge }
import ./survey/plane { Line, Point }

// A place on the sheet, from its top left corner.
pub data Spot { x: F64, y: F64 }

pub fn Spot.coordinates(self) -> Text { "{@x.to_fixed(2)},{@y.to_fixed(2)}" }

pub fn Spot.apart_from(self, other: Spot) -> F64 { (@x - other.x).hypot(@y - other.y) }

// `scale` is the sheet's units to a micrometer, and is the same both ways.
pub data Sheet { width: F64, height: F64, middle: Point, scale: F64 }

// This leaves room for the labels around the outline.
const margin = 56.0

pub fn Sheet.fitting(points: [Point], width: F64, height: F64) -> Sheet {
  (middle_east, across) = extent(points.map(point => point.east))
  (middle_north, down) = extent(points.map(point => point.north))
  scale = min((width - 2.0 * margin) / across, (height - 2.0 * margin) / down)
  Sheet { width, height, middle: Point { east: middle_east, north: middle_north }, scale }
}

// The middle of some coordinates, and their spread, which is never zero.
fn extent(coordinates: [plane.Coordinate]) -> (Int, F64) {
  (low, high) = (coordinates.min() else 0, coordinates.max() else 0)
  ((low + high) / 2, F64(max(high - low, 1000)))
}

pub fn Sheet.spot(self, point: Point) -> Spot {
  Spot {
    x: @width / 2.0 + F64(point.east - @middle.east) * @scale,
    y: @height / 2.0 - F64(point.north - @middle.north) * @scale,
  }
}

// The path along some lines that are joined end to end, as SVG's `points` has it.
pub fn Sheet.path(self, lines: [Line]) -> Text {
  first = lines.first() else return ""
  ([first.from] + lines.map(line => line.to)).map(point => @spot(point).coordinates()).join(" ")
}

// The edges in lines that are short enough for an arc to look round at the closest zoom.
pub fn Sheet.lines(self, edges: [Edge]) -> List<Line> {
  edges.flat_map(it => it.lines((F64(it.bulge) * @scale * 100.0).sqrt().to_int_clamped(2, 360)))
}

// Where two lines that meet do so. It's none if they lie along each other.
pub fn Sheet.meeting(self, first: Line, second: Line) -> Spot? {
  (a, b, c, d) = (@spot(first.from), @spot(first.to), @spot(second.from), @spot(second.to))
  slant = (b.x - a.x) * (d.y - c.y) - (b.y - a.y) * (d.x - c.x)
  if slant.abs() < 1.0 { return none }
  share = (((c.x - a.x) * (d.y - c.y) - (c.y - a.y) * (d.x - c.x)) / slant).clamp(0.0, 1.0)
  Spot { x: a.x + share * (b.x - a.x), y: a.y + share * (b.y - a.y) }
}

// Where a line's label goes. It's turned by `degrees` to lie along the line without being upside
// down, and `outward` is -1 if the outside of the figure is then above it, or else 1. An arc's
// center is `center_below` it, which is negative for one that's above.
pub data Caption { middle: Spot, degrees: F64, outward: F64, room: F64, center_below: F64? = none }

// If there's an obstacle on the line, the label goes on the longer stretch beside it.
pub fn Sheet.caption(self, line: Line, is_clockwise: Bool, obstacle: Spot? = none) -> Caption {
  var from = @spot(line.from), to = @spot(line.to)
  if obstacle is some(spot) {
    if spot.apart_from(from) > spot.apart_from(to) { to = spot } else { from = spot }
  }

  (across, down) = (to.x - from.x, to.y - from.y)
  is_backward = across < 0.0 or (across == 0.0 and down > 0.0)
  forward = if is_backward { -1.0 } else { 1.0 }
  Caption {
    middle: Spot { x: (from.x + to.x) / 2.0, y: (from.y + to.y) / 2.0 },
    degrees: (down * forward).atan2(across * forward).to_degrees(),
    outward: if is_clockwise { -forward } else { forward },
    room: across.hypot(down),
  }
}

// An arc's label lies along its tangent, at the middle of the arc or of its longer stretch.
pub fn Sheet.arc_caption(self, arc: Edge, is_clockwise: Bool, obstacle: Point? = none) -> Caption {
  cut = obstacle.map(point => arc.share_to(point)) else 0.0
  (from, to) = if cut > 0.5 { (0.0, cut) } else { (cut, 1.0) }
  flat = @caption(Line { from: arc.at(from), to: arc.at(to) }, is_clockwise)
  radius = arc.radius() * @scale
  bulges_out = (arc.turn > 0.0) == is_clockwise
  Caption {
    ..flat,
    middle: @spot(arc.at((from + to) / 2.0)),
    room: radius * min(arc.turn.abs() * (to - from), 2.0),
    center_below: flat.outward * (if bulges_out { -radius } else { radius }),
  }
}

// How far below the caption to put what's meant to be `offset` below the line. An arc bends toward
// the lettering on its inner side, which has to stand clear of it.
pub fn Caption.below(self, offset: F64, zoom: F64) -> F64 {
  radius = (@center_below else return offset) * zoom
  if radius * offset > 0.0 { offset + half_a_label * half_a_label / (2.0 * radius) } else { offset }
}

const half_a_label = 32.0

// Where something that's `offset` below the caption comes, on the sheet as the zoom enlarges it.
pub fn Caption.spot_below(self, offset: F64, zoom: F64) -> Spot {
  radians = @degrees.to_radians()
  Spot {
    x: @middle.x * zoom - offset * radians.sin(),
    y: @middle.y * zoom + offset * radians.cos(),
  }
}

// A course's number is in a circle 18 across, and three figures are a little wider.
fn would_overlap(a: Spot, b: Spot) -> Bool { (a.x - b.x).abs() < 22.0 and (a.y - b.y).abs() < 19.0 }

// The positions of the numbers to draw. `favorite` is always one, and the rest get in by their
// order.
pub fn uncrowded(numbers: [Spot], favorite: Size?) -> List<Size> {
  claim every it in result { it < numbers.size }
  claim if favorite is some(it) and it < numbers.size { result.has(it) }
  claim every j in 0..result.size {
    every i in 0..j { not would_overlap(numbers[result[i]], numbers[result[j]]) }
  }

  var shown = List<Size>()
  if favorite is some(it) and it < numbers.size { shown.push(it) }
  for index, spot in numbers {
    if not shown.any(other => would_overlap(numbers[other], spot)) { shown.push(index) }
  }

  shown
}

// Which of eight ways from a point has the most room for a label, in radians clockwise from the
// right.
pub fn Sheet.clearest_way(self, point: Point, lines: [Line]) -> F64 {
  from = @spot(point)
  var best = 0.0, most_room = -1.0
  for eighth in 0..8 {
    way = F64(eighth * 45).to_radians()
    label = Spot { x: from.x + 30.0 * way.cos(), y: from.y + 30.0 * way.sin() }
    var room = F64.infinity()
    for line in lines {
      room = min(room, label.distance_to(@spot(line.from), @spot(line.to)))
    }

    if room > most_room { (best, most_room) = (way, room) }
  }

  best
}

fn Spot.distance_to(self, from: Spot, to: Spot) -> F64 {
  (across, down) = (to.x - from.x, to.y - from.y)
  along = ((@x - from.x) * across + (@y - from.y) * down) / max(across * across + down * down, 1e-9)
  share = along.clamp(0.0, 1.0)
  @apart_from(Spot { x: from.x + share * across, y: from.y + share * down })
}

pub data ScaleBar { width: F64, label: Text }

// The longest round distance that takes no more than a fifth of the sheet's width.
pub fn Sheet.scale_bar(self, system: System) -> ScaleBar {
  unit_width = system.micrometers * @scale
  most = @width / 5.0 / unit_width
  power = 10.0.pow(most.log10().floor())
  units = power * ([5.0, 2.0].first_where(step => step * power <= most) else 1.0)
  ScaleBar {
    width: units * unit_width,
    label: "{units.to_fixed(6).without_trailing_zeros().with_commas()} {system.symbol}",
  }
}
