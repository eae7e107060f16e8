// The courses as rows of figures, as a surveyor would work them by hand.
import csv
import fields
import ./figures { System }
import ./survey/curve { Curve }
import ./survey/outline { Outline }
import ./survey/plane { Line }

// `northing` and `easting` are where the course ends, measured from the point of beginning. A
// curve has its chord's bearing and distance, and a straight course has the last four fields empty.
pub data Row {
  number: Int,
  bearing: Text,
  distance: Text,
  latitude: Text,
  departure: Text,
  northing: Text,
  easting: Text,
  side: Text = "",
  radius: Text = "",
  arc: Text = "",
  angle: Text = "",
}

pub Row is fields.Fields

// `sides` are where the courses lie, either as they're written or balanced.
pub fn rows(traced: Outline, sides: [Line], system: System) -> List<Row> {
  require sides.size == traced.courses.size

  var all = List<Row>()
  for index, course in traced.courses {
    (offset, end) = (sides[index].to.minus(sides[index].from), sides[index].to)
    is_worked_out = course.curve?.is_tangent else false
    row = Row {
      number: index + 1,
      bearing: if is_worked_out { course.bearing.rounded_label() } else { course.bearing.label() },
      distance: system.number(F64(course.length)),
      latitude: system.number(F64(offset.north)),
      departure: system.number(F64(offset.east)),
      northing: system.number(F64(end.north)),
      easting: system.number(F64(end.east)),
    }

    all.push(if course.curve is some(curve) { row.with_curve(curve, system) } else { row })
  }

  all
}

fn Row.with_curve(self, curve: Curve, system: System) -> Row {
  Row {
    ..self,
    side: curve.side.name,
    radius: system.number(F64(curve.radius)),
    arc: system.number(F64(curve.arc())),
    angle: if curve.is_angle_stated { curve.sweep.label() } else { curve.sweep.rounded_label() },
  }
}

pub fn to_csv(all: [Row], system: System, is_balanced: Bool) -> Text {
  var out = csv.Writer.for_people(',')
  var headings: List<Text> = ["Course", "Bearing", "Distance ({system.symbol})"]
  for name in ["Latitude", "Departure", "Northing", "Easting"] {
    title = if is_balanced { "Balanced {name.lower_ascii()}" } else { name }
    headings.push("{title} ({system.symbol})")
  }

  if all.any(row => not row.side.is_empty()) {
    headings.extend(["Side", "Radius ({system.symbol})", "Arc ({system.symbol})", "Central angle"])
  }

  out.write_row(headings)
  for row in all {
    cells: List<Text> = [
      "{row.number}",
      row.bearing,
      row.distance,
      row.latitude,
      row.departure,
      row.northing,
      row.easting,
      row.side,
      row.radius,
      row.arc,
      row.angle,
    ]
    out.write_row(cells[..headings.size])
  }

  // Excel needs this mark to read the degree signs.
  "\u{feff}{out.take_text()}"
}
