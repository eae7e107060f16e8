// The courses as rows of figures, as a surveyor would work them by hand.
import csv
import fields
import ./figures { System }
import ./survey/outline { Outline }

// `northing` and `easting` are where the course ends, measured from the point of beginning.
pub data Row {
  number: Int,
  bearing: Text,
  distance: Text,
  latitude: Text,
  departure: Text,
  northing: Text,
  easting: Text,
}

pub Row is fields.Fields

pub fn rows(traced: Outline, system: System) -> List<Row> {
  var all = List<Row>()
  for index, course in traced.courses {
    (offset, end) = (course.offset(), traced.sides[index].to)
    all.push(Row {
      number: index + 1,
      bearing: course.bearing.label(),
      distance: system.number(F64(course.length)),
      latitude: system.number(F64(offset.north)),
      departure: system.number(F64(offset.east)),
      northing: system.number(F64(end.north)),
      easting: system.number(F64(end.east)),
    })
  }

  all
}

pub fn to_csv(all: [Row], system: System) -> Text {
  var out = csv.Writer.for_people(',')
  measures = ["Distance", "Latitude", "Departure", "Northing", "Easting"]
  out.write_row(["Course", "Bearing"] + measures.map(name => "{name} ({system.symbol})"))
  for row in all {
    out.write_row([
      "{row.number}",
      row.bearing,
      row.distance,
      row.latitude,
      row.departure,
      row.northing,
      row.easting,
    ])
  }

  // Excel needs this mark to read the degree signs.
  "\u{feff}{out.take_text()}"
}
