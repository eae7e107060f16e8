fn meters(east: Int, north: Int) -> Point {
  Point { east: east * 1_000_000, north: north * 1_000_000 }
}

const sheet = Sheet.fitting([meters(0, 0), meters(100, 20)], 512.0, 512.0)

test "the ground is centered at one scale, with north up" {
  expect sheet.spot(meters(0, 0)).coordinates() == "56.00,296.00"
  expect sheet.spot(meters(100, 20)).coordinates() == "456.00,216.00"
}

test "a caption is upright, and knows which side is outside" {
  top = sheet.caption(Line { from: meters(0, 20), to: meters(100, 20) }, true)
  bottom = sheet.caption(Line { from: meters(100, 0), to: meters(0, 0) }, true)
  expect (top.degrees, top.outward) == (0.0, -1.0)
  expect (bottom.degrees, bottom.outward) == (0.0, 1.0)
}

test "the scale bar is a round distance, drawn to scale" {
  expect sheet.scale_bar(:meters).label == "20 m"
    and sheet.scale_bar(:meters).width.is_near(80.0, 1e-9)
  expect sheet.scale_bar(:feet).label == "50 ft"
    and sheet.scale_bar(:feet).width.is_near(60.96, 1e-9)
}

test "a label goes where the lines aren't" {
  corner = meters(0, 0)
  lines = [meters(9, 0), meters(0, 9), meters(-9, 0)].map(end => Line { from: corner, to: end })
  expect sheet.clearest_way(corner, lines).to_degrees().is_near(90.0, 1e-9)
}

test "a caption keeps clear of a crossing" {
  line = Line { from: meters(0, 0), to: meters(100, 0) }
  caption = sheet.caption(line, true, obstacle: sheet.spot(meters(40, 0)))
  expect caption.middle.coordinates() == "336.00,296.00"
}

test "a number is only left out for one that it would overlap" {
  spots = [0.0, 10.0, 25.0, 40.0, 70.0].map(x => Spot { x, y: 0.0 })
  expect uncrowded(spots, none) == [0, 2, 4]
  expect uncrowded(spots, 1) == [1, 3, 4]
}
