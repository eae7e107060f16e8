test "an angle is shown as it was written" {
  expect Angle.of(42, 5, 30).label() == "42°05'30\""
  expect Angle.of(0, 0, 0.25).label() == "0°00'00.25\""
  expect Angle.of(89, 59, 59.9999).label() == "89°59'59.9999\""
  expect Angle.of(90, 0, 0).label() == "90°00'00\""
}

test "a fraction of a degree or a minute is converted exactly" {
  expect Angle.of(42.5, 0, 0) == Angle.of(42, 30, 0)
  expect Angle.of(42.0001, 0, 0) == Angle.of(42, 0, 0.36)
  expect Angle.of(42, 15.25, 0) == Angle.of(42, 15, 15)
}

test "an impossible angle is refused, with its reason" {
  expect Angle.of(91, 0, 0) fails :over_90_degrees
  expect Angle.of(90, 0, 0.0001) fails :over_90_degrees
  expect Angle.of(42, 60, 0) fails :over_59_minutes
  expect Angle.of(42, 0, 60) fails :over_59_seconds
  expect Angle.of(42.5, 10, 0) fails :mixed_fraction
  expect Angle.of(42, 10.5, 1) fails :mixed_fraction
  expect Angle.of(-1, 0, 0) fails :negative
}

test "a bearing along an axis is called due" {
  expect Compass.all.map(point => Bearing.due(point).label())
    == ["due North", "due East", "due South", "due West"]
  expect Bearing { from: :south, angle: Angle.of(7, 0, 0), toward: :west }.label()
    == "S 7°00'00\" W"
}
