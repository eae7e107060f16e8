import ../helpers { drawn }

test "a curve is tangent to the course before it, and not to a remark between them" {
  home = "thence North 9 feet to the point of beginning."
  curve = "Thence along a curve to the right, radius 25 feet, delta 90°"
  expect drawn("{home} The west line runs S 10 W 50 feet. {curve}")
    == ["due North 9", "N 45 E 35.36"]
}
