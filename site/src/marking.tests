import ./helpers { corner_lot, reviewed, tenth_of_a_foot }

const vocabulary: List<Str> = [
  "thence",
  "North 30 ft",
  "East 12 ft",
  "South 30 ft",
  "West 21 ft",
  "N 94° E",
  "(é)",
  "\n",
  "commencing",
  "beginning",
  "beginning at",
  "to the point of beginning",
  "thence along a curve to the left, delta 180°, radius 6 ft",
  "to a curve to the left, R=6'",
]

test "the pieces always spell out the text" (picks: List<u8>) {
  set_time_limit(120s)
  text = picks.map(pick => vocabulary[Int(pick) % vocabulary.size]).join(" ")
  spelled = pieces(text, Review(text, 1000), corrections.find(text, 1000))
    .map(piece => match piece {
      :prose(words) => words
      :marked(it) => it.before + it.doubted + it.after
    })

  expect spelled.join("") == text
}

test "a slip in what the course before says of a curve is picked out there, if it can be" {
  (first, picked) = each(
    ("North 100 feet to a curve to the right, R=52'", "52"),
    ("North to a curve to the right, R=52', 100 feet", ""),
  )
  text = corner_lot("along said curve, delta 90°").replace("North 100 feet", first)
  all = pieces(text, reviewed(text), corrections.find(text, tenth_of_a_foot))
  marks = all.filter_map(piece => if piece is :marked(it) { it } else { none })
  expect marks.map(it => it.doubted).join("") == picked
  expect marks.first_where(it => it.call == 1)?.tone == :likeliest
}
