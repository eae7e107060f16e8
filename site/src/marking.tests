const vocabulary: List<Str> = [
  "thence", "North 30 ft", "East 12 ft", "South 30 ft", "West 21 ft", "N 94° E", "(é)", "\n",
  "commencing", "beginning", "beginning at", "to the point of beginning",
]

test "the pieces always spell out the text" (picks: List<u8>) {
  set_time_limit(120s)
  text = picks.map(pick => vocabulary[Int(pick) % vocabulary.size]).join(" ")
  spelled = pieces(text, Review(text, 1000), corrections.find(text, 1000))
    .map(piece => match piece {
      :prose(words) => words
      :marked(it) => it.before + it.doubted + it.after
    })

  expect spelled.join("") == text
}
