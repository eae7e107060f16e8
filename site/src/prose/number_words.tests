import ./corrections
import ./description
import ./tokens { tokenize }

fn words(text: Str) -> Text {
  in_figures(tokenize(text)).map(token => token.word).join("|")
}

test "numbers in words are put in figures" {
  expect words("North Forty-two degrees, fifteen minutes") == "north|42|degrees|,|15|minutes"
  expect words("one hundred and twenty feet") == "120|feet"
  expect words("two thousand, three hundred six") == "2306"
  expect words("twelve hundred and thence ninety") == "1200|and|thence|90"
}

test "a fraction can follow with an and" {
  expect words("eight and one-half rods") == "8 1/2|rods"
  expect words("120 and 25/100 feet") == "120 25/100|feet"
  expect words("3 and 4") == "3|and|4"
}

test "figures in brackets have to agree with their words" {
  expect words("forty-two (42) feet") == "42|feet"
  expect description.read("thence North forty-two (24) feet").calls[0].problem() == :unclear_number
}

test "a slip in words is corrected in figures" {
  text = "thence North thirty feet; thence East 30 feet; thence South 45 West twenty-four (24) feet"
  expect corrections.find(text, 304_800).map(it => it.text)
    == [text.replace("twenty-four (24)", "42")]
  expect corrections.find(text.replace("(24)", "[24']"), 304_800).map(it => it.text)
    == [text.replace("twenty-four (24)", "42")]
}
