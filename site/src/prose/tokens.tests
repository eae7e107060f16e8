import ../survey/bearing { Figure }

fn words(text: Str) -> Text {
  without_asides(tokenize(text)).map(token => token.word).join("|")
}

fn figure(text: Str) -> Figure? {
  [only] = tokenize(text) else panic("{text} should be one token")
  numerals.read(only.word)
}

test "a bearing is cut up however tightly it's written" {
  expect words("N42°15'30\"E") == "n|42|°|15|'|30|\"|e"
  expect words("N.42-15-30 E.") == "n|42|-|15|-|30|e"
  expect words("N 42\u{ba}15\u{2019}30''\u{a0}E") == "n|42|°|15|'|30|\"|e"
}

test "names keep their last letters" {
  expect words("Peña's land on U.S. 1") == "peña's|land|on|u.s|1"
}

test "a token knows its place in text that isn't ASCII" {
  text = "é°\n 42 Feet"
  expect tokenize(text).map(token => "{token.span.of(text)} {token.starts_line}")
    == ["é true", "° false", "42 true", "Feet false"]
}

test "numbers are read exactly" {
  expect [
    "120", "1,204.55", ".5", "007", "42½", "42 ¾", "42 1/2", "42-1/4", "-3", "1.250000",
  ].filter_map(figure) == [120, 1204.55, 0.5, 7, 42.5, 42.75, 42.5, 42.25, -3, 1.25]
}

test "a number that's unclear or can't be kept exactly has no figure" {
  expect figure(
    each("120,5", "1234,567", "1.2.3", "1.00001", "4 1/3", "1/0", "99999999999999999999")
  ) is none
}

test "only closed brackets hide their words" {
  expect words("a (b [c] d) e") == "a|e"
  expect words("a (b c (d) e") == "a|(|b|c|e"
  expect words("1) a") == "1|)|a"
}

test "any text can be cut up" (text: Text) {
  for token in tokenize(text) {
    expect not token.span.of(text).is_empty()
    _ = numerals.read(token.word)
  }
}

type Digit = Int where 0 <= it <= 9

test "a decimal number reads as the standard library reads it" (
  whole: List<Digit>,
  places: List<Digit>,
  zeros: Digit,
) {
  (before, after) = (whole.map(it => "{it}").join(""), places.map(it => "{it}").join(""))
  written = "{before}.{after}{"0".repeat(zeros)}"
  expect numerals.read(written) == Figure.read("0{written}")
}

test "the largest number that fits is kept, and the next is refused" {
  expect figure("922337203685477.5807") == Figure.units(Int.max_value())
  expect figure(each("922337203685477.5808", "922337203685478")) is none
}
