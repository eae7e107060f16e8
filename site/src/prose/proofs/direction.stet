// Lemmas about the numbers of an angle.
part of direction

proof fn separators_are_not_numbers(tokens: [Token], start: Size, from: Size, to: Size) {
  require start <= from <= to <= tokens.size
  require every i in from..to { separators.has(word_at(tokens, i)) }
  claim numbers_between(tokens, start, to) == numbers_between(tokens, start, from)

  if from < to { separators_are_not_numbers(tokens, start, from, to - 1) }
}

proof fn each_counts_once(numbers: [Part], degrees: Figure, minutes: Figure, seconds: Figure) {
  require are_in_order(numbers)
  require figure_for(numbers, :degrees) == degrees
  require figure_for(numbers, :minutes) == minutes
  require figure_for(numbers, :seconds) == seconds
  claim numbers.sum(ticks_in) == degrees.units * 3600 + minutes.units * 60 + seconds.units

  match numbers {
    [] => {}
    [a] => prove numbers.sum(ticks_in) == ticks_in(a)
    [a, b] => prove numbers.sum(ticks_in) == ticks_in(a) + ticks_in(b)
    [a, b, c, ..] => prove numbers.sum(ticks_in) == ticks_in(a) + ticks_in(b) + ticks_in(c)
  }
}
