// What the readers of directions and distances have in common.
import ./numerals
import ./statements { Kind }
import ./tokens { Span, Token }
import ../survey/bearing { Figure, Impossible }
import ../survey/curve { Flaw }

// Why a course can't be drawn.
pub type Problem =
  | impossible(Impossible)
  | wrong_axes
  | unclear_number
  | out_of_range
  | several_distances
  | two_directions
  | length_first
  | stray_line
  | curve_without_thence
  | flawed(Flaw)
  | two_values(Kind)
  | unplaced
  | waiting  // It's tangent to a course that's refused.
  | broken_direction
  | no_direction
  | no_distance

// These are what a course looks like while it's still being typed.
pub fn Problem.is_incomplete(self) -> Bool {
  self is :broken_direction | :no_direction | :no_distance
}

pub type Reading<T> = good(T) | refused(Problem)

pub fn Reading.problem(self) -> Problem? {
  if self is :refused(problem) { problem } else { none }
}

pub fn Reading.map<T, U>(self, change: fn(T) -> U) -> Reading<U> {
  match self {
    :good(it) => :good(change(it))
    :refused(problem) => :refused(problem)
  }
}

// A bearing goes from its `pole` toward `east_or_west`. A curve's `turn` is its left or right.
pub type Role = pole | degrees | minutes | seconds | east_or_west | amount | unit | turn | concave

// One word or number that a course depends on, and so one that a slip could be in.
pub data Part { role: Role, span: Span, word: Text }

pub fn part(token: Token, role: Role) -> Part { Part { role, span: token.span, word: token.word } }

// This is none for a number that can't be kept exactly, such as 1/3 or 12,5.
pub fn Part.figure(self) -> Figure? { numerals.read(@word) }

// `first` and `next` are the positions of its first token, and of the one after its last.
pub data Phrase<T> { first: Size, next: Size, parts: List<Part>, reading: Reading<T> }
